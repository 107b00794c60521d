// Proves that copying or reordering rules changes no bar, and no count in a scorecard. None of this
// is compiled.

part of roughvote

// Rule `at` of `b` is rule `picks[at]` of `a`, under any name. Calibrated alike, they get the same
// bars, so the other laws about copies apply to the calibrated models too.
pub proof fn copies_and_order_change_no_bar(
  a: Model,
  a_items: [Item],
  b: Model,
  b_items: [Item],
  picks: [Int],
  wanted: [Int],
  min_items: MinItems,
) {
  require b.is_picked_from(a, picks) and are_picked_from(b_items, a_items, picks)

  claim if a.calibrate(a_items, wanted, min_items) returns before
      and b.calibrate(b_items, wanted, min_items) returns after {
    after.has_bars_of(before) and after.is_picked_from(before, picks)
  }

  if a.calibrate(a_items, wanted, min_items) returns before
      and b.calibrate(b_items, wanted, min_items) returns after {
    picked_items_score_alike(a, a_items, b, b_items, picks)
    prove every label, percent in wanted { after.bar_of(label) == before.bar_of(label) } by {
      prove every margin: Margin {
        b.could_be_bar(margin, label, b_items, percent, min_items)
          == a.could_be_bar(margin, label, a_items, percent, min_items)
      } by {
        margin_counts_agree(a, a_items, b, b_items, label, margin)
      }
    }
  }
}

// Rule `at` of `b` gets the counts of rule `picks[at]` of `a`, and the rest of the card is the
// same.
pub proof fn copies_and_order_change_no_scorecard(
  a: Model,
  a_items: [Item],
  b: Model,
  b_items: [Item],
  picks: [Int],
  min_margin: Size,
) {
  require b.is_picked_from(a, picks) and are_picked_from(b_items, a_items, picks)

  claim if a.scorecard(a_items, min_margin) returns before
      and b.scorecard(b_items, min_margin) returns after {
    after.skipped == before.skipped
      and after.labels == before.labels
      and after.mix_ups == before.mix_ups
      and every at, pick in picks {
        after.rules[at] == RuleCounts { ..before.rules[pick], name: b.rules[at].name }
      }
  }

  if a.scorecard(a_items, min_margin) returns before
      and b.scorecard(b_items, min_margin) returns after {
    picked_items_score_alike(a, a_items, b, b_items, picks)
    prove every label in 0..a.label_count { after.labels[label] == before.labels[label] } by {
      verdict_counts_agree(a, a_items, b, b_items, label, label, min_margin)
    }

    prove every mix_up: MixUp { after.mix_ups.has(mix_up) == before.mix_ups.has(mix_up) } by {
      verdict_counts_agree(a, a_items, b, b_items, mix_up.answer, mix_up.label, min_margin)
    }

    mix_ups_have_one_order(after.mix_ups, before.mix_ups)
    prove every at, pick in picks {
      after.rules[at] == RuleCounts { ..before.rules[pick], name: b.rules[at].name }
    } by {
      vote_counts_agree(a_items, b_items, picks, at)
    }
  }
}

proof fn mix_ups_have_one_order(a: [MixUp], b: [MixUp]) {
  require are_in_order(a) and are_in_order(b)
  require every mix_up: MixUp { a.has(mix_up) == b.has(mix_up) }

  claim a == b

  // No two mix-ups tie, so there's only one way to sort them.
  same_members_sorted(a, b, (first, second) => comes_before(first, second))
}

// The two items are the same in all that a verdict depends on.
spec fn score_alike(a: Model, a_item: Item, b: Model, b_item: Item) -> Bool {
  a.label_count == b.label_count
    and a_item.known == b_item.known
    and a_item.is_silent() == b_item.is_silent()
    and every label in 0..a.label_count {
      a.score(a_item.votes, label) == b.score(b_item.votes, label)
        and a.is_backed(a_item.votes, label) == b.is_backed(b_item.votes, label)
        and a.has_quorum(a_item.votes, label) == b.has_quorum(b_item.votes, label)
    }
}

spec fn all_score_alike(a: Model, a_items: [Item], b: Model, b_items: [Item]) -> Bool {
  a_items.size == b_items.size
    and every index, item in a_items { score_alike(a, item, b, b_items[index]) }
}

proof fn picked_items_score_alike(
  a: Model,
  a_items: [Item],
  b: Model,
  b_items: [Item],
  picks: [Int],
) {
  require b.is_picked_from(a, picks) and are_picked_from(b_items, a_items, picks)
  require every item in a_items { item.votes.size == a.rules.size }

  claim all_score_alike(a, a_items, b, b_items)

  prove every index, item in a_items { score_alike(a, item, b, b_items[index]) } by {
    picked_item_scores_alike(a, item, b, b_items[index], picks)
  }
}

proof fn picked_item_scores_alike(a: Model, a_item: Item, b: Model, b_item: Item, picks: [Int]) {
  require b.is_picked_from(a, picks) and b_item.is_picked_from(a_item, picks)
  require a_item.votes.size == a.rules.size

  claim score_alike(a, a_item, b, b_item)

  prove every label in 0..a.label_count {
    a.score(a_item.votes, label) == b.score(b_item.votes, label)
      and a.has_quorum(a_item.votes, label) == b.has_quorum(b_item.votes, label)
  } by {
    picked_score_is_equal(a.rules, a_item.votes, b.rules, b_item.votes, picks, label)
    backers_are_as_many(a.rules, a_item.votes, b.rules, b_item.votes, label)
  }
}

proof fn margin_counts_agree(
  a: Model,
  a_items: [Item],
  b: Model,
  b_items: [Item],
  label: Int,
  margin: Int,
) {
  require all_score_alike(a, a_items, b, b_items) and 0 <= label < a.label_count

  claim b_items.count(item => b.is_at(item, label, margin))
    == a_items.count(item => a.is_at(item, label, margin))
  claim b.count_reaching(b_items, label, margin) == a.count_reaching(a_items, label, margin)
  claim b.count_right(b_items, label, margin) == a.count_right(a_items, label, margin)

  if a_items.is_empty() { return }
  last = a_items.size - 1
  margin_counts_agree(a, a_items[..last], b, b_items[..last], label, margin)
  prove score_alike(a, a_items[last], b, b_items[last])
  prove b.reaches(b_items[last], label, margin) == a.reaches(a_items[last], label, margin)
}

proof fn verdict_counts_agree(
  a: Model,
  a_items: [Item],
  b: Model,
  b_items: [Item],
  answer: Int,
  label: Int,
  min_margin: Int,
) {
  require all_score_alike(a, a_items, b, b_items) and b.has_bars_of(a)

  claim b.pair_count(b_items, answer, label, min_margin)
    == a.pair_count(a_items, answer, label, min_margin)
  claim b_items.count(item => b.is_given(item, label, min_margin))
    == a_items.count(item => a.is_given(item, label, min_margin))
  claim b_items.count(item => b.is_wrong(item, answer, min_margin))
    == a_items.count(item => a.is_wrong(item, answer, min_margin))
  claim b_items.count(item => b.is_too_close(item, answer, min_margin))
    == a_items.count(item => a.is_too_close(item, answer, min_margin))
  claim b_items.count(item => item.has_answer(answer))
    == a_items.count(item => item.has_answer(answer))

  if a_items.is_empty() { return }
  last = a_items.size - 1
  verdict_counts_agree(a, a_items[..last], b, b_items[..last], answer, label, min_margin)
  prove score_alike(a, a_items[last], b, b_items[last])
  prove every given in 0..a.label_count {
    b.is_given(b_items[last], given, min_margin) == a.is_given(a_items[last], given, min_margin)
  }
}

proof fn vote_counts_agree(a_items: [Item], b_items: [Item], picks: [Int], at: Int) {
  require are_picked_from(b_items, a_items, picks) and 0 <= at < picks.size

  claim b_items.count(item => item.has_right_vote(at))
    == a_items.count(item => item.has_right_vote(picks[at]))
  claim b_items.count(item => item.has_wrong_vote(at))
    == a_items.count(item => item.has_wrong_vote(picks[at]))

  if a_items.is_empty() { return }
  last = a_items.size - 1
  vote_counts_agree(a_items[..last], b_items[..last], picks, at)
}
