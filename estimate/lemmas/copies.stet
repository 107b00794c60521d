// Proves that copying or reordering rules changes no bit of an estimate, since it changes no guess
// and no total in any round. None of this is compiled.

part of estimate

pub spec fn are_rules_picked_from(rules: [Rule], from: [Rule], picks: [Int]) -> Bool {
  cover(picks, from.size)
    and rules.size == picks.size
    and every at, pick in picks { rules[at].group == from[pick].group }
}

pub proof fn picked_estimates_agree(
  label_count: LabelCount,
  a_rules: [Rule],
  a_items: [Item],
  b_rules: [Rule],
  b_items: [Item],
  picks: [Int],
  max_rounds: Int,
  rounds: Int,
) {
  require are_rules_picked_from(b_rules, a_rules, picks)
    and are_picked_from(b_items, a_items, picks)
  require every item in a_items { item.votes.size == a_rules.size }

  spec a = Poll.of(label_count, a_rules, a_items).kept_attempt(max_rounds)
  spec b = Poll.of(label_count, b_rules, b_items).kept_attempt(max_rounds)
  claim b.settles_in(rounds) == a.settles_in(rounds)
  claim every at, pick in picks {
    identical(b.record_after(rounds, at), a.record_after(rounds, pick))
  }

  claim b.head_starts_after(rounds) == a.head_starts_after(rounds)
  claim every at, pick in picks { b.weights_after(rounds)[at] == a.weights_after(rounds)[pick] }

  same_items_have_votes(a_items, b_items, picks, a_rules.size)
  same_attempt_is_kept(a.poll, b.poll, picks, max_rounds)
  rounds_agree(a, b, picks, rounds + 1)
  both_settle(a, b, picks, rounds)
  prove every at, pick in picks {
    identical(b.round(rounds).records(at), a.round(rounds).records(pick))
  } by {
    rule_totals_agree(a.round(rounds), b.round(rounds), picks, at)
  }

  prove every at, pick in picks {
    b.weights_after(rounds)[at] == a.weights_after(rounds)[pick]
  } by {
    weighing_totals_agree(a.round(rounds), b.round(rounds), picks, at)
  }
}

proof fn same_attempt_is_kept(a: Poll, b: Poll, picks: [Int], max_rounds: Int) {
  require b.is_picked_from(a, picks)

  claim b.kept_attempt(max_rounds).start == a.kept_attempt(max_rounds).start

  prove b.has_enough_answers() == a.has_enough_answers() by {
    answer_counts_agree(a, a.items, b, b.items, picks)
  }

  a_first = Attempt { poll: a, start: :answers }
  b_first = Attempt { poll: b, start: :answers }
  last_rounds_agree(a_first, b_first, picks, 1, max_rounds)
  both_are_borne_out(a_first, b_first, picks, a_first.last_round(1, max_rounds))
}

proof fn answer_counts_agree(a: Poll, a_items: [Item], b: Poll, b_items: [Item], picks: [Int]) {
  require are_rules_picked_from(b.rules, a.rules, picks)
    and are_picked_from(b_items, a_items, picks)
  require every item in a_items { item.votes.size == a.rules.size }

  claim b_items.count(item => item.known is not none)
    == a_items.count(item => item.known is not none)
  claim b_items.count(item => b.is_checked(item)) == a_items.count(item => a.is_checked(item))

  if a_items.is_empty() { return }
  last = a_items.size - 1
  answer_counts_agree(a, a_items[..last], b, b_items[..last], picks)
  same_groups_vote(a, a_items[last], b, b_items[last], picks)
}

proof fn both_settle(a: Attempt, b: Attempt, picks: [Int], number: Int) {
  require b.is_picked_from(a, picks)

  claim b.settles_in(number) == a.settles_in(number)

  rounds_agree(a, b, picks, number)
  rounds_agree(a, b, picks, number + 1)
}

proof fn last_rounds_agree(a: Attempt, b: Attempt, picks: [Int], number: Int, max_rounds: Int) {
  require b.is_picked_from(a, picks)
  decreases max_rounds - number

  claim b.last_round(number, max_rounds) == a.last_round(number, max_rounds)

  both_settle(a, b, picks, number)
  if number < max_rounds { last_rounds_agree(a, b, picks, number + 1, max_rounds) }
}

proof fn both_are_borne_out(a: Attempt, b: Attempt, picks: [Int], rounds: Int) {
  require b.is_picked_from(a, picks)

  claim b.is_borne_out_after(rounds) == a.is_borne_out_after(rounds)

  rounds_agree(a, b, picks, rounds)
  prove every at, pick in picks {
    b.stands_out_after(rounds, at) == a.stands_out_after(rounds, pick)
  } by {
    rule_totals_agree(a.round(rounds), b.round(rounds), picks, at)
    weighing_totals_agree(a.round(rounds), b.round(rounds), picks, at)
  }
}

proof fn weighing_totals_agree(a: Round, b: Round, picks: [Int], at: Int) {
  require b.is_picked_from(a, picks) and 0 <= at < picks.size

  claim identical(b.item_counts(), a.item_counts())
  claim identical(b.poll.vote_counts(at), a.poll.vote_counts(picks[at]))

  prove every label in 0..a.poll.label_count {
    identical(b.item_counts()[label], a.item_counts()[label])
      and identical(b.poll.vote_counts(at)[label], a.poll.vote_counts(picks[at])[label])
  } by {
    label_totals_agree(a, b, picks, label, a.poll.items.size)
    label_votes_agree(a.poll, b.poll, picks, at, label, a.poll.items.size)
  }
}

proof fn label_votes_agree(a: Poll, b: Poll, picks: [Int], at: Int, label: Int, count: Int) {
  require b.is_picked_from(a, picks) and 0 <= at < picks.size

  claim identical(b.vote_count(at, label, count), a.vote_count(picks[at], label, count))

  if count <= 0 or count > a.items.size { return }
  label_votes_agree(a, b, picks, at, label, count - 1)
  same_groups_vote(a, a.items[count - 1], b, b.items[count - 1], picks)
  vote_counts_agree(a, a.items, b, b.items, picks, at, label)
}

spec fn Poll.is_picked_from(self, from: Poll, picks: [Int]) -> Bool {
  @label_count == from.label_count
    and are_rules_picked_from(@rules, from.rules, picks)
    and are_picked_from(@items, from.items, picks)
    and every item in from.items { item.votes.size == from.rules.size }
}

spec fn Attempt.is_picked_from(self, from: Attempt, picks: [Int]) -> Bool {
  @start == from.start and @poll.is_picked_from(from.poll, picks)
}

spec fn Round.is_picked_from(self, from: Round, picks: [Int]) -> Bool {
  @poll.is_picked_from(from.poll, picks)
    and @head_starts == from.head_starts
    and @strengths.size == picks.size
    and from.strengths.size == from.poll.rules.size
    and every at, pick in picks { @strengths[at] == from.strengths[pick] }
}

proof fn same_items_have_votes(a: [Item], b: [Item], picks: [Int], rule_count: Int) {
  require cover(picks, rule_count) and are_picked_from(b, a, picks)
  require every item in a { item.votes.size == rule_count }

  claim are_picked_from(
    b.filter(item => not item.is_silent()),
    a.filter(item => not item.is_silent()),
    picks,
  )

  if a.is_empty() { return }
  last = a.size - 1
  same_items_have_votes(a[..last], b[..last], picks, rule_count)
  prove b[last].is_silent() == a[last].is_silent()
}

proof fn rounds_agree(a: Attempt, b: Attempt, picks: [Int], number: Int) {
  require b.is_picked_from(a, picks)

  claim b.round(number).is_picked_from(a.round(number), picks)

  if number <= 1 {
    prove every at, pick in picks {
      identical(
        b.poll.known_record(at, b.poll.items.size),
        a.poll.known_record(pick, a.poll.items.size),
      )
    } by {
      known_records_agree(a.poll, b.poll, picks, at, a.poll.items.size)
    }
  } else {
    rounds_agree(a, b, picks, number - 1)
    next_rounds_agree(a.round(number - 1), b.round(number - 1), picks)
  }
}

proof fn known_records_agree(a: Poll, b: Poll, picks: [Int], at: Int, count: Int) {
  require b.is_picked_from(a, picks) and 0 <= at < picks.size

  claim identical(b.known_record(at, count), a.known_record(picks[at], count))

  if count > 0 { known_records_agree(a, b, picks, at, count - 1) }
}

proof fn next_rounds_agree(a: Round, b: Round, picks: [Int]) {
  require b.is_picked_from(a, picks)

  claim b.next().is_picked_from(a.next(), picks)

  prove every at, pick in picks { b.next().strengths[at] == a.next().strengths[pick] } by {
    rule_totals_agree(a, b, picks, at)
    weighing_totals_agree(a, b, picks, at)
  }

  prove every label in 0..a.poll.label_count {
    b.next().head_starts[label] == a.next().head_starts[label]
  } by {
    label_totals_agree(a, b, picks, label, a.poll.items.size)
  }
}

proof fn rule_totals_agree(a: Round, b: Round, picks: [Int], at: Int) {
  require b.is_picked_from(a, picks) and 0 <= at < picks.size

  claim identical(b.records(at), a.records(picks[at]))
    and identical(b.others(at), a.others(picks[at]))

  prove every label in 0..a.poll.label_count {
    identical(b.records(at)[label], a.records(picks[at])[label])
      and identical(b.others(at)[label], a.others(picks[at])[label])
  } by {
    label_totals_agree(a, b, picks, label, a.poll.items.size)
  }
}

proof fn label_totals_agree(a: Round, b: Round, picks: [Int], label: Int, count: Int) {
  require b.is_picked_from(a, picks)

  claim identical(b.turnout(label, count), a.turnout(label, count))
  claim identical(b.item_count(label, count), a.item_count(label, count))
  claim every at, pick in picks {
    identical(b.record(at, label, count), a.record(pick, label, count))
  }

  claim every at, pick in picks {
    identical(b.own_turnout(at, label, count), a.own_turnout(pick, label, count))
  }

  if count <= 0 or count > a.poll.items.size { return }
  last = count - 1
  label_totals_agree(a, b, picks, label, last)
  shares_agree(a, a.poll.items[last], b, b.poll.items[last], picks, label)
  same_groups_vote(a.poll, a.poll.items[last], b.poll, b.poll.items[last], picks)
  item_counts_agree(
    a.poll,
    a.poll.items[last],
    a.poll.items,
    b.poll,
    b.poll.items[last],
    b.poll.items,
    picks,
  )
  prove identical(b.poll.item_worth(b.poll.items[last]), a.poll.item_worth(a.poll.items[last]))
  prove every at, pick in picks {
    vote = a.poll.items[last].vote_of(pick) else 0
    identical(b.poll.lone_worth(at, vote), a.poll.lone_worth(pick, vote))
  } by {
    vote_counts_agree(
      a.poll,
      a.poll.items,
      b.poll,
      b.poll.items,
      picks,
      at,
      a.poll.items[last].vote_of(pick) else 0,
    )
  }
}

proof fn shares_agree(a: Round, a_item: Item, b: Round, b_item: Item, picks: [Int], label: Int) {
  require b.is_picked_from(a, picks) and b_item.is_picked_from(a_item, picks)
  require a_item.votes.size == a.poll.rules.size

  claim identical(b.guess(b_item, label), a.guess(a_item, label))

  prove every other in 0..a.poll.label_count {
    b.scores(b_item)[other] == a.scores(a_item)[other]
  } by {
    picked_score_is_equal(a.rules(), a_item.votes, b.rules(), b_item.votes, picks, other)
  }
}

proof fn vote_counts_agree(
  a: Poll,
  a_items: [Item],
  b: Poll,
  b_items: [Item],
  picks: [Int],
  at: Int,
  label: Int,
) {
  require are_rules_picked_from(b.rules, a.rules, picks)
    and are_picked_from(b_items, a_items, picks)
  require 0 <= at < picks.size and every item in a_items { item.votes.size == a.rules.size }

  claim b_items.count(item => b.is_lone_vote(item, at, label))
    == a_items.count(item => a.is_lone_vote(item, picks[at], label))
  claim b_items.count(item => b.is_vouching_vote(item, at, label))
    == a_items.count(item => a.is_vouching_vote(item, picks[at], label))

  if a_items.is_empty() { return }
  last = a_items.size - 1
  vote_counts_agree(a, a_items[..last], b, b_items[..last], picks, at, label)
  same_groups_vote(a, a_items[last], b, b_items[last], picks)
  prove b.outvotes(b_items[last], at) == a.outvotes(a_items[last], picks[at])
}

proof fn item_counts_agree(
  a: Poll,
  a_item: Item,
  a_items: [Item],
  b: Poll,
  b_item: Item,
  b_items: [Item],
  picks: [Int],
) {
  require are_rules_picked_from(b.rules, a.rules, picks)
    and are_picked_from(b_items, a_items, picks)
  require b_item.is_picked_from(a_item, picks) and a_item.votes.size == a.rules.size
  require every item in a_items { item.votes.size == a.rules.size }

  claim b_items.count(other => b.is_lone(other) and b.share_a_group(b_item, other))
    == a_items.count(other => a.is_lone(other) and a.share_a_group(a_item, other))
  claim b_items.count(other => b.is_checked(other) and b.share_a_group(b_item, other))
    == a_items.count(other => a.is_checked(other) and a.share_a_group(a_item, other))

  if a_items.is_empty() { return }
  last = a_items.size - 1
  item_counts_agree(a, a_item, a_items[..last], b, b_item, b_items[..last], picks)
  same_groups_vote(a, a_item, b, b_item, picks)
  same_groups_vote(a, a_items[last], b, b_items[last], picks)
  prove b.share_a_group(b_item, b_items[last]) == a.share_a_group(a_item, a_items[last])
}

proof fn same_groups_vote(a: Poll, a_item: Item, b: Poll, b_item: Item, picks: [Int]) {
  require are_rules_picked_from(b.rules, a.rules, picks) and b_item.is_picked_from(a_item, picks)
  require a_item.votes.size == a.rules.size

  claim every rule in a.rules {
    b.group_votes(rule.group, b_item) == a.group_votes(rule.group, a_item)
  }

  claim b.group_count(b_item) == a.group_count(a_item)

  // Each count is a score, and picking rules changes no score.
  group_count_is_a_score(a, a_item)
  group_count_is_a_score(b, b_item)
  picked_score_is_equal(
    a.as_equals(),
    as_unanimous(a_item),
    b.as_equals(),
    as_unanimous(b_item),
    picks,
    0,
  )
}

spec fn Poll.as_equals(self) -> List<roughvote.WeightedRule> {
  @rules.map(rule => roughvote.WeightedRule { name: "", group: rule.group, weight: 1 })
}

spec fn as_unanimous(item: Item) -> List<Label?> {
  item.votes.map(vote => if vote is none { none } else { some(0) })
}

// If every weight is 1 and every vote is for one label, its score is how many groups voted.
proof fn group_count_is_a_score(poll: Poll, item: Item) {
  require item.votes.size == poll.rules.size

  claim poll.group_count(item) == total_score(poll.as_equals(), as_unanimous(item), 0)

  prove every at in 0..poll.rules.size {
    added_at(poll.as_equals(), as_unanimous(item), 0, at) == Int(poll.stands_for_voters(at, item))
  }
}
