// What can't change the result of a fit. None of this is compiled.

part of roughvote

// This is SPEC.md's rule from end to end. `more_rules` has a copy of the rule at `original`, which
// may have any name, put in at `place`. Each model is fitted, and then given the `unseen` items.
pub proof fn a_copy_changes_nothing(
  label_count: LabelCount,
  rules: [Rule],
  items: [Item],
  unseen: [Item],
  more_rules: [Rule],
  more_items: [Item],
  more_unseen: [Item],
  original: Size,
  place: Size,
  name: Text,
  max_rounds: RoundLimit,
  min_margin: Size,
) {
  require original < rules.size and place <= rules.size
  require every item in items { item.fits(rules.size, label_count) }
  require every item in unseen { item.fits(rules.size, label_count) }
  require more_rules == rules[..place] + [Rule { ..rules[original], name }] + rules[place..]
  require have_copied_vote(more_items, items, original, place)
  require have_copied_vote(more_unseen, unseen, original, place)

  spec picks = range_list(0, place) + [original] + range_list(place, rules.size)
  claim if fit(label_count, rules, items, max_rounds) returns a
      and fit(label_count, more_rules, more_items, max_rounds) returns b
      and a.model.report(unseen, min_margin) returns before
      and b.model.report(more_unseen, min_margin) returns after {
    b.model.has_starts_of(a.model) and every at, pick in picks {
      b.model.rules[at].weight == a.model.rules[pick].weight
        and after[at] == RuleReport { ..before[pick], name: more_rules[at].name }
    }
  }

  claim if fit(label_count, rules, items, max_rounds) returns a
      and fit(label_count, more_rules, more_items, max_rounds) returns b {
    every index, item in unseen {
      b.model.label(more_unseen[index], min_margin) == a.model.label(item, min_margin)
    }
  }

  prove every rule in 0..rules.size {
    picks[if rule < place { rule } else { rule + 1 }] == rule
  }

  copies_and_order_change_no_fit(
    label_count, rules, items, more_rules, more_items, picks, max_rounds,
  )
  if fit(label_count, rules, items, max_rounds) returns a
      and fit(label_count, more_rules, more_items, max_rounds) returns b {
    copies_and_order_change_no_count(a.model, unseen, b.model, more_unseen, picks, min_margin)
    prove every index, item in unseen {
      b.model.label(more_unseen[index], min_margin) == a.model.label(item, min_margin)
    } by {
      repeats_and_order_change_no_verdict(a.model, item, b.model, more_unseen[index], min_margin)
    }
  }
}

pub spec fn have_copied_vote(longer: [Item], items: [Item], original: Size, place: Size) -> Bool {
  longer.size == items.size and every index, item in items {
    original < item.votes.size
      and place <= item.votes.size
      and longer[index].known == item.known
      and longer[index].votes == item.votes[..place] + [item.votes[original]] + item.votes[place..]
  }
}

// Rule `at` of `b_rules` is rule `picks[at]` of `a_rules`, under any name, and votes as that does.
// It gets that rule's weight and accuracy, to the last bit, and the head starts are the same.
pub proof fn copies_and_order_change_no_fit(
  label_count: LabelCount,
  a_rules: [Rule],
  a_items: [Item],
  b_rules: [Rule],
  b_items: [Item],
  picks: [Int],
  max_rounds: RoundLimit,
) {
  require estimate.are_rules_picked_from(b_rules, a_rules, picks)
  require are_picked_from(b_items, a_items, picks)
  require every item in a_items { item.fits(a_rules.size, label_count) }

  claim every index, item in b_items { item.fits(b_rules.size, label_count) } by {
    picked_item_fits(a_items[index], item, picks, a_rules.size, label_count)
  }

  claim if fit(label_count, a_rules, a_items, max_rounds) returns a
      and fit(label_count, b_rules, b_items, max_rounds) returns b {
    b.rounds == a.rounds
      and b.is_settled == a.is_settled
      and b.model.is_picked_from(a.model, picks)
      and every at, pick in picks { identical(b.accuracies[at], a.accuracies[pick]) }
  }

  if fit(label_count, a_rules, a_items, max_rounds) returns a
      and fit(label_count, b_rules, b_items, max_rounds) returns b {
    // Neither fit can stop before the other.
    estimate.picked_estimates_agree(
      label_count, a_rules, a_items, b_rules, b_items, picks, max_rounds, a.rounds,
    )
    estimate.picked_estimates_agree(
      label_count, a_rules, a_items, b_rules, b_items, picks, max_rounds, b.rounds,
    )
  }
}

// A rule that only votes where the answer is known gets its accuracy from those answers alone,
// however the other rules vote. Its weight also depends on how common the labels are.
pub proof fn no_vote_overrules_a_known_answer(
  label_count: LabelCount,
  rules: [Rule],
  items: [Item],
  rule: Size,
  max_rounds: RoundLimit,
) {
  require rule < rules.size
  require every item in items { item.vote_of(rule) is none or item.known is not none }

  spec record = estimate.marked_record(items, rule, label_count)
  claim if fit(label_count, rules, items, max_rounds) returns fitted {
    identical(fitted.accuracies[rule], record.accuracy_spec(label_count))
  }

  if fit(label_count, rules, items, max_rounds) returns fitted {
    start = estimate.Poll.of(label_count, rules, items).kept_attempt(max_rounds).start
    estimate.every_round_keeps_the_marks(label_count, rules, items, rule, start, fitted.rounds)
  }
}

// `more` has one more item, put in at `place`, on which every rule abstains.
pub proof fn a_silent_item_changes_no_fit(
  label_count: LabelCount,
  rules: [Rule],
  items: [Item],
  more: [Item],
  silent: Item,
  place: Size,
  max_rounds: RoundLimit,
) {
  require silent.is_silent()
  require place <= items.size and more == items[..place] + [silent] + items[place..]

  claim if fit(label_count, rules, items, max_rounds) returns a
      and fit(label_count, rules, more, max_rounds) returns b {
    b.model.rules == a.model.rules
      and b.model.has_starts_of(a.model)
      and identical(b.accuracies, a.accuracies)
      and b.rounds == a.rounds
      and b.is_settled == a.is_settled
  }

  prove estimate.Poll.of(label_count, rules, more) == estimate.Poll.of(label_count, rules, items)
}
