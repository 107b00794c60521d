// What can't change the result of a fit. None of this is compiled.

part of roughvote

// Rule `at` of `b_rules` is rule `picks[at]` of `a_rules`, under any name, and votes as that does.
// It gets that rule's weight and accuracy, to the last bit.
pub proof fn copies_and_order_change_no_fit(
  label_count: LabelCount,
  a_rules: [Rule],
  a_items: [Item],
  b_rules: [Rule],
  b_items: [Item],
  picks: [Int],
  max_rounds: RoundLimit,
) {
  require estimate.are_rules_picked_from(b_rules, a_rules, picks)
  require are_picked_from(b_items, a_items, picks)
  require every item in a_items { item.fits(a_rules.size, label_count) }

  claim every index, item in b_items { item.fits(b_rules.size, label_count) } by {
    picked_item_fits(a_items[index], item, picks, a_rules.size, label_count)
  }

  claim if fit(label_count, a_rules, a_items, max_rounds) returns a
      and fit(label_count, b_rules, b_items, max_rounds) returns b {
    b.rounds == a.rounds
      and b.is_settled == a.is_settled
      and b.model.is_picked_from(a.model, picks)
      and every at, pick in picks { identical(b.accuracies[at], a.accuracies[pick]) }
  }

  if fit(label_count, a_rules, a_items, max_rounds) returns a
      and fit(label_count, b_rules, b_items, max_rounds) returns b {
    // Neither fit can stop before the other.
    estimate.picked_estimates_agree(
      label_count, a_rules, a_items, b_rules, b_items, picks, a.rounds,
    )
    estimate.picked_estimates_agree(
      label_count, a_rules, a_items, b_rules, b_items, picks, b.rounds,
    )
  }
}
