// What the claims mean by a right scorecard. None of this is compiled, and it calls none of the
// code that it judges.

part of roughvote

pub spec fn Model.is_right_scorecard(
  self,
  card: Scorecard,
  items: [Item],
  min_margin: Int,
) -> Bool {
  card.skipped == items.count(item => item.known is none)
    and card.labels.size == @label_count
    and (every label, counts in card.labels { @are_label_counts(counts, label, items, min_margin) })
    and @are_mix_ups(card.mix_ups, items, min_margin)
    and card.rules.size == @rules.size
    and every at, counts in card.rules { @are_rule_counts(counts, at, items) }
}

spec fn Model.are_label_counts(
  self,
  counts: LabelCounts,
  label: Int,
  items: [Item],
  min_margin: Int,
) -> Bool {
  counts.items == items.count(item => item.has_answer(label))
    and counts.right == @pair_count(items, label, label, min_margin)
    and counts.wrong == items.count(item => @is_wrong(item, label, min_margin))
    and counts.too_close == items.count(item => @is_too_close(item, label, min_margin))
    and counts.no_votes == items.count(item => item.has_answer(label) and item.is_silent())
    and counts.given == items.count(item => @is_given(item, label, min_margin))
}

pub spec fn LabelCounts.add_up(self) -> Bool {
  @items == @right + @wrong + @too_close + @no_votes and @right <= @given
}

spec fn Item.has_answer(self, answer: Int) -> Bool { @known is some(known) and known == answer }

// The item has an answer, and its votes alone give it the label.
spec fn Model.is_given(self, item: Item, label: Int, min_margin: Int) -> Bool {
  item.known is not none and 0 <= label < @label_count and @gives(item.votes, label, min_margin)
}

spec fn Model.is_wrong(self, item: Item, answer: Int, min_margin: Int) -> Bool {
  item.has_answer(answer)
    and any label in 0..@label_count { label != answer and @is_given(item, label, min_margin) }
}

spec fn Model.is_too_close(self, item: Item, answer: Int, min_margin: Int) -> Bool {
  item.has_answer(answer)
    and not item.is_silent()
    and every label in 0..@label_count { not @is_given(item, label, min_margin) }
}

// How many of the items with this answer are given this label.
spec fn Model.pair_count(self, items: [Item], answer: Int, label: Int, min_margin: Int) -> Int {
  items.count(item => item.has_answer(answer) and @is_given(item, label, min_margin))
}

spec fn Model.are_mix_ups(self, mix_ups: [MixUp], items: [Item], min_margin: Int) -> Bool {
  are_in_order(mix_ups)
    and every mix_up: MixUp { mix_ups.has(mix_up) == @is_mix_up(mix_up, items, min_margin) }
}

spec fn Model.is_mix_up(self, mix_up: MixUp, items: [Item], min_margin: Int) -> Bool {
  mix_up.answer != mix_up.label
    and mix_up.count > 0
    and mix_up.count == @pair_count(items, mix_up.answer, mix_up.label, min_margin)
}

// The order is strict, so no mix-up is listed twice.
spec fn are_in_order(mix_ups: [MixUp]) -> Bool {
  mix_ups.strictly_sorted((a, b) => comes_before(a, b))
}

spec fn comes_before(a: MixUp, b: MixUp) -> Bool {
  if a.count != b.count { return a.count > b.count }
  if a.answer != b.answer { a.answer < b.answer } else { a.label < b.label }
}

spec fn Model.are_rule_counts(self, counts: RuleCounts, rule: Int, items: [Item]) -> Bool {
  0 <= rule < @rules.size
    and counts.name == @rules[rule].name
    and counts.right == items.count(item => item.has_right_vote(rule))
    and counts.wrong == items.count(item => item.has_wrong_vote(rule))
}

spec fn Item.has_right_vote(self, rule: Int) -> Bool {
  @known is some(answer) and @vote_of(rule) is some(vote) and vote == answer
}

spec fn Item.has_wrong_vote(self, rule: Int) -> Bool {
  @known is some(answer) and @vote_of(rule) is some(vote) and vote != answer
}
