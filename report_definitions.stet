// What the claims mean by a right report. None of this is compiled, and it calls none of the code
// that it judges.

part of roughvote

pub spec fn Model.is_right_report(
  self,
  report: RuleReport,
  rule: Int,
  items: [Item],
  min_margin: Int,
) -> Bool {
  0 <= rule < @rules.size
    and report.name == @rules[rule].name
    and report.coverage == items.count(item => item.vote_of(rule) is not none)
    and report.conflicts == items.count(item => item.is_opposed(rule))
    and report.decisive == items.count(item => @is_decisive(item, rule, min_margin))
}

spec fn Item.is_opposed(self, rule: Int) -> Bool {
  @vote_of(rule) is some(label) and any vote in @votes { vote is some(other) and other != label }
}

spec fn Model.is_decisive(self, item: Item, rule: Int, min_margin: Int) -> Bool {
  item.known is none
    and item.votes.size == @rules.size
    and item.vote_of(rule) is some(label)
    and @gives(item.votes, label, min_margin)
    and not @gives(withdrawn(@rules, item.votes, rule), label, min_margin)
}

// This is the earlier report, with one more decisive vote if `is_decisive`.
spec fn RuleReport.is_after_counting(self, earlier: RuleReport, is_decisive: Bool) -> Bool {
  self == RuleReport { ..earlier, decisive: @decisive }
    and @decisive == earlier.decisive + Int(is_decisive)
}

// The votes, without the rule's, or any in its group that has the same label and weight.
spec fn withdrawn(rules: [WeightedRule], votes: [Label?], rule: Int) -> List<Label?> {
  require 0 <= rule < rules.size and votes.size == rules.size

  range_list(0, votes.size).map(at => {
    is_alike = rules[at].group == rules[rule].group and rules[at].weight == rules[rule].weight
    if is_alike and votes[at] == votes[rule] { none } else { votes[at] }
  })
}

// Withdrawing a vote only changes what its own group adds to its own label.
proof fn withdrawing_moves_one_group(
  rules: [WeightedRule],
  votes: [Label?],
  rule: Int,
  first: Int,
  label: Int,
) {
  require 0 <= rule < rules.size and votes.size == rules.size
  require starts_group(rules, first) and rules[first].group == rules[rule].group

  spec rest = withdrawn(rules, votes, rule)
  claim total_score(rules, votes, label) - total_score(rules, rest, label)
    == added_at(rules, votes, label, first) - added_at(rules, rest, label, first)
  claim votes[rule] == label or total_score(rules, votes, label) == total_score(rules, rest, label)

  sum_differs_at(
    range_list(0, rules.size),
    first,
    at => added_at(rules, votes, label, at),
    at => added_at(rules, rest, label, at),
  )
}

// The votes that are withdrawn together count as one backer, or as none.
proof fn withdrawing_loses_one_backer(
  rules: [WeightedRule],
  votes: [Label?],
  rule: Int,
  label: Int,
) {
  require 0 <= rule < rules.size and votes.size == rules.size

  spec rest = withdrawn(rules, votes, rule)
  claim backer_count(rules, votes, label) - backer_count(rules, rest, label)
    == Int(votes[rule] == label and rules[rule].weight > 0)

  positions = range_list(0, rules.size)
  if votes[rule] == label and positions.find_where(at => rest[at] != votes[at]) is some(first) {
    count_differs_at(
      positions,
      first,
      at => is_new_backer(rules, votes, label, at),
      at => is_new_backer(rules, rest, label, at),
    )
  }
}

// A vote is decisive just if the label loses all its support with it, too much of its margin, or
// its quorum.
proof fn decisive_by_loss(
  model: Model,
  item: Item,
  rule: Int,
  label: Int,
  margin: Int,
  min_margin: Int,
) {
  require item.fits(model.rules.size, model.label_count) and item.known is none
  require 0 <= rule < model.rules.size
  require model.wins_by(item.votes, label, margin) and margin >= min_margin
  require model.reaches_bar(label, margin) and model.has_quorum(item.votes, label)

  spec rest = withdrawn(model.rules, item.votes, rule)
  spec loss = total_score(model.rules, item.votes, label) - total_score(model.rules, rest, label)
  claim model.is_decisive(item, rule, min_margin)
    == (loss == total_score(model.rules, item.votes, label)
      or margin - loss < max(min_margin, 1)
      or not model.reaches_bar(label, margin - loss)
      or (backer_count(model.rules, item.votes, label) == model.quorum
        and model.quorum > 1
        and item.votes[rule] == label
        and model.rules[rule].weight > 0))

  withdrawing_loses_one_backer(model.rules, item.votes, rule, label)
  backing_adds_to_the_score(model, item.votes, label)
  backing_adds_to_the_score(model, rest, label)
  a_quorum_of_one_withholds_nothing(model, rest, label)
  prove every other in 0..model.label_count {
    item.votes[rule] == other
      or total_score(model.rules, item.votes, other) == total_score(model.rules, rest, other)
  } by {
    withdrawing_moves_one_group(model.rules, item.votes, rule, model.group_numbers[rule], other)
  }
}
