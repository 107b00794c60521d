// What the claims mean by a right report. None of this is compiled, and it calls none of the code
// that it judges.

part of roughvote

pub spec fn Model.is_right_report(
  self,
  report: RuleReport,
  rule: Int,
  items: [Item],
  min_margin: Int,
) -> Bool {
  0 <= rule < @rules.size
    and report.name == @rules[rule].name
    and report.coverage == items.count(item => item.vote_of(rule) is not none)
    and report.conflicts == items.count(item => item.is_opposed(rule))
    and report.decisive == items.count(item => @is_decisive(item, rule, min_margin))
}

spec fn Item.is_opposed(self, rule: Int) -> Bool {
  @vote_of(rule) is some(label) and any vote in @votes { vote is some(other) and other != label }
}

spec fn Model.is_decisive(self, item: Item, rule: Int, min_margin: Int) -> Bool {
  item.known is none
    and item.votes.size == @rules.size
    and item.vote_of(rule) is some(label)
    and @gives(item.votes, label, min_margin)
    and not @gives(withdrawn(@rules, item.votes, rule), label, min_margin)
}

// The label would be given without bars, and its lead over every other reaches its bar.
// `Model.label` claims that it's given just then.
pub spec fn Model.gives(self, votes: [Label?], label: Int, min_margin: Int) -> Bool {
  @gives_without_bars(votes, label, min_margin) and every other in 0..@label_count {
    other == label or @reaches_bar(label, @score(votes, label) - @score(votes, other))
  }
}

spec fn Model.gives_without_bars(self, votes: [Label?], label: Int, min_margin: Int) -> Bool {
  @is_ahead(votes, label, min_margin) and @has_quorum(votes, label)
}

// The label is backed, and far enough ahead of every other.
spec fn Model.is_ahead(self, votes: [Label?], label: Int, min_margin: Int) -> Bool {
  @is_backed(votes, label) and every other in 0..@label_count {
    other == label or @score(votes, label) - @score(votes, other) >= max(min_margin, 1)
  }
}

// Verdicts and decisive votes both go by `gives`. So in a model that's made from weights alone, all
// that either asks of a label is a large enough lead in weight.
pub proof fn weights_alone_decide(model: Model, votes: [Label?], label: Label, min_margin: Size) {
  require model.has_no_starts() and model.has_no_bars() and model.quorum == 1
  require votes.size == model.rules.size and 0 <= label < model.label_count

  claim model.gives(votes, label, min_margin) == every other in 0..model.label_count {
    lead = total_score(model.rules, votes, label) - total_score(model.rules, votes, other)
    other == label or lead >= max(min_margin, 1)
  }

  a_quorum_of_one_withholds_nothing(model, votes, label)
  backing_adds_to_the_score(model, votes, label)
  backing_adds_to_the_score(model, votes, if label == 0 { 1 } else { 0 })
}

// The votes, without the rule's, or any in its group that has the same label and weight.
spec fn withdrawn(rules: [WeightedRule], votes: [Label?], rule: Int) -> List<Label?> {
  require 0 <= rule < rules.size and votes.size == rules.size

  range_list(0, votes.size).map(at => {
    is_alike = rules[at].group == rules[rule].group and rules[at].weight == rules[rule].weight
    if is_alike and votes[at] == votes[rule] { none } else { votes[at] }
  })
}

// Withdrawing a vote only changes what its own group adds to its own label.
proof fn withdrawing_moves_one_group(
  rules: [WeightedRule],
  votes: [Label?],
  rule: Int,
  first: Int,
  label: Int,
) {
  require 0 <= rule < rules.size and votes.size == rules.size
  require starts_group(rules, first) and rules[first].group == rules[rule].group

  spec rest = withdrawn(rules, votes, rule)
  claim total_score(rules, votes, label) - total_score(rules, rest, label)
    == added_at(rules, votes, label, first) - added_at(rules, rest, label, first)
  claim votes[rule] == label or total_score(rules, votes, label) == total_score(rules, rest, label)

  sum_differs_at(
    range_list(0, rules.size),
    first,
    at => added_at(rules, votes, label, at),
    at => added_at(rules, rest, label, at),
  )
}

// The votes that are withdrawn together count as one backer, or as none.
proof fn withdrawing_loses_one_backer(
  rules: [WeightedRule],
  votes: [Label?],
  rule: Int,
  label: Int,
) {
  require 0 <= rule < rules.size and votes.size == rules.size

  spec rest = withdrawn(rules, votes, rule)
  claim backer_count(rules, votes, label) - backer_count(rules, rest, label)
    == Int(votes[rule] == label and rules[rule].weight > 0)

  positions = range_list(0, rules.size)
  if votes[rule] == label and positions.find_where(at => rest[at] != votes[at]) is some(first) {
    count_differs_at(
      positions,
      first,
      at => is_new_backer(rules, votes, label, at),
      at => is_new_backer(rules, rest, label, at),
    )
  }
}

// A vote is decisive just if the label loses all its support with it, too much of its margin, or
// its quorum.
proof fn decisive_by_loss(
  model: Model,
  item: Item,
  rule: Int,
  label: Int,
  margin: Int,
  min_margin: Int,
) {
  require item.fits(model.rules.size, model.label_count) and item.known is none
  require 0 <= rule < model.rules.size
  require model.wins_by(item.votes, label, margin) and margin >= min_margin
  require model.reaches_bar(label, margin) and model.has_quorum(item.votes, label)

  spec rest = withdrawn(model.rules, item.votes, rule)
  spec loss = total_score(model.rules, item.votes, label) - total_score(model.rules, rest, label)
  claim model.is_decisive(item, rule, min_margin)
    == (loss == total_score(model.rules, item.votes, label)
      or margin - loss < max(min_margin, 1)
      or not model.reaches_bar(label, margin - loss)
      or (backer_count(model.rules, item.votes, label) == model.quorum
        and model.quorum > 1
        and item.votes[rule] == label
        and model.rules[rule].weight > 0))

  withdrawing_loses_one_backer(model.rules, item.votes, rule, label)
  backing_adds_to_the_score(model, item.votes, label)
  backing_adds_to_the_score(model, rest, label)
  a_quorum_of_one_withholds_nothing(model, rest, label)
  prove every other in 0..model.label_count {
    item.votes[rule] == other
      or total_score(model.rules, item.votes, other) == total_score(model.rules, rest, other)
  } by {
    withdrawing_moves_one_group(model.rules, item.votes, rule, model.group_numbers[rule], other)
  }
}
