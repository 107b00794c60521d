// What the claims mean by a score, a label being given and a right verdict. None of this is
// compiled, and it calls none of the code that it judges.

part of roughvote

spec fn are_in_range(votes: [Label?], label_count: Int) -> Bool {
  every vote in votes {
    if vote is some(label) { 0 <= label < label_count }
  }
}

pub spec fn Item.fits(self, rule_count: Int, label_count: Int) -> Bool {
  @votes.size == rule_count
    and are_in_range(@votes, label_count)
    and if @known is some(label) { 0 <= label < label_count } else { true }
}

internal spec fn Item.vote_of(self, rule: Int) -> Label? {
  if 0 <= rule < @votes.size { @votes[rule] } else { none }
}

spec fn all_abstain(votes: [Label?]) -> Bool {
  every vote in votes { vote is none }
}

pub spec fn Item.is_silent(self) -> Bool { all_abstain(@votes) }

// The problem is one that the item really has.
pub spec fn Item.has_problem(self, problem: Problem, rule_count: Int, label_count: Int) -> Bool {
  match problem {
    :wrong_vote_count(expected, found) =>
      expected == rule_count and found == @votes.size and found != expected
    :vote_out_of_range(rule, label) =>
      rule < @votes.size and @votes[rule] == label and not (0 <= label < label_count)
    :known_out_of_range(label) => @known == label and not (0 <= label < label_count)
  }
}

// It names the first item that doesn't fit, and a problem that the item has.
pub spec fn BadItem.is_right(self, items: [Item], rule_count: Int, label_count: Int) -> Bool {
  @index < items.size
    and items[@index].has_problem(@problem, rule_count, label_count)
    and every earlier in 0..@index { items[earlier].fits(rule_count, label_count) }
}

spec fn backs(rule: WeightedRule, vote: Label?, group: Str, label: Int) -> Bool {
  rule.group == group and vote is some(given) and given == label
}

// The greatest weight with which a group votes for a label, among the first `count` rules.
spec fn strongest(
  rules: [WeightedRule],
  votes: [Label?],
  group: Str,
  label: Int,
  count: Int,
) -> Int {
  claim result >= 0
  claim if count <= rules.size and count <= votes.size {
    every at in 0..count {
      not backs(rules[at], votes[at], group, label) or rules[at].weight <= result
    }
  }

  claim result == 0
    or (count <= rules.size and count <= votes.size and any at in 0..count {
      backs(rules[at], votes[at], group, label) and rules[at].weight == result
    })

  if count <= 0 or count > rules.size or count > votes.size { return 0 }
  last = count - 1
  earlier = strongest(rules, votes, group, label, last)
  is_backer = backs(rules[last], votes[last], group, label)
  if is_backer { max(earlier, Int(rules[last].weight)) } else { earlier }
}

internal spec fn starts_group(rules: [WeightedRule], at: Int) -> Bool {
  0 <= at < rules.size and every earlier in 0..at { rules[earlier].group != rules[at].group }
}

internal spec fn is_first(names: [Text], at: Int, name: Str) -> Bool {
  0 <= at < names.size and names[at] == name and every earlier in 0..at { names[earlier] != name }
}

// Each group is counted once, at its first rule.
internal spec fn added_at(rules: [WeightedRule], votes: [Label?], label: Int, at: Int) -> Int {
  if starts_group(rules, at) {
    strongest(rules, votes, rules[at].group, label, rules.size)
  } else {
    0
  }
}

// What all the groups add to a label's head start.
internal spec fn total_score(rules: [WeightedRule], votes: [Label?], label: Int) -> Int {
  range_list(0, rules.size).sum(at => added_at(rules, votes, label, at))
}

pub spec fn Model.start_of(self, label: Int) -> Int { start_in(@starts, label) }

pub spec fn Model.has_no_starts(self) -> Bool {
  every label in 0..@label_count { @start_of(label) == 0 }
}

pub spec fn Model.has_starts_of(self, other: Model) -> Bool {
  @label_count == other.label_count
    and every label in 0..@label_count { @start_of(label) == other.start_of(label) }
}

pub spec fn Model.bar_of(self, label: Int) -> Bar {
  if 0 <= label < @given_bars.size { @given_bars[label] } else { :at_least(0) }
}

pub spec fn Model.has_no_bars(self) -> Bool {
  every label in 0..@label_count { @bar_of(label) == :at_least(0) }
}

pub spec fn Model.has_bars_of(self, other: Model) -> Bool {
  @label_count == other.label_count
    and every label in 0..@label_count { @bar_of(label) == other.bar_of(label) }
}

// The two models differ in nothing but their bars and quorums, if in those.
pub spec fn Model.has_scores_of(self, other: Model) -> Bool {
  @rules == other.rules and @has_starts_of(other)
}

spec fn Model.reaches_bar(self, label: Int, margin: Int) -> Bool {
  match @bar_of(label) {
    :at_least(bar) => bar <= margin
    :closed => false
  }
}

spec fn start_in(starts: [Weight], label: Int) -> Int {
  if 0 <= label < starts.size { starts[label] } else { 0 }
}

spec fn are_top_two(starts: [Weight], label_count: Int, first: Int, second: Int) -> Bool {
  0 <= first < label_count
    and 0 <= second < label_count
    and first != second
    and start_in(starts, second) <= start_in(starts, first)
    and every other, start in starts { other == first or start <= start_in(starts, second) }
}

spec fn Model.score(self, votes: [Label?], label: Int) -> Int {
  @start_of(label) + total_score(@rules, votes, label)
}

// A rule whose weight is above 0 voted for the label.
spec fn Model.is_backed(self, votes: [Label?], label: Int) -> Bool {
  votes.size == @rules.size and any at, rule in @rules {
    rule.weight > 0 and votes[at] is some(given) and given == label
  }
}

// The rule voted for the label, its weight is above 0, and it doesn't repeat an earlier rule's vote
// with that rule's group and weight.
spec fn is_new_backer(rules: [WeightedRule], votes: [Label?], label: Int, at: Int) -> Bool {
  0 <= at < rules.size
    and votes.size == rules.size
    and rules[at].weight > 0
    and backs(rules[at], votes[at], rules[at].group, label)
    and every earlier in 0..at {
      not backs(rules[earlier], votes[earlier], rules[at].group, label)
        or rules[earlier].weight != rules[at].weight
    }
}

spec fn backer_count(rules: [WeightedRule], votes: [Label?], label: Int) -> Int {
  range_list(0, rules.size).count(at => is_new_backer(rules, votes, label, at))
}

spec fn Model.has_quorum(self, votes: [Label?], label: Int) -> Bool {
  backer_count(@rules, votes, label) >= @quorum
}

// The best of the other labels scores exactly `margin` less than this one.
spec fn Model.leads_by(self, votes: [Label?], label: Int, margin: Int) -> Bool {
  next_best = @score(votes, label) - margin
  0 <= label < @label_count
    and (every other in 0..@label_count { other == label or @score(votes, other) <= next_best })
    and any other in 0..@label_count { other != label and @score(votes, other) == next_best }
}

// The label is backed, and is ahead of every other by exactly `margin`.
spec fn Model.wins_by(self, votes: [Label?], label: Int, margin: Int) -> Bool {
  margin > 0 and @is_backed(votes, label) and @leads_by(votes, label, margin)
}

// The label is backed, and far enough ahead of every other.
spec fn Model.is_ahead(self, votes: [Label?], label: Int, min_margin: Int) -> Bool {
  @is_backed(votes, label) and every other in 0..@label_count {
    other == label or @score(votes, label) - @score(votes, other) >= max(min_margin, 1)
  }
}

spec fn Model.gives_without_bars(self, votes: [Label?], label: Int, min_margin: Int) -> Bool {
  @is_ahead(votes, label, min_margin) and @has_quorum(votes, label)
}

// The label would be given without bars, and its lead over every other reaches its bar.
// `Model.label` claims that it's given just then.
pub spec fn Model.gives(self, votes: [Label?], label: Int, min_margin: Int) -> Bool {
  @gives_without_bars(votes, label, min_margin) and every other in 0..@label_count {
    other == label or @reaches_bar(label, @score(votes, label) - @score(votes, other))
  }
}

pub spec fn Model.is_right(self, verdict: Verdict, item: Item, min_margin: Int) -> Bool {
  is_contest = item.known is none and not item.is_silent()
  match verdict {
    :known(label) => item.known == label
    :no_votes => item.known is none and item.is_silent()
    :labeled(label, margin) => is_contest
      and @wins_by(item.votes, label, margin)
      and margin >= min_margin
      and @reaches_bar(label, margin)
      and @has_quorum(item.votes, label)
    :too_close(margin) => is_contest
      and if margin == 0 {
        every label in 0..@label_count { not @is_ahead(item.votes, label, 0) }
      } else {
        any label in 0..@label_count {
          @wins_by(item.votes, label, margin)
            and (margin < min_margin
              or not @reaches_bar(label, margin)
              or not @has_quorum(item.votes, label))
        }
      }
  }
}

proof fn backing_adds_to_the_score(model: Model, votes: [Label?], label: Int) {
  require votes.size == model.rules.size

  claim total_score(model.rules, votes, label) >= 0
  claim model.is_backed(votes, label) == (total_score(model.rules, votes, label) > 0)

  prove every at, first in model.group_numbers {
    not backs(model.rules[at], votes[at], model.rules[at].group, label)
      or model.rules[at].weight <= total_score(model.rules, votes, label)
  } by {
    one_group_adds_no_more_than_all(model.rules, votes, label, first, model.rules.size)
  }
}

proof fn one_group_adds_no_more_than_all(
  rules: [WeightedRule],
  votes: [Label?],
  label: Int,
  first: Int,
  count: Int,
) {
  require 0 <= first < count

  claim added_at(rules, votes, label, first)
    <= range_list(0, count).sum(at => added_at(rules, votes, label, at))

  if first < count - 1 {
    one_group_adds_no_more_than_all(rules, votes, label, first, count - 1)
  }
}
