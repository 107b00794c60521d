// Frozen weights, and the count that turns an item's votes into a verdict. It uses only whole
// numbers, so the same weights give the same verdicts on every machine.

part of roughvote

pub type Weight = u32

// A rule as a model holds it. A weight of 0 gives its votes no say.
pub data WeightedRule { name: Text, group: Text, weight: Weight }

pub type Model {
  pub readonly label_count: LabelCount,
  pub readonly rules: List<WeightedRule>,
  group_numbers: List<Size>,
}
  claim @group_numbers.size == @rules.size
  claim every at, number in @group_numbers {
    number <= at and @rules[number].group == @rules[at].group and starts_group(@rules, number)
  }

// A margin is the leading label's score minus the next best.
pub type Verdict =
  | known(label: Label)
  | labeled(label: Label, margin: Int)
  | too_close(margin: Int)
  | no_votes

// Returns the known answer or the label that the rules gave, if there's either.
pub fn Verdict.label(self) -> Label? {
  match self {
    :known(label) | :labeled(label, _) => label
    :too_close(_) | :no_votes => none
  }
}

// Makes a model from weights that were saved or chosen by hand.
pub fn Model.new(label_count: LabelCount, take rules: List<WeightedRule>) -> Model {
  claim result.label_count == label_count and result.rules == old rules

  group_numbers = number_groups(rules.map(rule => rule.group))
  Model { label_count, rules, group_numbers }
}

// Gives each rule its group's number, which is the position of the group's first rule.
fn number_groups(groups: [Text]) -> List<Size> {
  claim result.size == groups.size
  claim every at, number in result { number <= at and is_first(groups, number, groups[at]) }

  var firsts = Map<Text, Size>(), numbers = List<Size>()
  for at, group in groups {
    invariant every i in 0..at { firsts.has(groups[i]) }
    invariant every name, number in firsts { number < at and is_first(groups, number, name) }

    numbers.push(firsts.get_or_insert(group, at))
  }

  numbers
}

// Returns the item's known answer if it has one, and otherwise counts its votes. The leading label
// has to be at least `min_margin` ahead, and a tie is too close even if that's 0.
pub fn Model.label(self, item: Item, min_margin: Size) -> Verdict fails Problem {
  claim succeeds == item.fits(@rules.size, @label_count)
  claim if fails problem { item.has_problem(problem, @rules.size, @label_count) }
  claim if succeeds { @is_right(result, item, min_margin) }
  claim if succeeds and item.known is none {
    every label in 0..@label_count {
      (result.label() == label) == @gives(item.votes, label, min_margin)
    }
  }

  // Whatever the scores are, these harms never happen.
  claim if succeeds and item.known is some(answer) { result.label() == answer }
  claim if succeeds and item.known is none and result.label() is some(given) {
    any vote in item.votes { vote == given }
  }

  item.check(@rules.size, @label_count)
  if item.known is some(answer) { return :known(answer) }
  lead = @lead(item.votes) else return :no_votes
  if is_enough(lead.margin, min_margin) {
    :labeled(lead.label, lead.margin)
  } else {
    :too_close(lead.margin)
  }
}

fn is_enough(margin: Int, min_margin: Size) -> Bool { margin > 0 and margin >= min_margin }

data Lead { label: Label, margin: Int }

// Returns a label with the highest score, or none if every rule abstains. A label that has no votes
// scores 0, so only the others need counting.
fn Model.lead(self, votes: [Label?]) -> Lead? {
  proved require votes.size == @rules.size and are_in_range(votes, @label_count)

  claim (result is none) == every vote in votes { vote is none }
  claim if result is some(lead) {
    votes.has(lead.label) and @leads_by(votes, lead.label, lead.margin)
  }

  voted = voted_labels(votes)
  var leader = try voted.first()
  var best = @score(votes, leader), second = 0
  for at in 1..voted.size {
    invariant voted[..at].has(leader) and best == total_score(@rules, votes, leader)
    invariant 0 <= second <= best
    invariant every other in voted[..at] {
      other == leader or total_score(@rules, votes, other) <= second
    }

    invariant second == 0 or any other in voted[..at] {
      other != leader and total_score(@rules, votes, other) == second
    }

    score = @score(votes, voted[at])
    second = max(second, min(score, best))
    if score > best { (leader, best) = (voted[at], score) }
  }

  prove every other in 0..@label_count {
    voted.has(other) or total_score(@rules, votes, other) == 0
  } by {
    unvoted_scores_nothing(@rules, votes, other)
  }

  prove second > 0 or total_score(@rules, votes, if leader == 0 { 1 } else { 0 }) == 0

  Lead { label: leader, margin: best - second }
}

fn voted_labels(votes: [Label?]) -> List<Label> {
  claim every vote in votes {
    if vote is some(label) { result.has(label) }
  }

  claim every at, label in result { votes.has(label) and not result[..at].has(label) }

  var labels = List<Label>()
  for vote in votes {
    if vote is some(label) and not labels.has(label) { labels.push(label) }
  }

  labels
}

// Each group adds only the weight of its strongest rule that voted for the label. That's why a copy
// of a rule adds nothing.
fn Model.score(self, votes: [Label?], label: Label) -> Int {
  proved require votes.size == @rules.size

  claim result == total_score(@rules, votes, label) and result >= 0

  @supports(votes, label).sum()
}

// Returns what each group adds to a label's score, by the group's number.
fn Model.supports(self, votes: [Label?], label: Label) -> List<Int> {
  proved require votes.size == @rules.size

  claim result.size == @rules.size
  claim every number, added in result { added == added_at(@rules, votes, label, number) }

  var supports = List.filled(@rules.size, 0)
  for at, rule in @rules {
    invariant every number, added in supports {
      added
        == if starts_group(@rules, number) {
          strongest(@rules, votes, @rules[number].group, label, at)
        } else {
          0
        }
    }

    group = @group_numbers[at]
    if votes[at] == label { supports[group] = max(supports[group], Int(rule.weight)) }
  }

  supports
}
