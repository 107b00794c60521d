// Frozen weights, and the count that turns an item's votes into a verdict. It uses only whole
// numbers, so the same weights give the same verdicts on every machine.

part of roughvote

pub type Weight = u32

// Rules with the same group share a source, and so aren't independent evidence.
pub data WeightedRule { name: Text, group: Text, weight: Weight }

pub type Model {
  pub readonly label_count: LabelCount,
  pub readonly rules: List<WeightedRule>,
  group_numbers: List<Size>,
}

// A margin is the leading label's score minus the next best.
pub type Verdict =
  | known(label: Label)
  | labeled(label: Label, margin: Int)
  | too_close(margin: Int)
  | no_votes

// Returns the known answer or the label that the rules gave, if there's either.
pub fn Verdict.label(self) -> Label? {
  match self {
    :known(label) | :labeled(label, _) => label
    :too_close(_) | :no_votes => none
  }
}

// Makes a model from weights that were saved or chosen by hand.
pub fn Model.new(label_count: LabelCount, take rules: List<WeightedRule>) -> Model {
  group_numbers = number_groups(rules.map(rule => rule.group))
  Model { label_count, rules, group_numbers }
}

// Gives each rule its group's number, which is the position of the group's first rule.
fn number_groups(groups: [Text]) -> List<Size> {
  var firsts = Map<Text, Size>(), numbers = List<Size>()
  for at, group in groups { numbers.push(firsts.get_or_insert(group, at)) }
  numbers
}

// Returns the item's known answer if it has one, and otherwise counts its votes. The leading label
// has to be at least `min_margin` ahead, and a tie is too close even if that's 0.
pub fn Model.label(self, item: Item, min_margin: Size) -> Verdict fails Problem {
  item.check(@rules.size, @label_count)
  if item.known is some(answer) { return :known(answer) }
  lead = @lead(item.votes) else return :no_votes
  if is_enough(lead.margin, min_margin) {
    :labeled(lead.label, lead.margin)
  } else {
    :too_close(lead.margin)
  }
}

fn is_enough(margin: Int, min_margin: Size) -> Bool { margin > 0 and margin >= min_margin }

data Lead { label: Label, margin: Int }

// Returns a label with the highest score, or none if every rule abstains. A label that has no votes
// scores 0, so only the others need counting.
fn Model.lead(self, votes: [Label?]) -> Lead? {
  voted = voted_labels(votes)
  var leader = try voted.first()
  var best = @score(votes, leader), second = 0
  for at in 1..voted.size {
    score = @score(votes, voted[at])
    second = max(second, min(score, best))
    if score > best { (leader, best) = (voted[at], score) }
  }

  Lead { label: leader, margin: best - second }
}

fn voted_labels(votes: [Label?]) -> List<Label> {
  var labels = List<Label>()
  for vote in votes {
    if vote is some(label) and not labels.has(label) { labels.push(label) }
  }

  labels
}

// Each group adds only the weight of its strongest rule that voted for the label. That's why a copy
// of a rule adds nothing.
fn Model.score(self, votes: [Label?], label: Label) -> Int { @supports(votes, label).sum() }

// Returns what each group adds to a label's score, by the group's number.
fn Model.supports(self, votes: [Label?], label: Label) -> List<Int> {
  var supports = List.filled(@rules.size, 0)
  for at, rule in @rules {
    group = @group_numbers[at]
    if votes[at] == label { supports[group] = max(supports[group], Int(rule.weight)) }
  }

  supports
}
