// Frozen weights and head starts, and the count that turns an item's votes into a verdict. It uses
// only whole numbers, so the same model gives the same verdicts on every machine.

part of roughvote

pub type Weight = u32

// A rule as a model holds it. A weight of 0 gives its votes no say.
pub data WeightedRule { name: Text, group: Text, weight: Weight }

pub type Model {
  pub readonly label_count: LabelCount,
  pub readonly rules: List<WeightedRule>,
  // How many different rules have to vote for a label. Save this along with the rules.
  pub readonly quorum: Quorum = 1,
  group_numbers: List<Size>,
  // Each label's head start. It's empty if none were given, so that those labels take no memory.
  starts: List<Weight>,
  // The labels with the highest head start and the next highest.
  favorite: Label,
  runner_up: Label,
  // Each label's bar. Like `starts`, it's empty if none were given.
  given_bars: List<Bar> = [],
}
  claim @starts.size == 0 or @starts.size == @label_count
  claim @given_bars.size == 0 or @given_bars.size == @label_count
  claim are_top_two(@starts, @label_count, @favorite, @runner_up)
  claim @group_numbers.size == @rules.size
  claim every at, number in @group_numbers {
    number <= at and @rules[number].group == @rules[at].group and starts_group(@rules, number)
  }

// A margin is the leading label's score minus the next best, or 0 if no vote adds to that score.
pub type Verdict =
  | known(label: Label)
  | labeled(label: Label, margin: Int)
  | too_close(margin: Int)
  | no_votes

// Returns the known answer or the label that the rules gave, if there's either.
pub fn Verdict.label(self) -> Label? {
  match self {
    :known(label) | :labeled(label, _) => label
    :too_close(_) | :no_votes => none
  }
}

// Makes a model from weights that were saved or chosen by hand. Every head start and bar is 0.
pub fn Model.new(label_count: LabelCount, take rules: List<WeightedRule>) -> Model {
  claim result.label_count == label_count and result.rules == old rules
  claim result.has_no_starts() and result.has_no_bars() and result.quorum == 1

  group_numbers = number_groups(rules.map(rule => rule.group))
  Model { label_count, rules, group_numbers, starts: [], favorite: 0, runner_up: 1 }
}

pub data WrongHeadStartCount { expected: LabelCount, found: Size }

pub WrongHeadStartCount is Shown {
  fn text(self) -> Text {
    "expected {@expected} head starts, one for each label, but found {@found}"
  }
}

// Makes a model from weights and head starts that were saved or chosen by hand. Every bar is 0.
pub fn Model.with_head_starts(
  label_count: LabelCount,
  take rules: List<WeightedRule>,
  head_starts: [Weight],
) -> Model fails WrongHeadStartCount {
  claim succeeds == (head_starts.size == label_count)
  claim if succeeds {
    result.label_count == label_count
      and result.rules == old rules
      and result.has_no_bars()
      and result.quorum == 1
      and every label, start in head_starts { result.start_of(label) == start }
  }

  if head_starts.size != label_count {
    fail WrongHeadStartCount { expected: label_count, found: head_starts.size }
  }

  (favorite, runner_up) = top_two(head_starts)
  Model { ..Model.new(label_count, rules), starts: head_starts, favorite, runner_up }
}

// Returns the positions of the highest head start and the next highest.
fn top_two(starts: [Weight]) -> (Label, Label) {
  proved require starts.size >= 2

  claim are_top_two(starts, starts.size, result.0, result.1)

  var first = 0, second = 1
  for label in 1..starts.size {
    if starts[label] > starts[first] {
      (first, second) = (label, first)
    } else if starts[label] > starts[second] {
      second = label
    }
  }

  (first, second)
}

// Returns what each label scores before any vote. Save these along with the rules.
pub fn Model.head_starts(self) -> List<Weight> {
  claim result.size == @label_count and every label, start in result { start == @start_of(label) }

  List.filled_by(@label_count, label => @head_start(label))
}

fn Model.head_start(self, label: Label) -> Weight {
  if @starts.is_empty() { 0 } else { @starts[label] }
}

// Gives each rule its group's number, which is the position of the group's first rule.
fn number_groups(groups: [Text]) -> List<Size> {
  claim result.size == groups.size
  claim every at, number in result { number <= at and is_first(groups, number, groups[at]) }

  var firsts = Map<Text, Size>(), numbers = List<Size>()
  for at, group in groups {
    invariant every i in 0..at { firsts.has(groups[i]) }
    invariant every name, number in firsts { number < at and is_first(groups, number, name) }

    numbers.push(firsts.get_or_insert(group, at))
  }

  numbers
}

// Returns the item's known answer if it has one, and otherwise counts its votes. The leading label
// needs the votes of a quorum of rules whose weight is above 0. Its margin also has to reach both
// `min_margin` and its bar, and a tie is too close even if those are 0.
pub fn Model.label(self, item: Item, min_margin: Size) -> Verdict fails Problem {
  claim succeeds == item.fits(@rules.size, @label_count)
  claim if fails problem { item.has_problem(problem, @rules.size, @label_count) }
  claim if succeeds { @is_right(result, item, min_margin) }
  claim if succeeds and item.known is none {
    every label in 0..@label_count {
      (result.label() == label) == @gives(item.votes, label, min_margin)
    }
  }

  // Without head starts, even an item that's too close has the plain margin between the weights.
  claim if succeeds and @has_no_starts() and result is :too_close(margin) {
    margin >= 0 and any label in 0..@label_count { @leads_by(item.votes, label, margin) }
  }

  // Whatever the scores are, these harms never happen.
  claim if succeeds and item.known is some(answer) { result.label() == answer }
  claim if succeeds and item.known is none and result.label() is some(given) {
    any at, vote in item.votes { vote == given and @rules[at].weight > 0 }
  }

  claim if succeeds and result is :labeled(given, _) { @bar_of(given) is not :closed }
  claim if succeeds and result is :labeled(given, _) {
    range_list(0, @rules.size).count(at => item.votes[at] == given and @rules[at].weight > 0)
      >= @quorum
  }

  item.check(@rules.size, @label_count)
  if item.known is some(answer) { return :known(answer) }
  @verdict(item.votes, min_margin)
}

// Judges an item by its votes alone.
fn Model.verdict(self, votes: [Label?], min_margin: Size) -> Verdict {
  proved require votes.size == @rules.size and are_in_range(votes, @label_count)

  claim result is not :known(_)
  claim (result is :no_votes) == all_abstain(votes)
  claim if result is :labeled(label, _) { 0 <= label < @label_count }
  claim every label in 0..@label_count {
    (result.label() == label) == @gives(votes, label, min_margin)
  }

  verdict = @verdict_without_bars(votes, min_margin)
  if verdict is :labeled(label, margin) and not @bar(label).allows(margin) {
    return :too_close(margin)
  }

  verdict
}

fn Model.verdict_without_bars(self, votes: [Label?], min_margin: Size) -> Verdict {
  proved require votes.size == @rules.size and are_in_range(votes, @label_count)

  claim if result is :labeled(label, margin) { @wins_by(votes, label, margin) }
  claim every label in 0..@label_count {
    (result.label() == label) == @gives_without_bars(votes, label, min_margin)
  }

  lead = @lead(votes) else return :no_votes
  if lead.margin < 0 or not lead.is_backed { return :too_close(0) }

  // A label that's backed has a quorum of 1, which saves counting.
  proof a_quorum_of_one_withholds_nothing(self, votes, lead.label)
  has_quorum = @quorum == 1 or @count_backers(votes, lead.label) >= @quorum
  if has_quorum and is_enough(lead.margin, min_margin) {
    :labeled(lead.label, lead.margin)
  } else {
    :too_close(lead.margin)
  }
}

fn is_enough(margin: Int, min_margin: Size) -> Bool { margin > 0 and margin >= min_margin }

// The margin is below 0 if a label without votes is further ahead.
data Lead { label: Label, margin: Int, is_backed: Bool }

// Returns a label with the highest score of those voted for, or none if every rule abstains. A
// label that has no votes scores just its head start, so only the highest of those can matter.
fn Model.lead(self, votes: [Label?]) -> Lead? {
  proved require votes.size == @rules.size and are_in_range(votes, @label_count)

  claim (result is none) == all_abstain(votes)
  claim if result is some(lead) {
    votes.has(lead.label)
      and @leads_by(votes, lead.label, lead.margin)
      and lead.is_backed == @is_backed(votes, lead.label)
      and every other in 0..@label_count {
        not @is_backed(votes, other) or @score(votes, other) <= @score(votes, lead.label)
      }
  }

  voted = voted_labels(votes)
  var leader = try voted.first()
  var best = @head_start(leader) + @support(votes, leader), second = 0
  for at in 1..voted.size {
    invariant voted[..at].has(leader) and best == @score(votes, leader)
    invariant 0 <= second <= best
    invariant every other in voted[..at] { other == leader or @score(votes, other) <= second }
    invariant second == 0
      or any other in voted[..at] { other != leader and @score(votes, other) == second }

    score = @head_start(voted[at]) + @support(votes, voted[at])
    second = max(second, min(score, best))
    if score > best { (leader, best) = (voted[at], score) }
  }

  prove every other in 0..@label_count {
    voted.has(other) or total_score(@rules, votes, other) == 0
  }

  proof backing_adds_to_the_score(self, votes, leader)
  rival = if leader == @favorite { @runner_up } else { @favorite }
  margin = best - max(second, Int(@head_start(rival)))
  Lead { label: leader, margin, is_backed: best > @head_start(leader) }
}

fn voted_labels(votes: [Label?]) -> List<Label> {
  claim every vote in votes {
    if vote is some(label) { result.has(label) }
  }

  claim every at, label in result { votes.has(label) and not result[..at].has(label) }

  var labels = List<Label>()
  for vote in votes {
    if vote is some(label) and not labels.has(label) { labels.push(label) }
  }

  labels
}

// Returns what the votes add to a label's head start. Each group adds only the weight of its
// strongest rule that voted for the label. That's why a copy of a rule adds nothing.
fn Model.support(self, votes: [Label?], label: Label) -> Int {
  proved require votes.size == @rules.size

  claim result == total_score(@rules, votes, label) and result >= 0

  @supports(votes, label).sum()
}

// Returns what each group adds to a label's score, by the group's number.
fn Model.supports(self, votes: [Label?], label: Label) -> List<Int> {
  proved require votes.size == @rules.size

  claim result.size == @rules.size
  claim every number, added in result { added == added_at(@rules, votes, label, number) }

  var supports = List.filled(@rules.size, 0)
  for at, rule in @rules {
    invariant every number, added in supports {
      added
        == if starts_group(@rules, number) {
          strongest(@rules, votes, @rules[number].group, label, at)
        } else {
          0
        }
    }

    group = @group_numbers[at]
    if votes[at] == label { supports[group] = max(supports[group], Int(rule.weight)) }
  }

  supports
}

// Verdicts and decisive votes both go by `gives`. So in a model that's made from weights alone, all
// that either asks of a label is a large enough lead in weight.
pub proof fn weights_alone_decide(model: Model, votes: [Label?], label: Label, min_margin: Size) {
  require model.has_no_starts() and model.has_no_bars() and model.quorum == 1
  require votes.size == model.rules.size and 0 <= label < model.label_count

  claim model.gives(votes, label, min_margin) == every other in 0..model.label_count {
    lead = total_score(model.rules, votes, label) - total_score(model.rules, votes, other)
    other == label or lead >= max(min_margin, 1)
  }

  a_quorum_of_one_withholds_nothing(model, votes, label)
  backing_adds_to_the_score(model, votes, label)
  backing_adds_to_the_score(model, votes, if label == 0 { 1 } else { 0 })
}
