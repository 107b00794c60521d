// Invented data whose true labels are known, so that estimates can be compared with the truth.

import random
import roughvote
import roughvote { Fit, Item, Label, Model, Rule, WeightedRule }
import ./shorthand { each_of, separate_rules }

pub type Habit =
  // It votes on a share of all items, for any label.
  | general(coverage: F64, accuracy: F64)
  // It votes for just one label, on a share of that label's items and a share of the others.
  | keyword(label: Label, hits: F64, false_alarms: F64)
  // The same, with its own share of each label's items.
  | uneven_keyword(label: Label, shares: List<F64>)
  // It votes as an earlier rule does, in that rule's group, but sometimes abstains.
  | echo(rule: Size)

pub data World { label_count: Int, rules: List<Rule>, items: List<Item>, truths: List<Label> }

// `shares` says how common each label is. No answers are known.
pub fn invent(shares: [F64], habits: [Habit], size: Size, seed: Int) -> World {
  var rng = random.new(seed), items = List<Item>(), truths = List<Label>()
  for _ in 0..size {
    truth = rng.weighted(shares) else panic("some label has a share")
    var votes = List<Label?>()
    for habit in habits { votes.push(vote(habit, truth, shares.size, votes, edit rng)) }
    items.push(Item { votes })
    truths.push(truth)
  }

  rules = List.filled_by(habits.size, at => {
    source = if habits[at] is :echo(rule) { rule } else { at }
    Rule { name: "rule {at}", group: "source {source}" }
  })

  World { label_count: shares.size, rules, items, truths }
}

fn vote(
  habit: Habit,
  truth: Label,
  label_count: Int,
  earlier: [Label?],
  edit rng: random.Rng,
) -> Label? {
  match habit {
    :general(coverage, accuracy) => {
      if not rng.chance(coverage) { return none }
      if rng.chance(accuracy) { return truth }
      (truth + 1 + rng.below(label_count - 1)) % label_count
    }
    :keyword(label, hits, false_alarms) => if rng.chance(
      if label == truth { hits } else { false_alarms }
    ) {
      label
    } else {
      none
    }
    :uneven_keyword(label, shares) => if rng.chance(shares[truth]) { label } else { none }
    :echo(rule) => if rng.chance(0.9) { earlier[rule] } else { none }
  }
}

pub fn between(low: F64, high: F64, edit rng: random.Rng) -> F64 {
  low + (high - low) * rng.float()
}

// `counts` has each label's items. Within a label the rules are independent, in exactly the
// proportions of their habits, to the nearest item.
pub fn exactly(counts: [Int], habits: [Habit]) -> World {
  var items = List<Item>(), truths = List<Label>()
  choices: List<Label?> = [none] + List.filled_by(counts.size, label => some(label))
  for truth, count in counts {
    var patterns: List<(List<Label?>, F64)> = [([], F64(count))]
    for habit in habits {
      patterns = patterns.flat_map(((votes, size)) => {
        choices.map(choice => (votes + [choice], size * chance(habit, choice, truth, counts.size)))
      })
    }

    for (votes, size) in patterns {
      items.grow_by(size.round().to_int() else panic("a count is finite"), Item { votes })
    }

    truths.grow_to(items.size, truth)
  }

  World { label_count: counts.size, rules: separate_rules(habits.size), items, truths }
}

// The same items, with every answer known. The habits have to divide the counts evenly.
pub fn exactly_answered(counts: [Int], habits: [Habit]) -> List<Item> {
  var world = exactly(counts, habits)
  for label, count in counts { expect world.truths.count(truth => truth == label) == count }
  world.tell(world.items.size)
  world.items
}

fn chance(habit: Habit, choice: Label?, truth: Label, label_count: Int) -> F64 {
  match habit {
    :general(coverage, accuracy) => {
      if choice is none { return 1.0 - coverage }
      coverage * if choice == truth { accuracy } else { (1.0 - accuracy) / F64(label_count - 1) }
    }
    :keyword(label, hits, false_alarms) =>
      keyword_chance(label, if label == truth { hits } else { false_alarms }, choice)
    :uneven_keyword(label, shares) => keyword_chance(label, shares[truth], choice)
    :echo(_) => panic("an echo isn't independent")
  }
}

fn keyword_chance(label: Label, share: F64, choice: Label?) -> F64 {
  if choice is none { 1.0 - share } else if choice == label { share } else { 0.0 }
}

// The last three rules vote as independent ones that are right 80% of the time, on labels 0 and 1.
pub fn items_of_a_panel() -> List<Item> {
  each_of(["- 0 0 0", "- 1 1 1"], 520)
    + each_of(["- 0 0 1", "- 0 1 0", "- 1 0 0", "- 0 1 1", "- 1 0 1", "- 1 1 0"], 160)
}

// Odds on the scale of weights and margins.
pub fn points(odds: F64) -> Int {
  (1000.0 * odds.log2()).round().to_int() else panic("the odds are positive and finite")
}

// The weight of a general rule with this accuracy.
pub fn true_weight(accuracy: F64, label_count: Int) -> Int {
  points(accuracy * F64(label_count - 1) / (1.0 - accuracy))
}

pub fn World.tell(edit self, count: Size) {
  for index in 0..count { @items[index].known = @truths[index] }
}

pub fn World.fit(self) -> Fit { roughvote.fit(@label_count, @rules, @items) }

// The largest difference between a rule's estimated accuracy and its real one.
pub fn World.worst_error(self, fitted: Fit) -> F64 {
  var worst = 0.0
  for rule, estimated in fitted.accuracies {
    var votes = 0, right = 0
    for index, item in @items {
      if item.votes[rule] is not none { votes += 1 }
      if item.votes[rule] == @truths[index] { right += 1 }
    }

    worst = max(worst, (estimated - F64(right) / F64(votes)).abs())
  }

  worst
}

// The share of items with votes that a model labels rightly. A tie counts as a blind guess.
pub fn World.success(self, model: Model) -> F64 {
  var right = 0.0, total = 0.0
  for index, item in @items {
    verdict = model.label(item, 0)
    if verdict is :no_votes { continue }
    total += 1.0
    if verdict is :too_close(_) { right += 1.0 / F64(@label_count) }
    if verdict.label() == @truths[index] { right += 1.0 }
  }

  right / total
}

// The positions of the items whose votes alone get a wrong label.
pub fn World.mistakes(self, model: Model) -> List<Int> {
  List.filled_by(@items.size, at => at).filter(at => {
    model.label(Item { votes: @items[at].votes }, 0).label() is some(given) and given != @truths[at]
  })
}

// The success of giving every rule one vote.
pub fn World.majority_success(self) -> F64 {
  equals = @rules.map(rule => WeightedRule { name: rule.name, group: rule.name, weight: 1 })
  @success(Model.new(@label_count, equals))
}
