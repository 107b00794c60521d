// Short ways for any test to write its inputs and read its results.

import roughvote { Item, Label, Model, Rule, Verdict, Weight }

// Reads votes such as "1 - 2 -", where a dash is an abstention.
pub fn item(votes: Str, known: Label? = none) -> Item {
  Item { votes: votes.words().map(word => word.to_int()), known }
}

// There are `count` items for each of these ways to vote.
pub fn each_of(ways: [Str], count: Size) -> List<Item> {
  ways.flat_map(votes => List.filled(count, item(votes)))
}

// Each rule has a group of its own.
pub fn separate_rules(count: Size) -> List<Rule> {
  List.filled_by(count, at => Rule { name: "rule {at}", group: "group {at}" })
}

pub fn weights_of(model: Model) -> List<Weight> { model.rules.map(rule => rule.weight) }

pub fn verdict_on(model: Model, votes: [Label?]) -> Verdict { model.label(Item { votes }, 0) }

// Each rule's count of decisive votes.
pub fn decisive(model: Model, items: [Item], min_margin: Size = 0) -> List<Size> {
  model.report(items, min_margin).map(report => report.decisive)
}

pub fn is_within(tolerance: Int, number: Int, wanted: Int) -> Bool {
  (number - wanted).abs() <= tolerance
}

pub fn are_within(tolerance: Int, numbers: [Weight], wanted: [Int]) -> Bool {
  numbers.size == wanted.size
    and List
      .filled_by(wanted.size, at => at)
      .all(at => is_within(tolerance, numbers[at], wanted[at]))
}
