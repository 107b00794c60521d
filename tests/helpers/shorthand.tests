// Short ways for any test to write its inputs and read its results.

import roughvote { Item, Label, Model, Rule, Weight }

// Reads votes such as "1 - 2 -", where a dash is an abstention.
pub fn item(votes: Str, known: Label? = none) -> Item {
  Item { votes: votes.words().map(word => word.to_int()), known }
}

pub fn separate_rules(count: Size) -> List<Rule> {
  List.filled_by(count, at => Rule { name: "rule {at}", group: "group {at}" })
}

pub fn weights_of(model: Model) -> List<Weight> { model.rules.map(rule => rule.weight) }

pub fn are_about(numbers: [Weight], wanted: [Int]) -> Bool {
  numbers.size == wanted.size
    and List.filled_by(wanted.size, at => numbers[at] - wanted[at]).all(gap => gap.abs() <= 200)
}
