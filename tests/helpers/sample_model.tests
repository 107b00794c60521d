// A model that's made by hand, and items for the examples of bars, scorecards and calibrating.

import roughvote { Item, Model, WeightedRule }
import ./shorthand { item }

const rules: List<WeightedRule> = [
  WeightedRule { name: "A", group: "A", weight: 3000 },
  WeightedRule { name: "B", group: "B", weight: 2000 },
  WeightedRule { name: "C", group: "C", weight: 1500 },
  WeightedRule { name: "D", group: "D", weight: 500 },
]

pub fn open_model() -> Model { Model.with_head_starts(3, rules, [1000, 0, 0]) }

pub fn barred_model() -> Model {
  open_model().with_bars([:at_least(1500), :at_least(2500), :closed])
}

pub fn calibrated_model() -> Model { open_model().calibrate(items(), [75, 75, 75], 1) }

pub fn items() -> List<Item> {
  [
    item("1 1 1 -", 1),  // Label 1 by 5500
    item("1 1 - -", 0),  // Label 1 by 4000
    item("1 - 1 -", 1),  // Label 1 by 3500
    item("- 1 1 -", 1),  // Label 1 by 2500
    item("1 - - -", 1),  // Label 1 by 2000
    item("1 - - -", 2),  // Label 1 by 2000
    item("- 1 - -", 0),  // Label 1 by 1000
    item("0 - - -", 0),  // Label 0 by 4000
    item("- - - 0", 0),  // Label 0 by 1500
    item("- 2 - -", 1),  // Label 2 by 1000
    item("- - - 1", 1),  // Too close
    item("- - - -", 0),
    item("1 1 - -"),
  ]
}
