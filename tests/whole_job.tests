// The job that README.md shows, on invented data.

import json { Json }
import roughvote { Bar, Item, Model, Weight, WeightedRule }
import ./held_out { barred_model }
import ./worlds { Habit, invent }

data Saved is Json { rules: List<WeightedRule>, head_starts: List<Weight>, bars: List<Bar> }

fn save(model: Model) -> Text {
  json.encode(Saved { rules: model.rules, head_starts: model.head_starts(), bars: model.bars() })
}

fn load(label_count: Int, text: Str) -> Model {
  saved = json.decode<Saved>(text)
  Model.with_head_starts(label_count, saved.rules, saved.head_starts).with_bars(saved.bars)
}

test "bars can be saved as JSON, and one below 0 isn't read" {
  text = save(barred_model())
  expect load(3, text).bars() == barred_model().bars()
  expect load(3, text.replace("2500", "-1")) fails json.Error { .. }
}

const shares = [0.8, 0.2]

const habits: List<Habit> = [
  :general(0.6, 0.8),
  :general(0.6, 0.75),
  :general(0.5, 0.7),
  :general(0.4, 0.85),
  :general(0.5, 0.65),
]

fn answered(seed: Int) -> List<Item> {
  var world = invent(shares, habits, 3000, seed)
  world.tell(3000)
  world.items
}

fn spam_counts(model: Model, items: [Item]) -> (Size, Size) {
  counts = model.scorecard(items, 0).labels[1]
  (counts.right, counts.given)
}

// README.md quotes these numbers.
test "a calibrated bar raises the precision on new items, but can fall short there" {
  fitted = invent(shares, habits, 3000, 1).fit().model
  held_out = answered(2)
  model = load(2, save(fitted.calibrate(held_out, [90, 90], 50)))
  expect spam_counts(model, held_out) == (192, 212)

  unseen = answered(3)
  expect spam_counts(fitted, unseen) == (284, 415)
  expect spam_counts(model, unseen) == (163, 200)
}
