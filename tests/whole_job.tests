// The job that README.md shows, on invented data.

import json { Json }
import roughvote { Bar, Item, Model, Quorum, Weight, WeightedRule }
import ./helpers/invented_data { Habit, invent }
import ./helpers/sample_model { barred_model }

data Saved is Json {
  rules: List<WeightedRule>,
  head_starts: List<Weight>,
  bars: List<Bar>,
  quorum: Quorum = 1,
}

fn save(model: Model) -> Text {
  json.encode(Saved {
    rules: model.rules,
    head_starts: model.head_starts(),
    bars: model.bars(),
    quorum: model.quorum,
  })
}

fn load(label_count: Int, text: Str) -> Model {
  saved = json.decode<Saved>(text)
  model = Model.with_head_starts(label_count, saved.rules, saved.head_starts)
  model.with_bars(saved.bars).with_quorum(saved.quorum)
}

test "bars can be saved as JSON, and one below 0 isn't read" {
  text = save(barred_model())
  expect load(3, text).bars() == barred_model().bars()
  expect load(3, text.replace("2500", "-1")) fails json.Error { .. }
}

test "a quorum can be saved as JSON, and one below 1 isn't read" {
  text = save(barred_model().with_quorum(77))
  expect load(3, text).quorum == 77 and load(3, text).bars() == barred_model().bars()
  expect load(3, text.replace("77", each("0", "-1"))) fails json.Error { .. }
}

test "a model that was saved without a quorum has one of 1" {
  expect load(2, `{"rules":[],"head_starts":[0,0],"bars":["closed","closed"]}`).quorum == 1
}

const shares = [0.8, 0.2]

const habits: List<Habit> = [
  :general(0.6, 0.8),
  :general(0.6, 0.75),
  :general(0.5, 0.7),
  :general(0.4, 0.85),
  :general(0.5, 0.65),
]

fn answered(seed: Int) -> List<Item> {
  var world = invent(shares, habits, 3000, seed)
  world.tell(3000)
  world.items
}

fn spam_counts(model: Model, items: [Item]) -> (Size, Size) {
  counts = model.scorecard(items, 0).labels[1]
  (counts.right, counts.given)
}

// README.md quotes these numbers.
test "a calibrated bar raises the precision on new items, but can fall short there" {
  fitted = invent(shares, habits, 3000, 1).fit().model
  held_out = answered(2)
  model = load(2, save(fitted.calibrate(held_out, [90, 90], 50)))
  expect spam_counts(model, held_out) == (225, 250)

  unseen = answered(3)
  expect spam_counts(fitted, unseen) == (277, 400)
  expect spam_counts(model, unseen) == (195, 247)
}
