// A model can be made again from what it lets its user read.

import json
import roughvote { Model }
import ./helpers/invented_data { Habit, invent }
import ./helpers/sample_model { barred_model }
import ./helpers/saved_models { load, save }

test "a fitted model can be saved, and made again" {
  world = invent([9.0, 1.0, 3.0], List.filled(4, Habit.general(0.7, 0.7)), 300, 0)
  model = world.fit().model
  again = Model.with_head_starts(model.label_count, model.rules, model.head_starts())
  expect world.items.all(item => again.label(item, 500) == model.label(item, 500))
}

test "bars can be saved as JSON, and one below 0 isn't read" {
  text = save(barred_model())
  expect load(3, text).bars() == barred_model().bars()
  expect load(3, text.replace("2500", "-1")) fails json.Error { .. }
}

test "a quorum can be saved as JSON, and one below 1 isn't read" {
  text = save(barred_model().with_quorum(77))
  expect load(3, text).quorum == 77 and load(3, text).bars() == barred_model().bars()
  expect load(3, text.replace("77", each("0", "-1"))) fails json.Error { .. }
}

test "a model that was saved without a quorum has one of 1" {
  expect load(2, `{"rules":[],"head_starts":[0,0],"bars":["closed","closed"]}`).quorum == 1
}
