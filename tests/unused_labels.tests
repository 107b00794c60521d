// A label that no item has changes next to nothing in a fit.

import random
import ./helpers/invented_data { Habit, World, between, exactly, invent }
import ./helpers/shorthand { are_within, item, verdict_on, weights_of }

test "a label that never occurs gives no weight to coin flips" {
  habits = [0.9, 0.6, 0.6, 0.6, 0.5, 0.5].map(accuracy => Habit.general(1.0, accuracy))
  var world = exactly([5000, 5000], habits)
  world.label_count = each(2, 3)
  fitted = world.fit()
  expect fitted.is_settled
    and are_within(200, weights_of(fitted.model), [2956, 605, 605, 605, 1, 1])
  expect fitted.model.label(item("0 1 1 1 1 1"), 0).label() == 0
  expect world.mistakes(fitted.model).size == 1000
}

test "labels that never occur change no weight, whatever the rules are like" (seed: u64) {
  var rng = random.new(Int.wrap(seed))
  shares = List.filled_by(2 + rng.below(2), _ => between(1.0, 3.0, edit rng))
  var habits = List.filled_by(3, _ => {
    Habit.general(between(0.5, 1.0, edit rng), between(0.7, 0.85, edit rng))
  })

  for _ in 0..rng.below(4) {
    habits.push(
      if rng.chance(0.5) {
        :general(1.0, 1.0 / F64(shares.size))
      } else {
        :keyword(rng.below(shares.size), 0.4, 0.1)
      }
    )
  }

  var world = invent(shares, habits, 2000, Int.wrap(seed))
  before = weights_of(world.fit().model).map(weight => Int(weight))
  world.label_count += 1 + rng.below(6)
  expect are_within(200, weights_of(world.fit().model), before)
}

fn world_without_label_2(share_of_1: F64) -> World {
  var world = invent([1.0, share_of_1, 0.0], List.filled(4, Habit.general(0.7, 0.8)), 5000, 0)
  world.tell(5000)
  world
}

// Each rule picks the right label 8 times as often as either wrong one.
test "a label that no item has costs the rules no weight" {
  model = world_without_label_2(1.0).fit().model
  expect model.head_starts()[2] == 0
  expect model.rules.all(rule => 2800 < rule.weight < 3200)
}

test "if every item has the same label, rules that vote for it can still give it" {
  world = world_without_label_2(0.0)
  model = world.fit().model
  expect world.items.all(item => (verdict_on(model, item.votes).label() == 0) == item.votes.has(0))
}
