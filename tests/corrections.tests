// Answers that correct a model's mistakes are the worst sample of its rules that there is.

import roughvote { Label }
import ./held_out { item }
import ./worlds { Habit, World, are_about, exactly, weights_of }

// Makes the answer known for one more item that has these votes and this answer.
fn correct(edit world: World, votes: Str, answer: Label) {
  wanted = item(votes)
  for at, truth in world.truths {
    if truth == answer and world.items[at] == wanted {
      world.items[at].known = answer
      return
    }
  }

  panic("there's such an item")
}

const good_rules: List<Habit> = List.filled(3, Habit.general(1.0, 0.8))

test "two corrections don't hand the labels to a coin flip" {
  var world = exactly([5000, 5000], good_rules + [Habit.general(1.0, 0.5)])
  correct(edit world, "1 1 1 0", 0)
  correct(edit world, "0 0 0 1", 1)
  fitted = world.fit()
  expect fitted.is_settled and are_about(weights_of(fitted.model), [2000, 2000, 2000, 0])
  expect fitted.model.label(item("1 1 1 0"), 0).label() == 1
  expect world.mistakes(fitted.model).size == 1040
}

test "corrections that contradict every rule don't wipe them all out" {
  var world = exactly([5000, 5000], good_rules)
  for _ in 0..each(1, 5, 6, 20) {
    correct(edit world, "1 1 1", 0)
    correct(edit world, "0 0 0", 1)
  }

  fitted = world.fit()
  expect fitted.is_settled and are_about(weights_of(fitted.model), [2000; 3])
  expect fitted.model.label(item("1 1 1"), 0).label() == 1
}
