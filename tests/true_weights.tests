// Independent rules that often meet get about their true weights, with no known answers.

import ./held_out { item }
import ./worlds { Habit, are_about, exactly, weights_of }

test "a label that never occurs gives no weight to coin flips" {
  habits = [0.9, 0.6, 0.6, 0.6, 0.5, 0.5].map(accuracy => Habit.general(1.0, accuracy))
  var world = exactly([5000, 5000], habits)
  world.label_count = each(2, 3)
  fitted = world.fit()
  expect fitted.is_settled and are_about(weights_of(fitted.model), [2956, 605, 605, 605, 1, 1])
  expect fitted.model.label(item("0 1 1 1 1 1"), 0).label() == 0
  expect world.mistakes(fitted.model).size == 1000
}
