// Independent rules that often meet get about their true weights, with no known answers.

import random
import ./helpers/invented_data { Habit, between, exactly, true_weight }
import ./helpers/shorthand { are_within, item, weights_of }

test "three good rules that sometimes abstain find 2% of spam" {
  fitted = exactly([392_000, 8000], List.filled(3, Habit.general(0.5, 0.9))).fit()
  expect fitted.is_settled and are_within(200, weights_of(fitted.model), [3170; 3])
  expect are_within(200, fitted.model.head_starts(), [5615, 0])
  expect fitted.model.label(item("1 1 1"), 0).label() == 1
}

test "five weaker ones find 1% of spam" {
  fitted = exactly([99_000, 1000], List.filled(5, Habit.general(0.5, 0.8))).fit()
  expect fitted.is_settled and are_within(200, weights_of(fitted.model), [2000; 5])
  expect are_within(200, fitted.model.head_starts(), [6629, 0])
  expect fitted.model.label(item("1 1 1 1 1"), 0).label() == 1
}

test "good rules get their true weights, however rare a label is" (seed: u64) {
  set_time_limit(120s)
  var rng = random.new(Int.wrap(seed))
  var counts = List.filled_by(2 + rng.below(2), _ => 10_000 + rng.below(10_000))
  counts[rng.below(counts.size)] = 100 * (2).pow(rng.below(6))
  accuracies = List.filled_by(3 + rng.below(2), _ => between(0.8, 0.95, edit rng))
  habits = accuracies.map(accuracy => Habit.general(between(0.4, 0.8, edit rng), accuracy))

  fitted = exactly(counts, habits).fit()
  truth = accuracies.map(accuracy => true_weight(accuracy, counts.size))
  expect fitted.is_settled and are_within(200, weights_of(fitted.model), truth)
}
