// Independent rules that often meet get about their true weights, with no known answers.

import random
import roughvote { fit }
import ./helpers/invented_data { Habit, exactly, invent, true_weight }
import ./helpers/shorthand { are_within, item, weights_of }

test "a label that never occurs gives no weight to coin flips" {
  habits = [0.9, 0.6, 0.6, 0.6, 0.5, 0.5].map(accuracy => Habit.general(1.0, accuracy))
  var world = exactly([5000, 5000], habits)
  world.label_count = each(2, 3)
  fitted = world.fit()
  expect fitted.is_settled
    and are_within(200, weights_of(fitted.model), [2956, 605, 605, 605, 1, 1])
  expect fitted.model.label(item("0 1 1 1 1 1"), 0).label() == 0
  expect world.mistakes(fitted.model).size == 1000
}

fn between(low: F64, high: F64, edit rng: random.Rng) -> F64 { low + (high - low) * rng.float() }

test "labels that never occur change no weight, whatever the rules are like" (seed: u64) {
  var rng = random.new(Int.wrap(seed))
  shares = List.filled_by(2 + rng.below(2), _ => between(1.0, 3.0, edit rng))
  var habits = List.filled_by(3, _ => {
    Habit.general(between(0.5, 1.0, edit rng), between(0.7, 0.85, edit rng))
  })

  for _ in 0..rng.below(4) {
    habits.push(
      if rng.chance(0.5) {
        :general(1.0, 1.0 / F64(shares.size))
      } else {
        :keyword(rng.below(shares.size), 0.4, 0.1)
      }
    )
  }

  var world = invent(shares, habits, 2000, Int.wrap(seed))
  before = weights_of(world.fit().model).map(weight => Int(weight))
  world.label_count += 1 + rng.below(6)
  expect are_within(200, weights_of(world.fit().model), before)
}

test "three good rules that sometimes abstain find 2% of spam" {
  fitted = exactly([392_000, 8000], List.filled(3, Habit.general(0.5, 0.9))).fit()
  expect fitted.is_settled and are_within(200, weights_of(fitted.model), [3170; 3])
  expect are_within(200, fitted.model.head_starts(), [5615, 0])
  expect fitted.model.label(item("1 1 1"), 0).label() == 1
}

test "the floor under a strength sets how fast a rare label is found" {
  world = exactly([392_000, 8000], List.filled(3, Habit.general(0.5, 0.9)))
  fitted = world.fit()
  expect weights_of(fitted.model) == [3170; 3] and fitted.model.head_starts() == [5617, 0]
  expect fitted.rounds == 15 and fitted.is_settled

  stopped = fit(2, world.rules, world.items, max_rounds: 3)
  expect weights_of(stopped.model) == [759; 3] and stopped.model.head_starts() == [3608, 0]
  expect not stopped.is_settled
}

test "five weaker ones find 1% of spam" {
  fitted = exactly([99_000, 1000], List.filled(5, Habit.general(0.5, 0.8))).fit()
  expect fitted.is_settled and are_within(200, weights_of(fitted.model), [2000; 5])
  expect are_within(200, fitted.model.head_starts(), [6629, 0])
  expect fitted.model.label(item("1 1 1 1 1"), 0).label() == 1
}

test "good rules get their true weights, however rare a label is" (seed: u64) {
  set_time_limit(120s)
  var rng = random.new(Int.wrap(seed))
  var counts = List.filled_by(2 + rng.below(2), _ => 10_000 + rng.below(10_000))
  counts[rng.below(counts.size)] = 100 * (2).pow(rng.below(6))
  accuracies = List.filled_by(3 + rng.below(2), _ => between(0.8, 0.95, edit rng))
  habits = accuracies.map(accuracy => Habit.general(between(0.4, 0.8, edit rng), accuracy))

  fitted = exactly(counts, habits).fit()
  truth = accuracies.map(accuracy => true_weight(accuracy, counts.size))
  expect fitted.is_settled and are_within(200, weights_of(fitted.model), truth)
}
