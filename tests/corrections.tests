// Answers that correct a model's mistakes are the worst sample of its rules that there is.

import random
import roughvote { Label }
import ./helpers/invented_data { Habit, World, exactly, true_weight }
import ./helpers/shorthand { are_within, item, weights_of }

// Makes the answer known for one more item that has these votes and this answer.
fn correct(edit world: World, votes: Str, answer: Label) {
  wanted = item(votes)
  for at, truth in world.truths {
    if truth == answer and world.items[at] == wanted {
      world.items[at].known = answer
      return
    }
  }

  panic("there's such an item")
}

const good_rules: List<Habit> = List.filled(3, Habit.general(1.0, 0.8))

test "two corrections don't hand the labels to a coin flip" {
  var world = exactly([5000, 5000], good_rules + [Habit.general(1.0, 0.5)])
  correct(edit world, "1 1 1 0", 0)
  correct(edit world, "0 0 0 1", 1)
  fitted = world.fit()
  expect fitted.is_settled and are_within(200, weights_of(fitted.model), [2000, 2000, 2000, 0])
  expect fitted.model.label(item("1 1 1 0"), 0).label() == 1
  expect world.mistakes(fitted.model).size == 1040
}

test "corrections that contradict every rule don't wipe them all out" {
  var world = exactly([5000, 5000], good_rules)
  for _ in 0..each(1, 5, 6, 20) {
    correct(edit world, "1 1 1", 0)
    correct(edit world, "0 0 0", 1)
  }

  fitted = world.fit()
  expect fitted.is_settled and are_within(200, weights_of(fitted.model), [2000; 3])
  expect fitted.model.label(item("1 1 1"), 0).label() == 1
}

test "two coin flips that agree on all the corrections don't bear each other out" {
  var world = exactly([10_000, 10_000], good_rules + List.filled(2, Habit.general(1.0, 0.5)))
  world.items += List.filled(40, item("1 1 1 0 0", 0)) + List.filled(40, item("0 0 0 1 1", 1))
  expect are_within(200, weights_of(world.fit().model), [2000, 2000, 2000, 0, 0])
}

// More than ten corrections that favor a rule that's usually wrong look just like fair answers that
// overrule a majority, so such a rule is only drawn beside ten or fewer.
test "good rules keep their true weights, whichever mistakes are corrected" (seed: u64) {
  set_time_limit(120s)
  var rng = random.new(Int.wrap(seed))
  counts = [5000] + List.filled_by(1 + rng.below(2), _ => 1000 + rng.below(4000))
  corrections = 1 + rng.below(24)
  accuracies = List.filled_by(3, _ => 0.75 + 0.1 * rng.float())
  coverage = if rng.chance(0.5) { 1.0 } else { 0.7 }
  luck = if corrections <= 10 and rng.chance(0.5) { 0.5 } else { 1.0 }
  useless = Habit.general(F64(rng.below(3)) / 2.0, luck / F64(counts.size))
  var world = exactly(counts, accuracies.map(share => Habit.general(coverage, share)) + [useless])

  // Half of the time, the mistakes that the useless rule got right come first.
  var mistakes = world.mistakes(world.fit().model)
  rng.shuffle(edit mistakes)
  if rng.chance(0.5) {
    mistakes.sort_by(at => world.items[at].votes[3] != world.truths[at])
  }

  for at in mistakes[..corrections] { world.items[at].known = world.truths[at] }

  fitted = world.fit()
  truth = accuracies.map(accuracy => true_weight(accuracy, counts.size))
  expect fitted.is_settled and are_within(200, weights_of(fitted.model)[..3], truth)
}
