// Fits of rules that each vote for just one label, as keywords do.

import ./helpers/invented_data { Habit, invent }
import ./helpers/shorthand { weights_of }

const ham = 0
const spam = 1

// Each of these votes for one label only. Scored by plain agreement, one label's rules end up
// winning every conflict, and the other's get no weight.
const keywords: List<Habit> = [
  :keyword(0, 0.5, 0.05),
  :keyword(0, 0.3, 0.1),
  :keyword(0, 0.4, 0.2),
  :keyword(0, 0.25, 0.03),
  :keyword(1, 0.45, 0.04),
  :keyword(1, 0.35, 0.15),
  :keyword(1, 0.5, 0.25),
  :keyword(1, 0.3, 0.06),
]

test "rules that vote for only one label are weighed fairly" {
  shares = [each(1.0, 2.0), 1.0]
  fitted = invent(shares, keywords, 3000, each(0..3)).fit()
  unseen = invent(shares, keywords, 3000, 99)
  expect fitted.is_settled and unseen.worst_error(fitted) < 0.12
  expect unseen.success(fitted.model) > unseen.majority_success()
}

test "one keyword rule for each label is enough" {
  count = each(2, 4)
  habits = List.filled_by(count, label => Habit.keyword(label, 0.5, 0.03 * F64(label + 1)))
  world = invent(List.filled(count, 1.0), habits, 2000, each(0..3))
  fitted = world.fit()
  expect weights_of(fitted.model).all(weight => weight > 1000)
  expect world.success(fitted.model) > world.majority_success() - 0.02
}

// Among the items that have votes, ham is really about 400 ahead of spam.
test "if every rule votes for one label, it takes known answers to show how common that is" {
  var world = invent([9.0, 1.0], List.filled(5, Habit.keyword(spam, 0.4, 0.03)), 5000, each(0..3))
  var errors = List<Int>()
  for answers in [0, 30, 300, 1500] {
    world.tell(answers)
    starts = world.fit().model.head_starts()
    errors.push((Int(starts[ham]) - Int(starts[spam]) - 400).abs())
  }

  expect errors[0] > 5000 and errors[1] > 5000 and errors[2] < 2000 and errors[3] < 500
}
