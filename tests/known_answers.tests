// In a fit, a vote on an item with a known answer is judged by that answer, and never by a guess.

import random
import roughvote { Item, fit }
import ./helpers/fit_inputs
import ./helpers/shorthand { separate_rules, weights_of }

test "known answers are counted as they were given, however many rules disagree" {
  items = List.filled(12, Item { votes: [1, 0, 0, 0], known: 1 })
  fitted = fit(2, separate_rules(4), items)
  expect fitted.accuracies == [15.0 / 16.0, 3.0 / 16.0, 3.0 / 16.0, 3.0 / 16.0]

  // Label 1 starts at 13 to 1, and a's vote takes that to 51 to 1.
  expect fitted.model.head_starts() == [0, 3700] and weights_of(fitted.model) == [1972, 0, 0, 0]
  expect fitted.model.label(Item { votes: [1, 0, 0, 0] }, 0) == :labeled(1, 5672)
}

test "a known answer stands against unanimous groups, whichever label it is" {
  answer = each(0..4)
  vote = (answer + each(1..4)) % 4
  rules = separate_rules(each(1, 2, 5))
  item = Item { votes: List.filled(rules.size, some(vote)), known: answer }

  // The only right votes are 2.5 of the four imaginary ones.
  fitted = fit(4, rules, List.filled(12, item))
  expect fitted.accuracies == List.filled(rules.size, 2.5 / 16.0)
  expect weights_of(fitted.model) == List.filled(rules.size, 0)
}

// The bounds are what a rule would get if all its other votes were wrong, or all were right. So
// they meet if it only voted on items with known answers.
test "no guess takes back a right or a wrong vote on a known answer" (seed: u64) {
  var rng = random.new(Int.wrap(seed))
  var poll = fit_inputs.draw(edit rng)
  if each(false, true) {
    for edit item in poll.items {
      if item.known is none { item.votes[0] = none }
    }
  }

  for rule, accuracy in poll.fit().accuracies {
    voted = poll.items.filter(item => item.votes[rule] is not none)
    guessed = F64(voted.count(item => item.known is none))
    confirmed = F64(voted.count(item => item.known == item.votes[rule]))
    right = confirmed + 2.0 + 2.0 / F64(poll.label_count)
    all = F64(voted.size) + 4.0
    expect right / all - 1e-12 <= accuracy <= (right + guessed) / all + 1e-12
  }
}
