// A vote is lone if its item has no known answer, and no other group voted on it. Nothing checks
// such a vote, so no number of them may outweigh those that were checked.

import random
import roughvote { Item, Label, Rule, fit }
import ./helpers/fit_inputs
import ./helpers/invented_data { Habit, invent, items_of_a_panel }
import ./helpers/shorthand { item, separate_rules }

test "a rule that's contradicted whenever it's checked gets no weight by also voting alone" {
  checked =
    List.filled(50, Item { votes: [1, 0, 0, 0] }) + List.filled(50, Item { votes: [none, 1, 1, 1] })
  lone = List.filled(each(0, 3000), Item { votes: [1, none, none, none] })
  expect fit(2, separate_rules(4), checked + lone).model.rules[0].weight == 0
}

test "a rule that's confirmed whenever it's checked keeps its record by also voting alone" {
  items = List.filled_by(5000, index => {
    vote = some(index % 2)
    Item { votes: if index < 50 { [vote, vote, vote, vote] } else { [vote, none, none, none] } }
  })

  expect fit(2, separate_rules(4), items).accuracies[0] > 0.95
}

// Rule 0 is checked by a panel of groups that are never wrong. The bounds are what it would get if
// it had as many lone votes as checked ones, and they were all wrong or all right.
test "a rule's checked votes make up at least half of its record" (seed: u64) {
  var rng = random.new(Int.wrap(seed))
  label_count = 2 + rng.below(3)
  panel = 3 + rng.below(3)
  checks = 10 + rng.below(30)
  confirmed = rng.below(5) * checks / 4

  var items = List<Item>()
  for index in 0..2 * checks {
    truth = index % label_count
    vote = if index < confirmed { truth } else { (truth + 1) % label_count }
    var votes = List.filled(1 + panel, some(truth))
    votes[0] = if index < checks { vote } else { none }
    items.push(Item { votes })
  }

  lone_labels = 1 + rng.below(label_count)
  for index in 0..rng.below(30 * checks) {
    var votes = List<Label?>.filled(1 + panel, none)
    votes[0] = index % lone_labels
    items.push(Item { votes })
  }

  accuracy = fit(label_count, separate_rules(1 + panel), items).accuracies[0]
  all = F64(2 * checks + 4)
  expect F64(confirmed) / all <= accuracy <= F64(confirmed + checks + 4) / all
}

test "a source that nothing checks can't vouch for itself" {
  rules = [Rule { name: "a", group: "only" }, Rule { name: "b", group: "only" }]
  fitted = fit(2, rules, List.filled(1000, Item { votes: [1, 1] }))
  expect fitted.is_settled and fitted.accuracies == [0.75, 0.75]
}

test "a few known answers aren't drowned out by votes that nothing checks" {
  unchecked = List.filled(1000, Item { votes: [1, none] })
  refuted = List.filled(12, Item { votes: [1, none], known: 0 })
  checked = List.filled(each(0, 1, 3), Item { votes: [1, 1] })
  expect fit(2, separate_rules(2), unchecked + refuted + checked).model.rules[0].weight == 0

  // It's right on 20 of the 32 known answers.
  confirmed = List.filled(20, Item { votes: [1, none], known: 1 })
  fitted = fit(2, separate_rules(2), unchecked + refuted + confirmed + checked)
  expect (fitted.accuracies[0] - 20.0 / 32.0).abs() < 0.05
}

test "a rule that votes alone on items of its own doesn't spoil the others' weights" {
  habits = List.filled(3, Habit.keyword(0, 0.4, 0.1))
    + List.filled(3, Habit.keyword(1, 0.4, 0.1))
    + [Habit.general(0.0, 1.0)]
  var world = invent([1.0, 1.0], habits, 1000, 0)
  before = world.fit().accuracies
  world.items += List.filled(1000, Item { votes: [none, none, none, none, none, none, 1] })
  expect world.fit().accuracies.map(share => share.to_fixed(2))
    == before.map(share => share.to_fixed(2))
}

test "a source that nothing checks changes no head start, and no other rule's estimate" (
  seed: u64,
) {
  var rng = random.new(Int.wrap(seed))
  var poll = fit_inputs.draw(edit rng)
  before = poll.fit()

  old_count = poll.rules.size
  added = 1 + rng.below(3)
  poll.rules.grow_by(added, Rule { name: "loner", group: "loners" })
  for edit earlier in poll.items { earlier.votes.grow_by(added, none) }
  for _ in 0..rng.below(100) {
    votes = List.filled_by(poll.rules.size, rule => {
      if rule >= old_count and rng.chance(0.8) { some(rng.below(poll.label_count)) } else { none }
    })

    poll.items.insert(rng.below(poll.items.size + 1), Item { votes })
  }

  after = poll.fit()
  expect after.accuracies[..old_count] == before.accuracies and after.rounds == before.rounds
  expect after.model.rules[..old_count] == before.model.rules
  expect after.model.head_starts() == before.model.head_starts()
}

test "lone votes for a third label don't lift a rule that's always contradicted" {
  contradicted = List.filled(50, item("1 0 0 0"))
  lone = List.filled(each(0, 20, 3000), item("2 - - -"))
  fitted = fit(3, separate_rules(4), items_of_a_panel() + contradicted + lone)
  expect fitted.is_settled and fitted.model.rules[0].weight == 0
  expect fitted.model.label(item("1 0 0 0"), 0).label() == 0
}

// The panel may never vote for the labels of the first rule's votes, whether checked or lone.
test "no lone votes lift a rule whose checked votes are no better than chance" (seed: u64) {
  var rng = random.new(Int.wrap(seed))
  label_count = 2 + rng.below(4)
  var checked = items_of_a_panel()
  if rng.chance(0.5) {
    contradicted = Item { votes: [1 + rng.below(label_count - 1), 0, 0, 0] }
    checked.grow_by(20 + rng.below(100), contradicted)
  } else {
    // It flips a coin, since each pattern of the panel's has an even number of items.
    for index, edit flipped in checked { flipped.votes[0] = index % 2 }
  }

  var lone = List<Item>()
  for _ in 0..1 + rng.below(2) {
    count = rng.below(if rng.chance(0.5) { 50 } else { 3000 })
    lone.grow_by(count, Item { votes: [rng.below(label_count), none, none, none] })
  }

  before = fit(label_count, separate_rules(4), checked).model
  model = fit(label_count, separate_rules(4), checked + lone).model
  expect model.rules[0].weight <= before.rules[0].weight + 50
  for vote in 0..label_count {
    expect model.label(Item { votes: [vote, 0, 0, 0] }, 0).label() == 0
  }
}

test "a vote that two groups contradict vouches for a lone one, but not if three do" {
  (votes, before, after) = each(("1 0 0 0", "0.067", "0.067"), ("1 0 0 -", "0.103", "0.286"))
  checked = items_of_a_panel() + List.filled(50, item(votes))
  for (lone_count, accuracy) in [(0, before), (50, after)] {
    fitted = fit(2, separate_rules(4), checked + List.filled(lone_count, item("1 - - -")))
    expect fitted.accuracies[0].to_fixed(3) == accuracy
    expect fitted.is_settled and fitted.model.rules[0].weight == 0
  }
}
