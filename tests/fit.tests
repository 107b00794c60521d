// What holds of any fit. Lone votes, known answers, the choice of a start, and particular kinds of
// rules and labels have files of their own.

import random
import roughvote { BadItem, Fit, Item, Label, fit }
import ./helpers/fit_inputs
import ./helpers/invented_data { Habit, invent }
import ./helpers/shorthand { separate_rules, weights_of }
import ./helpers/small_inputs {
  Answers, Column, Small, as_label, items_of, label_count, rules_of, with_copy,
}
import ./plain_fit

test "with nothing to go on, a rule is taken to be halfway between chance and perfect" {
  fitted = fit(2, separate_rules(1), [])
  expect fitted.accuracies == [0.75]
  expect weights_of(fitted.model) == [1585]  // The odds are 3 to 1.
  expect weights_of(fit(3, separate_rules(1), [Item { votes: [none] }]).model) == [2000]
  expect fit(2, [], [Item { votes: [] }]).model.rules.is_empty()
}

test "a fit says which item it refused" {
  items = [Item { votes: [1] }, Item { votes: [1], known: 2 }]
  expect fit(2, separate_rules(1), items) fails BadItem {
    index: 1,
    problem: :known_out_of_range(2),
  }
}

const one_expert: List<Habit> = [
  :general(0.8, 0.95),
  :general(0.7, 0.65),
  :general(0.7, 0.65),
  :general(0.7, 0.65),
  :general(0.7, 0.6),
]

test "agreement alone finds the expert, who then beats the majority" {
  shares = each(copy [1.0, 1.0][..], copy [4.0, 1.0][..], copy [1.0, 1.0, 1.0, 1.0][..])
  world = invent(shares, one_expert, 3000, each(0..3))
  fitted = world.fit()
  expect fitted.is_settled and world.worst_error(fitted) < 0.05

  unseen = invent(shares, one_expert, 3000, 99)
  expect unseen.success(fitted.model) > unseen.majority_success() + 0.04
}

test "near copies in a group don't vouch for each other" {
  habits = one_expert + List.filled(6, Habit.echo(4))
  world = invent([1.0, 1.0], habits, 3000, each(0..3))
  fitted = world.fit()
  expect world.worst_error(fitted) < 0.05
  expect world.success(fitted.model) > world.majority_success() + 0.15
}

test "a fit says when its rounds ran out" {
  world = invent([1.0, 1.0], one_expert, 500, 0)
  fitted = fit(2, world.rules, world.items, max_rounds: 2)
  expect fitted.rounds == 2 and not fitted.is_settled
}

test "hundreds of unanimous rules don't overflow the odds" {
  items = List.filled_by(60, index => Item { votes: List.filled(600, some(index % 2)) })
  expect fit(2, separate_rules(600), items).accuracies.all(accuracy => accuracy == 63.0 / 64.0)
}

fn fit_to(columns: [Column], answers: Answers) -> Fit {
  fit(label_count, rules_of(columns), items_of(columns, answers))
}

test "a copy gets its original's weight, and changes no bit of any other" (
  columns: List<Column>,
  answers: Answers,
  which: u8,
  place: u8,
) {
  if columns.is_empty() { return }
  known = each(answers, [none; 5])
  before = fit_to(columns, known)
  after = fit_to(with_copy(columns, which, place), known)
  expect after.model.rules == with_copy(before.model.rules, which, place)
  expect after.accuracies == with_copy(before.accuracies, which, place)
  expect after.model.head_starts() == before.model.head_starts()
  expect after.rounds == before.rounds
}

test "the order of the rules changes no estimate" (columns: List<Column>, answers: Answers) {
  known = each(answers, [none; 5])
  expect fit_to(columns.reversed(), known).accuracies
    == fit_to(columns, known).accuracies.reversed()
}

fn shifted(label: Label?, steps: Int) -> Label? {
  label.map(number => (number + steps) % label_count)
}

test "if the labels are equally common, a weight is the logarithm of its accuracy's odds, or 0" (
  columns: List<Column>,
  answers: Answers,
) {
  expect fit_to(columns, answers).accuracies.all(accuracy => 0.0 < accuracy < 1.0)

  // Each item comes once with each renumbering of the labels.
  items = items_of(columns, answers).flat_map(item => List.filled_by(label_count, steps => {
    Item { votes: item.votes.map(vote => shifted(vote, steps)), known: shifted(item.known, steps) }
  }))

  fitted = fit(label_count, rules_of(columns), items)
  expect fitted.model.head_starts() == [0, 0, 0]
  for at, accuracy in fitted.accuracies {
    expect 0.0 < accuracy < 1.0
    exact = 1000.0 * (2.0 * accuracy / (1.0 - accuracy)).ln() / (2.0).ln()
    expect (F64(weights_of(fitted.model)[at]) - max(exact, 0.0)).abs() <= 0.501
  }
}

test "items on which every rule abstains change no estimate" (
  columns: List<Column>,
  answers: Answers,
  known: Small?,
) {
  silent = Item { votes: List.filled(columns.size, none), known: as_label(known) }
  padded = fit(label_count, rules_of(columns), [silent] + items_of(columns, answers))
  fitted = fit_to(columns, answers)
  expect padded.accuracies == fitted.accuracies and padded.model.rules == fitted.model.rules
  expect padded.model.head_starts() == fitted.model.head_starts()
}

test "shuffling and copying rules changes no bit of a fit or its report, at any size" (seed: u64) {
  var rng = random.new(Int.wrap(seed))
  poll = fit_inputs.draw(edit rng)
  var picks = List.filled_by(poll.rules.size, at => at)
  for _ in 0..each(0, 1, 5) { picks.push(rng.below(poll.rules.size)) }
  rng.shuffle(edit picks)

  picked = poll.picking(picks)
  before = poll.fit()
  after = picked.fit()
  expect after.model.rules == picks.map(at => before.model.rules[at])
  expect after.accuracies == picks.map(at => before.accuracies[at])
  expect after.model.head_starts() == before.model.head_starts()
  expect after.rounds == before.rounds and after.is_settled == before.is_settled

  reports = before.model.report(poll.items, 1000)
  expect after.model.report(picked.items, 1000) == picks.map(at => reports[at])
}

test "a fit matches the plain version to the last bit, wherever it's stopped" (seed: u64) {
  var rng = random.new(Int.wrap(seed))
  poll = fit_inputs.draw(edit rng)
  max_rounds = each(1, 2 + rng.below(5), 500)
  fitted = fit(poll.label_count, poll.rules, poll.items, max_rounds)
  expect plain_fit.fit(poll, max_rounds) == plain_fit.Outcome {
    weights: weights_of(fitted.model).map(weight => Int(weight)),
    head_starts: fitted.model.head_starts().map(start => Int(start)),
    accuracies: fitted.accuracies,
    rounds: fitted.rounds,
    is_settled: fitted.is_settled,
  }
}
