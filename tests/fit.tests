import random
import roughvote { BadItem, Fit, Item, Label, Rule, fit }
import ./helpers/fit_inputs
import ./helpers/invented_data { Habit, invent }
import ./helpers/shorthand { separate_rules, weights_of }
import ./helpers/small_inputs {
  Answers, Column, Small, as_label, items_of, label_count, rules_of, with_copy,
}
import ./plain_fit

test "with nothing to go on, a rule is taken to be halfway between chance and perfect" {
  fitted = fit(2, separate_rules(1), [])
  expect fitted.accuracies == [0.75]
  expect weights_of(fitted.model) == [1585]  // The odds are 3 to 1.
  expect weights_of(fit(3, separate_rules(1), [Item { votes: [none] }]).model) == [2000]
  expect fit(2, [], [Item { votes: [] }]).model.rules.is_empty()
}

test "known answers are counted as they were given, however many rules disagree" {
  items = List.filled(12, Item { votes: [1, 0, 0, 0], known: 1 })
  fitted = fit(2, separate_rules(4), items)
  expect fitted.accuracies == [15.0 / 16.0, 3.0 / 16.0, 3.0 / 16.0, 3.0 / 16.0]

  // Label 1 starts at 13 to 1, and a's vote takes that to 51 to 1.
  expect fitted.model.head_starts() == [0, 3700] and weights_of(fitted.model) == [1972, 0, 0, 0]
  expect fitted.model.label(Item { votes: [1, 0, 0, 0] }, 0) == :labeled(1, 5672)
}

test "a fit says which item it refused" {
  items = [Item { votes: [1] }, Item { votes: [1], known: 2 }]
  expect fit(2, separate_rules(1), items) fails BadItem {
    index: 1,
    problem: :known_out_of_range(2),
  }
}

const one_expert: List<Habit> = [
  :general(0.8, 0.95),
  :general(0.7, 0.65),
  :general(0.7, 0.65),
  :general(0.7, 0.65),
  :general(0.7, 0.6),
]

test "agreement alone finds the expert, who then beats the majority" {
  shares = each(copy [1.0, 1.0][..], copy [4.0, 1.0][..], copy [1.0, 1.0, 1.0, 1.0][..])
  world = invent(shares, one_expert, 3000, each(0..3))
  fitted = world.fit()
  expect fitted.is_settled and world.worst_error(fitted) < 0.05

  unseen = invent(shares, one_expert, 3000, 99)
  expect unseen.success(fitted.model) > unseen.majority_success() + 0.04
}

test "near copies in a group don't vouch for each other" {
  habits = one_expert + List.filled(6, Habit.echo(4))
  world = invent([1.0, 1.0], habits, 3000, each(0..3))
  fitted = world.fit()
  expect world.worst_error(fitted) < 0.05
  expect world.success(fitted.model) > world.majority_success() + 0.15
}

test "a few known answers overrule a majority that's usually wrong" {
  habits: List<Habit> =
    [:general(0.9, 0.9), :general(0.9, 0.85)] + List.filled(3, Habit.general(0.9, 0.15))
  var world = invent([1.0, 1.0], habits, 2000, each(0..3))
  world.tell(12)
  fitted = world.fit()
  expect weights_of(fitted.model)[2..] == [0, 0, 0]
  expect world.success(fitted.model) > 0.85
}

test "a fit says when its rounds ran out" {
  world = invent([1.0, 1.0], one_expert, 500, 0)
  fitted = fit(2, world.rules, world.items, max_rounds: 2)
  expect fitted.rounds == 2 and not fitted.is_settled
}

test "hundreds of unanimous rules don't overflow the odds" {
  items = List.filled_by(60, index => Item { votes: List.filled(600, some(index % 2)) })
  expect fit(2, separate_rules(600), items).accuracies.all(accuracy => accuracy == 63.0 / 64.0)
}

fn fit_to(columns: [Column], answers: Answers) -> Fit {
  fit(label_count, rules_of(columns), items_of(columns, answers))
}

test "a copy gets its original's weight, and changes no bit of any other" (
  columns: List<Column>,
  answers: Answers,
  which: u8,
  place: u8,
) {
  if columns.is_empty() { return }
  known = each(answers, [none; 5])
  before = fit_to(columns, known)
  after = fit_to(with_copy(columns, which, place), known)
  expect after.model.rules == with_copy(before.model.rules, which, place)
  expect after.accuracies == with_copy(before.accuracies, which, place)
  expect after.model.head_starts() == before.model.head_starts()
  expect after.rounds == before.rounds
}

test "the order of the rules changes no estimate" (columns: List<Column>, answers: Answers) {
  known = each(answers, [none; 5])
  expect fit_to(columns.reversed(), known).accuracies
    == fit_to(columns, known).accuracies.reversed()
}

fn shifted(label: Label?, steps: Int) -> Label? {
  label.map(number => (number + steps) % label_count)
}

test "if the labels are equally common, a weight is the logarithm of its accuracy's odds, or 0" (
  columns: List<Column>,
  answers: Answers,
) {
  expect fit_to(columns, answers).accuracies.all(accuracy => 0.0 < accuracy < 1.0)

  // Each item comes once with each renumbering of the labels.
  items = items_of(columns, answers).flat_map(item => List.filled_by(label_count, steps => {
    Item { votes: item.votes.map(vote => shifted(vote, steps)), known: shifted(item.known, steps) }
  }))

  fitted = fit(label_count, rules_of(columns), items)
  expect fitted.model.head_starts() == [0, 0, 0]
  for at, accuracy in fitted.accuracies {
    expect 0.0 < accuracy < 1.0
    exact = 1000.0 * (2.0 * accuracy / (1.0 - accuracy)).ln() / (2.0).ln()
    expect (F64(weights_of(fitted.model)[at]) - max(exact, 0.0)).abs() <= 0.501
  }
}

// Each of these votes for one label only. Scored by plain agreement, one label's rules end up
// winning every conflict, and the other's get no weight.
const keywords: List<Habit> = [
  :keyword(0, 0.5, 0.05),
  :keyword(0, 0.3, 0.1),
  :keyword(0, 0.4, 0.2),
  :keyword(0, 0.25, 0.03),
  :keyword(1, 0.45, 0.04),
  :keyword(1, 0.35, 0.15),
  :keyword(1, 0.5, 0.25),
  :keyword(1, 0.3, 0.06),
]

test "rules that vote for only one label are weighed fairly" {
  shares = [each(1.0, 2.0), 1.0]
  fitted = invent(shares, keywords, 3000, each(0..3)).fit()
  unseen = invent(shares, keywords, 3000, 99)
  expect fitted.is_settled and unseen.worst_error(fitted) < 0.12
  expect unseen.success(fitted.model) > unseen.majority_success()
}

test "one keyword rule for each label is enough" {
  count = each(2, 4)
  habits = List.filled_by(count, label => Habit.keyword(label, 0.5, 0.03 * F64(label + 1)))
  world = invent(List.filled(count, 1.0), habits, 2000, each(0..3))
  fitted = world.fit()
  expect weights_of(fitted.model).all(weight => weight > 1000)
  expect world.success(fitted.model) > world.majority_success() - 0.02
}

test "a source that nothing checks can't vouch for itself" {
  rules = [Rule { name: "a", group: "only" }, Rule { name: "b", group: "only" }]
  fitted = fit(2, rules, List.filled(1000, Item { votes: [1, 1] }))
  expect fitted.is_settled and fitted.accuracies == [0.75, 0.75]
}

test "a few known answers aren't drowned out by votes that nothing checks" {
  unchecked = List.filled(1000, Item { votes: [1, none] })
  refuted = List.filled(12, Item { votes: [1, none], known: 0 })
  checked = List.filled(each(0, 1, 3), Item { votes: [1, 1] })
  expect fit(2, separate_rules(2), unchecked + refuted + checked).model.rules[0].weight == 0

  // It's right on 20 of the 32 known answers.
  confirmed = List.filled(20, Item { votes: [1, none], known: 1 })
  fitted = fit(2, separate_rules(2), unchecked + refuted + confirmed + checked)
  expect (fitted.accuracies[0] - 20.0 / 32.0).abs() < 0.05
}

test "items on which every rule abstains change no estimate" (
  columns: List<Column>,
  answers: Answers,
  known: Small?,
) {
  silent = Item { votes: List.filled(columns.size, none), known: as_label(known) }
  padded = fit(label_count, rules_of(columns), [silent] + items_of(columns, answers))
  fitted = fit_to(columns, answers)
  expect padded.accuracies == fitted.accuracies and padded.model.rules == fitted.model.rules
  expect padded.model.head_starts() == fitted.model.head_starts()
}

test "shuffling and copying rules changes no bit of a fit or its report, at any size" (seed: u64) {
  var rng = random.new(Int.wrap(seed))
  poll = fit_inputs.draw(edit rng)
  var picks = List.filled_by(poll.rules.size, at => at)
  for _ in 0..each(0, 1, 5) { picks.push(rng.below(poll.rules.size)) }
  rng.shuffle(edit picks)

  picked = poll.picking(picks)
  before = poll.fit()
  after = picked.fit()
  expect after.model.rules == picks.map(at => before.model.rules[at])
  expect after.accuracies == picks.map(at => before.accuracies[at])
  expect after.model.head_starts() == before.model.head_starts()
  expect after.rounds == before.rounds and after.is_settled == before.is_settled

  reports = before.model.report(poll.items, 1000)
  expect after.model.report(picked.items, 1000) == picks.map(at => reports[at])
}

test "a known answer stands against unanimous groups, whichever label it is" {
  answer = each(0..4)
  vote = (answer + each(1..4)) % 4
  rules = separate_rules(each(1, 2, 5))
  item = Item { votes: List.filled(rules.size, some(vote)), known: answer }

  // The only right votes are 2.5 of the four imaginary ones.
  fitted = fit(4, rules, List.filled(12, item))
  expect fitted.accuracies == List.filled(rules.size, 2.5 / 16.0)
  expect weights_of(fitted.model) == List.filled(rules.size, 0)
}

// The bounds are what a rule would get if all its other votes were wrong, or all were right. So
// they meet if it only voted on items with known answers.
test "no guess takes back a right or a wrong vote on a known answer" (seed: u64) {
  var rng = random.new(Int.wrap(seed))
  var poll = fit_inputs.draw(edit rng)
  if each(false, true) {
    for edit item in poll.items {
      if item.known is none { item.votes[0] = none }
    }
  }

  for rule, accuracy in poll.fit().accuracies {
    voted = poll.items.filter(item => item.votes[rule] is not none)
    guessed = F64(voted.count(item => item.known is none))
    confirmed = F64(voted.count(item => item.known == item.votes[rule]))
    right = confirmed + 2.0 + 2.0 / F64(poll.label_count)
    all = F64(voted.size) + 4.0
    expect right / all - 1e-12 <= accuracy <= (right + guessed) / all + 1e-12
  }
}

test "a fit matches the plain version to the last bit, wherever it's stopped" (seed: u64) {
  var rng = random.new(Int.wrap(seed))
  poll = fit_inputs.draw(edit rng)
  max_rounds = each(1, 2 + rng.below(5), 500)
  fitted = fit(poll.label_count, poll.rules, poll.items, max_rounds)
  expect plain_fit.fit(poll, max_rounds) == plain_fit.Outcome {
    weights: weights_of(fitted.model).map(weight => Int(weight)),
    head_starts: fitted.model.head_starts().map(start => Int(start)),
    accuracies: fitted.accuracies,
    rounds: fitted.rounds,
    is_settled: fitted.is_settled,
  }
}
