// A fitted model has to allow for how common each label is.

import random
import roughvote { Item, Label, Rule, fit }
import ./helpers/invented_data { Habit, exactly, exactly_answered, invent, points }
import ./helpers/shorthand { is_within, separate_rules, verdict_on, weights_of }

const ham = 0
const spam = 1

test "rules for a rare label earn weight, though they're wrong more often than right" {
  habits = List.filled(3, Habit.keyword(spam, 0.5, 0.05)) + [Habit.keyword(ham, 0.5, 0.1)]
  items = exactly_answered([16_000, 400], habits)
  fitted = fit(2, separate_rules(4), items)
  model = fitted.model
  expect fitted.accuracies[..3].all(accuracy => accuracy.to_fixed(3) == "0.202")
  expect model.rules[..3].all(rule => rule.weight > 0)
  expect verdict_on(model, [spam, spam, spam, none]).label() == spam
  expect verdict_on(model, [spam, spam, spam, ham]).label() != ham
  expect verdict_on(model, [spam, none, none, ham]).label() == ham
  expect verdict_on(model, [spam, none, none, none]) == :too_close(0)
}

test "a bare majority for a rare label isn't enough, whether or not the answers are known" {
  var items = exactly_answered([9500, 500], List.filled(3, Habit.general(1.0, 0.8)))
  if each(false, true) {
    for edit item in items { item.known = none }
  }

  model = fit(2, separate_rules(3), items).model
  expect is_within(100, model.head_starts()[ham], 4248) and model.head_starts()[spam] == 0
  expect model.rules.all(rule => is_within(100, rule.weight, 2000))
  expect verdict_on(model, [spam, spam, spam]) is :labeled(1, margin)
    and is_within(100, margin, 1752)
  expect verdict_on(model, [spam, spam, ham]) is :labeled(0, lead) and is_within(100, lead, 2248)
}

// Fits without known answers, and returns each new item's true label and the one that it's given.
fn keyword_outcomes(spam_share: F64, seed: Int) -> List<(Label, Label?)> {
  habits =
    List.filled(6, Habit.keyword(spam, 0.3, 0.03)) + List.filled(4, Habit.keyword(ham, 0.3, 0.03))
  shares = [1.0 - spam_share, spam_share]
  model = invent(shares, habits, 10_000, seed).fit().model
  unseen = invent(shares, habits, 20_000, 100 + seed)
  List.filled_by(20_000, at => (unseen.truths[at], model.label(unseen.items[at], 0).label()))
}

test "keyword rules find a rare label without any known answer" {
  outcomes = keyword_outcomes(0.03, each(0..3))
  found = outcomes.count(((truth, given)) => truth == spam and given == spam)
  expect 100 * found >= 45 * outcomes.count(((truth, _)) => truth == spam)
  expect 100 * found >= 75 * outcomes.count(((_, given)) => given == spam)
}

test "the same rules still do well when neither label is rare" {
  outcomes = keyword_outcomes(0.5, each(0..3))
  expect 100 * outcomes.count(((truth, given)) => given == truth) >= 76 * outcomes.size
}

test "the floor under a strength sets how fast a rare label is found" {
  world = exactly([392_000, 8000], List.filled(3, Habit.general(0.5, 0.9)))
  fitted = world.fit()
  expect weights_of(fitted.model) == [3170; 3] and fitted.model.head_starts() == [5617, 0]
  expect fitted.rounds == 15 and fitted.is_settled

  stopped = fit(2, world.rules, world.items, max_rounds: 3)
  expect weights_of(stopped.model) == [759; 3] and stopped.model.head_starts() == [3608, 0]
  expect not stopped.is_settled
}

// How many items each label has, in parts. One may be 60 times as common as another.
fn draw_shares(edit rng: random.Rng) -> List<Int> {
  List.filled_by(2 + rng.below(2), _ => 1 + rng.below(if rng.chance(0.5) { 3 } else { 60 }))
}

// Rules like these are just what a model can describe, so counting the items gives the right
// margin.
test "a verdict gives the odds among the items that have those votes" (seed: u64) {
  var rng = random.new(Int.wrap(seed))
  shares = draw_shares(edit rng)
  odds = List.filled_by(2 + rng.below(2), _ => 2 + rng.below(3))
  whole = odds.map(right => right + shares.size - 1)
  var unit = 1
  for parts in whole { unit *= parts }
  unit *= (200).ceil_div(unit)

  habits = List.filled_by(odds.size, at => Habit.general(1.0, F64(odds[at]) / F64(whole[at])))
  items = exactly_answered(shares.map(share => share * unit), habits)
  var counts = Map<List<Label?>, List<Int>>()
  for item in items {
    answer = item.known else panic("every answer is known")
    counts.get_or_insert(item.votes, List.filled(shares.size, 0))[answer] += 1
  }

  model = fit(shares.size, separate_rules(odds.size), items).model
  rarest = shares.sorted()[0]
  for label, start in model.head_starts() {
    expect is_within(100, start, points(F64(shares[label]) / F64(rarest)))
  }

  for votes, by_label in counts {
    ranked = List.filled_by(shares.size, label => (by_label[label], label)).sorted().reversed()
    likeliest = ranked[0].1
    lead = points(F64(ranked[0].0) / F64(ranked[1].0))
    match verdict_on(model, votes) {
      :labeled(label, margin) =>
        expect is_within(100, if label == likeliest { margin } else { -margin }, lead)
      else => expect is_within(100, lead, 0) or not votes.has(likeliest)
    }
  }
}

test "a one-label rule's weight is how far its vote moves that label's odds" (seed: u64) {
  var rng = random.new(Int.wrap(seed))
  shares = draw_shares(edit rng)
  label = rng.below(shares.size)
  rates = List.filled_by(shares.size, answer => {
    F64(2 + rng.below(if answer == label { 8 } else { 3 })) / 10.0
  })

  // The second rule always votes, so that every item counts.
  habits = [Habit.uneven_keyword(label, rates), Habit.keyword(0, 1.0, 1.0)]
  items = exactly_answered(shares.map(share => share * 300), habits)

  voted = items.filter(item => item.votes[0] == label)
  moved = points(odds_of(label, voted) / odds_of(label, items))
  expect is_within(
    100,
    fit(shares.size, separate_rules(2), items).model.rules[0].weight,
    max(moved, 0),
  )
}

fn odds_of(label: Label, items: [Item]) -> F64 {
  count = items.count(item => item.known == label)
  F64(count) / F64(items.size - count)
}

fn known(count: Int, answer: Label, votes: [Label?]) -> List<Item> {
  List.filled(count, Item { votes, known: answer })
}

test "a rule that's always right finds a label that's only on a few items" {
  on_ham: Label? = each(none, ham)
  items = known(10_000, ham, [on_ham, ham]) + known(20, spam, [spam, none])
  model = fit(2, separate_rules(2), items).model
  expect verdict_on(model, [spam, none]) is :labeled(1, margin) and 4000 < margin < 5000
}

test "a rule that's never right gets no weight from its label's rarity" {
  items = known(each(2, 20, 2000), ham, [spam, ham])
    + known(5000, ham, [none, ham])
    + known(each(0, 3, 300), spam, [none, ham])
  expect fit(2, separate_rules(2), items).model.rules[0].weight == 0
}

// Of three spam, a rule that knew nothing would often miss them all.
test "a common label's rule earns little by missing a few rare items" {
  items = known(500, ham, [ham, ham]) + known(500, ham, [none, ham]) + known(3, spam, [none, ham])
  expect 1585 < fit(2, separate_rules(2), items).model.rules[0].weight < 2500
}

// It spots half of the spam, and calls everything else ham. One weight can't suit both votes.
test "a rule that's much surer of one label does better as two rules in a group" {
  rules = ["says spam", "says ham"].map(name => Rule { name, group: "filter" })
  items = known(10, ham, [spam, none])
    + known(9790, ham, [none, ham])
    + known(100, spam, [spam, none])
    + known(100, spam, [none, ham])
  model = fit(2, rules, items).model
  expect verdict_on(model, [spam, none]).label() == spam
  expect verdict_on(model, [none, ham]).label() == ham
}

test "a rule gets no weight if its label is even more common among the other items with votes" {
  items = known(95, spam, [spam, none])
    + known(5, ham, [spam, none])
    + known(80, spam, [none, spam])
    + known(20, ham, [none, spam])
  model = fit(2, separate_rules(2), items).model
  expect verdict_on(model, [spam, none]).label() == spam
  expect verdict_on(model, [none, spam]) == :too_close(0)
}
