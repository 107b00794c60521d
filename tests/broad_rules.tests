// What a broad rule that knows nothing does to a fit. README.md's advice on broad rules rests on
// these cases.

import roughvote { Item, Label, Model, fit }
import ./helpers/invented_data { Habit, World, exactly, invent, items_of_a_panel }
import ./helpers/shorthand { are_within, each_of, item, separate_rules, weights_of }

const ham = 0
const spam = 1

const keywords: List<Habit> = List.filled(4, Habit.keyword(spam, 0.5, 0.02))

// Each item comes once with each of these votes from one more rule.
fn with_blind_rule(items: [Item], votes: [Label?]) -> List<Item> {
  items.flat_map(base => votes.map(vote => Item { votes: base.votes + [vote] }))
}

// How many items are right, if those without votes are then taken to be ham.
fn right_with_default(take world: World, model: Model) -> Int {
  world.tell(world.items.size)
  card = model.scorecard(world.items, 0)
  card.labels.sum(counts => counts.right) + card.labels[ham].no_votes
}

test "a catch-all ruins good keywords, as a scorecard shows, and a default afterward doesn't" {
  world = exactly([14_000, 6000], keywords)
  model = world.fit().model
  expect model.label(item("1 1 1 1"), 0).label() == spam
  expect right_with_default(world, model) == 18_538

  spoiled = exactly([14_000, 6000], keywords + [Habit.keyword(ham, 1.0, 1.0)])
  expect right_with_default(spoiled, spoiled.fit().model) == 13_999
}

test "narrow rules keep their weight beside a coin flip, but not beside a second blind rule" {
  narrow = each_of(["- - -"], 17_000)
    + each_of(["0 - -", "- 0 -", "- - 0", "1 - -", "- 1 -", "- - 1"], 450)
    + each_of(["0 0 -", "- 0 0", "0 - 0", "1 1 -", "- 1 1", "1 - 1"], 20)
    + each_of(["0 1 -", "- 0 1", "0 - 1", "1 0 -", "- 1 0", "1 - 0"], 4)
  items = with_blind_rule(narrow, [ham, spam])
  model = fit(2, separate_rules(4), items).model
  expect are_within(200, weights_of(model), [3221, 3221, 3221, 0])
  expect model.label(item("1 1 1 0"), 0).label() == spam

  spoiled = fit(2, separate_rules(5), with_blind_rule(items, [none, spam])).model
  expect are_within(200, weights_of(spoiled)[..3], [0; 3])
}

test "a coin flip makes a contradicted rule's lone votes look checked" {
  items = items_of_a_panel() + each_of(["1 0 0 0"], 50) + each_of(["1 - - -"], 3000)
  model = fit(2, separate_rules(4), items).model
  expect model.rules[0].weight == 0 and model.label(item("1 0 - -"), 0).label() == ham

  spoiled = fit(2, separate_rules(5), with_blind_rule(items, [ham, spam])).model
  expect spoiled.rules[0].weight > 3000
}

// The first rule votes for label 1 on most items, whichever label they have.
fn accuracies_beside_a_broad_rule(size: Size, seed: Int) -> List<F64> {
  habits = [Habit.keyword(1, 0.6, 0.6)]
    + List.filled(4, Habit.keyword(0, 0.06, 0.01))
    + List.filled(4, Habit.keyword(1, 0.06, 0.01))
  invent([1.0, 1.0], habits, size, seed).fit().accuracies
}

test "among narrow keywords, a blind rule that votes on 60% of the items looks under 85% right" {
  expect accuracies_beside_a_broad_rule(4000, each(0..3))[0] < 0.85
}

// The narrow rules seldom meet each other, so this can't be promised.
test "a broad rule that knows nothing usually ranks below narrow ones that do" {
  set_time_limit(120s)
  fits = List.filled_by(6, seed => accuracies_beside_a_broad_rule(12_000, seed))
  expect fits.count(accuracies => accuracies[1..].all(narrow => narrow > accuracies[0])) >= 5
}
