import roughvote { BadItem, Bar, Item, LabelCounts, MixUp, Model, Quorum, Rule, WeightedRule, fit }
import ./helpers/shorthand { decisive, item }
import ./helpers/small_inputs {
  Bars, HeadStarts, SmallMargin, SmallQuorum, Voter, item_of, model_of,
}

const rules: List<WeightedRule> = [
  WeightedRule { name: "A", group: "A", weight: 5000 },
  WeightedRule { name: "B", group: "B and C", weight: 1500 },
  WeightedRule { name: "C", group: "B and C", weight: 800 },
  WeightedRule { name: "D", group: "D", weight: 1200 },
  WeightedRule { name: "E", group: "E", weight: 0 },
]

fn as_made() -> Model { Model.with_head_starts(3, rules, [1000, 0, 0]) }

fn needing(quorum: Quorum) -> Model { as_made().with_quorum(quorum) }

test "the quorum is 1 unless it's given, and any model can be given one" {
  fitted = fit(3, [Rule { name: "A", group: "A" }], [item("1", 1)]).model
  for model in [Model.new(3, []), as_made(), fitted] {
    expect model.quorum == 1 and model.with_quorum(7).quorum == 7
  }
}

expect Quorum.of(0) is none and Quorum.of(-1) is none

test "with a quorum of 1, one rule can label an item" {
  model = each(as_made(), needing(1))
  expect model.label(item("1 - - - -"), 0) == :labeled(1, 4000)
  expect model.label(item("- 1 - 1 -"), 0) == :labeled(1, 1700)
  expect model.label(item("- 1 1 - -"), 0) == :labeled(1, 500)
  expect model.label(item("1 - - - 1"), 0) == :labeled(1, 4000)
  expect model.label(item("1 2 2 2 -"), 0) == :labeled(1, 2300)
  expect model.label(item("- - 1 - -"), 0) == :too_close(0)
}

test "an item that's short of the quorum is too close, with its own margin" {
  model = needing(2)
  expect model.label(item("1 - - - -"), 0) == :too_close(4000)
  expect model.label(item("- 1 - 1 -"), 0) == :labeled(1, 1700)
  expect model.label(item("- 1 1 - -"), 0) == :labeled(1, 500)
  expect model.label(item("1 - - - 1"), 0) == :too_close(4000)
  expect model.label(item("1 2 2 2 -"), 0) == :too_close(2300)
  expect model.label(item("- - 1 - -"), 0) == :too_close(0)
}

test "a quorum can be more than the rules could reach" {
  expect needing(4).label(item("1 1 1 1 1"), 0) == :labeled(1, 6700)

  model = needing(each(5, 6, Int.max_value()))
  expect model.label(item("1 1 1 1 1"), 0) == :too_close(6700)
  expect model.label(item("- - - - -"), 0) == :no_votes
  expect model.label(item("1 - - - -", 2), 0) == :known(2)
}

test "a quorum and bars keep each other, and a label needs both" {
  bars: List<Bar> = [:at_least(0), :at_least(2000), :closed]
  model = each(needing(2).with_bars(bars), as_made().with_bars(bars).with_quorum(2))
  items = [item("1 1 - - -"), item("1 - - - -"), item("- 1 - 1 -"), item("2 2 - - -")]
  expect model.quorum == 2 and model.bars() == bars
  expect items.map(one => model.label(one, 0))
    == [:labeled(1, 5500), :too_close(4000), :too_close(1700), :too_close(5500)]

  lowered = model.with_quorum(1)
  expect lowered.quorum == 1 and lowered.bars() == bars
  expect items.map(one => lowered.label(one, 0))
    == [:labeled(1, 5500), :labeled(1, 4000), :too_close(1700), :too_close(5500)]
}

fn needing_a_and(other: WeightedRule) -> Model { Model.new(2, [rules[0], other]).with_quorum(2) }

test "a copy of a rule can't make up a quorum, under any name" {
  model = needing_a_and(WeightedRule { ..rules[0], name: each("A", "A again") })
  expect model.label(item("1 1"), 0) == :too_close(5000)
}

test "a rule with another weight or another group isn't a copy" {
  lighter = needing_a_and(WeightedRule { ..rules[0], weight: 4999 })
  expect lighter.label(item("1 1"), 0) == :labeled(1, 5000)

  apart = needing_a_and(WeightedRule { ..rules[0], group: "other" })
  expect apart.label(item("1 1"), 0) == :labeled(1, 10_000)
}

test "a group's rules that nothing checks get the same weight, and so count once" {
  words = ["prize", "free"].map(name => Rule { name, group: "words" })
  model = fit(2, words, [item("1 -"), item("1 -"), item("- 1"), item("1 1")]).model
  expect model.rules.map(rule => rule.weight) == [1585, 1585]
  expect model.with_quorum(2).label(item("1 1"), 0) == :too_close(1585)
}

test "a quorum only withholds, and no label has fewer votes than it" (
  voters: List<Voter>,
  starts: HeadStarts?,
  bars: Bars?,
  quorum: SmallQuorum,
  margin: SmallMargin,
) {
  model = model_of(voters, starts, bars)
  before = model.label(item_of(voters), margin)
  after = model.with_quorum(quorum).label(item_of(voters), margin)
  expect after == before or (before is :labeled(_, lead) and after == :too_close(lead))
  if after is :labeled(label, _) { expect voters.count(voter => voter.vote == label) >= quorum }
}

test "a vote is decisive if the quorum needs it" {
  expect decisive(needing(each(1, 3)), [item("1 1 - - -")]) == [0, 0, 0, 0, 0]
  expect decisive(needing(2), [item("1 1 - - -")]) == [1, 1, 0, 0, 0]
  expect decisive(needing(2), [item("1 1 1 - -")]) == [0, 0, 0, 0, 0]
  expect decisive(needing(3), [item("1 1 1 - -")]) == [1, 1, 1, 0, 0]
}

test "a vote with no weight, or for another label, isn't decisive and doesn't stand in for one" {
  expect decisive(needing(2), [item("1 1 - 2 1")]) == [1, 1, 0, 0, 0]
}

test "a copy doesn't hide that the quorum needs a vote" {
  model = Model.new(3, rules + [WeightedRule { ..rules[1], name: "B again" }]).with_quorum(2)
  expect decisive(model, [item("1 1 - - - 1")]) == [1, 1, 0, 0, 0, 1]
}

fn answered() -> List<Item> {
  [
    item("1 - - - -", 0),
    item("1 - - - -", 0),
    item("- 1 - 1 -", 1),
    item("1 1 - - -", 1),
    item("- 1 1 - -", 0),
    item("- - - 0 -", 0),
  ]
}

test "a scorecard goes by the quorum, except in the rules' counts" {
  card = needing(2).scorecard(answered(), 0)
  expect card.labels == [
    LabelCounts { items: 4, right: 0, wrong: 1, too_close: 3, no_votes: 0, given: 0 },
    LabelCounts { items: 2, right: 2, wrong: 0, too_close: 0, no_votes: 0, given: 3 },
    LabelCounts {},
  ]
  expect card.mix_ups == [MixUp { answer: 0, label: 1, count: 1 }]
  expect card.rules.map(rule => (rule.right, rule.wrong))
    == [(1, 2), (2, 1), (0, 1), (2, 0), (0, 0)]
  expect card.rules == as_made().scorecard(answered(), 0).rules
}

test "calibrating leaves out the items that are short of the quorum, and keeps it" {
  expect as_made().calibrate(answered(), [100, 100, 100], 1).bars()
    == [:at_least(2200), :at_least(5500), :closed]

  model = needing(2).calibrate(answered(), [100, 100, 100], 1)
  expect model.bars() == [:closed, :at_least(1700), :closed] and model.quorum == 2
  expect model.scorecard(answered(), 0).labels.map(counts => (counts.right, counts.given))
    == [(0, 0), (2, 2), (0, 0)]
}

test "calibrating refuses a bad item, even one that's short of the quorum" {
  expect needing(2).calibrate([item("1 - - - 3", 1)], [100, 100, 100], 1) fails BadItem(refusal)
    and refusal == BadItem { index: 0, problem: :vote_out_of_range(4, 3) }
}

test "raising or lowering the quorum after calibrating can lower the precision" {
  lowered = needing(2).calibrate(answered(), [100, 100, 100], 1).with_quorum(1)
  expect lowered.scorecard(answered(), 0).labels[1].precision() == 0.5

  items = [item("1 - - - -", 1), item("1 1 - - -", 0)]
  raised = as_made().calibrate(items, [50, 50, 50], 1).with_quorum(2)
  expect raised.scorecard(items, 0).labels[1].precision() == 0.0
}
