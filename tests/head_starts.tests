// Models that are made by hand, with head starts.

import roughvote { Item, Label, Model, Verdict, Weight, WeightedRule, WrongHeadStartCount }
import ./helpers/shorthand { decisive, item }

const rules: List<WeightedRule> = [
  WeightedRule { name: "A", group: "A", weight: 2000 },
  WeightedRule { name: "B", group: "B", weight: 2500 },
  WeightedRule { name: "C", group: "C", weight: 500 },
  WeightedRule { name: "D", group: "D", weight: 0 },
]

fn model() -> Model { Model.with_head_starts(3, rules, [3000, 0, 1000]) }

fn verdict(votes: [Label?], min_margin: Size = 0) -> Verdict {
  model().label(Item { votes }, min_margin)
}

test "a margin is taken over every label, voted for or not" {
  expect verdict([1, 1, none, none], each(0, 1500)) == :labeled(1, 1500)
  expect verdict([1, 1, none, none], 1501) == :too_close(1500)
  expect decisive(model(), [item("1 1 - -")]) == [1, 1, 0, 0]
}

test "a label's only vote is decisive, even if its head start would keep it ahead" {
  expect verdict([1, none, 0, none]) == :labeled(0, 1500)
  expect decisive(model(), [item("1 - 0 -")]) == [0, 0, 1, 0]
}

test "a head start alone gives no label" {
  expect verdict([1, none, none, none]) == :too_close(0)
  expect verdict([none, 1, 1, none]) == :too_close(0)
  expect verdict([none, none, none, 0]) == :too_close(0)
  expect verdict([none, none, none, none]) == :no_votes
}

test "there has to be one head start for each label" {
  count = each(0, 2, 4)
  expect Model.with_head_starts(3, rules, List.filled(count, Weight(0))) fails refusal
    and refusal == WrongHeadStartCount { expected: 3, found: count }
}

expect "{WrongHeadStartCount { expected: 3, found: 2 }}"
  == "expected 3 head starts, one for each label, but found 2"

test "head starts are 0 unless they're given, and can be read back" {
  plain = Model.new(3, rules)
  expect plain.label(Item { votes: [1, none, none, none] }, 0) == :labeled(1, 2000)
  expect plain.head_starts() == [0, 0, 0]
  expect model().head_starts() == [3000, 0, 1000]
}

test "the largest head starts and weights add up" {
  heavy = [WeightedRule { name: "a", group: "a", weight: 0xffff_ffff }]
  largest = Model.with_head_starts(2, heavy, [0, 0xffff_ffff])
  expect largest.label(Item { votes: [1] }, 0) == :labeled(1, 0x1_ffff_fffe)
  expect largest.label(Item { votes: [0] }, 0) == :too_close(0)
}
