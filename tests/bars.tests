import roughvote { Bar, Model, Rule, WeightedRule, WrongBarCount, fit }
import ./helpers/sample_model { barred_model, calibrated_model, open_model }
import ./helpers/shorthand { decisive, item }
import ./helpers/small_inputs { Bars, HeadStarts, SmallMargin, Voter, item_of, model_of }

test "a label has to reach both its bar and the required margin" {
  model = each(barred_model(), calibrated_model())
  expect model.label(item("- 1 1 -"), each(0, 2500)) == :labeled(1, 2500)
  expect model.label(item("- 1 1 -"), 2501) == :too_close(2500)
  expect model.label(item("1 - - 0"), 0) == :too_close(1500)
}

test "a closed label competes for the lead, but is only ever a known answer" {
  model = each(barred_model(), calibrated_model())
  expect model.label(item("2 2 2 1"), 0) == :too_close(5500)
  expect model.label(item("2 2 2 1", 2), 0) == :known(2)
  expect model.label(item("1 2 1 2"), 0) == :too_close(2000)
}

test "a vote is decisive if the bar needs it" {
  items = [item("1 1 - -"), item("1 1 1 -")]
  expect decisive(open_model(), items) == [0, 0, 0, 0]
  expect decisive(barred_model(), items) == [1, 1, 0, 0]
}

test "no vote for a closed label is decisive" {
  expect decisive(open_model(), [item("2 - - -")]) == [1, 0, 0, 0]
  expect decisive(barred_model(), [item("2 - - -")]) == [0, 0, 0, 0]
}

test "bars are 0 unless they're given" {
  fitted = fit(3, [Rule { name: "A", group: "A" }], [item("1", 1)]).model
  for model in [Model.new(3, []), open_model(), fitted] {
    expect model.bars() == [:at_least(0), :at_least(0), :at_least(0)]
  }
}

test "bars can be read back and given to any model, in place of its own" {
  saved = barred_model().bars()
  expect saved == [:at_least(1500), :at_least(2500), :closed]
  expect Model.new(3, []).with_bars(saved).bars() == saved

  reopened = barred_model().with_bars(open_model().bars())
  expect reopened.label(item("2 - - -"), 0) == :labeled(2, 2000)
}

test "there has to be one bar for each label" {
  count = each(0, 2, 4)
  expect open_model().with_bars(List.filled(count, Bar.closed)) fails refusal
    and refusal == WrongBarCount { expected: 3, found: count }
}

expect "{WrongBarCount { expected: 3, found: 2 }}"
  == "expected 3 bars, one for each label, but found 2"

test "a bar can be larger than any weight" {
  rules = ["a", "b"].map(name => WeightedRule { name, group: name, weight: 0xffff_ffff })
  model = Model.new(2, rules).with_bars([:at_least(Int.max_value()), :at_least(0x1_ffff_fffe)])
  expect model.label(item("0 0"), 0) == :too_close(0x1_ffff_fffe)
  expect model.label(item("1 1"), 0) == :labeled(1, 0x1_ffff_fffe)
}

test "a bar only withholds" (
  voters: List<Voter>,
  starts: HeadStarts?,
  bars: Bars,
  margin: SmallMargin,
) {
  before = model_of(voters, starts).label(item_of(voters), margin)
  after = model_of(voters, starts, bars).label(item_of(voters), margin)
  expect after == before or (before is :labeled(_, lead) and after == :too_close(lead))
}
