import roughvote { BadItem, Item, Model, Quorum, RuleReport, WeightedRule }
import ./helpers/shorthand { decisive }
import ./helpers/small_inputs {
  Answers, Bars, Column, HeadStarts, SmallMargin, SmallQuorum, items_of, model_of, voters_on,
  with_copy,
}
import ./plain

fn abc_model() -> Model {
  Model.new(2, [
    WeightedRule { name: "a", group: "first", weight: 30 },
    WeightedRule { name: "b", group: "first", weight: 20 },
    WeightedRule { name: "c", group: "second", weight: 25 },
  ])
}

test "a report counts each rule's coverage, conflicts and decisive votes" {
  items = [
    Item { votes: [1, 1, 0] },     // Without a, b would lose to c.
    Item { votes: [1, 1, none] },  // Either would do alone.
    Item { votes: [none, 1, 0] },
    Item { votes: [none, none, 1], known: 1 },
    Item { votes: [none, none, none] },
  ]

  expect abc_model().report(items, 0) == [
    RuleReport { name: "a", coverage: 2, conflicts: 1, decisive: 1 },
    RuleReport { name: "b", coverage: 3, conflicts: 2, decisive: 0 },
    RuleReport { name: "c", coverage: 3, conflicts: 2, decisive: 1 },
  ]
}

test "a vote is decisive if the required margin needs it" {
  items = [Item { votes: [1, none, 1] }]
  expect decisive(abc_model(), items, 25) == [0, 0, 0]
  expect decisive(abc_model(), items, 26) == [1, 0, 0]
  expect decisive(abc_model(), items, 55) == [1, 0, 1]
  expect decisive(abc_model(), items, 56) == [0, 0, 0]
}

test "a report says which item it refused" {
  items = [Item { votes: [1, 1, 0] }, Item { votes: [1, 7, 0] }, Item { votes: [] }]
  refusal = BadItem { index: 1, problem: :vote_out_of_range(1, 7) }
  expect abc_model().report(items, 0) fails found and found == refusal
  expect "{refusal}" == "item 1: rule 1 voted for 7, which isn't a label"
}

fn report_on(
  columns: [Column],
  answers: Answers,
  starts: HeadStarts?,
  bars: Bars?,
  quorum: Quorum,
  margin: Size,
) -> List<RuleReport> {
  model = model_of(voters_on(columns, 0), starts, bars).with_quorum(quorum)
  model.report(items_of(columns, answers), margin)
}

test "reports match the plain version" (
  columns: List<Column>,
  answers: Answers,
  starts: HeadStarts?,
  drawn_bars: Bars,
  drawn_quorum: SmallQuorum,
  margin: SmallMargin,
) {
  bars: Bars? = each(none, drawn_bars)
  known = each(answers, [none; 5])
  quorum = each(1, drawn_quorum)
  expect report_on(columns, known, starts, bars, quorum, margin)
    == plain.report(columns, known, starts, bars, quorum, margin)
}

test "a copy gets its original's report, and changes no other" (
  columns: List<Column>,
  answers: Answers,
  starts: HeadStarts?,
  drawn_bars: Bars,
  drawn_quorum: SmallQuorum,
  which: u8,
  place: u8,
  margin: SmallMargin,
) {
  if columns.is_empty() { return }
  bars: Bars? = each(none, drawn_bars)
  known = each(answers, [none; 5])
  quorum = each(1, drawn_quorum)
  expected = with_copy(report_on(columns, known, starts, bars, quorum, margin), which, place)
  expect report_on(with_copy(columns, which, place), known, starts, bars, quorum, margin)
    == expected
}
