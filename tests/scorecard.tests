import roughvote { BadItem, LabelCounts, MixUp, RuleCounts, Scorecard }
import ./helpers/sample_model { barred_model, calibrated_model, items, open_model }
import ./helpers/scoring_inputs
import ./helpers/shorthand { item }
import ./helpers/small_inputs { SmallMargin, with_copy }
import ./plain_scores

test "a scorecard judges each answered item by its votes alone" {
  card = open_model().scorecard(items(), 0)
  expect card.skipped == 1
  expect card.labels == [
    LabelCounts { items: 5, right: 2, wrong: 2, too_close: 0, no_votes: 1, given: 2 },
    LabelCounts { items: 6, right: 4, wrong: 1, too_close: 1, no_votes: 0, given: 7 },
    LabelCounts { items: 1, right: 0, wrong: 1, too_close: 0, no_votes: 0, given: 1 },
  ]
  expect card.labels.map(counts => counts.precision()) == [1.0, 4.0 / 7.0, 0.0]
  expect card.labels.map(counts => counts.recall()) == [2.0 / 5.0, 4.0 / 6.0, 0.0]
  expect card.mix_ups == [
    MixUp { answer: 0, label: 1, count: 2 },
    MixUp { answer: 1, label: 2, count: 1 },
    MixUp { answer: 2, label: 1, count: 1 },
  ]
  expect card.rules == [
    RuleCounts { name: "A", right: 4, wrong: 2 },
    RuleCounts { name: "B", right: 2, wrong: 3 },
    RuleCounts { name: "C", right: 3, wrong: 0 },
    RuleCounts { name: "D", right: 2, wrong: 0 },
  ]
}

test "a scorecard goes by the bars, except in the rules' counts" {
  card = each(barred_model(), calibrated_model()).scorecard(items(), 0)
  expect card.labels == [
    LabelCounts { items: 5, right: 2, wrong: 1, too_close: 1, no_votes: 1, given: 2 },
    LabelCounts { items: 6, right: 3, wrong: 0, too_close: 3, no_votes: 0, given: 4 },
    LabelCounts { items: 1, right: 0, wrong: 0, too_close: 1, no_votes: 0, given: 0 },
  ]
  expect card.labels.map(counts => counts.precision()) == [1.0, 3.0 / 4.0, none]
  expect card.labels.map(counts => counts.recall()) == [2.0 / 5.0, 3.0 / 6.0, 0.0]
  expect card.mix_ups == [MixUp { answer: 0, label: 1, count: 1 }]
  expect card.rules == open_model().scorecard(items(), 0).rules
}

test "with no items, the counts are 0 and there's no precision or recall" {
  card = open_model().scorecard([], 0)
  expect card.skipped == 0 and card.mix_ups.is_empty()
  zeros = LabelCounts { items: 0, right: 0, wrong: 0, too_close: 0, no_votes: 0, given: 0 }
  expect card.labels == [zeros, zeros, zeros]
  expect card.labels.all(counts => counts.precision() is none and counts.recall() is none)
  expect card.rules.map(rule => rule.right + rule.wrong) == [0, 0, 0, 0]
}

test "a scorecard refuses the first item that doesn't fit, answered or not" {
  with_bad = items() + [item("1 1 - 3", each(none, 1)), item("1", 1)]
  expect open_model().scorecard(with_bad[..each(14, 15)], 0) fails refusal
    and refusal == BadItem { index: 13, problem: :vote_out_of_range(3, 3) }
}

test "scorecards match the plain version" (seed: Int, margin: SmallMargin) {
  exam = scoring_inputs.draw(seed, each(1, 2, 3))
  expect exam.model().scorecard(exam.items(), margin) == plain_scores.scorecard(exam, margin)
}

test "a copy adds only its own counts to a scorecard" (
  seed: Int,
  which: u8,
  place: u8,
  margin: SmallMargin,
) {
  exam = scoring_inputs.draw(seed, each(1, 2, 3))
  larger = exam.with_copied_rule(which, place)
  before = exam.model().scorecard(exam.items(), margin)
  expect larger.model().scorecard(larger.items(), margin)
    == Scorecard { ..before, rules: with_copy(before.rules, which, place) }
}
