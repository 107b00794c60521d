import roughvote { BadItem, BadPrecisions, Item, Model }
import ./helpers/invented_data { Habit, invent }
import ./helpers/sample_model { calibrated_model, items, open_model }
import ./helpers/saved_models { load, save }
import ./helpers/scoring_inputs
import ./helpers/shorthand { item }
import ./helpers/small_inputs { label_count }
import ./plain_scores

test "calibrating changes only the bars" {
  model = calibrated_model()
  expect model.bars() == [:at_least(1500), :at_least(2500), :closed]
  expect model.rules == open_model().rules and model.head_starts() == [1000, 0, 0]
}

test "a bar is the smallest margin that will do, whatever the order or the old bars" {
  model = each(open_model(), calibrated_model())
  given = each(items(), items().reversed())
  expect model.calibrate(given, [80, 80, 80], 1).bars()
    == [:at_least(1500), :at_least(5500), :closed]
  expect model.calibrate(given, [80, 80, 80], 2).bars() == [:at_least(1500), :closed, :closed]
  expect model.calibrate(given, [67, 67, 67], 1).bars()
    == [:at_least(1500), :at_least(2500), :closed]
  expect model.calibrate(given, [100, 66, 0], 3).bars() == [:closed, :at_least(2000), :at_least(0)]
}

test "with no items, a label is closed unless the wanted precision is 0" {
  expect open_model().calibrate([], [75, 75, 0], 1).bars() == [:closed, :closed, :at_least(0)]
}

test "a required margin on top of a bar can lower the precision" {
  expect calibrated_model().scorecard(items(), 3500).labels[1].precision() == 2.0 / 3.0
}

test "wanted precisions that don't fit are refused before any item" {
  given = each(items(), [item("1 1 - 3")])
  count = each(0, 2, 4)
  expect open_model().calibrate(given, List.filled(count, each(75, 101)), 1) fails BadPrecisions(
    refusal
  ) and refusal == :wrong_count(3, count)

  percent = each(-1, 101, Int.max_value())
  expect open_model().calibrate(given, [75, percent, 200], 1) fails BadPrecisions(found)
    and found == :out_of_range(1, percent)
}

expect "{BadPrecisions.wrong_count(3, 2)}"
  == "expected 3 wanted precisions, one for each label, but found 2"

expect "{BadPrecisions.out_of_range(1, 101)}"
  == "the wanted precision of label 1 is 101, which isn't from 0 to 100"

test "calibrating refuses the first item that doesn't fit, answered or not" {
  with_bad = items() + [item("1 1 - 3", each(none, 1)), item("1", 1)]
  expect open_model()
    .calibrate(with_bad[..each(14, 15)], List.filled(3, each(0, 75)), 1) fails BadItem {
      index: 13,
      problem: :vote_out_of_range(3, 3),
    }
}

// Small counts often meet these exactly, or only just miss them.
const percents = [0, 1, 33, 34, 50, 60, 66, 67, 75, 80, 90, 99, 100]

type PercentIndex = Int where 0 <= it < percents.size
type Wishes = [PercentIndex; label_count]
type FewItems = Int where 1 <= it <= 8

test "bars match the plain version" (seed: Int, wishes: Wishes, min_items: FewItems) {
  exam = scoring_inputs.draw(seed, each(1, 2, 3))
  wanted = wishes.map(at => percents[at])
  expect exam.model().calibrate(exam.items(), wanted, min_items).bars()
    == plain_scores.bars(exam, wanted, min_items)
}

test "on its own items, a label reaches its wanted precision or is never given" (
  seed: Int,
  wishes: Wishes,
  min_items: FewItems,
) {
  exam = scoring_inputs.draw(seed, each(1, 2, 3))
  wanted = wishes.map(at => percents[at])
  card = exam.model().calibrate(exam.items(), wanted, min_items).scorecard(exam.items(), 0)
  for label, counts in card.labels {
    precision = counts.precision() else continue
    expect precision >= F64(wanted[label]) / 100.0
    expect wanted[label] == 0 or counts.given >= min_items
  }
}

test "a copy of a rule changes no bar" (
  seed: Int,
  wishes: Wishes,
  min_items: FewItems,
  which: u8,
  place: u8,
) {
  exam = scoring_inputs.draw(seed, each(1, 2, 3))
  larger = exam.with_copied_rule(which, place)
  wanted = wishes.map(at => percents[at])
  expect larger.model().calibrate(larger.items(), wanted, min_items).bars()
    == exam.model().calibrate(exam.items(), wanted, min_items).bars()
}

const shares = [0.8, 0.2]

const habits: List<Habit> = [
  :general(0.6, 0.8),
  :general(0.6, 0.75),
  :general(0.5, 0.7),
  :general(0.4, 0.85),
  :general(0.5, 0.65),
]

fn answered(seed: Int) -> List<Item> {
  var world = invent(shares, habits, 3000, seed)
  world.tell(3000)
  world.items
}

fn spam_counts(model: Model, items: [Item]) -> (Size, Size) {
  counts = model.scorecard(items, 0).labels[1]
  (counts.right, counts.given)
}

// README.md quotes these numbers.
test "a calibrated bar raises the precision on new items, but can fall short there" {
  fitted = invent(shares, habits, 3000, 1).fit().model
  held_out = answered(2)
  model = load(2, save(fitted.calibrate(held_out, [90, 90], 50)))
  expect spam_counts(model, held_out) == (225, 250)

  unseen = answered(3)
  expect spam_counts(fitted, unseen) == (277, 400)
  expect spam_counts(model, unseen) == (195, 247)
}
