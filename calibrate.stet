// Sets each label's bar from items whose answers are known.

part of roughvote

pub type MinItems = Int where it >= 1

// Why the wanted precisions were refused.
pub type BadPrecisions =
  | wrong_count(expected: LabelCount, found: Size)
  | out_of_range(label: Label, percent: Int)

pub BadPrecisions is Shown {
  fn text(self) -> Text {
    match self {
      :wrong_count(expected, found) =>
        "expected {expected} wanted precisions, one for each label, but found {found}"
      :out_of_range(label, percent) =>
        "the wanted precision of label {label} is {percent}, which isn't from 0 to 100"
    }
  }
}

// An answered item whose votes would get some label, with no bars and no required margin.
data Trial { margin: Margin, is_right: Bool }

// Returns the same model with new bars. `wanted` has a precision for each label, in percent. A
// label's bar is the smallest of its items' margins that at least `min_items` of them reach, with
// that precision. If there's no such margin it's closed, but wanting 0 always gives a bar of 0.
pub fn Model.calibrate(self, items: [Item], wanted: [Int], min_items: MinItems) -> Model
    fails BadPrecisions | BadItem {
  check_precisions(wanted, @label_count)
  trials = @trials_by_label(items)
  bars = List.filled_by(@label_count, label => lowest_bar(trials[label], wanted[label], min_items))
  Model { ..self, given_bars: bars }
}

fn check_precisions(wanted: [Int], label_count: LabelCount) fails BadPrecisions {
  if wanted.size != label_count { fail :wrong_count(expected: label_count, found: wanted.size) }
  for label, percent in wanted {
    if not (0 <= percent <= 100) { fail :out_of_range(label, percent) }
  }
}

fn Model.trials_by_label(self, items: [Item]) -> List<List<Trial>> fails BadItem {
  var trials = List.filled(@label_count, List<Trial>())
  for index, item in items {
    item.check(@rules.size, @label_count) catch problem { fail BadItem { index, problem } }
    answer = item.known else continue
    if @verdict_without_bars(item.votes, 0) is :labeled(label, margin) {
      trials[label].push(Trial { margin, is_right: label == answer })
    }
  }

  trials
}

// Precision can fall as well as rise with the margin, so each margin is tried in turn.
fn lowest_bar(trials: [Trial], percent: Int, min_items: MinItems) -> Bar {
  if percent == 0 { return :at_least(0) }

  var rising = copy trials
  rising.sort_by_int(trial => trial.margin)
  var right = rising.count(trial => trial.is_right)
  for at, trial in rising {
    // A bar can't come between equal margins.
    is_new_margin = at == 0 or rising[at - 1].margin < trial.margin
    reaching = rising.size - at
    if is_new_margin and reaching >= min_items and 100 * right >= percent * reaching {
      return :at_least(trial.margin)
    }

    if trial.is_right { right -= 1 }
  }

  :closed
}
