// Sets each label's bar from items whose answers are known.

part of roughvote

pub type MinItems = Int where it >= 1

// Why the wanted precisions were refused.
pub type BadPrecisions =
  | wrong_count(expected: LabelCount, found: Size)
  | out_of_range(label: Label, percent: Int)

pub BadPrecisions is Shown {
  fn text(self) -> Text {
    match self {
      :wrong_count(expected, found) =>
        "expected {expected} wanted precisions, one for each label, but found {found}"
      :out_of_range(label, percent) =>
        "the wanted precision of label {label} is {percent}, which isn't from 0 to 100"
    }
  }
}

// An answered item whose votes would get some label, with no bars and no required margin.
data Trial { margin: Margin, is_right: Bool }

// Returns the same model with new bars. `wanted` has a precision for each label, in percent. A
// label's bar is the smallest of its items' margins that at least `min_items` of them reach, with
// that precision. If there's no such margin it's closed, but wanting 0 always gives a bar of 0.
// Items that are short of the model's quorum are left out.
pub fn Model.calibrate(self, items: [Item], wanted: [Int], min_items: MinItems) -> Model
    fails BadPrecisions | BadItem {
  spec are_wanted_valid = are_precisions(wanted, @label_count)
  claim succeeds
    == (are_wanted_valid and every item in items { item.fits(@rules.size, @label_count) })
  claim if fails BadPrecisions(refusal) { refusal.is_right(wanted, @label_count) }
  claim if fails BadItem(refusal) {
    are_wanted_valid and refusal.is_right(items, @rules.size, @label_count)
  }

  claim if succeeds { result.quorum == @quorum }
  claim if succeeds {
    result.has_scores_of(self) and every label, percent in wanted {
      @is_right_bar(result.bar_of(label), label, items, percent, min_items)
    }
  }

  check_precisions(wanted, @label_count)
  trials = @trials_by_label(items)
  bars = List.filled_by(@label_count, label => lowest_bar(trials[label], wanted[label], min_items))
  Model { ..self, given_bars: bars }
}

fn check_precisions(wanted: [Int], label_count: LabelCount) fails BadPrecisions {
  if wanted.size != label_count { fail :wrong_count(expected: label_count, found: wanted.size) }
  for label, percent in wanted {
    if not (0 <= percent <= 100) { fail :out_of_range(label, percent) }
  }
}

fn Model.trials_by_label(self, items: [Item]) -> List<List<Trial>> fails BadItem {
  claim succeeds == every item in items { item.fits(@rules.size, @label_count) }
  claim if fails refusal { refusal.is_right(items, @rules.size, @label_count) }
  claim if succeeds {
    result.size == @label_count and every label, own in result {
      every margin: Margin { @trials_agree(own, items, label, margin) }
    }
  }

  var trials = List.filled(@label_count, List<Trial>())
  for index, item in items {
    invariant every label, own in trials {
      every margin: Margin { @trials_agree(own, items[..index], label, margin) }
    }

    item.check(@rules.size, @label_count) catch problem { fail BadItem { index, problem } }
    answer = item.known else continue
    verdict = @verdict_without_bars(item.votes, 0)
    prove every label in 0..@label_count {
      every margin: Margin {
        @is_at(item, label, margin) == (verdict == :labeled(label, margin))
          and @reaches(item, label, margin)
            == (verdict is :labeled(given, lead) and given == label and lead >= margin)
      }
    }

    if verdict is :labeled(label, margin) {
      trials[label].push(Trial { margin, is_right: label == answer })
    }
  }

  trials
}

// Precision can fall as well as rise with the margin, so each margin is tried in turn.
fn lowest_bar(trials: [Trial], percent: Int, min_items: MinItems) -> Bar {
  claim if percent == 0 { result == :at_least(0) }
  claim if percent != 0 and result is :at_least(bar) {
    trials_pass(trials, bar, percent, min_items)
  }

  claim every margin: Margin {
    not trials_pass(trials, margin, percent, min_items)
      or (result is :at_least(bar) and bar <= margin)
  }

  if percent == 0 { return :at_least(0) }

  var rising = copy trials
  rising.sort_by_int(trial => trial.margin)
  prove every margin: Margin {
    trials_pass(rising, margin, percent, min_items)
      == trials_pass(trials, margin, percent, min_items)
  }

  var right = rising.count(trial => trial.is_right)
  for at, trial in rising {
    invariant right == rising[at..].count(later => later.is_right)
    invariant every earlier in rising[..at] {
      not trials_pass(rising, earlier.margin, percent, min_items)
    }

    // A bar can't come between equal margins.
    is_new_margin = at == 0 or rising[at - 1].margin < trial.margin
    reaching = rising.size - at
    prove if is_new_margin {
      trials_reaching(rising, trial.margin) == reaching
        and trials_right(rising, trial.margin) == right
    } by {
      the_rest_reach(rising, at)
    }

    if is_new_margin and reaching >= min_items and 100 * right >= percent * reaching {
      return :at_least(trial.margin)
    }

    if trial.is_right { right -= 1 }
  }

  :closed
}
