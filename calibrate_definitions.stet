// What the claims mean by a right bar. None of this is compiled, and it calls none of the code that
// it judges.

part of roughvote

pub spec fn are_precisions(wanted: [Int], label_count: Int) -> Bool {
  wanted.size == label_count and every percent in wanted { 0 <= percent <= 100 }
}

// The problem is one that the wanted precisions really have.
pub spec fn BadPrecisions.is_right(self, wanted: [Int], label_count: Int) -> Bool {
  match self {
    :wrong_count(expected, found) =>
      expected == label_count and found == wanted.size and found != expected
    :out_of_range(label, percent) => wanted.get(label) == percent and not (0 <= percent <= 100)
  }
}

// This depends on the model's quorum, but not on its own bars.
pub spec fn Model.is_right_bar(
  self,
  bar: Bar,
  label: Int,
  items: [Item],
  percent: Int,
  min_items: Int,
) -> Bool {
  if percent == 0 { return bar == :at_least(0) }
  is_no_higher = every margin: Margin {
    not @could_be_bar(margin, label, items, percent, min_items)
      or (bar is :at_least(chosen) and chosen <= margin)
  }

  is_no_higher and match bar {
    :at_least(chosen) => @could_be_bar(chosen, label, items, percent, min_items)
    :closed => true
  }
}

// An answered item gets the label by just this margin, and those that reach it are enough in number
// and right often enough.
spec fn Model.could_be_bar(
  self,
  margin: Int,
  label: Int,
  items: [Item],
  percent: Int,
  min_items: Int,
) -> Bool {
  reaching = @count_reaching(items, label, margin)
  items.count(item => @is_at(item, label, margin)) > 0
    and reaching >= min_items
    and 100 * @count_right(items, label, margin) >= percent * reaching
}

spec fn Model.is_at(self, item: Item, label: Int, margin: Int) -> Bool {
  item.known is not none and @wins_by(item.votes, label, margin) and @has_quorum(item.votes, label)
}

spec fn Model.reaches(self, item: Item, label: Int, margin: Int) -> Bool {
  item.known is not none and @gives_without_bars(item.votes, label, margin)
}

spec fn Model.count_reaching(self, items: [Item], label: Int, margin: Int) -> Int {
  items.count(item => @reaches(item, label, margin))
}

spec fn Model.count_right(self, items: [Item], label: Int, margin: Int) -> Int {
  items.count(item => @reaches(item, label, margin) and item.has_answer(label))
}

// At this margin, a label's trials give the same counts as its items do.
spec fn Model.trials_agree(self, trials: [Trial], items: [Item], label: Int, margin: Int) -> Bool {
  trials.count(trial => trial.margin == margin) == items.count(item => @is_at(item, label, margin))
    and trials_reaching(trials, margin) == @count_reaching(items, label, margin)
    and trials_right(trials, margin) == @count_right(items, label, margin)
}

spec fn trials_reaching(trials: [Trial], margin: Int) -> Int {
  trials.count(trial => trial.margin >= margin)
}

spec fn trials_right(trials: [Trial], margin: Int) -> Int {
  trials.count(trial => trial.margin >= margin and trial.is_right)
}

spec fn trials_pass(trials: [Trial], margin: Int, percent: Int, min_items: Int) -> Bool {
  trials.count(trial => trial.margin == margin) > 0
    and trials_reaching(trials, margin) >= min_items
    and 100 * trials_right(trials, margin) >= percent * trials_reaching(trials, margin)
}

// In rising order, the trials that reach a margin are those from the first that has it.
proof fn the_rest_reach(rising: [Trial], at: Int) {
  require rising.sorted((a, b) => a.margin < b.margin) and 0 <= at < rising.size
  require at == 0 or rising[at - 1].margin < rising[at].margin

  spec margin = rising[at].margin
  claim trials_reaching(rising, margin) == rising.size - at
  claim trials_right(rising, margin) == rising[at..].count(trial => trial.is_right)
}
