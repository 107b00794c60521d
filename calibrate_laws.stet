// Proves that a calibrated model's scorecard shows the wanted precision. None of this is compiled.

part of roughvote

// A label that's never given has 0 right out of 0, which passes.
pub proof fn calibrating_reaches_the_wanted_precision(
  model: Model,
  items: [Item],
  wanted: [Int],
  min_items: MinItems,
) {
  claim if model.calibrate(items, wanted, min_items) returns calibrated
      and calibrated.scorecard(items, 0) returns card {
    every label, counts in card.labels { counts.are_as_wanted(wanted[label], min_items) }
  }

  if model.calibrate(items, wanted, min_items) returns calibrated
      and calibrated.scorecard(items, 0) returns card {
    prove every label, counts in card.labels { counts.are_as_wanted(wanted[label], min_items) } by {
      given_items_reach_the_bar(model, calibrated, items, label)
    }
  }
}

pub spec fn LabelCounts.are_as_wanted(self, percent: Int, min_items: Int) -> Bool {
  100 * @right >= percent * @given and (percent == 0 or @given == 0 or @given >= min_items)
}

proof fn given_items_reach_the_bar(model: Model, barred: Model, items: [Item], label: Int) {
  require barred.has_scores_of(model) and barred.quorum == model.quorum
  require 0 <= label < model.label_count

  spec given = items.count(item => barred.is_given(item, label, 0))
  spec right = barred.pair_count(items, label, label, 0)
  claim match barred.bar_of(label) {
    :at_least(bar) => given == model.count_reaching(items, label, bar)
      and right == model.count_right(items, label, bar)
    :closed => given == 0
  }

  prove every item in items {
    barred.is_given(item, label, 0)
      == (barred.bar_of(label) is :at_least(bar) and model.reaches(item, label, bar))
  }
}
