// The margin that each label needs before the rules can give it.

part of roughvote

pub type Margin = Int where it >= 0

// A closed label still competes for the lead, but the rules never give it.
pub type Bar = at_least(Margin) | closed

fn Bar.allows(self, margin: Int) -> Bool { self is :at_least(needed) and margin >= needed }

pub data WrongBarCount { expected: LabelCount, found: Size }

pub WrongBarCount is Shown {
  fn text(self) -> Text {
    "expected {@expected} bars, one for each label, but found {@found}"
  }
}

// Returns the same model, with bars that were saved or chosen by hand in place of its own.
pub fn Model.with_bars(self, bars: [Bar]) -> Model fails WrongBarCount {
  claim succeeds == (bars.size == @label_count)
  claim if succeeds { result.quorum == @quorum }
  claim if succeeds {
    result.has_scores_of(self) and every label, bar in bars { result.bar_of(label) == bar }
  }

  if bars.size != @label_count {
    fail WrongBarCount { expected: @label_count, found: bars.size }
  }

  Model { ..self, given_bars: bars }
}

// Returns each label's bar. Save these along with the rules and the head starts.
pub fn Model.bars(self) -> List<Bar> {
  claim result.size == @label_count and every label, bar in result { bar == @bar_of(label) }

  List.filled_by(@label_count, label => @bar(label))
}

fn Model.bar(self, label: Label) -> Bar {
  if @given_bars.is_empty() { :at_least(0) } else { @given_bars[label] }
}

// Whatever its bars are, a model's verdict is the one without them, or else it's too close by the
// margin with which the rules would have given a label.
pub proof fn a_bar_only_withholds(open: Model, barred: Model, item: Item, min_margin: Size) {
  require open.has_no_bars() and barred.has_scores_of(open) and barred.quorum == open.quorum
  require item.fits(open.rules.size, open.label_count)

  spec before = open.label(item, min_margin)
  spec after = barred.label(item, min_margin)
  claim after == before or (before is :labeled(_, margin) and after == :too_close(margin))
}
