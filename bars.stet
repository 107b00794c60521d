// The margin that each label needs before the rules can give it.

part of roughvote

pub type Margin = Int where it >= 0

// A closed label still competes for the lead, but the rules never give it.
pub type Bar = at_least(Margin) | closed

fn Bar.allows(self, margin: Int) -> Bool { self is :at_least(needed) and margin >= needed }

pub data WrongBarCount { expected: LabelCount, found: Size }

pub WrongBarCount is Shown {
  fn text(self) -> Text {
    "expected {@expected} bars, one for each label, but found {@found}"
  }
}

// Returns the same model, with bars that were saved or chosen by hand in place of its own.
pub fn Model.with_bars(self, bars: [Bar]) -> Model fails WrongBarCount {
  if bars.size != @label_count {
    fail WrongBarCount { expected: @label_count, found: bars.size }
  }

  Model { ..self, given_bars: bars }
}

// Returns each label's bar. Save these along with the rules and the head starts.
pub fn Model.bars(self) -> List<Bar> { List.filled_by(@label_count, label => @bar(label)) }

fn Model.bar(self, label: Label) -> Bar {
  if @given_bars.is_empty() { :at_least(0) } else { @given_bars[label] }
}
