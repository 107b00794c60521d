// A rule's right and wrong votes, and the accuracy that they give.

part of estimate

// Each rule starts with this many imaginary votes, whose accuracy is halfway between chance and
// perfect. They keep a short record from earning a huge weight.
const imaginary_votes = 4.0

// How many of a rule's votes were right and wrong. A vote on a guessed item is partly each.
pub data Record { right: F64 = 0.0, wrong: F64 = 0.0 }

fn Record.add_vote(edit self, is_right: Bool, amount: F64) {
  if is_right { @right += amount } else { @wrong += amount }
}

fn Record.votes(self) -> F64 { @right + @wrong }

fn Record.smoothed(self, label_count: LabelCount) -> Record {
  assumed = (1.0 + 1.0 / F64(label_count)) / 2.0
  Record {
    right: @right + imaginary_votes * assumed,
    wrong: @wrong + imaginary_votes * (1.0 - assumed),
  }
}

pub fn Record.accuracy(self, label_count: LabelCount) -> F64 {
  claim identical(result, @accuracy_spec(label_count))

  record = @smoothed(label_count)
  record.right / (record.right + record.wrong)
}

// The logarithm of the odds that the rule's vote is right, against any one other label. A rule only
// gets this as its weight if the labels are equally common, or if none of its votes count.
fn Record.accuracy_points(self, label_count: LabelCount) -> Weight {
  claim result == @accuracy_points_spec(label_count)

  record = @smoothed(label_count)
  points_for(record.right * F64(label_count - 1) / record.wrong)
}

fn combined(records: [Record]) -> Record {
  claim identical(result, combined_spec(records))

  Record { right: records.sum(record => record.right), wrong: records.sum(record => record.wrong) }
}
