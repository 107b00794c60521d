// Estimates how often each rule is right, by alternating between guessing the items' labels from
// the rules' strengths, and scoring the rules against those guesses.
//
// A copy of a rule must change no bit of the result. So whatever is added up across rules is a
// whole number, with one term for each group, and floats are only added up across items and labels.

import ./roughvote { Item, Label, LabelCount, RoundLimit, Weight }

const weight_per_doubling = 1000.0

// Each rule starts with this many imaginary votes, whose accuracy is halfway between chance and
// perfect. They keep a short record from earning a huge weight.
const imaginary_votes = 4.0

// How many of a rule's votes were right and wrong. A vote on a guessed item is partly each.
pub data Record { right: F64 = 0.0, wrong: F64 = 0.0 }

fn Record.smoothed(self, label_count: LabelCount) -> Record {
  assumed = (1.0 + 1.0 / F64(label_count)) / 2.0
  Record {
    right: @right + imaginary_votes * assumed,
    wrong: @wrong + imaginary_votes * (1.0 - assumed),
  }
}

pub fn Record.accuracy(self, label_count: LabelCount) -> F64 {
  record = @smoothed(label_count)
  record.right / (record.right + record.wrong)
}

// The logarithm of the odds that the rule's vote is right, against any one other label.
pub fn Record.weight(self, label_count: LabelCount) -> Weight {
  record = @smoothed(label_count)
  odds = record.right * F64(label_count - 1) / record.wrong
  if odds <= 1.0 { return 0 }
  Weight((weight_per_doubling * odds.log2()).round().to_int() else panic("the odds are finite"))
}

pub data Estimate { records: List<Record>, rounds: RoundLimit, is_settled: Bool }

// The items have to have been checked. A group's number is less than the number of rules.
pub fn run(
  label_count: LabelCount,
  group_numbers: [Size],
  items: [Item],
  max_rounds: RoundLimit,
) -> Estimate {
  evidence = Evidence.new(label_count, group_numbers, items)

  // The known answers choose the starting point, so a few can overrule a majority that's wrong.
  var strengths = evidence.known_records().map(record => record.weight(label_count))
  var rounds = 1
  loop {
    decreases max_rounds - rounds

    tally = evidence.tally(strengths)
    next = List.filled_by(strengths.size, rule => tally.record(rule).weight(label_count))

    // Rounding can keep a strength flipping between two neighbors.
    is_settled = List
      .filled_by(next.size, rule => Int(next[rule]) - Int(strengths[rule]))
      .all(change => change.abs() <= 1)
    if is_settled or rounds >= max_rounds {
      records = List.filled_by(next.size, rule => tally.record(rule))
      return Estimate { records, rounds, is_settled }
    }

    strengths = next
    rounds += 1
  }
}

// A vote that isn't an abstention.
data Cast { group: Size, label: Label, rule: Size }

// An item that has at least one vote. Its casts are sorted by group, and then by label.
data Ballot { casts: List<Cast>, known: Label? }

fn Ballot.of(item: Item, group_numbers: [Size]) -> Ballot? {
  var casts = List<Cast>()
  for rule, vote in item.votes {
    if vote is some(label) { casts.push(Cast { group: group_numbers[rule], label, rule }) }
  }

  if casts.is_empty() { return none }
  casts.sort_by(cast => (cast.group, cast.label))
  Ballot { casts, known: item.known }
}

// Returns the probability of each label. As in a model, a group backs a label only as much as its
// strongest rule that voted for it.
fn Ballot.guess(self, strengths: [Weight], label_count: LabelCount) -> List<F64> {
  if @known is some(answer) {
    return List.filled_by(label_count, label => if label == answer { 1.0 } else { 0.0 })
  }

  var scores = List.filled(label_count, 0)
  for bloc in @casts.chunks_by(cast => (cast.group, cast.label)) {
    var strongest: Weight = 0
    for cast in bloc { strongest = max(strongest, strengths[cast.rule]) }
    scores[bloc[0].label] += strongest
  }

  // Odds are taken against the best score, so that they can't overflow.
  best = scores.max() else panic("there are at least two labels")
  var odds = scores.map(score => (F64(score - best) / weight_per_doubling).exp2())
  total = odds.sum()
  for edit share in odds { share /= total }
  odds
}

// What stays the same from one round to the next.
data Evidence { label_count: LabelCount, group_numbers: List<Size>, ballots: List<Ballot> }

fn Evidence.new(label_count: LabelCount, group_numbers: [Size], items: [Item]) -> Evidence {
  ballots = items.filter_map(item => Ballot.of(item, group_numbers))
  Evidence { label_count, group_numbers, ballots }
}

fn Evidence.known_records(self) -> List<Record> {
  var records = List.filled(@group_numbers.size, Record {})
  for ballot in @ballots {
    answer = ballot.known else continue
    for cast in ballot.casts { records[cast.rule].add(cast.label == answer, 1.0) }
  }

  records
}

fn Record.add(edit self, is_right: Bool, amount: F64) {
  if is_right { @right += amount } else { @wrong += amount }
}

// The result of scoring every vote against one round's guesses.
data Tally { records: List<Record> }

fn Evidence.tally(self, strengths: [Weight]) -> Tally {
  var records = List.filled(strengths.size, Record {})
  for ballot in @ballots {
    guess = ballot.guess(strengths, @label_count)
    for cast in ballot.casts {
      for label, share in guess { records[cast.rule].add(cast.label == label, share) }
    }
  }

  Tally { records }
}

fn Tally.record(self, rule: Size) -> Record { @records[rule] }
