// Turns odds and records into whole-number weights.

part of estimate

const weight_per_doubling = 1000.0

// Puts odds on the scale that weights, strengths and head starts share.
fn points_for(odds: F64) -> Weight {
  claim result == points_for_spec(odds)

  if odds <= 1.0 { return 0 }
  Weight((weight_per_doubling * odds.log2()).round().to_int() else panic("the odds are finite"))
}

// Returns each label's odds against all the others. As in the head starts, each has one imaginary
// item.
fn odds_of(counts: [F64]) -> List<F64> {
  claim identical(result, odds_of_spec(counts))

  total = counts.sum() + F64(counts.size)
  counts.map(count => (1.0 + count) / (total - (1.0 + count)))
}

// Returns how far each rule's vote moves the odds of the label that it's for.
fn Evidence.weights(self, records: [Record], odds: [F64]) -> List<Weight> {
  proved require records.size == @group_numbers.size and odds.size == @label_count

  claim result.size == records.size
  claim every rule, weight in result {
    weight == matching_weight_spec(records[rule].wrong, @vote_counts[rule], odds)
  }

  List.filled_by(
    records.size,
    rule => matching_weight(records[rule].wrong, @vote_counts[rule], odds),
  )
}

// Returns the weight at which a model would expect a rule to be wrong as often as it was. `odds`
// has each label's odds before any vote.
//
// There's no formula for that if the rule votes for several labels. Scaling each label's items to
// the same count is simpler, but lets the few items of a rare label decide half of every weight.
fn matching_weight(wrong: F64, vote_counts: [F64], odds: [F64]) -> Weight {
  proved require vote_counts.size == odds.size and odds.size >= 2

  claim result == matching_weight_spec(wrong, vote_counts, odds)

  // A rule with no record multiplies the odds by one more than the number of labels.
  usual = expected_wrong(vote_counts, odds, F64(odds.size + 1))
  if usual == 0.0 { return Record {}.accuracy_points(odds.size) }

  // The imaginary votes are for the labels that the real ones are for, and have the usual weight.
  // As many of them are wrong as in an accuracy, so rarity can't lift a rule that's never right.
  imaginary = Record {}.smoothed(odds.size)
  wanted = (wrong + imaginary.wrong) * usual / (usual + imaginary.wrong)

  // More weight means fewer wrong votes. Taking off a half rounds to the nearest weight.
  var low: Weight = 0, high = Weight.max_value()
  while low < high {
    // The search of what's left of the range ends where the whole search does.
    invariant halving(vote_counts, odds, wanted, low, high)
      == matching_weight_spec(wrong, vote_counts, odds)
    decreases high - low

    middle = high - (high - low) / 2
    factor = ((F64(middle) - 0.5) / weight_per_doubling).exp2()
    if expected_wrong(vote_counts, odds, factor) >= wanted {
      low = middle
    } else {
      high = middle - 1
    }
  }

  low
}

// How many of these votes would be wrong, if each multiplied its label's odds by the factor.
fn expected_wrong(vote_counts: [F64], odds: [F64], factor: F64) -> F64 {
  proved require vote_counts.size == odds.size

  claim identical(result, expected_wrong_spec(vote_counts, odds, factor))

  List.filled_by(odds.size, label => vote_counts[label] / (1.0 + odds[label] * factor)).sum()
}
