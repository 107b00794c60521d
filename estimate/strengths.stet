// The last step of a round: turning its tally into what the next round believes.

part of estimate

// A tenth is taken off the odds behind a rule's least strength, so that it's the weight that
// decides where the rounds end.
const least_strength_factor = 0.9

fn Evidence.next_belief(self, tally: Tally, round: ProofOnly<Round>) -> Belief {
  proved require round.poll == @poll and tally.is_of(round, @poll.items.size)

  claim result.about(@poll) == round.next()

  prove every rule, group in @group_numbers {
    identical(tally.records[rule], round.records(rule))
      and identical(tally.others(group), round.others(rule))
  } by {
    tally_has_the_rules_totals(tally, round, rule, group)
  }

  Belief {
    strengths: List.filled_by(
      @group_numbers.size,
      rule => tally.strength(rule, @group_numbers[rule], @vote_counts[rule]),
    ),
    head_starts: tally.item_counts.map(count => points_for(1.0 + count)),
  }
}

// A rule's strength in the next guess is its weight, with each label taken to be as common as the
// other groups' votes on its items are. Its plain accuracy won't do: a rule that only ever votes
// for one label would gain whenever that label was guessed more, until it was the only one guessed.
fn Tally.strength(self, rule: Size, group: Size, vote_counts: [F64]) -> Weight {
  proved require vote_counts.size == @label_count
  proved require every row in @records { row.size == @label_count }

  claim result == strength_spec(@records[rule], vote_counts, @others(group))

  others = List.filled_by(@label_count, label => @turnout[label] - @group_turnouts[group][label])
  max(
    matching_weight(combined(@records[rule]).wrong, vote_counts, odds_of(others)),
    least_strength(@records[rule], vote_counts, @label_count),
  )
}

// Returns the strength that a rule earns by telling its own items apart: its accuracy, over how
// often it votes for a label on the other labels' items. A rule with only one label earns none.
//
// This doesn't depend on how common each label is. A weight does, and while a rare label's share is
// still far off, it can fall to 0 for every rule at once, which no later round undoes.
fn least_strength(records: [Record], vote_counts: [F64], label_count: LabelCount) -> Weight {
  proved require records.size == label_count and vote_counts.size == label_count

  claim result == least_strength_spec(records, vote_counts)

  all = combined(records)
  imaginary = Record {}.smoothed(label_count).wrong
  mean_rate = (false_alarm_rates(records, vote_counts) + imaginary) / (all.wrong + imaginary)
  points_for(least_strength_factor * all.accuracy(label_count) / mean_rate)
}

// Adds up how often a rule votes for each label on the other labels' items. Each rate counts once
// for each such vote, so that a rare or unused label has little say.
fn false_alarm_rates(records: [Record], vote_counts: [F64]) -> F64 {
  proved require vote_counts.size == records.size

  claim identical(result, false_alarm_rates_spec(records, vote_counts))

  all = combined(records)
  rates = List.filled_by(records.size, label => {
    wrong = vote_counts[label] - records[label].right
    wrong * (1.0 + wrong) / (1.0 + all.votes() - records[label].votes())
  })

  rates.sum()
}
