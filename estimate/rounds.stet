// Repeats the three steps of a round until nothing moves, and reads off the result.

part of estimate

fn Evidence.attempt(self, start: Start, max_rounds: RoundLimit) -> Estimate {
  spec attempt = Attempt { poll: @poll, start }
  claim result.is_of(attempt, max_rounds)
  claim result.rounds == attempt.last_round(1, max_rounds)
  claim identical(result.odds, attempt.odds_after(result.rounds))

  var belief = @first_belief(start), rounds = 1
  loop {
    invariant 1 <= rounds <= max_rounds and belief.about(@poll) == attempt.round(rounds)
    invariant attempt.last_round(rounds, max_rounds) == attempt.last_round(1, max_rounds)
    decreases max_rounds - rounds

    tally = @tally(belief)
    next = @next_belief(tally, proof_only(belief.about(@poll)))
    is_settled = are_within_one(next.strengths, belief.strengths)
      and are_within_one(next.head_starts, belief.head_starts)
    prove is_settled == attempt.settles_in(rounds)
    if is_settled or rounds >= max_rounds {
      records = tally.records.map(combined)
      odds = odds_of(tally.item_counts)
      prove identical(tally.item_counts, attempt.round(rounds).item_counts())
      prove every rule, record in records { identical(record, attempt.record_after(rounds, rule)) }
      weights = @weights(records, odds)
      prove every rule, weight in weights { weight == attempt.weights_after(rounds)[rule] }
      return Estimate {
        weights,
        head_starts: above_the_least(next.head_starts),
        odds,
        records,
        rounds,
        is_settled,
      }
    }

    belief = next
    rounds += 1
  }
}

// Rounding can keep a number flipping between two neighbors, so those count as settled.
fn are_within_one(next: [Weight], last: [Weight]) -> Bool {
  proved require next.size == last.size

  claim result == are_within_one_spec(next, last)

  for at, weight in next {
    if (Int(weight) - Int(last[at])).abs() > 1 { return false }
  }

  true
}

fn above_the_least(head_starts: [Weight]) -> List<Weight> {
  claim result == above_the_least_spec(head_starts)

  least = head_starts.min() else panic("there are at least two labels")
  head_starts.map(start => start - least)
}
