// Chooses what the first round believes, and whether to start again.

part of estimate

// Each rule starts from its record on the known answers, or else they all start as equals.
pub type Start = answers | equals

// Ten answers among a thousand checked items could all be corrections. If they favored a rule
// that's usually wrong, the votes couldn't show it, since they'd be the same if only that rule were
// good.
fn Evidence.has_answers_to_start_from(self) -> Bool {
  claim result == @poll.has_enough_answers()

  known = @ballots.count(ballot => ballot.known is not none)
  checked = @ballots.count(ballot => ballot.is_checked())
  proof ballots_are_checked_as_their_items(@ballots, @poll.items, @poll)
  known > 10 or 100 * known > checked
}

fn Evidence.known_records(self) -> List<Record> {
  claim result.size == @poll.rules.size
  claim every rule, record in result {
    identical(record, @poll.known_record(rule, @poll.items.size))
  }

  var records = List.filled(@group_numbers.size, Record {})
  for index, ballot in @ballots {
    answer = ballot.known else continue
    for at, cast in ballot.casts {
      invariant every rule, record in records {
        identical(record, @poll.known_record(rule, index + Int(has_rule(ballot.casts[..at], rule))))
      }

      records[cast.rule].add(cast.label == answer, 1.0)
    }
  }

  records
}

fn two_groups_stand_out(
  group_numbers: [Size],
  records: [Record],
  vote_counts: [List<F64>],
  odds: [F64],
) -> Bool {
  proved require records.size == group_numbers.size and vote_counts.size == group_numbers.size
  proved require every row in vote_counts { row.size == odds.size }

  claim result == any a, a_group in group_numbers {
    any b, b_group in group_numbers {
      a_group != b_group
        and is_beyond_chance(records[a].wrong, vote_counts[a], odds)
        and is_beyond_chance(records[b].wrong, vote_counts[b], odds)
    }
  }

  var found: Size? = none
  for rule, group in group_numbers {
    invariant every done in 0..rule {
      if is_beyond_chance(records[done].wrong, vote_counts[done], odds) {
        found == group_numbers[done]
      }
    }

    if not stands_out(records[rule].wrong, vote_counts[rule], odds) { continue }
    if found is some(other) and other != group { return true }
    found = group
  }

  false
}

// The rule is better or worse than chance, by more than luck would explain. A rule with any
// strength is scored against guesses that it helped to make, which can give a coin flip a weight of
// several hundred. So to count as better, its vote has to double its label's odds.
fn stands_out(wrong: F64, vote_counts: [F64], odds: [F64]) -> Bool {
  proved require vote_counts.size == odds.size

  claim result == is_beyond_chance(wrong, vote_counts, odds)

  luck = 2.5 * variance_by_chance(vote_counts, odds).sqrt()
  wrong > expected_wrong(vote_counts, odds, 1.0) + luck
    or wrong < expected_wrong(vote_counts, odds, 2.0) - luck
}

// The variance of how many of these votes would be wrong, if they said nothing.
fn variance_by_chance(vote_counts: [F64], odds: [F64]) -> F64 {
  proved require vote_counts.size == odds.size

  claim identical(result, blind_variance(vote_counts, odds))

  variances = List.filled_by(odds.size, label => {
    vote_counts[label] * odds[label] / ((1.0 + odds[label]) * (1.0 + odds[label]))
  })

  variances.sum()
}
