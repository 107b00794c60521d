// Chooses what the first round believes, and whether to start again.
//
// Starting from the known answers lets a dozen overrule a majority that's wrong. But they may be
// corrections, which make every good rule look bad. So there have to be enough of them, and the
// votes have to bear the result out.

part of estimate

// A fit may start from the answers if there are more than this many, or more than one for this many
// checked items.
const most_corrections = 10
const checked_items_per_correction = 100

// How many standard deviations of a rule's wrong votes are put down to luck.
const deviations_of_luck = 2.5

// A rule with any strength is scored against guesses that it helped to make, which can give a coin
// flip a weight of several hundred. So to count as better than chance, its vote has to multiply its
// label's odds by this much.
const telling_factor = 2.0

// Each rule starts from its record on the known answers, or else they all start as equals.
pub type Start = answers | equals

fn Evidence.kept_attempt(self, max_rounds: RoundLimit) -> Estimate {
  claim result.is_of(@poll.kept_attempt(max_rounds), max_rounds)

  if @has_enough_answers() {
    found = @attempt(:answers, max_rounds)
    if @is_borne_out(found.records, found.odds) { return found }
  }

  @attempt(:equals, max_rounds)
}

// Ten answers among a thousand checked items could all be corrections. If they favored a rule
// that's usually wrong, the votes couldn't show it, since they'd be the same if only that rule were
// good.
fn Evidence.has_enough_answers(self) -> Bool {
  claim result == @poll.has_enough_answers()

  known = @ballots.count(ballot => ballot.known is not none)
  checked = @ballots.count(ballot => ballot.is_checked())
  proof ballots_are_checked_as_their_items(@ballots, @poll.items, @poll)
  known > most_corrections or checked_items_per_correction * known > checked
}

// At least two groups have a rule that's clearly better or worse than chance. With just one, the
// guesses only repeat that group's votes, and whatever the others agree on is left unexplained.
fn Evidence.is_borne_out(self, records: [Record], odds: [F64]) -> Bool {
  proved require records.size == @group_numbers.size and odds.size == @label_count

  claim result == any a, a_group in @group_numbers {
    any b, b_group in @group_numbers {
      a_group != b_group
        and stands_out_spec(records[a].wrong, @vote_counts[a], odds)
        and stands_out_spec(records[b].wrong, @vote_counts[b], odds)
    }
  }

  var found: Size? = none
  for rule, group in @group_numbers {
    invariant every done in 0..rule {
      if stands_out_spec(records[done].wrong, @vote_counts[done], odds) {
        found == @group_numbers[done]
      }
    }

    if not stands_out(records[rule].wrong, @vote_counts[rule], odds) { continue }
    if found is some(other) and other != group { return true }
    found = group
  }

  false
}

// The rule is better or worse than chance, by more than luck would explain.
fn stands_out(wrong: F64, vote_counts: [F64], odds: [F64]) -> Bool {
  proved require vote_counts.size == odds.size

  claim result == stands_out_spec(wrong, vote_counts, odds)

  luck = deviations_of_luck * variance_by_chance(vote_counts, odds).sqrt()
  wrong > expected_wrong(vote_counts, odds, 1.0) + luck
    or wrong < expected_wrong(vote_counts, odds, telling_factor) - luck
}

// The variance of how many of these votes would be wrong, if they said nothing.
fn variance_by_chance(vote_counts: [F64], odds: [F64]) -> F64 {
  proved require vote_counts.size == odds.size

  claim identical(result, variance_by_chance_spec(vote_counts, odds))

  variances = List.filled_by(odds.size, label => {
    vote_counts[label] * odds[label] / ((1.0 + odds[label]) * (1.0 + odds[label]))
  })

  variances.sum()
}

fn Evidence.first_belief(self, start: Start) -> Belief {
  claim result.about(@poll) == Attempt { poll: @poll, start }.first_round()

  records = match start {
    :answers => @known_records()
    :equals => List.filled(@group_numbers.size, Record {})
  }

  Belief {
    strengths: records.map(record => record.accuracy_points(@label_count)),
    head_starts: List.filled(@label_count, 0),
  }
}

fn Evidence.known_records(self) -> List<Record> {
  claim result.size == @poll.rules.size
  claim every rule, record in result {
    identical(record, @poll.known_record(rule, @poll.items.size))
  }

  var records = List.filled(@group_numbers.size, Record {})
  for index, ballot in @ballots {
    answer = ballot.known else continue
    for at, cast in ballot.casts {
      invariant every rule, record in records {
        identical(record, @poll.known_record(rule, index + Int(has_rule(ballot.casts[..at], rule))))
      }

      records[cast.rule].add_vote(cast.label == answer, 1.0)
    }
  }

  records
}
