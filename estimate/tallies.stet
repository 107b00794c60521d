// The second step of a round: scoring every vote against the guesses.

part of estimate

// The result of scoring every vote against one round's guesses. Each innermost list has an entry
// for each label, which covers the items that were guessed to have that label.
data Tally {
  label_count: LabelCount,
  records: List<List<Record>>,
  // How often each group voted, by its number, and how often all of them did.
  group_turnouts: List<List<F64>>,
  turnout: List<F64>,
  item_counts: List<F64>,
}

fn Evidence.tally(self, belief: Belief) -> Tally {
  proved require belief.head_starts.size == @label_count

  spec round = belief.about(@poll)
  claim result.is_of(round, @poll.items.size)

  rule_count = @group_numbers.size
  var tally = Tally {
    label_count: @label_count,
    records: List.filled(rule_count, List.filled(@label_count, Record {})),
    group_turnouts: List.filled(rule_count, List.filled(@label_count, 0.0)),
    turnout: List.filled(@label_count, 0.0),
    item_counts: List.filled(@label_count, 0.0),
  }

  for index, ballot in @ballots {
    invariant tally.is_of(round, index)

    spec item = @poll.items[index]
    shares = ballot.guess(belief, @label_count)
    prove shares.size == @label_count
        and every label, share in shares { identical(share, round.guess(item, label)) } by {
      ballot_scores_as_its_item(ballot, item, belief, @poll, @group_numbers)
    }

    for label, share in shares {
      spec before = tally
      tally.add(ballot, label, share, @lone_worths, @item_worths[index])
      proof adding_counts_one_more_item(self, round, before, tally, index, label)
    }
  }

  tally
}

// Counts this share of a ballot as having the label.
fn Tally.add(
  edit self,
  ballot: Ballot,
  label: Label,
  share: F64,
  lone_worths: [List<F64>],
  item_worth: F64,
) {
  proved require are_distinct(ballot.casts) and is_rising(ballot.groups)

  claim @is_after_adding(old self, ballot, label, share, lone_worths, item_worth)

  for at, cast in ballot.casts {
    invariant has_casts_added(
      @records,
      old @records,
      ballot.casts[..at],
      ballot.is_lone(),
      label,
      share,
      lone_worths,
    )

    worth = ballot.vote_worth(cast, lone_worths)
    @records[cast.rule][label].add_vote(cast.label == label, share * worth)
  }

  // Where a group votes alone shows where the others don't, which is all that one-label rules may
  // have to go on. So a turnout keeps more of a lone item than the item counts do.
  presence = share * item_worth.sqrt()
  for at, group in ballot.groups {
    invariant has_groups_added(
      @group_turnouts,
      old @group_turnouts,
      ballot.groups[..at],
      label,
      presence,
    )

    @group_turnouts[group][label] += presence
  }

  @turnout[label] += presence * F64(ballot.groups.size)
  @item_counts[label] += share * item_worth
}
