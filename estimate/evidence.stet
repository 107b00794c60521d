// What a fit works out from the items just once, before any round.

part of estimate

// What stays the same from one round to the next.
type Evidence {
  label_count: LabelCount,
  group_numbers: List<Size>,
  ballots: List<Ballot>,
  // What each rule's lone votes for each label count for in its record.
  lone_worths: List<List<F64>>,
  // What each ballot counts for in the totals that all the rules share.
  item_worths: List<F64>,
  // How often each rule voted for each label, with lone votes at their worth.
  vote_counts: List<List<F64>>,
  poll: ProofOnly<Poll>,
}
  claim @label_count == @poll.label_count and are_numbers_of(@group_numbers, @poll.rules)
  claim @lone_worths.size == @group_numbers.size
  claim every rule, row in @lone_worths { are_lone_worths_of(row, @poll, rule) }
  claim are_vote_counts_of(@vote_counts, @poll)
  claim @ballots.size == @poll.items.size and @item_worths.size == @poll.items.size
  claim every index, item in @poll.items { identical(@item_worths[index], @poll.item_worth(item)) }
  claim every index, item in @poll.items {
    item.fits(@group_numbers.size, @label_count)
      and @ballots[index].is_of(item, @group_numbers)
      and @ballots[index].groups.size == @poll.group_count(item)
  }

fn Evidence.new(
  label_count: LabelCount,
  rules: ProofOnly<List<Rule>>,
  group_numbers: [Size],
  items: [Item],
) -> Evidence {
  proved require are_numbers_of(group_numbers, rules)
  proved require every item in items { item.fits(rules.size, label_count) }

  claim result.poll == Poll.of(label_count, rules, items) and result.group_numbers == group_numbers

  spec poll = Poll.of(label_count, rules, items)
  ballots = items.filter_map(item => Ballot.of(item, group_numbers))
  prove every index, item in poll.items {
    ballots[index].groups.size == poll.group_count(item)
  } by {
    ballot_has_the_voting_groups(ballots[index], item, poll, group_numbers)
  }

  lone_worths = lone_worths_of(ballots, group_numbers.size, label_count)
  prove every rule, row in lone_worths { are_lone_worths_of(row, poll, rule) } by {
    prove every label, worth in row { identical(worth, poll.lone_worth(rule, label)) } by {
      ballots_count_as_their_items(ballots, poll.items, poll, group_numbers, rule, label)
    }
  }

  group_worths = group_worths_of(ballots, group_numbers.size)
  item_worths =
    ballots.map(ballot => if ballot.is_lone() { group_worths[ballot.groups[0]] } else { 1.0 })
  prove every index, item in poll.items {
    identical(item_worths[index], poll.item_worth(item))
  } by {
    ballot_is_worth_its_item(ballots, poll, group_numbers, index)
  }

  vote_counts = vote_counts_of(ballots, lone_worths, label_count, proof_only(poll))
  Evidence {
    label_count,
    group_numbers,
    ballots,
    lone_worths,
    item_worths,
    vote_counts,
    poll: proof_only(poll),
  }
}

fn vote_counts_of(
  ballots: [Ballot],
  lone_worths: [List<F64>],
  label_count: LabelCount,
  poll: ProofOnly<Poll>,
) -> List<List<F64>> {
  proved require label_count == poll.label_count and lone_worths.size == poll.rules.size
  proved require every rule, row in lone_worths { are_lone_worths_of(row, poll, rule) }
  proved require ballots.size == poll.items.size and every index, item in poll.items {
    are_votes_on(ballots[index].casts, item) and ballots[index].is_lone() == poll.is_lone(item)
  }

  claim are_vote_counts_of(result, poll)

  var counts = List.filled(lone_worths.size, List.filled(label_count, 0.0))
  for index, ballot in ballots {
    invariant every rule, row in counts { are_votes_of(row, poll, rule, index) }

    for at, cast in ballot.casts {
      invariant every rule, row in counts {
        are_votes_of(row, poll, rule, index + Int(has_rule(ballot.casts[..at], rule)))
      }

      counts[cast.rule][cast.label] += ballot.vote_worth(cast, lone_worths)
    }
  }

  counts
}
