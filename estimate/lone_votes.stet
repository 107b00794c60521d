// Which votes nothing checks, and how much less they count for.

part of estimate

// A vote is outvoted if this many other groups contradict it, and none agrees. Fewer won't do,
// since a label's only keyword is contradicted wherever it meets another rule, however good it is.
const groups_to_outvote = 3

// Nothing checks its votes: the answer isn't known, and they all come from one group.
fn Ballot.is_lone(self) -> Bool { @known is none and @groups.size < 2 }

fn Ballot.is_checked(self) -> Bool { @known is none and @groups.size >= 2 }

// Each such vote lets one of its rule's lone votes for the same label count in full.
fn Ballot.vouches_for(self, cast: Cast) -> Bool {
  if not @is_checked() { return false }
  @groups.size <= groups_to_outvote
    or @casts.any(other => other.group != cast.group and other.label == cast.label)
}

// What a vote counts for in its own rule's totals.
fn Ballot.vote_worth(self, cast: Cast, lone_worths: [List<F64>]) -> F64 {
  if @is_lone() { lone_worths[cast.rule][cast.label] } else { 1.0 }
}

// Counts one rule's votes for one label.
data RuleVotes { lone: Int = 0, vouching: Int = 0 }

// Returns what each rule's lone votes for each label are worth. The guess just repeats such a vote,
// so at full worth enough of them would let a source vouch for itself. Checked votes for one label
// say nothing of another, which may be so rare that a few votes for it would earn any weight.
fn lone_worths_of(ballots: [Ballot], rule_count: Size, label_count: LabelCount) -> List<List<F64>> {
  proved require every ballot in ballots { are_distinct(ballot.casts) }

  claim result.size == rule_count and every rule, row in result {
    row.size == label_count and every label, worth in row {
      identical(
        worth,
        capped_worth_spec(lone_votes(ballots, rule, label), vouching_votes(ballots, rule, label)),
      )
    }
  }

  var counts = List.filled(rule_count, List.filled(label_count, RuleVotes {}))
  for index, ballot in ballots {
    for at, cast in ballot.casts {
      invariant every rule, row in counts {
        row.size == label_count
          and are_rule_votes_of(
            row,
            ballots[..index + Int(has_rule(ballot.casts[..at], rule))],
            rule,
          )
      }

      if ballot.is_lone() { counts[cast.rule][cast.label].lone += 1 }
      if ballot.vouches_for(cast) { counts[cast.rule][cast.label].vouching += 1 }
    }
  }

  counts.map(row => row.map(votes => capped_worth(votes.lone, votes.vouching)))
}

// Counts the items that one group voted on.
data GroupItems { lone: Int = 0, checked: Int = 0 }

// Returns what each group's lone items are worth, by its number. Together they count for no more
// than its checked ones.
fn group_worths_of(ballots: [Ballot], group_count: Size) -> List<F64> {
  proved require every ballot in ballots { is_rising(ballot.groups) }

  claim result.size == group_count
  claim every group, worth in result { identical(worth, lone_worth_among(ballots, group)) }

  var counts = List.filled(group_count, GroupItems {})
  for index, ballot in ballots {
    invariant every group, items in counts {
      items.lone
          == ballots[..index].count(done => done.is_lone() and has_number(done.groups, group))
        and items.checked
          == ballots[..index].count(done => done.is_checked() and has_number(done.groups, group))
    }

    if ballot.known is not none { continue }
    spec earlier = counts
    for at, group in ballot.groups {
      invariant every other, items in counts {
        is_done = has_number(ballot.groups[..at], other)
        items.lone == earlier[other].lone + Int(is_done and ballot.is_lone())
          and items.checked == earlier[other].checked + Int(is_done and ballot.is_checked())
      }

      if ballot.is_lone() { counts[group].lone += 1 } else { counts[group].checked += 1 }
    }
  }

  counts.map(items => capped_worth(items.lone, items.checked))
}

// How much is left of each of `count` things, if together they may count for only `limit`.
fn capped_worth(count: Int, limit: Int) -> F64 {
  claim identical(result, capped_worth_spec(count, limit))

  if count <= limit { 1.0 } else { F64(limit) / F64(count) }
}
