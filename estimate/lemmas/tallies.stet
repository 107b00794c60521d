// Proves that a tally holds a round's totals. None of this is compiled.

part of estimate

spec fn Tally.has_room_for(self, poll: Poll) -> Bool {
  @label_count == poll.label_count
    and @records.size == poll.rules.size
    and @group_turnouts.size == poll.rules.size
    and (every row in @records { row.size == @label_count })
    and (every row in @group_turnouts { row.size == @label_count })
    and @turnout.size == @label_count
    and @item_counts.size == @label_count
}

// The tally has a label's totals for the first `count` items.
spec fn Tally.has_totals(self, round: Round, label: Int, count: Int) -> Bool {
  require @has_room_for(round.poll) and 0 <= label < @label_count

  identical(@turnout[label], round.turnout(label, count))
    and identical(@item_counts[label], round.item_count(label, count))
    and (every rule, row in @records { identical(row[label], round.record(rule, label, count)) })
    and every rule, row in @group_turnouts {
      if is_first(round.poll.rules, rule, round.poll.rules[rule].group) {
        identical(row[label], round.own_turnout(rule, label, count))
      }
    }
}

spec fn Tally.is_of(self, round: Round, count: Int) -> Bool {
  @has_room_for(round.poll) and every label in 0..@label_count { @has_totals(round, label, count) }
}

spec fn Tally.is_after_adding(
  self,
  before: Tally,
  ballot: Ballot,
  label: Int,
  share: F64,
  lone_worths: [List<F64>],
  item_worth: F64,
) -> Bool {
  presence = share * item_worth.sqrt()
  @label_count == before.label_count
    and has_casts_added(
      @records,
      before.records,
      ballot.casts,
      ballot.is_lone(),
      label,
      share,
      lone_worths,
    )
    and has_groups_added(@group_turnouts, before.group_turnouts, ballot.groups, label, presence)
    and has_added(@turnout, before.turnout, label, presence * float(ballot.groups.size))
    and has_added(@item_counts, before.item_counts, label, share * item_worth)
}

spec fn has_added(row: [F64], before: [F64], label: Int, amount: F64) -> Bool {
  0 <= label < before.size and identical(row, before.with_item_at(label, before[label] + amount))
}

spec fn has_groups_added(
  rows: [List<F64>],
  before: [List<F64>],
  groups: [Size],
  label: Int,
  share: F64,
) -> Bool {
  rows.size == before.size and every group, row in rows {
    if has_number(groups, group) {
      has_added(row, before[group], label, share)
    } else {
      identical(row, before[group])
    }
  }
}

spec fn has_casts_added(
  rows: [List<Record>],
  before: [List<Record>],
  casts: [Cast],
  is_lone: Bool,
  label: Int,
  share: F64,
  lone_worths: [List<F64>],
) -> Bool {
  rows.size == before.size
    and (every rule, row in rows { has_rule(casts, rule) or identical(row, before[rule]) })
    and every cast in casts {
      worth = if is_lone {
        (lone_worths.get(cast.rule) else []).get(cast.label) else 0.0
      } else {
        1.0
      }

      before.get(cast.rule) is some(row)
        and 0 <= label < row.size
        and identical(
          rows[cast.rule],
          row.with_item_at(label, row[label].with_vote(cast.label == label, share * worth)),
        )
    }
}

proof fn adding_counts_one_more_item(
  evidence: Evidence,
  round: Round,
  before: Tally,
  after: Tally,
  index: Int,
  label: Int,
) {
  require round.poll == evidence.poll
    and 0 <= index < evidence.ballots.size
    and 0 <= label < evidence.label_count
  require before.has_room_for(round.poll)
  require every other in 0..before.label_count {
    before.has_totals(round, other, index + Int(other < label))
  }

  require after.is_after_adding(
    before,
    evidence.ballots[index],
    label,
    round.guess(round.poll.items[index], label),
    evidence.lone_worths,
    evidence.item_worths[index],
  )

  claim after.has_room_for(round.poll) and every other in 0..after.label_count {
    after.has_totals(round, other, index + Int(other < label + 1))
  }

  ballot = evidence.ballots[index]
  item = round.poll.items[index]

  prove every rule, row in after.records {
    identical(row[label], round.record(rule, label, index + 1))
  }

  ballot_has_the_voting_groups(ballot, item, round.poll, evidence.group_numbers)
  prove after.has_totals(round, label, index + 1)
}

spec fn Tally.others(self, group: Int) -> List<F64> {
  own = @group_turnouts.get(group) else []
  range_list(0, @label_count)
    .map(label => (@turnout.get(label) else 0.0) - (own.get(label) else 0.0))
}

proof fn tally_has_the_rules_totals(tally: Tally, round: Round, rule: Int, group: Int) {
  require tally.is_of(round, round.poll.items.size)
  require 0 <= rule < round.poll.rules.size
    and is_first(round.poll.rules, group, round.poll.rules[rule].group)

  claim identical(tally.records[rule], round.records(rule))
  claim identical(tally.others(group), round.others(rule))

  all = round.poll.items.size
  prove every label in 0..tally.label_count {
    identical(tally.group_turnouts[group][label], round.own_turnout(rule, label, all))
      and identical(tally.turnout[label], round.turnout(label, all))
      and identical(tally.records[rule][label], round.record(rule, label, all))
  } by {
    group_shares_its_turnout(round, rule, group, label, all)
  }
}

proof fn group_shares_its_turnout(round: Round, rule: Int, other: Int, label: Int, count: Int) {
  require 0 <= rule < round.poll.rules.size and 0 <= other < round.poll.rules.size
  require round.poll.rules[rule].group == round.poll.rules[other].group

  claim identical(round.own_turnout(rule, label, count), round.own_turnout(other, label, count))

  if count > 0 {
    group_shares_its_turnout(round, rule, other, label, count - 1)
  }
}

// The row has a rule's votes for each label, on the first `count` items.
spec fn are_votes_of(row: [F64], poll: Poll, rule: Int, count: Int) -> Bool {
  row.size == poll.label_count
    and every label, votes in row { identical(votes, poll.vote_count(rule, label, count)) }
}

spec fn are_vote_counts_of(rows: [List<F64>], poll: Poll) -> Bool {
  rows.size == poll.rules.size and every rule, row in rows {
    row.size == poll.label_count and identical(row, poll.vote_counts(rule))
  }
}
