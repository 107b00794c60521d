// Proves that a ballot says just what its item does. None of this is compiled.

part of estimate

// As `number_groups` numbers them.
pub spec fn are_numbers_of(numbers: [Size], rules: [Rule]) -> Bool {
  numbers.size == rules.size
    and every at, number in numbers { is_first(rules, number, rules[at].group) }
}

// There's one cast for each vote, and no other.
spec fn are_votes_on(casts: [Cast], item: Item) -> Bool {
  (every cast in casts { item.vote_of(cast.rule) == cast.label })
    and (every rule, vote in item.votes { vote is none or has_rule(casts, rule) })
    and are_distinct(casts)
}

// Each of them also has its rule's group.
spec fn are_casts_of(casts: [Cast], item: Item, group_numbers: [Size]) -> Bool {
  are_votes_on(casts, item) and every cast in casts { group_numbers.get(cast.rule) == cast.group }
}

spec fn has_rule(casts: [Cast], rule: Int) -> Bool {
  any cast in casts { cast.rule == rule }
}

spec fn are_distinct(casts: [Cast]) -> Bool {
  every j in 0..casts.size {
    every i in 0..j { casts[i].rule != casts[j].rule }
  }
}

spec fn are_in_order(casts: [Cast]) -> Bool {
  every j in 0..casts.size {
    every i in 0..j {
      casts[i].group < casts[j].group
        or (casts[i].group == casts[j].group and casts[i].label <= casts[j].label)
    }
  }
}

// Unlike `has`, this takes a proof's number, which needn't fit in 64 bits.
spec fn has_number(numbers: [Size], wanted: Int) -> Bool {
  any number in numbers { number == wanted }
}

spec fn is_rising(numbers: [Size]) -> Bool {
  every j in 0..numbers.size {
    every i in 0..j { numbers[i] < numbers[j] }
  }
}

spec fn Ballot.is_of(self, item: Item, group_numbers: [Size]) -> Bool {
  @known == item.known
    and are_casts_of(@casts, item, group_numbers)
    and are_in_order(@casts)
    and is_rising(@groups)
    and (every cast in @casts { @groups.has(cast.group) })
    and every group in @groups {
      any cast in @casts { cast.group == group }
    }
}

proof fn ballot_has_the_voting_groups(
  ballot: Ballot,
  item: Item,
  poll: Poll,
  group_numbers: [Size],
) {
  require are_numbers_of(group_numbers, poll.rules) and ballot.is_of(item, group_numbers)

  claim every at in 0..poll.rules.size {
    has_number(ballot.groups, at) == poll.stands_for_voters(at, item)
  }

  claim ballot.groups.size == poll.group_count(item)

  prove every at in 0..poll.rules.size {
    has_number(ballot.groups, at) == poll.stands_for_voters(at, item)
  }

  rising_numbers_are_counted_once(ballot.groups, poll.rules.size)
}

proof fn rising_numbers_are_counted_once(numbers: [Size], limit: Int) {
  require limit >= 0 and is_rising(numbers) and every number in numbers { number < limit }
  decreases limit

  claim range_list(0, limit).count(at => has_number(numbers, at)) == numbers.size

  if limit == 0 { return }
  rest = if numbers.last() is some(last) and last == limit - 1 {
    numbers[..numbers.size - 1]
  } else {
    numbers
  }

  rising_numbers_are_counted_once(rest, limit - 1)
}

// The greatest strength with which a group's casts back a label.
spec fn backing(casts: [Cast], strengths: [Weight], group: Int, label: Int) -> Int {
  claim result >= 0 and every cast in casts { cast.backing(strengths, group, label) <= result }
  claim result == 0 or any cast in casts { cast.backing(strengths, group, label) == result }

  last = casts.last() else return 0
  max(
    backing(casts[..casts.size - 1], strengths, group, label),
    last.backing(strengths, group, label),
  )
}

spec fn Cast.backing(self, strengths: [Weight], group: Int, label: Int) -> Int {
  if @group == group and @label == label { strengths.get(@rule) else 0 } else { 0 }
}

// What a run of casts with one group and one label adds to a label's score.
spec fn added_by(bloc: [Cast], strengths: [Weight], label: Int) -> Int {
  first = bloc.first() else return 0
  backing(bloc, strengths, first.group, label)
}

// The casts are in order, so a group's votes for a label are all in one bloc.
proof fn blocs_count_each_group_once(casts: [Cast], strengths: [Weight], label: Int, limit: Int) {
  require are_in_order(casts) and every cast in casts { cast.group < limit }
  decreases casts.size

  spec blocs = casts.chunks_by(cast => (cast.group, cast.label))
  claim blocs.sum(bloc => added_by(bloc, strengths, label))
    == range_list(0, limit).sum(group => backing(casts, strengths, group, label))

  if casts.is_empty() { return }
  first = blocs[0]
  rest = casts[first.size..]
  prove first == casts[..first.size]
    and blocs == [first] + rest.chunks_by(cast => (cast.group, cast.label))
  prove every cast in first {
    cast.group == casts[0].group and cast.label == casts[0].label
  }

  // The first bloc's group has no later vote for its label, so only that group's term changes.
  prove every cast in rest { cast.group != casts[0].group or cast.label != casts[0].label }
  blocs_count_each_group_once(rest, strengths, label, limit)
  sum_differs_at(
    range_list(0, limit),
    casts[0].group,
    group => backing(casts, strengths, group, label),
    group => backing(rest, strengths, group, label),
  )
}

proof fn blocs_add_up_to_the_score(
  ballot: Ballot,
  item: Item,
  round: Round,
  group_numbers: [Size],
  label: Int,
) {
  require are_numbers_of(group_numbers, round.poll.rules) and ballot.is_of(item, group_numbers)
  require item.votes.size == group_numbers.size

  spec blocs = ballot.casts.chunks_by(cast => (cast.group, cast.label))
  claim blocs.sum(bloc => added_by(bloc, round.strengths, label))
    == total_score(round.rules(), item.votes, label)

  blocs_count_each_group_once(ballot.casts, round.strengths, label, group_numbers.size)
  prove every group in 0..group_numbers.size {
    backing(ballot.casts, round.strengths, group, label)
      == added_at(round.rules(), item.votes, label, group)
  } by {
    group_backs_as_in_a_model(ballot.casts, item, round, group_numbers, group, label)
  }
}

proof fn group_backs_as_in_a_model(
  casts: [Cast],
  item: Item,
  round: Round,
  group_numbers: [Size],
  group: Int,
  label: Int,
) {
  require are_numbers_of(group_numbers, round.poll.rules)
    and are_casts_of(casts, item, group_numbers)
  require item.votes.size == group_numbers.size and 0 <= group < group_numbers.size

  spec rules = round.rules()
  spec backed = backing(casts, round.strengths, group, label)
  claim backed == added_at(rules, item.votes, label, group)

  prove every at, rule in rules {
    rule.group == round.poll.rules[at].group and rule.weight == (round.strengths.get(at) else 0)
  }

  prove every at, number in group_numbers {
    (number == group) == (starts_group(rules, group) and rules[at].group == rules[group].group)
  }
}

// What `Ballot.guess` adds up, before it's put in terms of the item.
spec fn Ballot.scores(self, belief: Belief) -> List<Int> {
  blocs = @casts.chunks_by(cast => (cast.group, cast.label))
  range_list(0, belief.head_starts.size).map(label => {
    belief.head_starts[label] + blocs.sum(bloc => added_by(bloc, belief.strengths, label))
  })
}

spec fn Belief.about(self, poll: Poll) -> Round {
  Round { poll, strengths: @strengths, head_starts: @head_starts }
}

proof fn ballot_scores_as_its_item(
  ballot: Ballot,
  item: Item,
  belief: Belief,
  poll: Poll,
  group_numbers: [Size],
) {
  require are_numbers_of(group_numbers, poll.rules) and ballot.is_of(item, group_numbers)
  require item.votes.size == group_numbers.size and belief.head_starts.size == poll.label_count

  claim ballot.scores(belief) == belief.about(poll).scores(item)

  prove every label in 0..poll.label_count {
    ballot.scores(belief)[label] == belief.about(poll).scores(item)[label]
  } by {
    blocs_add_up_to_the_score(ballot, item, belief.about(poll), group_numbers, label)
  }
}

proof fn ballots_are_checked_as_their_items(ballots: [Ballot], items: [Item], poll: Poll) {
  require ballots.size == items.size and every index, ballot in ballots {
    ballot.known == items[index].known and ballot.groups.size == poll.group_count(items[index])
  }

  claim ballots.count(ballot => ballot.known is not none)
    == items.count(item => item.known is not none)
  claim ballots.count(ballot => ballot.is_checked()) == items.count(item => poll.is_checked(item))

  if ballots.is_empty() { return }
  last = ballots.size - 1
  ballots_are_checked_as_their_items(ballots[..last], items[..last], poll)
}

spec fn Ballot.has_lone_vote(self, rule: Int, label: Int) -> Bool {
  @is_lone() and any cast in @casts { cast.rule == rule and cast.label == label }
}

spec fn Ballot.has_vouching_vote(self, rule: Int, label: Int) -> Bool {
  any cast in @casts {
    cast.rule == rule and cast.label == label and @vouches_for(cast)
  }
}

spec fn lone_votes(ballots: [Ballot], rule: Int, label: Int) -> Int {
  ballots.count(ballot => ballot.has_lone_vote(rule, label))
}

spec fn vouching_votes(ballots: [Ballot], rule: Int, label: Int) -> Int {
  ballots.count(ballot => ballot.has_vouching_vote(rule, label))
}

spec fn are_rule_votes_of(row: [RuleVotes], ballots: [Ballot], rule: Int) -> Bool {
  every label, votes in row {
    votes.lone == lone_votes(ballots, rule, label)
      and votes.vouching == vouching_votes(ballots, rule, label)
  }
}

spec fn are_lone_worths_of(row: [F64], poll: Poll, rule: Int) -> Bool {
  row.size == poll.label_count
    and every label, worth in row { identical(worth, poll.lone_worth(rule, label)) }
}

proof fn ballot_counts_as_its_item(
  ballot: Ballot,
  item: Item,
  poll: Poll,
  group_numbers: [Size],
  rule: Int,
  label: Int,
) {
  require are_numbers_of(group_numbers, poll.rules) and ballot.is_of(item, group_numbers)
  require ballot.groups.size == poll.group_count(item)

  claim ballot.has_lone_vote(rule, label) == poll.is_lone_vote(item, rule, label)
  claim ballot.has_vouching_vote(rule, label) == poll.is_vouching_vote(item, rule, label)
}

proof fn ballots_count_as_their_items(
  ballots: [Ballot],
  items: [Item],
  poll: Poll,
  group_numbers: [Size],
  rule: Int,
  label: Int,
) {
  require are_numbers_of(group_numbers, poll.rules)
  require ballots.size == items.size and every index, ballot in ballots {
    ballot.is_of(items[index], group_numbers)
      and ballot.groups.size == poll.group_count(items[index])
  }

  claim lone_votes(ballots, rule, label)
    == items.count(item => poll.is_lone_vote(item, rule, label))
  claim vouching_votes(ballots, rule, label)
    == items.count(item => poll.is_vouching_vote(item, rule, label))

  if ballots.is_empty() { return }
  last = ballots.size - 1
  ballots_count_as_their_items(ballots[..last], items[..last], poll, group_numbers, rule, label)
  ballot_counts_as_its_item(ballots[last], items[last], poll, group_numbers, rule, label)
}

// The items that share a group with a lone one are those that its one group voted on.
proof fn lone_ballot_counts_as_its_item(
  lone: Ballot,
  lone_item: Item,
  ballots: [Ballot],
  items: [Item],
  poll: Poll,
  group_numbers: [Size],
) {
  require are_numbers_of(group_numbers, poll.rules)
  require lone.is_of(lone_item, group_numbers) and lone.groups.size == 1
  require ballots.size == items.size
    and every index, ballot in ballots { ballot.is_of(items[index], group_numbers) }

  claim ballots.count(ballot => ballot.is_lone() and has_number(ballot.groups, lone.groups[0]))
    == items.count(item => poll.is_lone(item) and poll.share_a_group(lone_item, item))
  claim ballots.count(ballot => ballot.is_checked() and has_number(ballot.groups, lone.groups[0]))
    == items.count(item => poll.is_checked(item) and poll.share_a_group(lone_item, item))

  if ballots.is_empty() { return }
  last = ballots.size - 1
  lone_ballot_counts_as_its_item(
    lone,
    lone_item,
    ballots[..last],
    items[..last],
    poll,
    group_numbers,
  )
  ballot_has_the_voting_groups(lone, lone_item, poll, group_numbers)
  ballot_has_the_voting_groups(ballots[last], items[last], poll, group_numbers)
  prove has_number(ballots[last].groups, lone.groups[0])
    == poll.share_a_group(lone_item, items[last])
}

proof fn ballot_is_worth_its_item(
  ballots: [Ballot],
  poll: Poll,
  group_numbers: [Size],
  index: Int,
) {
  require are_numbers_of(group_numbers, poll.rules) and ballots.size == poll.items.size
  require every at, ballot in ballots { ballot.is_of(poll.items[at], group_numbers) }
  require 0 <= index < ballots.size and not poll.items[index].is_silent()

  spec own = ballots[index]
  spec worth = poll.item_worth(poll.items[index])
  claim if own.is_lone() {
    own.groups.size == 1 and identical(worth, lone_worth_among(ballots, own.groups[0]))
  } else {
    identical(worth, 1.0)
  }

  ballot_has_the_voting_groups(own, poll.items[index], poll, group_numbers)
  if own.is_lone() {
    lone_ballot_counts_as_its_item(own, poll.items[index], ballots, poll.items, poll, group_numbers)
  }
}

spec fn lone_worth_among(ballots: [Ballot], group: Int) -> F64 {
  capped_worth_spec(
    ballots.count(ballot => ballot.is_lone() and has_number(ballot.groups, group)),
    ballots.count(ballot => ballot.is_checked() and has_number(ballot.groups, group)),
  )
}
