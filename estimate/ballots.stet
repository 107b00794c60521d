// Proves that a ballot says just what its item does. None of this is compiled.

part of estimate

// As `number_groups` numbers them.
pub spec fn are_numbers_of(numbers: [Size], groups: [Text]) -> Bool {
  numbers.size == groups.size
    and every at, number in numbers { is_first(groups, number, groups[at]) }
}

// There's one cast for each vote, and no other.
spec fn are_casts_of(casts: [Cast], item: Item, group_numbers: [Size]) -> Bool {
  (every cast in casts {
    item.vote_of(cast.rule) == cast.label and group_numbers.get(cast.rule) == cast.group
  })
    and (every rule, vote in item.votes {
      vote is none or any cast in casts { cast.rule == rule }
    })
    and every j in 0..casts.size {
      every i in 0..j { casts[i].rule != casts[j].rule }
    }
}

spec fn are_in_order(casts: [Cast]) -> Bool {
  every j in 0..casts.size {
    every i in 0..j {
      casts[i].group < casts[j].group
        or (casts[i].group == casts[j].group and casts[i].label <= casts[j].label)
    }
  }
}

spec fn is_rising(numbers: [Size]) -> Bool {
  every j in 0..numbers.size {
    every i in 0..j { numbers[i] < numbers[j] }
  }
}

spec fn Ballot.is_of(self, item: Item, group_numbers: [Size]) -> Bool {
  @known == item.known
    and are_casts_of(@casts, item, group_numbers)
    and are_in_order(@casts)
    and is_rising(@groups)
    and (every cast in @casts { @groups.has(cast.group) })
    and every group in @groups {
      any cast in @casts { cast.group == group }
    }
}

proof fn ballot_has_the_voting_groups(
  ballot: Ballot,
  item: Item,
  poll: Poll,
  group_numbers: [Size],
) {
  require are_numbers_of(group_numbers, poll.groups) and ballot.is_of(item, group_numbers)

  claim every at in 0..poll.groups.size {
    ballot.groups.has(at) == poll.stands_for_voters(at, item)
  }

  claim ballot.groups.size == poll.group_count(item)

  prove every at in 0..poll.groups.size {
    ballot.groups.has(at) == poll.stands_for_voters(at, item)
  }

  rising_numbers_are_counted_once(ballot.groups, poll.groups.size)
  count_same(
    range_list(0, poll.groups.size),
    at => ballot.groups.any(number => number == at),
    at => poll.stands_for_voters(at, item),
  )
}

proof fn rising_numbers_are_counted_once(numbers: [Size], limit: Int) {
  require limit >= 0 and is_rising(numbers) and every number in numbers { number < limit }
  decreases limit

  claim range_list(0, limit).count(at => numbers.any(number => number == at)) == numbers.size

  if limit == 0 { return }
  rest = if numbers.last() is some(last) and last == limit - 1 {
    numbers[..numbers.size - 1]
  } else {
    numbers
  }

  rising_numbers_are_counted_once(rest, limit - 1)
  count_same(
    range_list(0, limit - 1),
    at => rest.any(number => number == at),
    at => numbers.any(number => number == at),
  )
}
