// An item's votes, in the form that a round reads them.

part of estimate

// A vote that isn't an abstention.
data Cast { group: Size, label: Label, rule: Size }

// An item that has at least one vote. Its casts are sorted by group, and then by label, and
// `groups` has each of their groups once.
data Ballot { casts: List<Cast>, groups: List<Size>, known: Label? }

fn Ballot.of(item: Item, group_numbers: [Size]) -> Ballot? {
  claim (result is none) == item.is_silent()
  claim if result is some(ballot) { ballot.is_of(item, group_numbers) }

  var casts = List<Cast>()
  for rule, vote in item.votes {
    invariant are_distinct(casts) and every cast in casts { cast.rule < rule }

    if vote is some(label) { casts.push(Cast { group: group_numbers[rule], label, rule }) }
  }

  if casts.is_empty() { return none }
  casts.sort_by(cast => (cast.group, cast.label))
  prove are_casts_of(casts, item, group_numbers)
  var groups = casts.map(cast => cast.group)
  groups.dedup()
  prove is_rising(groups)
  Ballot { casts, groups, known: item.known }
}
