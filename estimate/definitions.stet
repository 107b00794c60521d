// What the claims mean by an estimate, in terms of the items and the groups' names. None of this is
// compiled, and it calls none of the code that it judges.

part of estimate

// Each rule's group, and the items that some rule voted on.
pub spec data Poll { label_count: LabelCount, groups: List<Text>, items: List<Item> }

pub spec fn Poll.of(label_count: LabelCount, groups: [Text], items: [Item]) -> Poll {
  Poll { label_count, groups, items: items.filter(item => has_votes(item)) }
}

spec fn has_votes(item: Item) -> Bool {
  any vote in item.votes { vote is not none }
}

spec fn Poll.group_votes(self, group: Str, item: Item) -> Bool {
  any rule in 0..@groups.size { @groups[rule] == group and item.vote_of(rule) is not none }
}

// How many groups vote on the item. Each is counted once, at its first rule.
spec fn Poll.group_count(self, item: Item) -> Int {
  range_list(0, @groups.size).count(at => @stands_for_voters(at, item))
}

spec fn Poll.stands_for_voters(self, at: Int, item: Item) -> Bool {
  @groups.get(at) is some(group) and is_first(@groups, at, group) and @group_votes(group, item)
}
