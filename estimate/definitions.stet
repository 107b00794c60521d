// What the claims mean by an estimate, in terms of the items and the groups' names. None of this is
// compiled, and it calls none of the code that it judges.

part of estimate

// The rules, and the items that any of them voted on.
pub spec data Poll { label_count: LabelCount, rules: List<Rule>, items: List<Item> }

pub spec fn Poll.of(label_count: LabelCount, rules: [Rule], items: [Item]) -> Poll {
  Poll { label_count, rules, items: items.filter(item => has_votes(item)) }
}

spec fn has_votes(item: Item) -> Bool {
  any vote in item.votes { vote is not none }
}

spec fn Poll.group_votes(self, group: Str, item: Item) -> Bool {
  any rule in 0..@rules.size {
    @rules[rule].group == group and item.vote_of(rule) is not none
  }
}

// How many groups vote on the item. Each is counted once, at its first rule.
spec fn Poll.group_count(self, item: Item) -> Int {
  range_list(0, @rules.size).count(at => @stands_for_voters(at, item))
}

spec fn Poll.stands_for_voters(self, at: Int, item: Item) -> Bool {
  @rules.get(at) is some(rule)
    and is_first(@rules, at, rule.group)
    and @group_votes(rule.group, item)
}

spec fn is_first(rules: [Rule], at: Int, group: Str) -> Bool {
  0 <= at < rules.size
    and rules[at].group == group
    and every earlier in 0..at { rules[earlier].group != group }
}

// What one round believes: how much each rule's vote says, and how common each label is.
spec data Round { poll: Poll, strengths: List<Weight>, head_starts: List<Weight> }

spec fn Round.rules(self) -> List<roughvote.WeightedRule> {
  range_list(0, @poll.rules.size).map(rule => {
    roughvote.WeightedRule {
      name: "",
      group: @poll.rules[rule].group,
      weight: @strengths.get(rule) else 0,
    }
  })
}

// Votes are scored as a model scores them, with the strengths as its weights.
spec fn Round.scores(self, item: Item) -> List<Int> {
  range_list(0, @poll.label_count).map(label => {
    (@head_starts.get(label) else 0) + total_score(@rules(), item.votes, label)
  })
}

// Each 1000 of score doubles a label's odds. The `max` is there because only a 64-bit number can be
// made a float.
spec fn chances_of(scores: [Int]) -> List<F64> {
  opaque

  claim result.size == scores.size

  best = greatest(scores)
  odds = scores.map(score => (F64(max(score - best, Int.min_value())) / 1000.0).exp2())
  total = odds.sum()
  odds.map(part => part / total)
}

spec fn greatest(scores: [Int]) -> Int {
  claim every score in scores { score <= result }
  claim scores.is_empty() or scores.has(result)

  last = scores.last() else return 0
  if scores.size == 1 { last } else { max(greatest(scores[..scores.size - 1]), last) }
}

// How far an item counts as having a label. A known answer leaves nothing to the votes.
spec fn Round.share(self, item: Item, label: Int) -> F64 {
  if item.known is some(answer) {
    return if label == answer { 1.0 } else { 0.0 }
  }

  chances_of(@scores(item)).get(label) else 0.0
}
