// Proves that copying or reordering rules changes no count in a report. None of this is compiled.

part of roughvote

// Rule `at` of `b` is rule `picks[at]` of `a`, under any name. It gets that rule's counts.
pub proof fn copies_and_order_change_no_count(
  a: Model,
  a_items: [Item],
  b: Model,
  b_items: [Item],
  picks: [Int],
  min_margin: Size,
) {
  require b.is_picked_from(a, picks) and are_picked_from(b_items, a_items, picks)
  require every item in a_items { item.fits(a.rules.size, a.label_count) }

  spec before = a.report(a_items, min_margin)
  spec after = b.report(b_items, min_margin)
  claim every at, pick in picks {
    after[at] == RuleReport { ..before[pick], name: b.rules[at].name }
  }

  prove every index, item in b_items { item.fits(b.rules.size, b.label_count) } by {
    picked_item_fits(a_items[index], item, picks, a.rules.size, a.label_count)
  }

  prove every at, pick in picks {
    after[at] == RuleReport { ..before[pick], name: b.rules[at].name }
  } by {
    counts_agree(a, a_items, b, b_items, picks, at, min_margin)
  }
}

proof fn counts_agree(
  a: Model,
  a_items: [Item],
  b: Model,
  b_items: [Item],
  picks: [Int],
  at: Int,
  min_margin: Int,
) {
  require b.is_picked_from(a, picks) and are_picked_from(b_items, a_items, picks)
  require 0 <= at < picks.size and every item in a_items { item.votes.size == a.rules.size }

  claim b_items.count(item => item.vote_of(at) is not none)
    == a_items.count(item => item.vote_of(picks[at]) is not none)
  claim b_items.count(item => item.is_opposed(at))
    == a_items.count(item => item.is_opposed(picks[at]))
  claim b_items.count(item => b.is_decisive(item, at, min_margin))
    == a_items.count(item => a.is_decisive(item, picks[at], min_margin))

  if a_items.is_empty() { return }
  last = a_items.size - 1
  counts_agree(a, a_items[..last], b, b_items[..last], picks, at, min_margin)
  decisive_agrees(a, a_items[last], b, b_items[last], picks, at, min_margin)
  prove b_items[last].is_opposed(at) == a_items[last].is_opposed(picks[at])
}

proof fn decisive_agrees(
  a: Model,
  a_item: Item,
  b: Model,
  b_item: Item,
  picks: [Int],
  at: Int,
  min_margin: Int,
) {
  require b.is_picked_from(a, picks) and b_item.is_picked_from(a_item, picks)
  require 0 <= at < picks.size and a_item.votes.size == a.rules.size

  claim b.is_decisive(b_item, at, min_margin) == a.is_decisive(a_item, picks[at], min_margin)

  a_rest = withdrawn(a.rules, a_item.votes, picks[at])
  b_rest = withdrawn(b.rules, b_item.votes, at)
  if a_item.vote_of(picks[at]) is some(label) {
    picked_votes_give_alike(a, a_item.votes, b, b_item.votes, picks, label, min_margin)
    picked_votes_give_alike(a, a_rest, b, b_rest, picks, label, min_margin)
  }
}

proof fn picked_votes_give_alike(
  a: Model,
  a_votes: [Label?],
  b: Model,
  b_votes: [Label?],
  picks: [Int],
  label: Int,
  min_margin: Int,
) {
  require b.is_picked_from(a, picks) and are_picked_votes(b_votes, a_votes, picks)
  require a_votes.size == a.rules.size

  claim b.gives(b_votes, label, min_margin) == a.gives(a_votes, label, min_margin)

  backers_are_as_many(a.rules, a_votes, b.rules, b_votes, label)
  prove a.is_backed(a_votes, label) == b.is_backed(b_votes, label)
  prove every other: Int { a.score(a_votes, other) == b.score(b_votes, other) } by {
    picked_score_is_equal(a.rules, a_votes, b.rules, b_votes, picks, other)
  }
}
