// Proves that a copy of a rule changes no verdict. None of this is compiled.

part of roughvote

// `larger` is `model` with a copy of the rule at `original`, which may have any name, put in at
// `place`. The copy votes as the original does.
pub proof fn a_copy_changes_no_verdict(
  model: Model,
  item: Item,
  larger: Model,
  longer: Item,
  original: Size,
  place: Size,
  name: Text,
  min_margin: Size,
) {
  require item.fits(model.rules.size, model.label_count)
  require original < model.rules.size and place <= model.rules.size
  require larger.has_starts_of(model) and larger.has_bars_of(model)
  require larger.quorum == model.quorum and longer.known == item.known
  require larger.rules
    == model.rules[..place]
      + [WeightedRule { ..model.rules[original], name }]
      + model.rules[place..]
  require longer.votes == item.votes[..place] + [item.votes[original]] + item.votes[place..]

  claim larger.label(longer, min_margin) == model.label(item, min_margin)

  repeats_and_order_change_no_verdict(model, item, larger, longer, min_margin)
}

// A verdict depends only on the head starts, bars and quorum, and on which groups cast which votes
// with which weights.
pub proof fn repeats_and_order_change_no_verdict(
  a: Model,
  a_item: Item,
  b: Model,
  b_item: Item,
  min_margin: Size,
) {
  require a_item.fits(a.rules.size, a.label_count) and b_item.votes.size == b.rules.size
  require b.has_starts_of(a) and b.has_bars_of(a) and b.quorum == a.quorum
  require a_item.known == b_item.known
  require are_among(a.rules, a_item.votes, b.rules, b_item.votes)
  require are_among(b.rules, b_item.votes, a.rules, a_item.votes)

  claim b.label(b_item, min_margin) == a.label(a_item, min_margin)

  prove every label in 0..a.label_count {
    total_score(a.rules, a_item.votes, label) == total_score(b.rules, b_item.votes, label)
  } by {
    score_is_no_less(a.rules, a_item.votes, b.rules, b_item.votes, label)

    // The same holds the other way around, so the two scores are equal.
    score_is_no_less(b.rules, b_item.votes, a.rules, a_item.votes, label)
  }

  prove every label in 0..a.label_count {
    a.has_quorum(a_item.votes, label) == b.has_quorum(b_item.votes, label)
  } by {
    backers_are_as_many(a.rules, a_item.votes, b.rules, b_item.votes, label)
  }
}

pub spec fn is_among(
  rule: WeightedRule,
  vote: Label?,
  rules: [WeightedRule],
  votes: [Label?],
) -> Bool {
  rules.size == votes.size and any at in 0..rules.size {
    rules[at].group == rule.group and rules[at].weight == rule.weight and votes[at] == vote
  }
}

pub spec fn are_among(
  a: [WeightedRule],
  a_votes: [Label?],
  b: [WeightedRule],
  b_votes: [Label?],
) -> Bool {
  a.size == a_votes.size
    and b.size == b_votes.size
    and every at in 0..a.size { is_among(a[at], a_votes[at], b, b_votes) }
}

// The picks are positions of rules. They can be in any order and can repeat, but leave none out.
pub spec fn cover(picks: [Int], rule_count: Int) -> Bool {
  (every pick in picks { 0 <= pick < rule_count })
    and every rule in 0..rule_count { picks.has(rule) }
}

// Each rule has the group and the weight of the one that it was picked from.
spec fn are_picked_rules(rules: [WeightedRule], from: [WeightedRule], picks: [Int]) -> Bool {
  cover(picks, from.size) and rules.size == picks.size and every at, pick in picks {
    rules[at].group == from[pick].group and rules[at].weight == from[pick].weight
  }
}

spec fn are_picked_votes(votes: [Label?], from: [Label?], picks: [Int]) -> Bool {
  votes.size == picks.size
    and every at, pick in picks { 0 <= pick < from.size and votes[at] == from[pick] }
}

pub spec fn Model.is_picked_from(self, from: Model, picks: [Int]) -> Bool {
  @has_starts_of(from)
    and @has_bars_of(from)
    and @quorum == from.quorum
    and are_picked_rules(@rules, from.rules, picks)
}

pub spec fn Item.is_picked_from(self, from: Item, picks: [Int]) -> Bool {
  @known == from.known and are_picked_votes(@votes, from.votes, picks)
}

pub spec fn are_picked_from(items: [Item], from: [Item], picks: [Int]) -> Bool {
  items.size == from.size and every index, item in items { item.is_picked_from(from[index], picks) }
}

proof fn picked_item_fits(a: Item, b: Item, picks: [Int], rule_count: Int, label_count: Int) {
  require a.fits(rule_count, label_count) and b.is_picked_from(a, picks)

  claim b.fits(picks.size, label_count)
}

internal proof fn picked_score_is_equal(
  a: [WeightedRule],
  a_votes: [Label?],
  b: [WeightedRule],
  b_votes: [Label?],
  picks: [Int],
  label: Int,
) {
  require are_picked_rules(b, a, picks) and are_picked_votes(b_votes, a_votes, picks)
  require a_votes.size == a.size

  claim total_score(a, a_votes, label) == total_score(b, b_votes, label)

  score_is_no_less(a, a_votes, b, b_votes, label)
  score_is_no_less(b, b_votes, a, a_votes, label)
}

proof fn score_is_no_less(
  a: [WeightedRule],
  a_votes: [Label?],
  b: [WeightedRule],
  b_votes: [Label?],
  label: Int,
) {
  require are_among(a, a_votes, b, b_votes)

  claim total_score(a, a_votes, label) <= total_score(b, b_votes, label)

  start_is_no_less(a, a_votes, b, b_votes, label, a.size)
}

// What a group of `b` adds, if that group is among the first `count` rules of `a`.
spec fn added_if_seen(
  b: [WeightedRule],
  b_votes: [Label?],
  label: Int,
  at: Int,
  a: [WeightedRule],
  count: Int,
) -> Int {
  is_seen = 0 <= at < b.size and count <= a.size and any i in 0..count { a[i].group == b[at].group }
  if is_seen { added_at(b, b_votes, label, at) } else { 0 }
}

// Pairs each group of `a`, in turn, with the same group of `b`.
proof fn start_is_no_less(
  a: [WeightedRule],
  a_votes: [Label?],
  b: [WeightedRule],
  b_votes: [Label?],
  label: Int,
  count: Int,
) {
  require are_among(a, a_votes, b, b_votes) and 0 <= count <= a.size

  claim range_list(0, count).sum(at => added_at(a, a_votes, label, at))
    <= range_list(0, b.size).sum(at => added_if_seen(b, b_votes, label, at, a, count))

  if count == 0 { return }
  last = count - 1
  start_is_no_less(a, a_votes, b, b_votes, label, last)
  if starts_group(a, last) {
    if b.find_where(rule => rule.group == a[last].group) is some(first) {
      strongest_is_no_less(a, a_votes, b, b_votes, a[last].group, label, a.size)

      sum_differs_at(
        range_list(0, b.size),
        first,
        at => added_if_seen(b, b_votes, label, at, a, last),
        at => added_if_seen(b, b_votes, label, at, a, count),
      )
    }
  }
}

proof fn strongest_is_no_less(
  a: [WeightedRule],
  a_votes: [Label?],
  b: [WeightedRule],
  b_votes: [Label?],
  group: Str,
  label: Int,
  count: Int,
) {
  require are_among(a, a_votes, b, b_votes) and 0 <= count <= a.size

  claim strongest(a, a_votes, group, label, count) <= strongest(b, b_votes, group, label, b.size)

  if count == 0 { return }
  strongest_is_no_less(a, a_votes, b, b_votes, group, label, count - 1)
}

proof fn backers_are_as_many(
  a: [WeightedRule],
  a_votes: [Label?],
  b: [WeightedRule],
  b_votes: [Label?],
  label: Int,
) {
  require are_among(a, a_votes, b, b_votes) and are_among(b, b_votes, a, a_votes)

  claim backer_count(a, a_votes, label) == backer_count(b, b_votes, label)

  a_backers = backer_list(a, a_votes, label, a.size)
  b_backers = backer_list(b, b_votes, label, b.size)
  pigeonhole(a_backers, backer => backer, b_backers)
  pigeonhole(b_backers, backer => backer, a_backers)
}

// The group and weight of each of a label's different backers, among the first `count` rules.
spec fn backer_list(
  rules: [WeightedRule],
  votes: [Label?],
  label: Int,
  count: Int,
) -> List<(Text, Weight)> {
  require 0 <= count <= rules.size and votes.size == rules.size

  claim result.size == range_list(0, count).count(at => is_new_backer(rules, votes, label, at))
  claim result.all_distinct(backer => backer)
  claim every at in 0..count {
    if votes[at] == label and rules[at].weight > 0 {
      result.has((rules[at].group, rules[at].weight))
    }
  }

  claim every backer in result {
    any at in 0..count {
      votes[at] == label and rules[at].weight > 0 and backer == (rules[at].group, rules[at].weight)
    }
  }

  if count == 0 { return [] }
  last = count - 1
  earlier = backer_list(rules, votes, label, last)
  is_new = is_new_backer(rules, votes, label, last)
  if is_new { earlier + [(rules[last].group, rules[last].weight)] } else { earlier }
}
