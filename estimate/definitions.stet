// What the claims mean by an estimate, in terms of the items and the groups' names. None of this is
// compiled, and it calls none of the code that it judges. So it repeats the method's numbers too.
//
// `f_spec` defines the code's `f`. The methods of `Poll`, `Round` and `Attempt` are named for what
// they define: `Poll.lone_worth` is an entry of `Evidence.lone_worths`, `Round.turnout` is one of
// `Tally.turnout`, and `Attempt.weights_after` is `Estimate.weights` after so many rounds.

part of estimate

// The rules, and the items that any of them voted on.
pub spec data Poll { label_count: LabelCount, rules: List<Rule>, items: List<Item> }

pub spec fn Poll.of(label_count: LabelCount, rules: [Rule], items: [Item]) -> Poll {
  Poll { label_count, rules, items: items.filter(item => not item.is_silent()) }
}

spec fn Poll.group_votes(self, group: Str, item: Item) -> Bool {
  any rule in 0..@rules.size {
    @rules[rule].group == group and item.vote_of(rule) is not none
  }
}

// How many groups vote on the item. Each is counted once, at its first rule.
spec fn Poll.group_count(self, item: Item) -> Int {
  range_list(0, @rules.size).count(at => @stands_for_voters(at, item))
}

spec fn Poll.stands_for_voters(self, at: Int, item: Item) -> Bool {
  @rules.get(at) is some(rule)
    and is_first(@rules, at, rule.group)
    and @group_votes(rule.group, item)
}

spec fn is_first(rules: [Rule], at: Int, group: Str) -> Bool {
  0 <= at < rules.size
    and rules[at].group == group
    and every earlier in 0..at { rules[earlier].group != group }
}

// What one round believes: how much each rule's vote says, and how common each label is.
spec data Round { poll: Poll, strengths: List<Weight>, head_starts: List<Weight> }

spec fn Round.rules(self) -> List<roughvote.WeightedRule> {
  range_list(0, @poll.rules.size).map(rule => {
    roughvote.WeightedRule {
      name: "",
      group: @poll.rules[rule].group,
      weight: @strengths.get(rule) else 0,
    }
  })
}

// Votes are scored as a model scores them, with the strengths as its weights.
spec fn Round.scores(self, item: Item) -> List<Int> {
  range_list(0, @poll.label_count).map(label => {
    (@head_starts.get(label) else 0) + total_score(@rules(), item.votes, label)
  })
}

// Each 1000 of score doubles a label's odds.
spec fn probabilities_spec(scores: [Int]) -> List<F64> {
  opaque

  claim result.size == scores.size

  best = greatest(scores)
  odds = scores.map(score => (float(score - best) / 1000.0).exp2())
  total = odds.sum()
  odds.map(part => part / total)
}

spec fn greatest(scores: [Int]) -> Int {
  claim every score in scores { score <= result }
  claim scores.is_empty() or scores.has(result)

  last = scores.last() else return 0
  if scores.size == 1 { last } else { max(greatest(scores[..scores.size - 1]), last) }
}

// How far an item counts as having a label. A known answer leaves nothing to the votes.
spec fn Round.guess(self, item: Item, label: Int) -> F64 {
  opaque

  if item.known is some(answer) {
    return if label == answer { 1.0 } else { 0.0 }
  }

  probabilities_spec(@scores(item)).get(label) else 0.0
}

// An item with no known answer is lone if just one group voted on it, and checked if more did.
spec fn Poll.is_lone(self, item: Item) -> Bool { item.known is none and @group_count(item) <= 1 }

spec fn Poll.is_checked(self, item: Item) -> Bool { item.known is none and @group_count(item) >= 2 }

// Three or more other groups vote on the item, and none of them as this rule does.
spec fn Poll.outvotes(self, item: Item, rule: Int) -> Bool {
  @group_count(item) >= 4 and @rules.get(rule) is some(own) and every at, other in @rules {
    other.group == own.group or item.vote_of(at) != item.vote_of(rule)
  }
}

spec fn Poll.is_lone_vote(self, item: Item, rule: Int, label: Int) -> Bool {
  @is_lone(item) and item.vote_of(rule) is some(vote) and vote == label
}

spec fn Poll.is_vouching_vote(self, item: Item, rule: Int, label: Int) -> Bool {
  @is_checked(item)
    and not @outvotes(item, rule)
    and item.vote_of(rule) is some(vote)
    and vote == label
}

// What each of a rule's lone votes for a label counts for in its record.
spec fn Poll.lone_worth(self, rule: Int, label: Int) -> F64 {
  opaque

  capped_worth_spec(
    @items.count(item => @is_lone_vote(item, rule, label)),
    @items.count(item => @is_vouching_vote(item, rule, label)),
  )
}

spec fn Poll.share_a_group(self, a: Item, b: Item) -> Bool {
  any rule in @rules { @group_votes(rule.group, a) and @group_votes(rule.group, b) }
}

// What an item counts for toward how common a label is. A group's lone items together count for no
// more than its checked ones.
spec fn Poll.item_worth(self, item: Item) -> F64 {
  opaque

  if not @is_lone(item) { return 1.0 }
  capped_worth_spec(
    @items.count(other => @is_lone(other) and @share_a_group(item, other)),
    @items.count(other => @is_checked(other) and @share_a_group(item, other)),
  )
}

// How much is left of each of `count` things, if together they may count for only `limit`.
spec fn capped_worth_spec(count: Int, limit: Int) -> F64 {
  if count > limit { float(limit) / float(count) } else { 1.0 }
}

// A proof's numbers have no limit, but only those of 64 bits can be converted.
spec fn float(number: Int) -> F64 {
  if Int.min_value() <= number <= Int.max_value() { F64(number) } else { F64.infinity() }
}

spec fn Record.with_vote(self, is_right: Bool, amount: F64) -> Record {
  if is_right {
    Record { ..self, right: @right + amount }
  } else {
    Record { ..self, wrong: @wrong + amount }
  }
}

// A rule's votes, as far as their items have this label. Like the next three totals, it covers the
// first `count` items, and adds them in order.
spec fn Round.record(self, rule: Int, label: Int, count: Int) -> Record {
  if count <= 0 or count > @poll.items.size { return Record {} }
  item = @poll.items[count - 1]
  earlier = @record(rule, label, count - 1)
  vote = item.vote_of(rule) else return earlier
  worth = if @poll.is_lone(item) { @poll.lone_worth(rule, vote) } else { 1.0 }
  earlier.with_vote(vote == label, @guess(item, label) * worth)
}

// What one group's vote on an item adds to a label's turnout.
spec fn Round.presence(self, item: Item, label: Int) -> F64 {
  @guess(item, label) * @poll.item_worth(item).sqrt()
}

// How often a rule's own group voted on a label's items.
spec fn Round.own_turnout(self, rule: Int, label: Int, count: Int) -> F64 {
  if count <= 0 or count > @poll.items.size { return 0.0 }
  item = @poll.items[count - 1]
  earlier = @own_turnout(rule, label, count - 1)
  has_voted = @poll.rules.get(rule) is some(member) and @poll.group_votes(member.group, item)
  if has_voted { earlier + @presence(item, label) } else { earlier }
}

// How often all the groups did.
spec fn Round.turnout(self, label: Int, count: Int) -> F64 {
  if count <= 0 or count > @poll.items.size { return 0.0 }
  item = @poll.items[count - 1]
  @turnout(label, count - 1) + @presence(item, label) * float(@poll.group_count(item))
}

spec fn Round.item_count(self, label: Int, count: Int) -> F64 {
  if count <= 0 or count > @poll.items.size { return 0.0 }
  item = @poll.items[count - 1]
  @item_count(label, count - 1) + @guess(item, label) * @poll.item_worth(item)
}

// A rule's record for each label, on all the items.
spec fn Round.records(self, rule: Int) -> List<Record> {
  range_list(0, @poll.label_count).map(label => @record(rule, label, @poll.items.size))
}

// For each label, how often the other groups voted on its items.
spec fn Round.others(self, rule: Int) -> List<F64> {
  all = @poll.items.size
  range_list(0, @poll.label_count)
    .map(label => @turnout(label, all) - @own_turnout(rule, label, all))
}

spec fn strength_spec(records: [Record], votes: [F64], others: [F64]) -> Weight {
  opaque

  // Proving this also shows that the function always has a value, which a `map` of it needs.
  claim result >= 0

  max(
    matching_weight_spec(combined_spec(records).wrong, votes, odds_of_spec(others)),
    least_strength_spec(records, votes),
  )
}

// Nine tenths of a rule's accuracy, over its mean rate of false alarms. An imaginary one's is 1.
spec fn least_strength_spec(records: [Record], votes: [F64]) -> Weight {
  opaque

  all = combined_spec(records)
  imaginary = Record {}.smoothed_spec(records.size).wrong
  mean = (false_alarm_rates_spec(records, votes) + imaginary) / (all.wrong + imaginary)
  points_for_spec(0.9 * all.accuracy_spec(records.size) / mean)
}

// Adds up the wrong votes for each label, times their share of the votes on other labels' items.
spec fn false_alarm_rates_spec(records: [Record], votes: [F64]) -> F64 {
  opaque

  all = combined_spec(records)
  range_list(0, records.size)
    .map(label => {
      own = records[label]
      wrong = (votes.get(label) else 0.0) - own.right
      wrong * (1.0 + wrong) / (1.0 + (all.right + all.wrong) - (own.right + own.wrong))
    })
    .sum()
}

spec fn combined_spec(records: [Record]) -> Record {
  opaque

  Record { right: records.sum(record => record.right), wrong: records.sum(record => record.wrong) }
}

spec fn Record.smoothed_spec(self, label_count: Int) -> Record {
  halfway = (1.0 + 1.0 / float(label_count)) / 2.0
  @with_vote(true, 4.0 * halfway).with_vote(false, 4.0 * (1.0 - halfway))
}

pub spec fn Record.accuracy_spec(self, label_count: Int) -> F64 {
  opaque

  all = @smoothed_spec(label_count)
  all.right / (all.right + all.wrong)
}

spec fn Record.accuracy_points_spec(self, label_count: Int) -> Weight {
  opaque

  all = @smoothed_spec(label_count)
  points_for_spec(all.right * float(label_count - 1) / all.wrong)
}

spec fn points_for_spec(odds: F64) -> Weight {
  opaque

  // Proving this also shows that the function always has a value, which a `map` of it needs.
  claim if odds <= 1.0 { result == 0 }

  if odds <= 1.0 { return 0 }
  Weight.of((1000.0 * odds.log2()).round().to_int() else 0) else 0
}

// A rule's record on the known answers among the first `count` items.
spec fn Poll.known_record(self, rule: Int, count: Int) -> Record {
  if count <= 0 or count > @items.size { return Record {} }
  item = @items[count - 1]
  earlier = @known_record(rule, count - 1)
  if item.known is some(answer) and item.vote_of(rule) is some(vote) {
    earlier.with_vote(vote == answer, 1.0)
  } else {
    earlier
  }
}

// The rounds that follow from one start.
pub spec data Attempt { poll: Poll, start: Start }

spec fn Attempt.first_round(self) -> Round {
  heeded = if @start is :answers { @poll.items.size } else { 0 }
  Round {
    poll: @poll,
    strengths: range_list(0, @poll.rules.size)
      .map(rule => @poll.known_record(rule, heeded).accuracy_points_spec(@poll.label_count)),
    head_starts: range_list(0, @poll.label_count).map(_ => Weight(0)),
  }
}

spec fn Round.next(self) -> Round {
  Round {
    poll: @poll,
    strengths: range_list(0, @poll.rules.size).map(rule => {
      strength_spec(@records(rule), @poll.vote_counts(rule), @others(rule))
    }),
    head_starts: range_list(0, @poll.label_count)
      .map(label => { points_for_spec(1.0 + @item_count(label, @poll.items.size)) }),
  }
}

// Rounds are numbered from 1.
spec fn Attempt.round(self, number: Int) -> Round {
  claim result.poll == @poll
  claim result.strengths.size == @poll.rules.size and result.head_starts.size == @poll.label_count

  if number <= 1 { @first_round() } else { @round(number - 1).next() }
}

// This round moves no strength and no head start by more than 1.
spec fn Attempt.settles_in(self, number: Int) -> Bool {
  opaque

  before = @round(number)
  after = @round(number + 1)
  are_within_one_spec(after.strengths, before.strengths)
    and are_within_one_spec(after.head_starts, before.head_starts)
}

spec fn are_within_one_spec(a: [Weight], b: [Weight]) -> Bool {
  a.size == b.size and every at in 0..a.size { b[at] - 1 <= a[at] <= b[at] + 1 }
}

// A fit stops at the first round that settles, or else when its rounds run out.
pub spec fn Attempt.stops_at(self, rounds: Int, is_settled: Bool, max_rounds: Int) -> Bool {
  1 <= rounds <= max_rounds
    and is_settled == @settles_in(rounds)
    and (is_settled or rounds == max_rounds)
    and every earlier in 1..rounds { not @settles_in(earlier) }
}

// The round at which it stops, if it gets as far as this one.
spec fn Attempt.last_round(self, number: Int, max_rounds: Int) -> Int {
  decreases max_rounds - number

  if number >= max_rounds or @settles_in(number) { return number }
  @last_round(number + 1, max_rounds)
}

pub spec fn Attempt.record_after(self, rounds: Int, rule: Int) -> Record {
  combined_spec(@round(rounds).records(rule))
}

// A model's head starts are those that the next round would have, less the smallest.
pub spec fn Attempt.head_starts_after(self, rounds: Int) -> List<Weight> {
  above_the_least_spec(@round(rounds + 1).head_starts)
}

spec fn above_the_least_spec(starts: [Weight]) -> List<Weight> {
  starts.map(start => Weight.of(start - smallest(starts)) else 0)
}

spec fn smallest(starts: [Weight]) -> Int {
  claim every start in starts { result <= start }
  claim starts.is_empty() or any start in starts { start == result }

  last = starts.last() else return 0
  if starts.size == 1 { last } else { min(smallest(starts[..starts.size - 1]), Int(last)) }
}

pub spec fn Attempt.weights_after(self, rounds: Int) -> List<Weight> {
  odds = @odds_after(rounds)
  range_list(0, @poll.rules.size).map(
    rule => matching_weight_spec(@record_after(rounds, rule).wrong, @poll.vote_counts(rule), odds)
  )
}

spec fn Attempt.odds_after(self, rounds: Int) -> List<F64> {
  odds_of_spec(@round(rounds).item_counts())
}

spec fn Round.item_counts(self) -> List<F64> {
  range_list(0, @poll.label_count).map(label => @item_count(label, @poll.items.size))
}

// Each label's odds against all the others, if each has one more item.
spec fn odds_of_spec(item_counts: [F64]) -> List<F64> {
  opaque

  claim result.size == item_counts.size

  all = item_counts.sum() + float(item_counts.size)
  item_counts.map(count => (1.0 + count) / (all - (1.0 + count)))
}

// How often a rule voted for a label on the first `count` items.
spec fn Poll.vote_count(self, rule: Int, label: Int, count: Int) -> F64 {
  if count <= 0 or count > @items.size { return 0.0 }
  item = @items[count - 1]
  earlier = @vote_count(rule, label, count - 1)
  worth = if @is_lone(item) { @lone_worth(rule, label) } else { 1.0 }
  if item.vote_of(rule) is some(vote) and vote == label { earlier + worth } else { earlier }
}

spec fn Poll.vote_counts(self, rule: Int) -> List<F64> {
  range_list(0, @label_count).map(label => @vote_count(rule, label, @items.size))
}

// How many of the votes would be wrong, if each multiplied its label's odds by the factor.
spec fn expected_wrong_spec(votes: [F64], odds: [F64], factor: F64) -> F64 {
  opaque

  range_list(0, odds.size)
    .map(label => (votes.get(label) else 0.0) / (1.0 + odds[label] * factor))
    .sum()
}

// The weight at which the votes would be wrong as often as they were, with the imaginary ones.
spec fn matching_weight_spec(wrong: F64, votes: [F64], odds: [F64]) -> Weight {
  opaque

  // Proving this also shows that the function always has a value, which a `map` of it needs.
  claim result >= 0

  usual = expected_wrong_spec(votes, odds, float(odds.size + 1))
  if usual == 0.0 { return Record {}.accuracy_points_spec(odds.size) }
  imaginary = Record {}.smoothed_spec(odds.size).wrong
  halving(votes, odds, (wrong + imaginary) * usual / (usual + imaginary), 0, Weight.max_value())
}

// Halves the range until it holds just the last weight with enough wrong votes, or else `low`.
spec fn halving(votes: [F64], odds: [F64], enough: F64, low: Weight, high: Weight) -> Weight {
  decreases high - low

  if low >= high { return low }
  middle = high - (high - low) / 2
  if expected_wrong_spec(votes, odds, ((F64(middle) - 0.5) / 1000.0).exp2()) >= enough {
    halving(votes, odds, enough, middle, high)
  } else {
    halving(votes, odds, enough, low, middle - 1)
  }
}

// The variance of how many of the votes would be wrong if they said nothing.
spec fn variance_by_chance_spec(votes: [F64], odds: [F64]) -> F64 {
  opaque

  range_list(0, odds.size)
    .map(label => {
      (votes.get(label) else 0.0) * odds[label] / ((1.0 + odds[label]) * (1.0 + odds[label]))
    })
    .sum()
}

// `wrong` is 2.5 standard deviations outside what's expected if votes multiply the odds by 1 to 2.
spec fn stands_out_spec(wrong: F64, votes: [F64], odds: [F64]) -> Bool {
  opaque

  slack = 2.5 * variance_by_chance_spec(votes, odds).sqrt()
  wrong > expected_wrong_spec(votes, odds, 1.0) + slack
    or wrong < expected_wrong_spec(votes, odds, 2.0) - slack
}

spec fn Attempt.stands_out_after(self, rounds: Int, rule: Int) -> Bool {
  odds = @odds_after(rounds)
  stands_out_spec(@record_after(rounds, rule).wrong, @poll.vote_counts(rule), odds)
}

spec fn Attempt.is_borne_out_after(self, rounds: Int) -> Bool {
  opaque

  any a, a_rule in @poll.rules {
    any b, b_rule in @poll.rules {
      a_rule.group != b_rule.group and @stands_out_after(rounds, a) and @stands_out_after(rounds, b)
    }
  }
}

// There are more than ten, or more than one for every hundred checked items.
spec fn Poll.has_enough_answers(self) -> Bool {
  opaque

  answers = @items.count(item => item.known is not none)
  answers > 10 or 100 * answers > @items.count(item => @is_checked(item))
}

// The attempt whose result a fit gives.
pub spec fn Poll.kept_attempt(self, max_rounds: Int) -> Attempt {
  first = Attempt { poll: self, start: :answers }
  is_kept = @has_enough_answers() and first.is_borne_out_after(first.last_round(1, max_rounds))
  Attempt { poll: self, start: if is_kept { :answers } else { :equals } }
}

pub spec fn Estimate.is_of(self, attempt: Attempt, max_rounds: Int) -> Bool {
  attempt.stops_at(@rounds, @is_settled, max_rounds)
    and @weights == attempt.weights_after(@rounds)
    and @head_starts == attempt.head_starts_after(@rounds)
    and @records.size == attempt.poll.rules.size
    and every rule, record in @records { identical(record, attempt.record_after(@rounds, rule)) }
}
