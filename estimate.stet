// Estimates how often each rule is right, by alternating between guessing the items' labels from
// the rules' strengths, and scoring the rules against those guesses. The last round's totals then
// give the model's head starts and weights.
//
// A copy of a rule must change no bit of the result. So whatever is added up across rules is a
// whole number, with one term for each group, and floats are only added up across items and labels.
//
// The claims here tie each stage to estimate/definitions.stet, which the rules about copies and
// known answers are proved from. `stet doc estimate.stet --code` prints the code without them.

part estimate/definitions, estimate/ballots, estimate/tallies, estimate/copies, estimate/answers

import ./roughvote {
  Item, Label, LabelCount, RoundLimit, Rule, Weight, added_at, are_picked_from, cover,
  picked_score_is_equal, starts_group, total_score,
}

const weight_per_doubling = 1000.0

// Each rule starts with this many imaginary votes, whose accuracy is halfway between chance and
// perfect. They keep a short record from earning a huge weight.
const imaginary_votes = 4.0

// A vote is outvoted if this many other groups contradict it, and none agrees. Fewer won't do,
// since a label's only keyword is contradicted wherever it meets another rule, however good it is.
const groups_to_outvote = 3

// How many of a rule's votes were right and wrong. A vote on a guessed item is partly each.
pub data Record { right: F64 = 0.0, wrong: F64 = 0.0 }

fn Record.smoothed(self, label_count: LabelCount) -> Record {
  assumed = (1.0 + 1.0 / F64(label_count)) / 2.0
  Record {
    right: @right + imaginary_votes * assumed,
    wrong: @wrong + imaginary_votes * (1.0 - assumed),
  }
}

pub fn Record.accuracy(self, label_count: LabelCount) -> F64 {
  claim identical(result, @share_right(label_count))

  record = @smoothed(label_count)
  record.right / (record.right + record.wrong)
}

// The logarithm of the odds that the rule's vote is right, against any one other label. That's its
// weight if the labels are equally common.
fn Record.weight(self, label_count: LabelCount) -> Weight {
  claim result == @points(label_count)

  record = @smoothed(label_count)
  weight_of(record.right * F64(label_count - 1) / record.wrong)
}

fn weight_of(odds: F64) -> Weight {
  claim result == points_for(odds)

  if odds <= 1.0 { return 0 }
  Weight((weight_per_doubling * odds.log2()).round().to_int() else panic("the odds are finite"))
}

pub data Estimate {
  records: List<Record>,
  weights: List<Weight>,
  head_starts: List<Weight>,
  rounds: RoundLimit,
  is_settled: Bool,
  // At least two groups have a rule that's clearly better or worse than chance. With just one, the
  // guesses only repeat that group's votes, and whatever the others agree on is left unexplained.
  is_borne_out: Bool,
}

// The rules are only for the claims, which go by the groups' names and not their numbers.
// If this were `pub`, each project that imports the package would prove its requirements again.
internal fn run(
  label_count: LabelCount,
  rules: ProofOnly<List<Rule>>,
  group_numbers: [Size],
  items: [Item],
  max_rounds: RoundLimit,
) -> Estimate {
  proved require are_numbers_of(group_numbers, rules)
  proved require every item in items { item.fits(rules.size, label_count) }

  claim result.is_of(Poll.of(label_count, rules, items).kept_attempt(max_rounds), max_rounds)

  // Starting from the known answers lets a dozen overrule a majority that's wrong. But they may be
  // corrections, which make every good rule look bad, so the votes have to bear the result out.
  evidence = Evidence.new(label_count, rules, group_numbers, items)
  if evidence.has_answers_to_start_from() {
    found = evidence.attempt(:answers, max_rounds)
    if found.is_borne_out { return found }
  }

  evidence.attempt(:equals, max_rounds)
}

// Each rule starts from its record on the known answers, or else they all start as equals.
pub type Start = answers | equals

fn Evidence.attempt(self, start: Start, max_rounds: RoundLimit) -> Estimate {
  spec attempt = Attempt { poll: @poll, start }
  claim result.is_of(attempt, max_rounds)
  claim result.is_borne_out == attempt.is_borne_out_after(attempt.last_round(1, max_rounds))

  first_records = match start {
    :answers => @known_records()
    :equals => List.filled(@group_numbers.size, Record {})
  }

  var belief = Belief {
    strengths: first_records.map(record => record.weight(@label_count)),
    head_starts: List.filled(@label_count, 0),
  }

  vote_counts = @vote_counts()
  var rounds = 1
  loop {
    invariant 1 <= rounds <= max_rounds and belief.about(@poll) == attempt.round(rounds)
    invariant attempt.last_round(rounds, max_rounds) == attempt.last_round(1, max_rounds)
    decreases max_rounds - rounds

    tally = @tally(belief)
    next = tally.belief(@group_numbers, vote_counts, proof_only(belief.about(@poll)))
    is_settled =
      are_near(next.strengths, belief.strengths) and are_near(next.head_starts, belief.head_starts)
    prove is_settled == attempt.settles_in(rounds)
    if is_settled or rounds >= max_rounds {
      records = tally.records.map(combined)
      odds = odds_of(tally.item_counts)
      prove identical(tally.item_counts, attempt.round(rounds).item_counts())
      prove every rule, record in records { identical(record, attempt.record_after(rounds, rule)) }
      weights = weights_of(records, vote_counts, odds)
      prove every rule, weight in weights { weight == attempt.weights_after(rounds)[rule] }
      return Estimate {
        weights,
        head_starts: above_the_least(next.head_starts),
        is_borne_out: two_groups_stand_out(@group_numbers, records, vote_counts, odds),
        records,
        rounds,
        is_settled,
      }
    }

    belief = next
    rounds += 1
  }
}

// What a guess is made from: how much each rule's vote says, and how common each label is.
data Belief { strengths: List<Weight>, head_starts: List<Weight> }

// Rounding can keep a number flipping between two neighbors, so those count as settled.
fn are_near(next: [Weight], last: [Weight]) -> Bool {
  proved require next.size == last.size

  claim result == are_within_one(next, last)

  for at, weight in next {
    if (Int(weight) - Int(last[at])).abs() > 1 { return false }
  }

  true
}

// A vote that isn't an abstention.
data Cast { group: Size, label: Label, rule: Size }

// An item that has at least one vote. Its casts are sorted by group, and then by label, and
// `groups` has each of their groups once.
data Ballot { casts: List<Cast>, groups: List<Size>, known: Label? }

fn Ballot.of(item: Item, group_numbers: [Size]) -> Ballot? {
  claim (result is not none) == has_votes(item)
  claim if result is some(ballot) { ballot.is_of(item, group_numbers) }

  var casts = List<Cast>()
  for rule, vote in item.votes {
    invariant are_distinct(casts) and every cast in casts { cast.rule < rule }

    if vote is some(label) { casts.push(Cast { group: group_numbers[rule], label, rule }) }
  }

  if casts.is_empty() { return none }
  casts.sort_by(cast => (cast.group, cast.label))
  prove are_casts_of(casts, item, group_numbers)
  var groups = casts.map(cast => cast.group)
  groups.dedup()
  prove is_rising(groups)
  Ballot { casts, groups, known: item.known }
}

// Nothing checks its votes: the answer isn't known, and they all come from one group.
fn Ballot.is_lone(self) -> Bool { @known is none and @groups.size < 2 }

fn Ballot.is_checked(self) -> Bool { @known is none and @groups.size >= 2 }

// Each such vote lets one of its rule's lone votes for the same label count in full.
fn Ballot.vouches_for(self, cast: Cast) -> Bool {
  if not @is_checked() { return false }
  @groups.size <= groups_to_outvote
    or @casts.any(other => other.group != cast.group and other.label == cast.label)
}

// Returns the probability of each label. As in a model, a group backs a label only as much as its
// strongest rule that voted for it.
fn Ballot.guess(self, belief: Belief, label_count: LabelCount) -> List<F64> {
  // A known answer is certain, whatever the votes are and whatever is believed of the rules.
  claim if @known is some(answer) {
    result.size == label_count and every label, share in result {
      identical(share, if label == answer { 1.0 } else { 0.0 })
    }
  }

  claim if @known is none { identical(result, chances_of(@scores(belief))) }

  if @known is some(answer) {
    return List.filled_by(label_count, label => if label == answer { 1.0 } else { 0.0 })
  }

  var scores = belief.head_starts.map(start => Int(start))
  blocs = @casts.chunks_by(cast => (cast.group, cast.label))
  for at, bloc in blocs {
    invariant every label, score in scores {
      score
        == belief.head_starts[label]
          + blocs[..at].sum(done => added_by(done, belief.strengths, label))
    }

    var strongest: Weight = 0
    for cast in bloc { strongest = max(strongest, belief.strengths[cast.rule]) }
    prove every label in 0..scores.size {
      added_by(bloc, belief.strengths, label) == if label == bloc[0].label { strongest } else { 0 }
    }

    scores[bloc[0].label] += strongest
  }

  probabilities(scores)
}

fn probabilities(scores: [Int]) -> List<F64> {
  claim identical(result, chances_of(scores))

  // Odds are taken against the best score, so that they can't overflow.
  best = scores.max() else panic("there are at least two labels")
  var odds = scores.map(score => (F64(score - best) / weight_per_doubling).exp2())
  spec before = odds
  total = odds.sum()
  for edit share in odds { share /= total }
  prove identical(total, before.sum())
  odds
}

// What stays the same from one round to the next.
type Evidence {
  label_count: LabelCount,
  group_numbers: List<Size>,
  ballots: List<Ballot>,
  // What each rule's lone votes for each label count for in its record.
  lone_worths: List<List<F64>>,
  // What each ballot counts for in the totals that all the rules share.
  item_worths: List<F64>,
  poll: ProofOnly<Poll>,
}
  claim @label_count == @poll.label_count and are_numbers_of(@group_numbers, @poll.rules)
  claim @lone_worths.size == @group_numbers.size
  claim every rule, row in @lone_worths { are_lone_worths_of(row, @poll, rule) }
  claim @ballots.size == @poll.items.size and @item_worths.size == @poll.items.size
  claim every index, item in @poll.items { identical(@item_worths[index], @poll.item_worth(item)) }
  claim every index, item in @poll.items {
    item.fits(@group_numbers.size, @label_count)
      and @ballots[index].is_of(item, @group_numbers)
      and @ballots[index].groups.size == @poll.group_count(item)
  }

fn Evidence.new(
  label_count: LabelCount,
  rules: ProofOnly<List<Rule>>,
  group_numbers: [Size],
  items: [Item],
) -> Evidence {
  proved require are_numbers_of(group_numbers, rules)
  proved require every item in items { item.fits(rules.size, label_count) }

  claim result.poll == Poll.of(label_count, rules, items) and result.group_numbers == group_numbers

  spec poll = Poll.of(label_count, rules, items)
  ballots = items.filter_map(item => Ballot.of(item, group_numbers))
  prove every index, item in poll.items {
    ballots[index].groups.size == poll.group_count(item)
  } by {
    ballot_has_the_voting_groups(ballots[index], item, poll, group_numbers)
  }

  lone_worths = lone_worths_of(ballots, group_numbers.size, label_count)
  prove every rule, row in lone_worths { are_lone_worths_of(row, poll, rule) } by {
    prove every label, worth in row { identical(worth, poll.lone_worth(rule, label)) } by {
      ballots_count_as_their_items(ballots, poll.items, poll, group_numbers, rule, label)
    }
  }

  group_worths = group_worths_of(ballots, group_numbers.size)
  item_worths =
    ballots.map(ballot => if ballot.is_lone() { group_worths[ballot.groups[0]] } else { 1.0 })
  prove every index, item in poll.items {
    identical(item_worths[index], poll.item_worth(item))
  } by {
    ballot_is_worth_its_item(ballots, poll, group_numbers, index)
  }

  Evidence { label_count, group_numbers, ballots, lone_worths, item_worths, poll: proof_only(poll) }
}

// Returns what each rule's lone votes for each label are worth. The guess just repeats such a vote,
// so at full worth enough of them would let a source vouch for itself. Checked votes for one label
// say nothing of another, which may be so rare that a few votes for it would earn any weight.
fn lone_worths_of(ballots: [Ballot], rule_count: Size, label_count: LabelCount) -> List<List<F64>> {
  proved require every ballot in ballots { are_distinct(ballot.casts) }

  claim result.size == rule_count and every rule, row in result {
    row.size == label_count and every label, worth in row {
      identical(
        worth,
        fraction_kept(lone_votes(ballots, rule, label), vouching_votes(ballots, rule, label)),
      )
    }
  }

  var counts = List.filled(rule_count, List.filled(label_count, Checks {}))
  for index, ballot in ballots {
    for at, cast in ballot.casts {
      invariant every rule, row in counts {
        row.size == label_count
          and are_checks_of(row, ballots[..index + Int(has_rule(ballot.casts[..at], rule))], rule)
      }

      if ballot.is_lone() { counts[cast.rule][cast.label].lone += 1 }
      if ballot.vouches_for(cast) { counts[cast.rule][cast.label].checked += 1 }
    }
  }

  counts.map(row => row.map(checks => checks.lone_worth()))
}

// Returns what each group's lone items are worth, by its number.
fn group_worths_of(ballots: [Ballot], group_count: Size) -> List<F64> {
  proved require every ballot in ballots { is_rising(ballot.groups) }

  claim result.size == group_count
  claim every group, worth in result { identical(worth, lone_worth_among(ballots, group)) }

  var counts = List.filled(group_count, Checks {})
  for index, ballot in ballots {
    invariant every group, checks in counts {
      checks.lone
          == ballots[..index].count(done => done.is_lone() and has_number(done.groups, group))
        and checks.checked
          == ballots[..index].count(done => done.is_checked() and has_number(done.groups, group))
    }

    if ballot.known is not none { continue }
    spec earlier = counts
    for at, group in ballot.groups {
      invariant every other, checks in counts {
        is_done = has_number(ballot.groups[..at], other)
        checks.lone == earlier[other].lone + Int(is_done and ballot.is_lone())
          and checks.checked == earlier[other].checked + Int(is_done and ballot.is_checked())
      }

      if ballot.is_lone() { counts[group].lone += 1 } else { counts[group].checked += 1 }
    }
  }

  counts.map(checks => checks.lone_worth())
}

data Checks { lone: Int = 0, checked: Int = 0 }

// Together, the lone votes count for no more than the checked ones.
fn Checks.lone_worth(self) -> F64 {
  claim identical(result, fraction_kept(@lone, @checked))

  if @lone <= @checked { 1.0 } else { F64(@checked) / F64(@lone) }
}

// Ten answers among a thousand checked items could all be corrections. If they favored a rule
// that's usually wrong, the votes couldn't show it, since they'd be the same if only that rule were
// good.
fn Evidence.has_answers_to_start_from(self) -> Bool {
  claim result == @poll.has_enough_answers()

  known = @ballots.count(ballot => ballot.known is not none)
  checked = @ballots.count(ballot => ballot.is_checked())
  proof ballots_are_checked_as_their_items(@ballots, @poll.items, @poll)
  known > 10 or 100 * known > checked
}

fn Evidence.known_records(self) -> List<Record> {
  claim result.size == @poll.rules.size
  claim every rule, record in result {
    identical(record, @poll.known_record(rule, @poll.items.size))
  }

  var records = List.filled(@group_numbers.size, Record {})
  for index, ballot in @ballots {
    answer = ballot.known else continue
    for at, cast in ballot.casts {
      invariant every rule, record in records {
        identical(record, @poll.known_record(rule, index + Int(has_rule(ballot.casts[..at], rule))))
      }

      records[cast.rule].add(cast.label == answer, 1.0)
    }
  }

  records
}

fn Record.add(edit self, is_right: Bool, amount: F64) {
  if is_right { @right += amount } else { @wrong += amount }
}

// The result of scoring every vote against one round's guesses. Each innermost list has an entry
// for each label, which covers the items that were guessed to have that label.
data Tally {
  label_count: LabelCount,
  records: List<List<Record>>,
  // How often each group voted, by its number, and how often all of them did.
  group_turnouts: List<List<F64>>,
  turnout: List<F64>,
  item_counts: List<F64>,
}

fn Evidence.tally(self, belief: Belief) -> Tally {
  proved require belief.head_starts.size == @label_count

  spec round = belief.about(@poll)
  claim result.is_of(round, @poll.items.size)

  rule_count = @group_numbers.size
  var tally = Tally {
    label_count: @label_count,
    records: List.filled(rule_count, List.filled(@label_count, Record {})),
    group_turnouts: List.filled(rule_count, List.filled(@label_count, 0.0)),
    turnout: List.filled(@label_count, 0.0),
    item_counts: List.filled(@label_count, 0.0),
  }

  for index, ballot in @ballots {
    invariant tally.is_of(round, index)

    spec item = @poll.items[index]
    shares = ballot.guess(belief, @label_count)
    prove shares.size == @label_count
        and every label, share in shares { identical(share, round.share(item, label)) } by {
      ballot_scores_as_its_item(ballot, item, belief, @poll, @group_numbers)
    }

    for label, share in shares {
      spec before = tally
      tally.add(ballot, label, share, @lone_worths, @item_worths[index])
      proof adding_counts_one_more_item(self, round, before, tally, index, label)
    }
  }

  tally
}

// Counts this share of a ballot as having the label.
fn Tally.add(
  edit self,
  ballot: Ballot,
  label: Label,
  share: F64,
  lone_worths: [List<F64>],
  item_worth: F64,
) {
  proved require are_distinct(ballot.casts) and is_rising(ballot.groups)

  claim @is_after_adding(old self, ballot, label, share, lone_worths, item_worth)

  for at, cast in ballot.casts {
    invariant has_casts_added(
      @records,
      old @records,
      ballot.casts[..at],
      ballot.is_lone(),
      label,
      share,
      lone_worths,
    )

    worth = if ballot.is_lone() { lone_worths[cast.rule][cast.label] } else { 1.0 }
    @records[cast.rule][label].add(cast.label == label, share * worth)
  }

  // Where a group votes alone shows where the others don't, which is all that one-label rules may
  // have to go on. So a turnout keeps more of a lone item than the item counts do.
  presence = share * item_worth.sqrt()
  for at, group in ballot.groups {
    invariant has_groups_added(
      @group_turnouts,
      old @group_turnouts,
      ballot.groups[..at],
      label,
      presence,
    )

    @group_turnouts[group][label] += presence
  }

  @turnout[label] += presence * F64(ballot.groups.size)
  @item_counts[label] += share * item_worth
}

fn Tally.belief(
  self,
  group_numbers: [Size],
  vote_counts: [List<F64>],
  round: ProofOnly<Round>,
) -> Belief {
  proved require @is_of(round, round.poll.items.size)
  proved require are_numbers_of(group_numbers, round.poll.rules)
  proved require are_vote_counts_of(vote_counts, round.poll)

  claim result.about(round.poll) == round.next()

  prove every rule, group in group_numbers {
    identical(@records[rule], round.records(rule)) and identical(@others(group), round.others(rule))
  } by {
    tally_has_the_rules_totals(self, round, rule, group)
  }

  Belief {
    strengths: List.filled_by(
      group_numbers.size,
      rule => @strength(rule, group_numbers[rule], vote_counts[rule]),
    ),
    head_starts: @item_counts.map(count => weight_of(1.0 + count)),
  }
}

// A rule's strength in the next guess is its weight, with each label taken to be as common as the
// other groups' votes on its items are. Its plain accuracy won't do: a rule that only ever votes
// for one label would gain whenever that label was guessed more, until it was the only one guessed.
fn Tally.strength(self, rule: Size, group: Size, vote_counts: [F64]) -> Weight {
  proved require vote_counts.size == @label_count
  proved require every row in @records { row.size == @label_count }

  claim result == strength_for(@records[rule], vote_counts, @others(group))

  others = List.filled_by(@label_count, label => @turnout[label] - @group_turnouts[group][label])
  max(
    matching_weight(combined(@records[rule]).wrong, vote_counts, odds_of(others)),
    least_strength(@records[rule], vote_counts, @label_count),
  )
}

// Returns the strength that a rule earns by telling its own items apart: its accuracy, over how
// often it votes for a label on the other labels' items. A rule with only one label earns none.
//
// This doesn't depend on how common each label is. A weight does, and while a rare label's share is
// still far off, it can fall to 0 for every rule at once, which no later round undoes.
fn least_strength(records: [Record], vote_counts: [F64], label_count: LabelCount) -> Weight {
  proved require records.size == label_count and vote_counts.size == label_count

  claim result == floor_for(records, vote_counts)

  all = combined(records)
  imaginary = Record {}.smoothed(label_count).wrong
  mean_rate = (false_alarm_rates(records, vote_counts) + imaginary) / (all.wrong + imaginary)

  // A tenth is taken off, so that it's the weight that decides where the rounds end.
  weight_of(0.9 * all.accuracy(label_count) / mean_rate)
}

// Adds up how often a rule votes for each label on the other labels' items. Each rate counts once
// for each such vote, so that a rare or unused label has little say.
fn false_alarm_rates(records: [Record], vote_counts: [F64]) -> F64 {
  proved require vote_counts.size == records.size

  claim identical(result, false_alarms(records, vote_counts))

  all = combined(records)
  rates = List.filled_by(records.size, label => {
    wrong = vote_counts[label] - records[label].right
    wrong * (1.0 + wrong) / (1.0 + all.votes() - records[label].votes())
  })

  rates.sum()
}

fn Record.votes(self) -> F64 { @right + @wrong }

fn combined(records: [Record]) -> Record {
  claim identical(result, added_up(records))

  Record { right: records.sum(record => record.right), wrong: records.sum(record => record.wrong) }
}

fn above_the_least(head_starts: [Weight]) -> List<Weight> {
  claim result == lowered(head_starts)

  least = head_starts.min() else panic("there are at least two labels")
  head_starts.map(start => start - least)
}

// Returns each label's odds against all the others. As in the head starts, each has one imaginary
// item.
fn odds_of(counts: [F64]) -> List<F64> {
  claim identical(result, odds_for(counts))

  total = counts.sum() + F64(counts.size)
  counts.map(count => (1.0 + count) / (total - (1.0 + count)))
}

// Returns how far each rule's vote moves the odds of the label that it's for.
fn weights_of(records: [Record], vote_counts: [List<F64>], odds: [F64]) -> List<Weight> {
  proved require odds.size >= 2 and every row in vote_counts { row.size == odds.size }

  claim result.size == records.size
  claim every rule, weight in result {
    weight == weight_for(records[rule].wrong, vote_counts[rule], odds)
  }

  List.filled_by(
    records.size,
    rule => matching_weight(records[rule].wrong, vote_counts[rule], odds),
  )
}

// Returns how often each rule voted for each label, with lone votes at their worth.
fn Evidence.vote_counts(self) -> List<List<F64>> {
  claim are_vote_counts_of(result, @poll)

  var counts = List.filled(@group_numbers.size, List.filled(@label_count, 0.0))
  for index, ballot in @ballots {
    invariant every rule, row in counts { are_votes_of(row, @poll, rule, index) }

    for at, cast in ballot.casts {
      invariant every rule, row in counts {
        are_votes_of(row, @poll, rule, index + Int(has_rule(ballot.casts[..at], rule)))
      }

      counts[cast.rule][cast.label] += if ballot.is_lone() {
        @lone_worths[cast.rule][cast.label]
      } else {
        1.0
      }
    }
  }

  counts
}

// Returns the weight at which a model would expect a rule to be wrong as often as it was. `odds`
// has each label's odds before any vote.
//
// There's no formula for that if the rule votes for several labels. Scaling each label's items to
// the same count is simpler, but lets the few items of a rare label decide half of every weight.
fn matching_weight(wrong: F64, vote_counts: [F64], odds: [F64]) -> Weight {
  proved require vote_counts.size == odds.size and odds.size >= 2

  claim result == weight_for(wrong, vote_counts, odds)

  // A rule with no record multiplies the odds by one more than the number of labels.
  usual = expected_wrong(vote_counts, odds, F64(odds.size + 1))
  if usual == 0.0 { return Record {}.weight(odds.size) }

  // The imaginary votes are for the labels that the real ones are for, and have the usual weight.
  // As many of them are wrong as in an accuracy, so rarity can't lift a rule that's never right.
  imaginary = Record {}.smoothed(odds.size)
  wanted = (wrong + imaginary.wrong) * usual / (usual + imaginary.wrong)

  // More weight means fewer wrong votes. Taking off a half rounds to the nearest weight.
  var low: Weight = 0, high = Weight.max_value()
  while low < high {
    // The search of what's left of the range ends where the whole search does.
    invariant halving(vote_counts, odds, wanted, low, high) == weight_for(wrong, vote_counts, odds)
    decreases high - low

    middle = high - (high - low) / 2
    factor = ((F64(middle) - 0.5) / weight_per_doubling).exp2()
    if expected_wrong(vote_counts, odds, factor) >= wanted {
      low = middle
    } else {
      high = middle - 1
    }
  }

  low
}

// How many of these votes would be wrong, if each multiplied its label's odds by the factor.
fn expected_wrong(vote_counts: [F64], odds: [F64], factor: F64) -> F64 {
  proved require vote_counts.size == odds.size

  claim identical(result, misses(vote_counts, odds, factor))

  List.filled_by(odds.size, label => vote_counts[label] / (1.0 + odds[label] * factor)).sum()
}

fn two_groups_stand_out(
  group_numbers: [Size],
  records: [Record],
  vote_counts: [List<F64>],
  odds: [F64],
) -> Bool {
  proved require records.size == group_numbers.size and vote_counts.size == group_numbers.size
  proved require every row in vote_counts { row.size == odds.size }

  claim result == any a, a_group in group_numbers {
    any b, b_group in group_numbers {
      a_group != b_group
        and is_beyond_chance(records[a].wrong, vote_counts[a], odds)
        and is_beyond_chance(records[b].wrong, vote_counts[b], odds)
    }
  }

  var found: Size? = none
  for rule, group in group_numbers {
    invariant every done in 0..rule {
      if is_beyond_chance(records[done].wrong, vote_counts[done], odds) {
        found == group_numbers[done]
      }
    }

    if not stands_out(records[rule].wrong, vote_counts[rule], odds) { continue }
    if found is some(other) and other != group { return true }
    found = group
  }

  false
}

// The rule is better or worse than chance, by more than luck would explain. A rule with any
// strength is scored against guesses that it helped to make, which can give a coin flip a weight of
// several hundred. So to count as better, its vote has to double its label's odds.
fn stands_out(wrong: F64, vote_counts: [F64], odds: [F64]) -> Bool {
  proved require vote_counts.size == odds.size

  claim result == is_beyond_chance(wrong, vote_counts, odds)

  luck = 2.5 * variance_by_chance(vote_counts, odds).sqrt()
  wrong > expected_wrong(vote_counts, odds, 1.0) + luck
    or wrong < expected_wrong(vote_counts, odds, 2.0) - luck
}

// The variance of how many of these votes would be wrong, if they said nothing.
fn variance_by_chance(vote_counts: [F64], odds: [F64]) -> F64 {
  proved require vote_counts.size == odds.size

  claim identical(result, blind_variance(vote_counts, odds))

  variances = List.filled_by(odds.size, label => {
    vote_counts[label] * odds[label] / ((1.0 + odds[label]) * (1.0 + odds[label]))
  })

  variances.sum()
}
