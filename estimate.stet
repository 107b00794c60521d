// Estimates how often each rule is right, by alternating between guessing the items' labels from
// the rules' strengths, and scoring the rules against those guesses. The last round's totals then
// give the model's head starts and weights.
//
// To follow a fit, read the parts in estimate/ in this order:
// - evidence.stet prepares the items, with ballots.stet and lone_votes.stet.
// - start.stet chooses where the rounds start, and whether to keep their result.
// - rounds.stet repeats guesses.stet, tallies.stet and strengths.stet.
// - records.stet and weights.stet turn totals into accuracies and weights.
//
// A copy of a rule must change no bit of the result. So whatever is added up across rules is a
// whole number, with one term for each group, and floats are only added up across items and labels.
//
// The claims here tie each stage to estimate/definitions.stet, which the rules about copies and
// known answers are proved from. `stet doc FILE --code` prints a part's code without them.

part estimate/evidence, estimate/ballots, estimate/lone_votes
part estimate/start, estimate/rounds, estimate/guesses, estimate/tallies, estimate/strengths
part estimate/records, estimate/weights
part estimate/definitions, estimate/lemmas/ballots, estimate/lemmas/tallies
part estimate/lemmas/copies, estimate/lemmas/answers

import ./roughvote {
  Item, Label, LabelCount, RoundLimit, Rule, Weight, added_at, are_picked_from, cover,
  picked_score_is_equal, starts_group, total_score,
}

pub data Estimate {
  records: List<Record>,
  weights: List<Weight>,
  head_starts: List<Weight>,
  // Each label's odds before any vote, which the weights were measured against.
  odds: List<F64>,
  rounds: RoundLimit,
  is_settled: Bool,
}

// The rules are only for the claims, which go by the groups' names and not their numbers.
// If this were `pub`, each project that imports the package would prove its requirements again.
internal fn run(
  label_count: LabelCount,
  rules: ProofOnly<List<Rule>>,
  group_numbers: [Size],
  items: [Item],
  max_rounds: RoundLimit,
) -> Estimate {
  proved require are_numbers_of(group_numbers, rules)
  proved require every item in items { item.fits(rules.size, label_count) }

  claim result.is_of(Poll.of(label_count, rules, items).kept_attempt(max_rounds), max_rounds)

  Evidence.new(label_count, rules, group_numbers, items).kept_attempt(max_rounds)
}
