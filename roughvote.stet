// Combines the votes of many unreliable rules into one label, and declines to answer close cases.

pub module

part model, bars, quorum, fit, report, scorecard, calibrate
part definitions, report_definitions, scorecard_definitions, calibrate_definitions
part copies, report_copies, scorecard_copies, fit_laws, calibrate_laws

import ./estimate

// Labels are numbered from 0. A variant's cases can stand for them, by `Int(case)`.
pub type Label = Int
pub type LabelCount = Int where it >= 2

// Something to label. It has a vote for each rule, in the rules' order, and none is an abstention.
pub data Item { votes: List<Label?>, known: Label? = none }

// Why an item was refused.
pub type Problem =
  | wrong_vote_count(expected: Size, found: Size)
  | vote_out_of_range(rule: Size, label: Label)
  | known_out_of_range(label: Label)

pub Problem is Shown {
  fn text(self) -> Text {
    match self {
      :wrong_vote_count(expected, found) =>
        "expected {expected.with_noun("vote", "votes")}, one for each rule, but found {found}"
      :vote_out_of_range(rule, label) => "rule {rule} voted for {label}, which isn't a label"
      :known_out_of_range(label) => "the known answer is {label}, which isn't a label"
    }
  }
}

// The first item in a list that was refused. Indexes start at 0.
pub data BadItem { index: Size, problem: Problem }

pub BadItem is Shown {
  fn text(self) -> Text { "item {@index}: {@problem}" }
}

fn Item.check(self, rule_count: Size, label_count: LabelCount) fails Problem {
  claim succeeds == @fits(rule_count, label_count)
  claim if fails problem { @has_problem(problem, rule_count, label_count) }

  if @votes.size != rule_count {
    fail :wrong_vote_count(expected: rule_count, found: @votes.size)
  }

  for rule, vote in @votes {
    if vote is some(label) and not (0 <= label < label_count) {
      fail :vote_out_of_range(rule, label)
    }
  }

  if @known is some(label) and not (0 <= label < label_count) { fail :known_out_of_range(label) }
}
