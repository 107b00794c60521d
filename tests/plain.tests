// A slow, obvious version of the count. It calls none of the package's code.

import roughvote { Label, RuleReport, Verdict }
import ./helpers/small_inputs { Answers, Bars, Column, HeadStarts, Voter, label_count, voters_on }

fn support(voters: [Voter], label: Label) -> Int {
  var total = 0
  for group in Set.of(voters.map(voter => voter.group)) {
    backers = voters.filter(voter => voter.group == group and voter.vote == label)
    total += backers.map(voter => Int(voter.weight)).max() else 0
  }

  total
}

// A voter that's just like an earlier one is a copy, and not a different rule.
fn different_rules_for(voters: [Voter], label: Label) -> Int {
  var different = List<Voter>()
  for voter in voters { different.push_unique(voter) }
  different.count(voter => voter.weight != 0 and voter.vote == label)
}

pub fn verdict(
  voters: [Voter],
  starts: HeadStarts?,
  bars: Bars?,
  quorum: Int,
  min_margin: Int,
) -> Verdict {
  if voters.all(voter => voter.vote is none) { return :no_votes }
  head_starts = starts else [0; label_count]
  scores =
    List.filled_by(label_count, label => (head_starts[label] + support(voters, label), label))
  ranked = scores.sorted().reversed()
  if not voters.any(voter => voter.weight > 0 and voter.vote == ranked[0].1) {
    return :too_close(0)
  }

  margin = ranked[0].0 - ranked[1].0
  is_held_back = bars is some(given) and match given[ranked[0].1] {
    :at_least(bar) => margin < bar
    :closed => true
  }

  is_short = different_rules_for(voters, ranked[0].1) < quorum
  if margin == 0 or margin < min_margin or is_held_back or is_short {
    :too_close(margin)
  } else {
    :labeled(ranked[0].1, margin)
  }
}

// Withdraws the vote, along with those that are just like it, and counts again.
fn is_decisive(
  voters: [Voter],
  voter: Voter,
  starts: HeadStarts?,
  bars: Bars?,
  quorum: Int,
  min_margin: Int,
) -> Bool {
  :labeled(label, _) = verdict(voters, starts, bars, quorum, min_margin) else return false
  without = verdict(voters.filter(other => other != voter), starts, bars, quorum, min_margin)
  voter.vote == label and not (without is :labeled(still, _) and still == label)
}

pub fn report(
  columns: [Column],
  answers: Answers,
  starts: HeadStarts?,
  bars: Bars?,
  quorum: Int,
  min_margin: Int,
) -> List<RuleReport> {
  List.filled_by(columns.size, at => {
    var counts = RuleReport { name: "rule" }
    for index, answer in answers {
      voters = voters_on(columns, index)
      vote = voters[at].vote else continue
      counts.coverage += 1
      if voters.any(other => other.vote is some(label) and label != vote) { counts.conflicts += 1 }
      if answer is none and is_decisive(voters, voters[at], starts, bars, quorum, min_margin) {
        counts.decisive += 1
      }
    }

    counts
  })
}
