// A slow, obvious version of the count. It calls none of the package's code.

import roughvote { Label, Verdict }
import ./cases { Voter, label_count }

fn score(voters: [Voter], label: Label) -> Int {
  var total = 0
  for group in Set.of(voters.map(voter => voter.group)) {
    backers = voters.filter(voter => voter.group == group and voter.vote == label)
    total += backers.map(voter => Int(voter.weight)).max() else 0
  }

  total
}

pub fn verdict(voters: [Voter], min_margin: Int) -> Verdict {
  if voters.all(voter => voter.vote is none) { return :no_votes }
  ranked = List.filled_by(label_count, label => (score(voters, label), label)).sorted().reversed()
  margin = ranked[0].0 - ranked[1].0
  if margin == 0 or margin < min_margin {
    :too_close(margin)
  } else {
    :labeled(ranked[0].1, margin)
  }
}
