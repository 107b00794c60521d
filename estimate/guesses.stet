// The first step of a round: guessing an item's label from what's believed of the rules.

part of estimate

// What a guess is made from: how much each rule's vote says, and how common each label is.
data Belief { strengths: List<Weight>, head_starts: List<Weight> }

// Returns the probability of each label. As in a model, a group backs a label only as much as its
// strongest rule that voted for it.
fn Ballot.guess(self, belief: Belief, label_count: LabelCount) -> List<F64> {
  // A known answer is certain, whatever the votes are and whatever is believed of the rules.
  claim if @known is some(answer) {
    result.size == label_count and every label, share in result {
      identical(share, if label == answer { 1.0 } else { 0.0 })
    }
  }

  claim if @known is none { identical(result, probabilities_spec(@scores(belief))) }

  if @known is some(answer) {
    return List.filled_by(label_count, label => if label == answer { 1.0 } else { 0.0 })
  }

  var scores = belief.head_starts.map(start => Int(start))
  blocs = @casts.chunks_by(cast => (cast.group, cast.label))
  for at, bloc in blocs {
    invariant every label, score in scores {
      score
        == belief.head_starts[label]
          + blocs[..at].sum(done => added_by(done, belief.strengths, label))
    }

    var strongest: Weight = 0
    for cast in bloc { strongest = max(strongest, belief.strengths[cast.rule]) }
    prove every label in 0..scores.size {
      added_by(bloc, belief.strengths, label) == if label == bloc[0].label { strongest } else { 0 }
    }

    scores[bloc[0].label] += strongest
  }

  probabilities(scores)
}

fn probabilities(scores: [Int]) -> List<F64> {
  claim identical(result, probabilities_spec(scores))

  // Odds are taken against the best score, so that they can't overflow.
  best = scores.max() else panic("there are at least two labels")
  var odds = scores.map(score => (F64(score - best) / weight_per_doubling).exp2())
  spec before = odds
  total = odds.sum()
  for edit share in odds { share /= total }
  prove identical(total, before.sum())
  odds
}
