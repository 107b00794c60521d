// How many rules have to vote for a label before it can be given.

part of roughvote

pub type Quorum = Int where it >= 1

// Returns the same model, with this quorum in place of its own. It keeps its bars, which only suit
// the quorum that they were found with, so call this before calibrating.
pub fn Model.with_quorum(self, quorum: Quorum) -> Model {
  claim result.quorum == quorum and result.has_scores_of(self) and result.has_bars_of(self)

  Model { ..self, quorum }
}

// Counts the different rules that voted for a label, and whose weight is above 0. Those with the
// same group and weight count once, so that a copy of a rule can't make up a quorum.
fn Model.count_backers(self, votes: [Label?], label: Label) -> Size {
  proved require votes.size == @rules.size

  claim result == backer_count(@rules, votes, label)

  var backers = Set<(Size, Weight)>()
  for at, rule in @rules {
    invariant backers.size == range_list(0, at).count(i => is_new_backer(@rules, votes, label, i))
    invariant every key: (Size, Weight) {
      backers.has(key) == any i in 0..at {
        @is_backer(i, votes, label) and key == (@group_numbers[i], @rules[i].weight)
      }
    }

    if @is_backer(at, votes, label) { backers.add((@group_numbers[at], rule.weight)) }
  }

  backers.size
}

fn Model.is_backer(self, rule: Size, votes: [Label?], label: Label) -> Bool {
  votes[rule] == label and @rules[rule].weight > 0
}

// Whatever its quorum is, a model's verdict is the one with a quorum of 1, or else it's too close
// by the margin with which the rules would have given a label.
pub proof fn a_quorum_only_withholds(model: Model, item: Item, min_margin: Size) {
  require item.fits(model.rules.size, model.label_count)

  spec before = model.with_quorum(1).label(item, min_margin)
  spec after = model.label(item, min_margin)
  claim after == before or (before is :labeled(_, margin) and after == :too_close(margin))
}

// Verdicts, reports, scorecards and calibrating only ask for the quorum of a label that's backed.
pub proof fn a_quorum_of_one_withholds_nothing(model: Model, votes: [Label?], label: Int) {
  require votes.size == model.rules.size

  claim if model.quorum == 1 {
    model.has_quorum(votes, label) == model.is_backed(votes, label)
  }

  prove model.is_backed(votes, label)
    == (backer_list(model.rules, votes, label, votes.size).size > 0)
}
