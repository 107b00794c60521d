// How many rules have to vote for a label before it can be given.

part of roughvote

pub type Quorum = Int where it >= 1

// Returns the same model, with this quorum in place of its own. It keeps its bars, which only suit
// the quorum that they were found with, so call this before calibrating.
pub fn Model.with_quorum(self, quorum: Quorum) -> Model { Model { ..self, quorum } }

// Counts the different rules that voted for a label, and whose weight is above 0. Those with the
// same group and weight count once, so that a copy of a rule can't make up a quorum.
fn Model.count_backers(self, votes: [Label?], label: Label) -> Size {
  proved require votes.size == @rules.size

  var backers = Set<(Size, Weight)>()
  for at, rule in @rules {
    if @is_backer(at, votes, label) { backers.add((@group_numbers[at], rule.weight)) }
  }

  backers.size
}

fn Model.is_backer(self, rule: Size, votes: [Label?], label: Label) -> Bool {
  votes[rule] == label and @rules[rule].weight > 0
}
