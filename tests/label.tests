import roughvote { Item, Model, Problem, WeightedRule }
import ./helpers/shorthand { decisive }
import ./helpers/small_inputs {
  Bars, HeadStarts, Small, SmallMargin, SmallQuorum, Voter, item_of, model_of, with_copy,
}
import ./plain

const ham = 0
const spam = 1

fn mail_model() -> Model {
  Model.new(2, [
    WeightedRule { name: "says prize", group: "words", weight: 30 },
    WeightedRule { name: "says free", group: "words", weight: 20 },
    WeightedRule { name: "is a contact", group: "sender", weight: 40 },
    WeightedRule { name: "has a link", group: "links", weight: 10 },
  ])
}

test "groups add up, but the rules in one group don't" {
  expect mail_model().label(Item { votes: [spam, spam, none, spam] }, 0) == :labeled(spam, 40)
  expect mail_model().label(Item { votes: [spam, spam, ham, none] }, 0) == :labeled(ham, 10)
}

test "a group that disagrees with itself backs both labels" {
  expect mail_model().label(Item { votes: [spam, ham, none, none] }, 0) == :labeled(spam, 10)
}

test "a group's name is matched exactly" {
  (group, label, counts) = each(("words", 0, [0, 0, 1]), ("Words", 1, [1, 1, 0]))
  model = Model.new(2, [
    WeightedRule { name: "says prize", group: "words", weight: 30 },
    WeightedRule { name: "says free", group, weight: 20 },
    WeightedRule { name: "has a link", group: "links", weight: 40 },
  ])
  item = Item { votes: [spam, spam, ham] }
  expect model.label(item, 0) == :labeled(label, 10)
  expect decisive(model, [item]) == counts
}

test "a margin that just reaches the required one is enough" {
  item = Item { votes: [spam, none, ham, none] }
  expect mail_model().label(item, 10) == :labeled(ham, 10)
  expect mail_model().label(item, 11) == :too_close(10)
}

test "a tie gets no label, even if no margin is required" {
  expect mail_model().label(Item { votes: [spam, none, ham, spam] }, 0) == :too_close(0)
}

test "an item on which every rule abstains gets no label" {
  expect mail_model().label(Item { votes: [none, none, none, none] }, 0) == :no_votes
  expect Model.new(2, []).label(Item { votes: [] }, 0) == :no_votes
}

test "a vote with no weight labels nothing" {
  voters = [Voter { group: 0, weight: 0, vote: 1 }]
  expect model_of(voters).label(item_of(voters), 0) == :too_close(0)
}

test "the largest weights and label numbers work" {
  rules = ["a", "b"].map(name => WeightedRule { name, group: name, weight: 0xffff_ffff })
  last = Int.max_value() - 1
  verdict = Model.new(Int.max_value(), rules).label(Item { votes: [last, last] }, 0)
  expect verdict == :labeled(last, 0x1_ffff_fffe)
}

test "only a known or labeled item has a label" {
  model = mail_model()
  expect model.label(Item { votes: [spam, none, none, none] }, 30).label() == spam
  expect model.label(Item { votes: [spam, none, none, none], known: ham }, 30).label() == ham
  expect model.label(Item { votes: [spam, none, none, none] }, 31).label() is none
  expect model.label(Item { votes: [none, none, none, none] }, 0).label() is none
}

test "an item that doesn't fit the model is refused" {
  model = mail_model()
  expect model.label(Item { votes: [spam], known: ham }, 0) fails :wrong_vote_count(4, 1)
  expect model.label(Item { votes: [ham, 2, ham, ham] }, 0) fails :vote_out_of_range(1, 2)
  expect model.label(Item { votes: [ham, ham, -1, ham] }, 0) fails :vote_out_of_range(2, -1)

  known = each(-1, 2)
  item = Item { votes: [ham, ham, ham, ham], known }
  expect model.label(item, 0) fails :known_out_of_range(label) and label == known
}

expect "{Problem.wrong_vote_count(4, 1)}" == "expected 4 votes, one for each rule, but found 1"
expect "{Problem.vote_out_of_range(2, -1)}" == "rule 2 voted for -1, which isn't a label"
expect "{Problem.known_out_of_range(2)}" == "the known answer is 2, which isn't a label"

test "verdicts match the plain version" (
  voters: List<Voter>,
  starts: HeadStarts?,
  drawn_bars: Bars,
  drawn_quorum: SmallQuorum,
  margin: SmallMargin,
) {
  bars: Bars? = each(none, drawn_bars)
  quorum = each(1, drawn_quorum)
  expect model_of(voters, starts, bars).with_quorum(quorum).label(item_of(voters), margin)
    == plain.verdict(voters, starts, bars, quorum, margin)
}

test "a known answer beats any votes" (
  voters: List<Voter>,
  starts: HeadStarts?,
  drawn_bars: Bars,
  drawn_quorum: SmallQuorum,
  known: Small,
  margin: SmallMargin,
) {
  bars: Bars? = each(none, drawn_bars)
  model = model_of(voters, starts, bars).with_quorum(each(1, drawn_quorum))
  expect model.label(Item { ..item_of(voters), known }, margin) == :known(known)
}

test "a copy of a rule, put anywhere, changes no verdict" (
  voters: List<Voter>,
  starts: HeadStarts?,
  drawn_bars: Bars,
  drawn_quorum: SmallQuorum,
  which: u8,
  place: u8,
  margin: SmallMargin,
) {
  if voters.is_empty() { return }
  bars: Bars? = each(none, drawn_bars)
  quorum = each(1, drawn_quorum)
  more = with_copy(voters, which, place)
  before = model_of(voters, starts, bars).with_quorum(quorum).label(item_of(voters), margin)
  expect model_of(more, starts, bars).with_quorum(quorum).label(item_of(more), margin) == before
}
