// A slow, obvious version of the fit. It calls none of the package's code, and works each number
// out from the items when it's needed. Floats are added in the items' order, so the bits match.

import roughvote { Item, Label }
import ./helpers/fit_inputs { Poll }

pub data Outcome {
  weights: List<Int>,
  head_starts: List<Int>,
  accuracies: List<F64>,
  rounds: Int,
  is_settled: Bool,
}

// An item that some rule voted on, with the groups that did, and the chance of each label.
data Guess { item: Item, groups: Set<Text>, chances: List<F64>, worth: F64 = 1.0 }

pub fn fit(poll: Poll, max_rounds: Int) -> Outcome {
  voted = poll.items.filter(item => item.votes.any(vote => vote is not none))
  known = voted.filter(item => item.known is not none).map(item => guess(poll, item, [], []))
  checked = voted.count(item => item.known is none and groups_of(poll, item).size > 1)
  if known.size > min(10, checked / 100) {
    (outcome, telling_groups) = attempt(poll, voted, known, max_rounds)
    if telling_groups >= 2 { return outcome }
  }

  attempt(poll, voted, [], max_rounds).0
}

// Starts from the rules' records on `known`. It also returns how many groups stand out from chance.
fn attempt(poll: Poll, voted: [Item], known: [Guess], max_rounds: Int) -> (Outcome, Int) {
  rules = numbers(poll.rules.size)
  var strengths = rules.map(rule => weight(poll, record(poll, known, rule)))
  var head_starts = List.filled(poll.label_count, 0), rounds = 0
  loop {
    rounds += 1
    last = strengths + head_starts
    guesses = with_worths(voted.map(item => guess(poll, item, strengths, head_starts)))
    sizes = numbers(poll.label_count)
      .map(label => guesses.sum(guessed => guessed.chances[label] * guessed.worth))
    strengths = rules.map(rule => strength(poll, guesses, rule))
    head_starts = sizes.map(size => points(1.0 + size))

    next = strengths + head_starts
    is_settled = numbers(next.size).all(at => last[at] - 1 <= next[at] <= last[at] + 1)
    if is_settled or rounds == max_rounds {
      records = rules.map(rule => record(poll, guesses, rule))
      outcome = Outcome {
        weights: rules.map(rule => weight_among(poll, guesses, rule, sizes)),
        head_starts: head_starts.map(start => start - head_starts.sorted()[0]),
        accuracies: records.map(((right, wrong)) => right / (right + wrong)),
        rounds,
        is_settled,
      }

      telling = rules.filter(rule => stands_out(poll, guesses, rule, sizes))
      return (outcome, Set.of(telling.map(rule => poll.rules[rule].group)).size)
    }
  }
}

fn numbers(count: Int) -> List<Int> { List.filled_by(count, at => at) }

fn groups_of(poll: Poll, item: Item) -> Set<Text> {
  voters = numbers(poll.rules.size).filter(rule => item.votes[rule] is not none)
  Set.of(voters.map(rule => poll.rules[rule].group))
}

fn guess(poll: Poll, item: Item, strengths: [Int], head_starts: [Int]) -> Guess {
  labels = numbers(poll.label_count)
  voters = numbers(poll.rules.size).filter(rule => item.votes[rule] is not none)
  groups = groups_of(poll, item)
  if item.known is some(answer) {
    return Guess { item, groups, chances: labels.map(label => F64(Int(label == answer))) }
  }

  scores = labels.map(
    label => head_starts[label] + groups.keys().sum(group => {
      backers = voters.filter(rule => poll.rules[rule].group == group and item.votes[rule] == label)
      backers.map(rule => strengths[rule]).max() else 0
    })
  )

  best = scores.sorted()[scores.size - 1]
  odds = scores.map(score => (F64(score - best) / 1000.0).exp2())
  Guess { item, groups, chances: odds.map(part => part / odds.sum()) }
}

fn Guess.is_lone(self) -> Bool { @item.known is none and @groups.size == 1 }

// What each lone item among these is worth, so that together they don't outweigh the checked ones.
fn lone_worth_among(guesses: [Guess]) -> F64 {
  lone = guesses.count(guessed => guessed.is_lone())
  checked = guesses.count(guessed => guessed.item.known is none) - lone
  if lone == 0 { 1.0 } else { F64(min(lone, checked)) / F64(lone) }
}

// The same for a rule's votes for each label, leaving out those that three other groups outvote.
fn lone_worths(poll: Poll, guesses: [Guess], rule: Int) -> List<F64> {
  standing = guesses.filter(guessed => {
    guessed.groups.size < 4 or numbers(poll.rules.size).any(other => {
      poll.rules[other].group != poll.rules[rule].group
        and guessed.item.votes[other] == guessed.item.votes[rule]
    })
  })

  numbers(poll.label_count).map(label => {
    lone_worth_among(standing.filter(guessed => guessed.item.votes[rule] == label))
  })
}

fn with_worths(guesses: [Guess]) -> List<Guess> {
  guesses.map(guessed => {
    if not guessed.is_lone() { return guessed }
    Guess {
      ..guessed,
      worth: lone_worth_among(guesses.filter(other => other.groups.has_any(guessed.groups))),
    }
  })
}

// A rule's right and wrong votes on each label's items.
fn marks(poll: Poll, guesses: [Guess], rule: Int) -> List<(F64, F64)> {
  voted = guesses.filter(guessed => guessed.item.votes[rule] is not none)
  worths = lone_worths(poll, voted, rule)
  numbers(poll.label_count).map(label => {
    var hits = 0.0, misses = 0.0
    for guessed in voted {
      vote = guessed.item.votes[rule] else panic("the rule voted")
      amount = guessed.chances[label] * if guessed.is_lone() { worths[vote] } else { 1.0 }
      if vote == label { hits += amount } else { misses += amount }
    }

    (hits, misses)
  })
}

// All of its right and wrong votes, with its imaginary ones.
fn record(poll: Poll, guesses: [Guess], rule: Int) -> (F64, F64) {
  by_label = marks(poll, guesses, rule)
  halfway = (1.0 + 1.0 / F64(poll.label_count)) / 2.0
  right = by_label.sum(((hits, _)) => hits)
  wrong = by_label.sum(((_, misses)) => misses)
  (right + 4.0 * halfway, wrong + 4.0 * (1.0 - halfway))
}

// How often it votes for each label.
fn votes_of(poll: Poll, guesses: [Guess], rule: Int) -> List<F64> {
  worths = lone_worths(poll, guesses, rule)
  numbers(poll.label_count).map(label => {
    backed = guesses.filter(guessed => guessed.item.votes[rule] == label)
    backed.sum(guessed => if guessed.is_lone() { worths[label] } else { 1.0 })
  })
}

fn strength(poll: Poll, guesses: [Guess], rule: Int) -> Int {
  by_label = marks(poll, guesses, rule)
  votes = votes_of(poll, guesses, rule)
  total = by_label.sum(((hits, _)) => hits) + by_label.sum(((_, misses)) => misses)
  var rates = 0.0
  for label, (hits, misses) in by_label {
    false_alarms = votes[label] - hits
    rates += false_alarms * (1.0 + false_alarms) / (1.0 + total - (hits + misses))
  }

  (right, wrong) = record(poll, guesses, rule)
  mean_rate = (rates + record(poll, [], rule).1) / wrong
  least = points(0.9 * (right / (right + wrong)) / mean_rate)
  max(least, weight_among(poll, guesses, rule, others(poll, guesses, rule)))
}

// How often the other groups vote on each label's items.
fn others(poll: Poll, guesses: [Guess], rule: Int) -> List<F64> {
  own = guesses.filter(guessed => guessed.groups.has(poll.rules[rule].group))
  numbers(poll.label_count).map(label => {
    all = guesses.sum(
      guessed => guessed.chances[label] * guessed.worth.sqrt() * F64(guessed.groups.size)
    )
    all - own.sum(guessed => guessed.chances[label] * guessed.worth.sqrt())
  })
}

// The greatest weight at which, to the nearest point, the rule's votes are expected to be wrong at
// least as often as they were.
fn weight_among(poll: Poll, guesses: [Guess], rule: Int, sizes: [F64]) -> Int {
  votes = votes_of(poll, guesses, rule)
  imaginary = record(poll, [], rule)
  if votes.all(count => count == 0.0) { return weight(poll, imaginary) }
  usual = expected_wrong(votes, sizes, F64(poll.label_count + 1))
  wrong = record(poll, guesses, rule).1 * usual / (usual + imaginary.1)

  var found = 0
  for step in [1000, 30, 1] {
    while expected_wrong(votes, sizes, ((F64(found + step) - 0.5) / 1000.0).exp2()) >= wrong {
      found += step
    }
  }

  found
}

fn stands_out(poll: Poll, guesses: [Guess], rule: Int, sizes: [F64]) -> Bool {
  votes = votes_of(poll, guesses, rule)
  wrong = marks(poll, guesses, rule).sum(((_, misses)) => misses)
  variance = numbers(sizes.size).sum(label => {
    odds = odds_of(label, sizes)
    votes[label] * odds / ((1.0 + odds) * (1.0 + odds))
  })

  fewest = expected_wrong(votes, sizes, 2.0) - 2.5 * variance.sqrt()
  most = expected_wrong(votes, sizes, 1.0) + 2.5 * variance.sqrt()
  not (fewest <= wrong <= most)
}

// `votes` has a rule's votes for each label, and `sizes` has each label's items.
fn expected_wrong(votes: [F64], sizes: [F64], factor: F64) -> F64 {
  numbers(sizes.size).sum(label => votes[label] / (1.0 + odds_of(label, sizes) * factor))
}

fn odds_of(label: Label, sizes: [F64]) -> F64 {
  own = 1.0 + sizes[label]
  own / (sizes.sum() + F64(sizes.size) - own)
}

fn weight(poll: Poll, counts: (F64, F64)) -> Int {
  (right, wrong) = counts
  points(right * F64(poll.label_count - 1) / wrong)
}

fn points(odds: F64) -> Int {
  max((1000.0 * odds.log2()).round().to_int() else panic("the odds are positive and finite"), 0)
}
