// Fits, labels, reports, calibrates and scores on far more data than the other tests use.

import random
import roughvote { Item, Label, Model, Rule }

data Shape { items: Size, rules: Size, labels: Int, coverage: F64 }

// The rules' real accuracies run from 55% to 90%.
fn real_accuracy(rule: Int) -> F64 { 0.55 + 0.05 * F64(rule % 8) }

fn vote(rule: Int, truth: Label, shape: Shape, edit rng: random.Rng) -> Label? {
  if not rng.chance(shape.coverage) { return none }
  if rng.chance(real_accuracy(rule)) { return truth }
  (truth + 1 + rng.below(shape.labels - 1)) % shape.labels
}

fn is_calibrated(model: Model, items: [Item]) -> Bool {
  answered = List.filled_by(items.size, at => Item { ..items[at], known: at % model.label_count })
  start = Clock.monotonic()
  calibrated = model.calibrate(answered, List.filled(model.label_count, 99), 100)
  calibrated_at = Clock.monotonic()
  card = calibrated.scorecard(answered, 0)
  Console.print("  calibrate {calibrated_at - start}, score {Clock.monotonic() - calibrated_at}")

  card.labels.sum(counts => counts.items) == items.size
    and card.labels.all(counts => counts.given >= 100 and 100 * counts.right >= 99 * counts.given)
}

// This data has no copies of rules, so a plain count of votes says which items have a quorum.
fn is_quorum_kept(open: Model, items: [Item]) -> Bool {
  model = open.with_quorum(6)
  start = Clock.monotonic()
  given = items.count(item => model.label(item, 0) is :labeled(_, _))
  labeled_at = Clock.monotonic()
  reports = model.report(items, 0)
  Console.print("  with a quorum of {model.quorum}, {given} are labeled")
  Console.print("  label {labeled_at - start}, report {Clock.monotonic() - labeled_at}")

  backers = items.filter_map(item => {
    open.label(item, 0).label().map(label => item.votes.count(cast => cast == label))
  })

  bare_quorums = backers.count(count => count == model.quorum)
  given == backers.count(count => count >= model.quorum)
    and reports.sum(report => report.decisive) >= model.quorum * bare_quorums
    and is_calibrated(model, items)
}

fn is_handled(shape: Shape) -> Bool {
  var rng = random.new(1)
  rules = List.filled_by(shape.rules, at => Rule { name: "rule {at}", group: "group {at / 2}" })
  items = List.filled_by(shape.items, index => {
    Item {
      votes: List.filled_by(shape.rules, rule => vote(rule, index % shape.labels, shape, edit rng)),
    }
  })

  start = Clock.monotonic()
  fitted = roughvote.fit(shape.labels, rules, items)
  fitted_at = Clock.monotonic()
  var right = 0
  for index, item in items {
    if fitted.model.label(item, 0).label() == index % shape.labels { right += 1 }
  }

  labeled_at = Clock.monotonic()
  reports = fitted.model.report(items, 1000)
  Console.print("{shape}: {right} right after {fitted.rounds} rounds")
  Console.print(
    "  fit {fitted_at - start}, label {labeled_at - fitted_at}, report {Clock.monotonic() - labeled_at}"
  )

  var worst_error = 0.0
  for rule, accuracy in fitted.accuracies {
    worst_error = max(worst_error, (accuracy - real_accuracy(rule)).abs())
  }

  votes = items.sum(item => item.votes.count(cast => cast is not none))
  fitted.is_settled
    and worst_error < 0.06
    and right > shape.items * 9 / 10
    and reports.sum(report => report.coverage) == votes
    and is_calibrated(fitted.model, items)
    and is_quorum_kept(fitted.model, items)
}

fn main() -> u8 {
  shapes = [
    Shape { items: 200_000, rules: 40, labels: 2, coverage: 0.25 },
    Shape { items: 20_000, rules: 1000, labels: 50, coverage: 0.05 },
  ]

  if shapes.all(shape => is_handled(shape)) { 0 } else { 1 }
}
