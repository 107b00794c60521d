// What each rule did on a set of items.

part of roughvote

// Each number counts items.
pub data RuleReport {
  name: Text,
  // The rule voted.
  coverage: Size = 0,
  // It voted, and another rule, in any group, voted for a different label.
  conflicts: Size = 0,
  // The item got the label that the rule voted for, and wouldn't have without that vote. Votes in
  // its group with the same label and weight are withdrawn with it, so that a copy can't hide a
  // rule's part. No vote is decisive on an item with a known answer.
  decisive: Size = 0,
}

// Returns a report for each rule, in the rules' order.
pub fn Model.report(self, items: [Item], min_margin: Size) -> List<RuleReport> fails BadItem {
  claim succeeds == every item in items { item.fits(@rules.size, @label_count) }
  claim if fails refusal { refusal.is_right(items, @rules.size, @label_count) }

  var reports = @rules.map(rule => RuleReport { name: rule.name })
  for index, item in items {
    verdict = @label(item, min_margin) catch problem { fail BadItem { index, problem } }
    is_disputed = voted_labels(item.votes).size > 1
    for at, vote in item.votes {
      if vote is none { continue }
      reports[at].coverage += 1
      if is_disputed { reports[at].conflicts += 1 }
    }

    if verdict is :labeled(label, margin) {
      for at, loss in @losses(item.votes, label) {
        if not is_enough(margin - loss, min_margin) { reports[at].decisive += 1 }
      }
    }
  }

  reports
}

// Returns how far a label's score would fall without each rule's vote. A group that loses its
// strongest vote falls back on its next strongest.
fn Model.losses(self, votes: [Label?], label: Label) -> List<Int> {
  proved require votes.size == @rules.size

  supports = @supports(votes, label)
  var fallbacks = List.filled(@rules.size, 0)
  for at, rule in @rules {
    group = @group_numbers[at]
    if votes[at] == label and rule.weight < supports[group] {
      fallbacks[group] = max(fallbacks[group], Int(rule.weight))
    }
  }

  List.filled_by(@rules.size, at => {
    group = @group_numbers[at]
    is_strongest = votes[at] == label and @rules[at].weight == supports[group]
    if is_strongest { supports[group] - fallbacks[group] } else { 0 }
  })
}
