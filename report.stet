// What each rule did on a set of items.

part of roughvote

// Each number counts items.
pub data RuleReport {
  name: Text,
  // The rule voted.
  coverage: Size = 0,
  // It voted, and another rule, in any group, voted for a different label.
  conflicts: Size = 0,
  // The item got the label that the rule voted for, and wouldn't have without that vote. Votes in
  // its group with the same label and weight are withdrawn with it, so that a copy can't hide a
  // rule's part. No vote is decisive on an item with a known answer.
  decisive: Size = 0,
}

// Returns a report for each rule, in the rules' order.
pub fn Model.report(self, items: [Item], min_margin: Size) -> List<RuleReport> fails BadItem {
  claim succeeds == every item in items { item.fits(@rules.size, @label_count) }
  claim if fails refusal { refusal.is_right(items, @rules.size, @label_count) }
  claim if succeeds {
    result.size == @rules.size
      and every at, report in result { @is_right_report(report, at, items, min_margin) }
  }

  var reports = @rules.map(rule => RuleReport { name: rule.name })
  for index, item in items {
    invariant every at, report in reports {
      @is_right_report(report, at, items[..index], min_margin)
    }

    verdict = @label(item, min_margin) catch problem { fail BadItem { index, problem } }
    is_disputed = voted_labels(item.votes).size > 1
    prove every at, vote in item.votes { item.is_opposed(at) == (vote is not none and is_disputed) }
    for at, vote in item.votes {
      if vote is none { continue }
      reports[at].coverage += 1
      if is_disputed { reports[at].conflicts += 1 }
    }

    if verdict is :labeled(label, margin) {
      @count_decisive(edit reports, item, label, margin, min_margin)
    }
  }

  reports
}

// Counts each vote that this item needs for the label that it got.
fn Model.count_decisive(
  self,
  edit reports: [RuleReport],
  item: Item,
  label: Label,
  margin: Int,
  min_margin: Size,
) {
  proved require reports.size == @rules.size and item.fits(@rules.size, @label_count)
  proved require @is_right(:labeled(label, margin), item, min_margin)

  claim every at, report in reports {
    report.is_after_counting((old reports)[at], @is_decisive(item, at, min_margin))
  }

  supports = @supports(item.votes, label)
  win = Win {
    label,
    margin,
    support: supports.sum(),
    min_margin,
    bar: @bar(label),
    // With a quorum of 1, the support shows which vote is the last, which saves counting.
    needs_every_backer: @quorum > 1 and @count_backers(item.votes, label) == @quorum,
  }

  for at, loss in @losses(item.votes, label, supports) {
    invariant every i, report in reports {
      report.is_after_counting((old reports)[i], i < at and @is_decisive(item, i, min_margin))
    }

    proof decisive_by_loss(self, item, at, label, margin, min_margin)
    if not @wins_without(win, item.votes, at, loss) { reports[at].decisive += 1 }
  }
}

// A label that was given, with what it has and what it needs.
data Win {
  label: Label,
  margin: Int,
  // What the votes add to its head start.
  support: Int,
  min_margin: Size,
  bar: Bar,
  needs_every_backer: Bool,
}

// The label would still be given without the rule's vote, which would lower its score by `loss`.
fn Model.wins_without(self, win: Win, votes: [Label?], rule: Size, loss: Int) -> Bool {
  margin = win.margin - loss
  is_backed = loss != win.support  // A head start alone can't keep the label.
  is_far_enough_ahead = is_enough(margin, win.min_margin) and win.bar.allows(margin)
  has_quorum = not (win.needs_every_backer and @is_backer(rule, votes, win.label))
  is_backed and is_far_enough_ahead and has_quorum
}

// Returns how far a label's score would fall without each rule's vote. A group that loses its
// strongest vote falls back on its next strongest.
fn Model.losses(self, votes: [Label?], label: Label, supports: [Int]) -> List<Int> {
  proved require votes.size == @rules.size and supports.size == @rules.size
  proved require every number, added in supports { added == added_at(@rules, votes, label, number) }

  claim result.size == @rules.size
  claim every at, loss in result {
    loss
      == total_score(@rules, votes, label)
        - total_score(@rules, withdrawn(@rules, votes, at), label)
  }

  var fallbacks = List.filled(@rules.size, 0)
  for at, rule in @rules {
    invariant every i, number in @group_numbers {
      if votes[i] == label and @rules[i].weight == supports[number] {
        fallbacks[number]
          == strongest(@rules, withdrawn(@rules, votes, i), @rules[i].group, label, at)
      }
    }

    group = @group_numbers[at]
    if votes[at] == label and rule.weight < supports[group] {
      fallbacks[group] = max(fallbacks[group], Int(rule.weight))
    }
  }

  prove every at, number in @group_numbers {
    total_score(@rules, votes, label) - total_score(@rules, withdrawn(@rules, votes, at), label)
      == if votes[at] == label and @rules[at].weight == supports[number] {
        supports[number] - fallbacks[number]
      } else {
        0
      }
  } by {
    withdrawing_moves_one_group(@rules, votes, at, number, label)
  }

  List.filled_by(@rules.size, at => {
    group = @group_numbers[at]
    is_strongest = votes[at] == label and @rules[at].weight == supports[group]
    if is_strongest { supports[group] - fallbacks[group] } else { 0 }
  })
}
