// How often a model is right on items whose answers are known.

part of roughvote

pub data Scorecard {
  // The items without a known answer. No other count includes them.
  skipped: Size,
  labels: List<LabelCounts>,
  // The commonest comes first. Ties go to the lower answer, and then to the lower label.
  mix_ups: List<MixUp>,
  rules: List<RuleCounts>,
}

pub data LabelCounts {
  // The items with this answer. Each is in just one of the next four counts.
  items: Size = 0,
  right: Size = 0,
  wrong: Size = 0,
  too_close: Size = 0,
  no_votes: Size = 0,
  // The items that got this label, rightly or not.
  given: Size = 0,
}

// Returns the share of the items given this label that were right, or none if it was never given.
pub fn LabelCounts.precision(self) -> F64? { share(@right, @given) }

// Returns the share of the items with this answer that were given it, or none if there were none.
pub fn LabelCounts.recall(self) -> F64? { share(@right, @items) }

fn share(count: Size, total: Size) -> F64? {
  if total == 0 { none } else { F64(count) / F64(total) }
}

// `count` items with this answer were wrongly given this label.
pub data MixUp { answer: Label, label: Label, count: Size }

// A rule's votes, whatever its weight and whatever the verdicts were.
pub data RuleCounts { name: Text, right: Size = 0, wrong: Size = 0 }

// Judges each item that has a known answer by its votes alone, and counts the results.
pub fn Model.scorecard(self, items: [Item], min_margin: Size) -> Scorecard fails BadItem {
  claim succeeds == every item in items { item.fits(@rules.size, @label_count) }
  claim if fails refusal { refusal.is_right(items, @rules.size, @label_count) }
  claim if succeeds { @is_right_scorecard(result, items, min_margin) }

  // However the items are judged, none is lost or counted twice.
  claim if succeeds {
    result.skipped + result.labels.sum(counts => counts.items) == items.size
      and every counts in result.labels { counts.add_up() }
  }

  var skipped = 0
  var labels = List.filled(@label_count, LabelCounts {})
  var mix_ups = Map<(Label, Label), Size>()
  var rules = @rules.map(rule => RuleCounts { name: rule.name })
  for index, item in items {
    invariant skipped == items[..index].count(done => done.known is none)
    invariant skipped + labels.sum(counts => counts.items) == index
    invariant every counts in labels { counts.add_up() }
    invariant every label, counts in labels {
      @are_label_counts(counts, label, items[..index], min_margin)
    }

    invariant every at, counts in rules { @are_rule_counts(counts, at, items[..index]) }
    invariant every pair, count in mix_ups { pair.0 != pair.1 and count > 0 }
    invariant every pair: (Label, Label) {
      pair.0 == pair.1
        or (mix_ups.get(pair) else 0) == @pair_count(items[..index], pair.0, pair.1, min_margin)
    }

    item.check(@rules.size, @label_count) catch problem { fail BadItem { index, problem } }
    answer = item.known else {
      skipped += 1
      continue
    }

    verdict = @verdict(item.votes, min_margin)
    prove (verdict is :no_votes) == item.is_silent()
    prove every label: Label {
      @is_given(item, label, min_margin) == (verdict.label() == label)
    }

    prove @is_wrong(item, answer, min_margin) == (verdict is :labeled(label, _) and label != answer)
    prove @is_too_close(item, answer, min_margin) == (verdict is :too_close(_))
    count_verdict(edit labels, verdict, answer)
    count_votes(edit rules, item.votes, answer)
    if verdict is :labeled(label, _) and label != answer {
      mix_ups.get_or_insert((answer, label), 0) += 1
    }
  }

  Scorecard { skipped, labels, mix_ups: commonest_first(mix_ups), rules }
}

fn count_verdict(edit labels: [LabelCounts], verdict: Verdict, answer: Label) {
  labels[answer].items += 1
  match verdict {
    :labeled(label, _) => {
      labels[label].given += 1
      if label == answer { labels[answer].right += 1 } else { labels[answer].wrong += 1 }
    }
    :too_close(_) => labels[answer].too_close += 1
    :no_votes => labels[answer].no_votes += 1
    :known(_) => panic("the verdict is by the votes alone")
  }
}

fn count_votes(edit rules: [RuleCounts], votes: [Label?], answer: Label) {
  for at, vote in votes {
    if vote is none { continue }
    if vote == answer { rules[at].right += 1 } else { rules[at].wrong += 1 }
  }
}

fn commonest_first(counts: Map<(Label, Label), Size>) -> List<MixUp> {
  claim are_in_order(result)
  claim every mix_up: MixUp {
    result.has(mix_up) == (counts.get((mix_up.answer, mix_up.label)) == mix_up.count)
  }

  var mix_ups = counts.map(((answer, label), count) => MixUp { answer, label, count })
  mix_ups.sort_by(mix_up => (-mix_up.count, mix_up.answer, mix_up.label))
  mix_ups
}
