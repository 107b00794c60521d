// Learns a model from votes. The arithmetic is in estimate.stet.

part of roughvote

// Rules with the same group share a source, and so aren't independent evidence.
pub data Rule { name: Text, group: Text }

pub type RoundLimit = Int where it >= 1

pub data Fit {
  model: Model,
  // The estimated share of each rule's votes that are right, in the rules' order.
  accuracies: List<F64>,
  // If the fit started again, this only counts the rounds since then.
  rounds: RoundLimit,
  // This is false if the estimates were still moving when the rounds ran out.
  is_settled: Bool,
}

// Estimates how reliable each rule is and how common each label is, and freezes those as
// whole-number weights and head starts. Each 1000 of either doubles a label's odds. A rule whose
// vote makes its label no likelier gets 0, and so does the rarest label.
pub fn fit(
  label_count: LabelCount,
  rules: [Rule],
  items: [Item],
  max_rounds: RoundLimit = 500,
) -> Fit fails BadItem {
  claim succeeds == every item in items { item.fits(rules.size, label_count) }
  claim if fails refusal { refusal.is_right(items, rules.size, label_count) }
  claim if succeeds {
    result.model.label_count == label_count
      and result.model.rules.size == rules.size
      and every at, rule in result.model.rules {
        rule.name == rules[at].name and rule.group == rules[at].group
      }
  }

  claim if succeeds { result.model.has_no_bars() and result.model.quorum == 1 }

  // Every bit of the result is as estimate/definitions.stet has it.
  spec attempt = estimate.Poll.of(label_count, rules, items).kept_attempt(max_rounds)
  claim if succeeds {
    attempt.stops_at(result.rounds, result.is_settled, max_rounds)
  }

  claim if succeeds {
    result.accuracies.size == rules.size and every at, rule in result.model.rules {
      record = attempt.record_after(result.rounds, at)
      rule.weight == attempt.weights_after(result.rounds)[at]
        and identical(result.accuracies[at], record.accuracy_spec(label_count))
    }
  }

  claim if succeeds {
    every label in 0..label_count {
      result.model.start_of(label) == attempt.head_starts_after(result.rounds)[label]
    }
  }

  claim if succeeds {
    any label in 0..label_count { result.model.start_of(label) == 0 }
  }

  for index, item in items {
    item.check(rules.size, label_count) catch problem { fail BadItem { index, problem } }
  }

  group_numbers = number_groups(rules.map(rule => rule.group))
  found = estimate.run(label_count, proof_only(rules), group_numbers, items, max_rounds)
  weighted = List.filled_by(rules.size, at => {
    WeightedRule { name: rules[at].name, group: rules[at].group, weight: found.weights[at] }
  })

  model = Model.with_head_starts(label_count, weighted, found.head_starts) catch _ {
    panic("there's a head start for each label")
  }

  Fit {
    model,
    accuracies: found.records.map(record => record.accuracy(label_count)),
    rounds: found.rounds,
    is_settled: found.is_settled,
  }
}
