// Generated inputs for a fit, in which the numbers of labels, rules, groups and items all vary.

import random
import roughvote
import roughvote { Fit, Item, Label, LabelCount, Rule }

pub data Poll { label_count: LabelCount, rules: List<Rule>, items: List<Item> }

// Rules range from silent to always voting, and from always wrong to always right. Known answers
// range from none to all.
pub fn draw(edit rng: random.Rng) -> Poll {
  label_count = 2 + rng.below(if rng.chance(0.2) { 20 } else { 4 })
  group_count = 1 + rng.below(8)
  rules = List.filled_by(1 + rng.below(if rng.chance(0.2) { 30 } else { 8 }), at => {
    Rule { name: "rule {at}", group: "group {rng.below(group_count)}" }
  })

  habits = rules.map(_ => (quarters(edit rng), quarters(edit rng)))
  known_share = quarters(edit rng).powi(2)
  items = List.filled_by(rng.below(40), _ => {
    truth = rng.below(label_count)
    var votes = List<Label?>()
    for (coverage, accuracy) in habits {
      error = if rng.chance(accuracy) { 0 } else { 1 + rng.below(label_count - 1) }
      votes.push(if rng.chance(coverage) { (truth + error) % label_count } else { none })
    }

    Item { votes, known: if rng.chance(known_share) { truth } else { none } }
  })

  Poll { label_count, rules, items }
}

fn quarters(edit rng: random.Rng) -> F64 { F64(rng.below(5)) / 4.0 }

pub fn Poll.fit(self) -> Fit { roughvote.fit(@label_count, @rules, @items) }

// The same poll, with the rules at these positions, in this order.
pub fn Poll.picking(self, picks: [Int]) -> Poll {
  Poll {
    label_count: @label_count,
    rules: picks.map(at => @rules[at]),
    items: @items.map(item => Item { votes: picks.map(at => item.votes[at]), known: item.known }),
  }
}
