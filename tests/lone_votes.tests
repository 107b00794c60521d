// A vote is lone if its item has no known answer, and no other group voted on it. Nothing checks
// such a vote, so no number of them may outweigh those that were checked.

import roughvote { Item, Rule, fit }

fn separate_rules(count: Size) -> List<Rule> {
  List.filled_by(count, at => Rule { name: "rule {at}", group: "group {at}" })
}

test "a rule that's contradicted whenever it's checked gets no weight by also voting alone" {
  checked =
    List.filled(50, Item { votes: [1, 0, 0, 0] }) + List.filled(50, Item { votes: [none, 1, 1, 1] })
  lone = List.filled(each(0, 3000), Item { votes: [1, none, none, none] })
  expect fit(2, separate_rules(4), checked + lone).model.rules[0].weight == 0
}

test "a rule that's confirmed whenever it's checked keeps its record by also voting alone" {
  items = List.filled_by(5000, index => {
    vote = some(index % 2)
    Item { votes: if index < 50 { [vote, vote, vote, vote] } else { [vote, none, none, none] } }
  })

  expect fit(2, separate_rules(4), items).accuracies[0] > 0.95
}
