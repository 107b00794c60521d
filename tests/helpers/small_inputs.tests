// Types for a test's parameters, from which it can make a small model, item or fit. There are few
// groups, weights and labels, so that they often tie.

import roughvote { Bar, Item, Label, Model, Rule, Weight, WeightedRule }

pub const label_count = 3

pub type Small = Int where 0 <= it <= 2
pub type SmallWeight = u32 where it <= 5
pub type SmallMargin = Int where 0 <= it <= 6
pub type SmallQuorum = Int where 2 <= it <= 4

// A rule, with its vote on one item.
pub data Voter { group: Small, weight: SmallWeight, vote: Small? }

pub type HeadStarts = [SmallWeight; label_count]

pub type SmallBar = at_least(SmallMargin) | closed
pub type Bars = [SmallBar; label_count]

fn as_bar(bar: SmallBar) -> Bar {
  if bar is :at_least(margin) { :at_least(margin) } else { :closed }
}

// Without head starts or bars, the model is made from its weights alone.
pub fn model_of(voters: [Voter], starts: HeadStarts? = none, bars: Bars? = none) -> Model {
  if bars is some(given) { return model_of(voters, starts).with_bars(given.map(as_bar)) }
  rules =
    voters.map(voter => WeightedRule { name: "rule", group: "{voter.group}", weight: voter.weight })

  given = starts else return Model.new(label_count, rules)
  Model.with_head_starts(label_count, rules, given.map(start => Weight(start)))
}

pub fn item_of(voters: [Voter]) -> Item {
  Item { votes: voters.map(voter => as_label(voter.vote)) }
}

pub fn as_label(small: Small?) -> Label? { small.map(number => Int(number)) }

// Inserts a copy of one of the items. The two numbers pick which one, and where it goes.
pub fn with_copy<T: Copy + Owned>(items: [T], which: u8, place: u8) -> List<T> {
  var longer = copy items
  longer.insert(Int(place) % (items.size + 1), items[Int(which) % items.size])
  longer
}

pub const item_count = 5

// A rule, with its votes on several items.
pub data Column { group: Small, weight: SmallWeight, votes: [Small?; item_count] }

// The known answers of those items.
pub type Answers = [Small?; item_count]

pub fn voters_on(columns: [Column], index: Int) -> List<Voter> {
  columns.map(column => Voter {
    group: column.group,
    weight: column.weight,
    vote: column.votes[index],
  })
}

pub fn items_of(columns: [Column], answers: Answers) -> List<Item> {
  List.filled_by(item_count, index => {
    Item { ..item_of(voters_on(columns, index)), known: as_label(answers[index]) }
  })
}

pub fn rules_of(columns: [Column]) -> List<Rule> {
  columns.map(column => Rule { name: "rule", group: "{column.group}" })
}
