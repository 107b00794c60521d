// Generated inputs for scorecards and calibrating: a model, with dozens of items that mostly have
// answers. Their margins are small, so that they often tie.

import random
import roughvote { Item, Label, Model, Quorum }
import ./small_inputs {
  Bars, HeadStarts, SmallWeight, Voter, item_of, label_count, model_of, with_copy,
}

// An item, with the rule that cast each of its votes.
pub data Question { voters: List<Voter>, answer: Label? }

pub data Exam {
  rules: List<Voter>,
  starts: HeadStarts?,
  bars: Bars?,
  quorum: Quorum,
  questions: List<Question>,
}

pub fn draw(seed: Int, quorum: Quorum) -> Exam {
  var rng = random.new(seed)
  rules = List.filled_by(1 + rng.below(6), _ => {
    Voter { group: rng.below(3), weight: u32(rng.below(6)), vote: none }
  })

  questions = List.filled_by(rng.below(60), _ => {
    truth = rng.below(label_count)
    voters = rules.map(rule => {
      vote = if rng.chance(0.5) { truth } else { rng.below(label_count) }
      if rng.chance(0.3) { rule } else { Voter { ..rule, vote } }
    })

    Question { voters, answer: if rng.chance(0.9) { truth } else { none } }
  })

  var starts: HeadStarts = [0; label_count]
  var bars: Bars = [:closed; label_count]
  for label in 0..label_count {
    starts[label] = SmallWeight(rng.below(4))
    if rng.chance(0.8) { bars[label] = :at_least(rng.below(7)) }
  }

  Exam {
    rules,
    starts: if rng.chance(0.7) { starts } else { none },
    bars: if rng.chance(0.5) { bars } else { none },
    quorum,
    questions,
  }
}

pub fn Exam.model(self) -> Model { model_of(@rules, @starts, @bars).with_quorum(@quorum) }

pub fn Exam.items(self) -> List<Item> {
  @questions.map(question => Item { ..item_of(question.voters), known: question.answer })
}

pub fn Exam.with_copied_rule(self, which: u8, place: u8) -> Exam {
  questions = @questions.map(question => {
    Question { ..question, voters: with_copy(question.voters, which, place) }
  })

  Exam { ..self, rules: with_copy(@rules, which, place), questions }
}
