// Saves a model as JSON and loads it again, as README.md's example does.

import json { Json }
import roughvote { Bar, Model, Quorum, Weight, WeightedRule }

data Saved is Json {
  rules: List<WeightedRule>,
  head_starts: List<Weight>,
  bars: List<Bar>,
  quorum: Quorum = 1,
}

pub fn save(model: Model) -> Text {
  json.encode(Saved {
    rules: model.rules,
    head_starts: model.head_starts(),
    bars: model.bars(),
    quorum: model.quorum,
  })
}

pub fn load(label_count: Int, text: Str) -> Model {
  saved = json.decode<Saved>(text)
  model = Model.with_head_starts(label_count, saved.rules, saved.head_starts)
  model.with_bars(saved.bars).with_quorum(saved.quorum)
}
