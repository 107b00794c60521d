# roughvote

This Stet package labels your data from many rough rules of thumb, such as "a message that says prize is spam". You supply each rule's vote for a label, or its abstention, on each item. From how the rules agree, and from any answers that you know, it estimates how far to trust each rule and how common each label is. It then labels new items, and declines to answer the close cases.

To get started, you only need [the example](#run-the-main-job), [what's proved](#whats-proved-and-whats-only-tested) and [the advice for most users](#advice-for-most-users). Later, you can look up [what to do if a result looks wrong](#if-a-result-looks-wrong), [the calls and their numbers](#reference), and [how long they take](#speed). [METHOD.md](METHOD.md) explains how a fit works.

## Run the main job

The main job has five steps:

1. **Fit** a model to your items. Each rule gets a *weight*, and each label gets a *head start* for how common it is. You can also set a *quorum*, which is how many rules have to vote for a label.
2. **Calibrate** it on items whose answers you know. Each label gets a *bar*, which is the margin that it has to win by for the precision that you want.
3. **Score** it on other answered items, to see how often it's right.
4. **Save** it, and **load** it again.
5. **Label** new items.

To try it, start a project, with the path of this folder in place of `PATH/TO/roughvote`:

```sh
stet new sorter tool empty
cd sorter
stet add PATH/TO/roughvote me/roughvote
```

Put this in src/main.stet:

```stet
import io
import json { Json }
import random
import me/roughvote { Bar, Item, Label, Model, Quorum, Rule, Weight, WeightedRule }

const ham = 0
const spam = 1
const label_names = ["ham", "spam"]

// The first two rules use one list of words, so they share a group.
const rules: List<Rule> = [
  Rule { name: "subject", group: "word list" },
  Rule { name: "body", group: "word list" },
  Rule { name: "links", group: "links" },
  Rule { name: "sender", group: "sender" },
]

fn main() {
  // 1. Fit. With a quorum of 2, one stray rule can't label an item.
  fitted = roughvote.fit(label_names.size, rules, made_up_items(seed: 1, has_answers: false))
  if not fitted.is_settled { Console.print("The fit ran out of rounds.") }
  uncalibrated = fitted.model.with_quorum(2)

  // 2. Calibrate, for a precision of 90% on ham and 95% on spam, each on at least 100 items.
  model = uncalibrated.calibrate(made_up_items(seed: 2, has_answers: true), [90, 95], 100)

  // 3. Score. The bars take the place of a required margin, so that's 0 here and below.
  card = model.scorecard(made_up_items(seed: 3, has_answers: true), 0)
  for label, counts in card.labels {
    (precision, recall) = (show(counts.precision()), show(counts.recall()))
    Console.print("{label_names[label]}: precision {precision}, recall {recall}")
  }

  // 4. Save and load.
  save(model)
  loaded = load()

  // 5. Label. An item has one vote for each rule, in the rules' order. `none` is an abstention.
  for item in [
    Item { votes: [spam, spam, spam, none] },
    Item { votes: [ham, none, none, ham] },
    Item { votes: [none, none, none, spam] },
    Item { votes: [none, none, none, none] },
    Item { votes: [spam, spam, spam, none], known: ham },
  ] {
    match loaded.label(item, 0) {
      :labeled(label, margin) => Console.print("{label_names[label]}, by {margin}")
      :too_close(margin) => Console.print("too close, at {margin}")
      :no_votes => Console.print("every rule abstained")
      :known(label) => Console.print("{label_names[label]}, as given")
    }
  }
}

// These stand in for your own data. Each rule votes on 70% of them, and is right 85% of the time.
fn made_up_items(seed: Int, has_answers: Bool) -> List<Item> {
  var rng = random.new(seed)
  List.filled_by(2000, _ => {
    (right, wrong) = if rng.chance(0.3) { (spam, ham) } else { (ham, spam) }
    votes: List<Label?> = rules.map(_ => {
      if rng.chance(0.3) { none } else if rng.chance(0.85) { right } else { wrong }
    })

    Item { votes, known: if has_answers { right } else { none } }
  })
}

fn show(share: F64?) -> Text { share.map(value => value.to_fixed(2)) else "unknown" }

data Saved is Json {
  rules: List<WeightedRule>,
  head_starts: List<Weight>,
  bars: List<Bar>,
  quorum: Quorum = 1,  // A file that was saved without one still loads.
}

fn save(model: Model) {
  saved = Saved {
    rules: model.rules,
    head_starts: model.head_starts(),
    bars: model.bars(),
    quorum: model.quorum,
  }

  io.save("model.json", json.encode(saved))
}

fn load() -> Model {
  saved = json.decode<Saved>(io.read("model.json"))
  model = Model.with_head_starts(label_names.size, saved.rules, saved.head_starts)
  model.with_bars(saved.bars).with_quorum(saved.quorum)
}
```

A program can only use the files that its package.stet allows. The first of these commands adds the line `may edit model.json` there, and the second runs the program:

```sh
stet needs --fix
stet run
```

It saves model.json, and prints this:

```text
ham: precision 0.97, recall 0.81
spam: precision 0.95, recall 0.56
spam, by 3638
ham, by 5649
too close, at 1431
every rule abstained
ham, as given
```

The whole numbers are margins, and each 1000 roughly doubles the odds against the next best label. The third item is too close because only one rule voted on it. To see rules that read text messages, and a report on each rule, read demo/main.stet.

## What's proved, and what's only tested

These are proved for any numbers of labels, rules and items, on any call that returns:

- An item with a known answer always gets that answer.
- The rules give no label if they all abstain, or if the margin is below the one that you asked for. They never give a label that none of them voted for.
- Adding an exact copy of a rule to its group changes no weight, label, margin or count, and neither does reordering the rules.
- Every margin, bar and count is exactly as this page describes it.
- Scored on the items that calibrated it, with the same quorum and a required margin of 0, each label reaches the precision that you asked for, or is never given.
- Items that don't fit the rules or the labels are refused, and no other items are.

**That the estimates are good is only tested, and only on invented data.** A fit is proved to follow its method, but the method can settle on badly wrong weights. It's also only tested that a saved model loads again, how a bar does on new items, and that no call panics. [The last section](#proofs-and-tests-in-full) has both lists in full.

## Advice for most users

1. **Put rules that share a source in one group,** and give any other rule a group of its own. A fit takes agreement between groups as a sign of being right.
2. **Aim for three or more independent rules that often vote on the same items.** If each is well better than chance on every label, they get about their true weights, even with a rare label, an unused label or a few corrections.
3. **Leave a catch-all, such as "always ham", out of the fit.** A [broad rule](#broad-rules) that knows nothing can ruin a model without warning.
4. **Choose the items to answer at random.** Answers count toward how common each label is, and more than ten that only correct mistakes can mislead a fit.
5. **Keep one set of answers to calibrate on and another to score on, and keep both out of the fit.** A model does better on answers that it has seen, so its bars would be too low and its scorecard too good.
6. **Set the quorum before you calibrate, and calibrate again after each fit.** Bars only suit the weights, head starts and quorum that they were found with. Raising or lowering the quorum afterward can lower the precision.
7. **Save the head starts, bars and quorum along with the rules.** The weights alone would give a rare label far too often.

## If a result looks wrong

A fit can be wrong in any of these ways and still say that it has settled, so judge it by a scorecard. Two rules *meet* when they vote on the same item. A vote is *checked* if another group voted on its item, and *lone* if none did and the answer isn't known.

### Good rules get little or no weight

- **A broad rule may have wiped them out.** See [Broad rules](#broad-rules).
- **All the rules may vote for one label.** A weight is measured against the other items that have votes. So the weaker rules can get 0 though they're usually right, and a rule that's the only one gets next to nothing. Known answers don't mend that. A rule for another label does, but only if it really tells the labels apart, so read about broad rules first.
- **You may have given more than ten corrections.** The votes can't tell good rules beside one that's usually wrong from bad rules beside a good one, so the number of answers decides. More than ten corrections can overrule a good majority if they favor a rule that's usually wrong. If you give that many, give more answers that you chose at random.

### A poor rule gets too much weight

- **It may share its mistakes with another group.** Such rules look better than they are, and so do rules that all vote for the same one label. If they share a source, put them in one group.
- **You may have too few answers against it.** Among thousands of items, ten answers or fewer don't overrule a majority that's usually wrong, though a dozen can. Even then an answer counts as just one item, so many agreeing guesses can outweigh it. Two groups that agree on 1000 items get over 90%, even if 12 known answers all contradict one of them. Answer more items.
- **It may seldom meet other rules.** Answer some of its items, or add a rule that meets it, in any of these cases:
  - A rule that nothing checks keeps its usual weight, which is 1585 with two labels, so it can beat a weak rule that was checked. Lone votes are only held to the checked ones in the same rule's record.
  - A rule that's the only one for its label can earn weight from its lone votes, though one or two groups contradict it wherever they meet it. That's just how a good keyword looks.
  - With many labels, a rule with a short record can keep some weight though it's never been right.

### A rare label is missed, or given too often

- **The votes can't always settle how common a label is.** If every rule votes for the same label, a fit takes nearly every item to have it. If there are just a few one-label rules, or they're narrow and seldom meet, a head start can be off by thousands either way. Answers that you chose at random help, but it takes hundreds. With five spam rules and 5000 items, the head start was off by about 10,000 with no answers, 8000 with 30, 1000 with 300 and 200 with 1500.
- **A label whose rules mostly vote alone looks rarer than it is,** since lone items are scaled down in the head starts. Answered items count in full, and so do those on which groups meet.
- **A rule has one weight for all its votes.** If its accuracy differs between the labels and one is rare, that weight can be several hundred from what known answers would give. If it's much surer of a rare label than of the others, as in "spam if it says prize, and otherwise ham", the rare label can be missed. Make it two rules in one group, one for each label. But don't split a rule that's equally sure of its labels, since that can make a fit worse.

### The accuracies are off, or a plain majority does as well

Accuracies are rough when rules each vote for one label, and there are few of them or they seldom meet. There the model usually does about as well as a plain majority, and sometimes much worse. A broad rule that knows nothing can still look good. Two rules for different labels, with nothing else to check them, get about 70% however good they are. Known answers help in each case.

### A label is never given, or its precision falls short

- **Calibrating closes a label that can't reach the wanted precision** on enough items, so look at `model.bars()` afterward.
- **Precision on new items can fall short, most of all when a bar rests on few.** The lowest margin that passes may have passed by luck. On invented data, a bar for 90% was right on 225 of its own 250 items (90%), and on 195 of 247 new ones (79%, up from 69% without it). So use a large `min_items`, ask for a little more than you need, and score on other items.
- **A `min_margin` on top of the bars can lower the precision,** even on the items that set them, since it may withhold right labels and keep wrong ones.

### Broad rules

**A broad rule helps only if it really tells the labels apart.** One that votes on many items and knows nothing can ruin a model, and the fit still says that it has settled:

- It can wipe out good keywords. Beside a rule that always votes ham, four good spam keywords got weight 0, and no spam was found.
- It can harm rules that vote for both labels too. Two such broad rules took three good narrow ones from about 3200 to about 0, and a coin flip then overruled them.
- It makes lone votes look checked. A coin flip lifted a rule that the good rules always contradicted from 0 to over 3000.

**Leave a catch-all, such as "always ham", out of the fit.** Apply that default afterward, to the items without votes:

```stet
verdict = model.label(item, min_margin)
label = if verdict is :no_votes { some(ham) } else { verdict.label() }
```

**To judge a doubtful rule, fit once with it and once without,** and get each model's scorecard on the same answered items, which you kept out of both fits. Compare each label's precision and recall, and keep the rule only if they're better with it. Its own `right` and `wrong` won't tell you, since "always ham" is usually right if ham is common. If you apply a default, count the `no_votes` items as getting it. The four keywords above, with ham as the default, got 93% of the items right. With the catch-all they got 70%, and spam's recall fell to 0.

## Reference

### Calls

Labels are numbered from 0, and there are at least two. A call fails, and says where, if an item has the wrong number of votes or a label that's out of range.

| Call | What it gives |
|-|-|
| `fit(label_count, rules, items, max_rounds = 500)` | The `model`, each rule's estimated accuracy in `accuracies`, the `rounds` it took, and `is_settled`, which is false if they ran out first. A fit that [starts again](METHOD.md#where-a-fit-starts) gets `max_rounds` afresh, and reports only those rounds. |
| `model.label(item, min_margin)` | A verdict, which is `:labeled(label, margin)`, `:too_close(margin)`, `:no_votes` or `:known(label)`. `verdict.label()` is just the label, or none. |
| `model.report(items, min_margin)` | Each rule's `coverage`, `conflicts` and `decisive` votes. |
| `model.scorecard(items, min_margin)` | How often the votes alone get the known answers, by label and by rule. |
| `model.calibrate(items, wanted, min_items)` | The same model with new bars, for a wanted precision for each label. It fails unless there's one for each label, from 0 to 100. |
| `model.head_starts()` | Each label's head start. |
| `model.bars()` | Each label's bar, which is `:at_least(margin)` or `:closed`. They're all `:at_least(0)` until you calibrate or give your own. |
| `model.with_bars(bars)` | The same model with bars that you chose or saved. It fails unless there's one for each label. |
| `model.quorum` | How many different rules have to vote for a label. It's 1 until you give another. |
| `model.with_quorum(quorum)` | The same model, with its bars, and this quorum in place of its own. It's 1 or more, and may be more than the number of rules. |
| `Model.with_head_starts(label_count, rules, head_starts)` | A model from numbers that you chose, or saved from `model.rules` and `model.head_starts()`. It fails unless there's one head start for each label. |
| `Model.new(label_count, rules)` | A model from weights alone, whose head starts are all 0. |

### What the numbers mean

- **Head start.** It's what a label scores before any vote. In a fitted model, each 1000 between two head starts means that one label is about twice as common as the other, among items that have votes. The smallest is 0.
- **Weight.** It's 1000 × log₂ of how far the rule's vote multiplies its label's odds. With two labels, a rule that's right on 80% of each gets 2000. A rule for a rare label can earn weight though it's wrong more often than right. One whose vote makes its label no likelier gets 0.
- **Accuracy.** It's the share of the rule's votes that are right.
- **Score.** It's a label's head start plus what the groups add. Each group adds the weight of its strongest rule that voted for the label.
- **Margin.** It's the best score minus the next best, over all labels, voted for or not. Each 1000 roughly doubles the odds against the next best label. An item is labeled if its margin reaches both `min_margin` and the leading label's bar, and that label has its quorum, but never on a tie. If no rule whose weight is above 0 voted for the leading label, the item is too close, with margin 0.
- **Bar.** It's the margin that one label needs. An item that misses it, or whose leading label is closed, is too close, with its real margin. No other label takes its place. A known answer is kept even if its label is closed.
- **Quorum.** It's how many different rules have to vote for the leading label. An item that's short of it is too close, with the margin that it would have anyway, and no other label takes its place. A rule whose weight is 0 doesn't count, but one does though a stronger rule in its group cast the same vote. **Rules with the same group and weight count once,** whatever their names, so that a copy of a rule can't make up a quorum. A fit can give different rules the same weight, as it does those that nothing checks. To have each count, make their weights differ, even by 1.
- **Precision** is a label's `right` out of `given`, and **recall** is its `right` out of `items`. Each is from 0 to 1, or none if it's out of nothing.
- **Coverage** counts the items that a rule voted on, and **conflicts** those of them on which any other rule voted for a different label.
- **Decisive** counts the items that would lose their label without the rule's vote, even if only because no other vote with weight backs it, or it would be short of the quorum. Votes in its group with the same label and weight are withdrawn with it. Items with known answers don't count.

### Calibrating and scoring

For each label, `calibrate` takes the answered items whose votes would get it with no bars and a `min_margin` of 0, which leaves out any that are short of the quorum. Its bar is the smallest of their margins that at least `min_items` of them reach, with at least the wanted percentage of those right. If there's no such margin, the label is closed. Wanting 0 always gives a bar of 0.

A scorecard judges each answered item by its votes alone, and has these fields:

| Field | What it counts |
|-|-|
| `skipped` | The items without a known answer, which are in no other count. |
| `labels` | For each label, the `items` with that answer, and how many of those were `right`, `wrong`, `too_close` or had `no_votes`. `given` counts all that got the label, rightly or not. |
| `mix_ups` | Each `answer` and wrong `label` that occurred together, with its `count`. The commonest comes first, then the lower answer, then the lower label. |
| `rules` | For each rule, its `name` and its `right` and `wrong` votes, whatever its weight. |

### Speed

Fitting 200,000 items with 40 rules takes from 0.2 s to about 7 s, depending mostly on the rounds. It's usually under a second if the labels are about equally common. With keywords or narrow rules and 1% spam, it can take hundreds of rounds, or run out of them. A fit that starts again can take twice as long.

Scoring or calibrating on those 200,000 items takes about 0.2 s, which is less than a report on them without their answers. A quorum above 1 adds about 0.1 s to labeling, reporting, scoring or calibrating on them.

A round's time grows with the votes cast times the labels, and its time and memory with the rules times the labels, whether or not any rule votes for them. Labeling an item takes time in proportion to the rules times the different labels voted for. Scoring and calibrating also keep a little for every label, voted for or not.

## Proofs and tests in full

### What's proved

These hold for any numbers of labels, rules and items, on any call that returns.

**Labels,** for any weights, head starts, bars and quorum:
- An item with a known answer gets that answer.
- Any other item gets the label with the best score, except that it gets none if:
  - every rule abstains, or there's a tie
  - no rule whose weight is above 0 voted for that label
  - that label is closed, or short of the quorum
  - the margin is below the required one, or below that label's bar
- The margin that's reported is exactly as described above.
- An item never gets a label that no rule voted for, however large that label's head start is.
- The rules never give a label that fewer of them voted for than the quorum.
- Bars and quorums only withhold. They can turn a label from the rules into "too close", with the same margin, and they change no other verdict. A quorum of 1 withholds nothing.
- A model has the head starts, bars and quorum that it was given, and bars of 0 and a quorum of 1 if it was given none. Giving it bars keeps its quorum, and giving it a quorum keeps its bars. One that's made from weights alone has head starts of 0 too, and then only the weights decide its verdicts and reports.

**Reports:**
- Coverage, conflicts and decisive votes are exactly the counts described above.

**Scorecards and calibrating:**
- Every count in a scorecard is exactly as described above, and the mix-ups are just those that occurred, each once and in order. Each item is counted once, as skipped, right, wrong, too close or without votes.
- Calibrating gives exactly the bars described above, whatever the old ones were, and changes no rule, head start or quorum.
- Scored on the items that calibrated it, with the same quorum and a `min_margin` of 0, a label is either never given, or its `right` is at least the wanted percentage of its `given`. If it's given at all, and you wanted more than 0, it's given to at least `min_items`.

**Fits:**
- The weights, the head starts, the accuracies and the round at which a fit stops are those that estimate/definitions.stet defines, to the last bit. That shows that the code follows the method, and not that the method is good. "Broad rules" above has inputs on which it settles on badly wrong weights.
- In every round, the votes on an item with a known answer are judged against that answer, and never against a guess. So a rule that only votes on such items gets its accuracy from those answers alone. Its weight can still depend on guesses about how common each label is.
- An item on which every rule abstains changes nothing in a fit, even if its answer is known.
- A fitted model has the rules and groups that it was given, its bars are 0, its quorum is 1, and its smallest head start is 0.

**Copies and order:**
- If you add an exact copy of a rule to its group and fit again, the copy gets its original's weight, accuracy and counts. No other weight, accuracy or count changes, and nor does any head start, any verdict, any margin or the number of rounds.
- The same goes for any number of copies and any order of the rules. With weights that you set yourself, verdicts and counts are unchanged if a copy has its original's weight and the head starts, bars and quorum are the same.
- So an exact copy in its original's group never makes up a quorum. One in another group can, and so can a near copy whose weight differs.
- With exact copies in their group, or the rules in another order, calibrating gives the same bars. A scorecard is the same too, before or after calibrating, except that it lists a copy with its original's counts.

**Refusals:**
- `label`, `fit`, `report`, `scorecard` and `calibrate` refuse exactly the items that don't fit the rules and labels. A refusal names the first such item, and a problem that it really has.
- `Model.with_head_starts` refuses exactly the lists that don't have one head start for each label, and `with_bars` does the same for bars.
- `calibrate` needs one wanted precision from 0 to 100 for each label. It accepts any such list, and refuses any other before it looks at the items.

### What's only tested

- The quality of the estimates, and that the rounds settle, on invented data whose true labels are known. That includes good rules getting their true weights with rare labels, unused labels and corrections. No real data set has been tried.
- What depends on the values of floats: that an accuracy is between 0 and 1, that head starts, weights and margins are the logarithms of the odds described above, and that a rule's guessed votes can't move its accuracy further than if they were all right or all wrong.
- The division in `precision()` and `recall()`, that bars and a quorum read back from JSON, and how a bar does on new items.
- That a source that nothing checks changes no head start and no other estimate.
- That lone votes don't outweigh checked ones.
- That no call panics, and so that the odds stay finite.
- The wording of refusals, this page's example, and the large inputs in test/large.stet.

Labels, reports, scorecards, bars and fits are also tested against plain versions in tests/, which share no code with the package or its claims.

Indexes and sums that aren't proved safe are checked at run time, as are the ranges of a weight, a bar, a quorum, `label_count`, `min_margin`, `min_items` and `max_rounds`.
