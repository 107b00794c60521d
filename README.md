# roughvote

A Stet package that combines many unreliable rules of thumb into one label. Each rule votes for a label or abstains. The package estimates how reliable each rule is from how the rules agree and from a few known answers, freezes that as whole-number weights, and declines to label close cases.

## Use it

Add it to your project with `stet add PATH/TO/THIS/FOLDER me/roughvote`.

```stet
import me/roughvote { Item, Rule }

const ham = 0
const spam = 1

fn main() {
  rules = [
    Rule { name: "says prize", group: "word list" },
    Rule { name: "says free", group: "word list" },
    Rule { name: "has a link", group: "links" },
    Rule { name: "sender", group: "sender" },
  ]

  // Each item has one vote for each rule, in the same order. `none` is an abstention.
  items = [
    Item { votes: [spam, spam, spam, spam] },
    Item { votes: [spam, none, spam, none] },
    Item { votes: [none, spam, none, ham], known: ham },
    Item { votes: [none, none, spam, ham] },
    Item { votes: [none, none, none, ham] },
  ]

  min_margin = 1000
  model = roughvote.fit(2, rules, items).model  // There are 2 labels.
  match model.label(Item { votes: [spam, none, spam, none] }, min_margin) {
    :labeled(label, margin) => Console.print("label {label}, by {margin}")
    :known(label) => Console.print("label {label}, as given")
    :too_close(margin) => Console.print("too close, at {margin}")
    :no_votes => Console.print("every rule abstained")
  }

  for report in model.report(items, min_margin) {
    Console.print("{report.name}: voted on {report.coverage}, decided {report.decisive}")
  }
}
```

demo/main.stet is a longer program, whose rules read text messages.

| Call | What it gives |
|-|-|
| `fit(label_count, rules, items, max_rounds = 500)` | The `model`, each rule's estimated accuracy in `accuracies`, the `rounds` it took, and `is_settled`, which is false if they ran out first. |
| `model.label(item, min_margin)` | One of the four verdicts above. `verdict.label()` is just the label, or none. |
| `model.report(items, min_margin)` | Each rule's `coverage`, `conflicts` and `decisive` votes. |
| `Model.new(label_count, rules)` | A model from weights that you chose, or saved from `model.rules`. |

Labels are numbered from 0, and there are at least two. A call fails, and says where, if an item has the wrong number of votes or a label that's out of range.

## What the numbers mean

- **Weight.** It's 1000 × log₂ of the odds that the rule's vote is right, against any one other label. With two labels, a rule that's right 80% of the time gets 2000. One that's no better than a blind guess gets 0.
- **Score.** Each group adds to a label the weight of its strongest rule that voted for it. So put rules that share a source in one group, and give any other rule a group of its own.
- **Margin.** It's the best score minus the next best. An item is labeled if that's at least `min_margin`, and never on a tie. If the labels are about equally common, each 1000 roughly doubles the odds against the next best label.
- **Coverage** counts the items that a rule voted on, and **conflicts** those of them on which any other rule voted for a different label.
- **Decisive** counts the items that would lose their label without the rule's vote. Votes in its group with the same label and weight are withdrawn with it. Items with known answers don't count.

## How it estimates

Each rule starts from its record on the known answers. Then each round guesses the other items' labels from the rules, and scores the rules against the guesses, until nothing moves. Where only one group votes, the guess just repeats its vote, so a rule's lone votes together count for no more than those that another group checked. Such items are also scaled down in what the rules share, such as how common each label is, so a source that nothing checks has no effect on the others. Rules that vote for just one label, such as keywords, are measured against the other groups' votes, so that one label doesn't take over.

- Agreement is taken as a sign of being right. Rules in different groups that make the same mistakes look better than they are, and so do rules that all vote for the same one label.
- Accuracies are rough when rules each vote for one label, and there are few of them or they seldom meet. There the model usually does about as well as a plain majority, and sometimes much worse. A broad rule that knows nothing can still look good. Two rules for different labels, with nothing else to check them, get about 70% however good they are. Known answers help in each case.
- A weight ignores how rare a label is. With two labels, a rule that's wrong more often than right gets 0, even if its label is very rare. So a rare label may never be given, and a large margin for a common one can be wrong.

Fitting 200,000 items with 40 rules takes about a second. A round's time grows with the votes cast times the labels, and its memory with the rules times the labels, whether or not any rule votes for them. Labeling an item takes time in proportion to the rules times the different labels voted for.

## What's proved

These hold for any numbers of labels, rules and items, on any call that returns.

**Labels,** for any weights:
- An item with a known answer gets that answer.
- Any other item gets no label if every rule abstains, if there's a tie, or if its margin is below the required one. Otherwise it gets the label with the best score, which some rule voted for. The margin that's reported is exact.

**Reports:**
- Coverage, conflicts and decisive votes are exactly the counts described above.

**Fits:**
- The weights, the accuracies and the round at which a fit stops are those that estimate/definitions.stet defines, to the last bit. That shows that the code follows the method, and not that the method is good.
- In every round, an item with a known answer counts wholly as having that label, whatever its votes. So a rule that only votes on such items gets its weight and accuracy from those answers alone.
- An item on which every rule abstains changes nothing in a fit.
- A fitted model has the rules and groups that it was given.

**Copies and order:**
- If you add an exact copy of a rule to its group and fit again, the copy gets its original's weight, accuracy and counts. No other weight, accuracy or count changes, and nor does any verdict, any margin or the number of rounds.
- The same goes for any number of copies and any order of the rules. With weights that you set yourself, verdicts and counts are unchanged if a copy has its original's weight.

**Refusals:**
- `label`, `fit` and `report` refuse exactly the items that don't fit the rules and labels. A refusal names the first such item, and a problem that it really has.

## What's only tested

- The quality of the estimates, and that the rounds settle, on invented data whose true labels are known. No real data set has been tried.
- What depends on the values of floats: that an accuracy is between 0 and 1, that a weight is the logarithm of that accuracy's odds, and that a rule's guessed votes can't move its accuracy further than if they were all right or all wrong.
- That lone votes don't outweigh checked ones, and that a source that nothing checks changes no other estimate.
- That no call panics, and so that the odds stay finite.
- The wording of refusals, and the large inputs in test/large.stet.

Labels, reports and fits are also tested against plain versions in tests/, which share no code with the package or its claims.

Indexes and sums that aren't proved safe are checked at run time, as are a weight's range and those of `label_count`, `min_margin` and `max_rounds`.
