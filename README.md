# roughvote

A Stet package that combines many unreliable rules of thumb into one label. Each rule votes for a label or abstains. The package estimates how reliable each rule is from how the rules agree and from a few known answers, freezes that as whole-number weights, and declines to label close cases.

## Use it

Add it to your project with `stet add PATH/TO/THIS/FOLDER me/roughvote`.

```stet
import me/roughvote { Item, Rule }

const ham = 0
const spam = 1

fn main() {
  rules = [
    Rule { name: "says prize", group: "word list" },
    Rule { name: "says free", group: "word list" },
    Rule { name: "has a link", group: "links" },
    Rule { name: "sender", group: "sender" },
  ]

  // Each item has one vote for each rule, in the same order. `none` is an abstention.
  items = [
    Item { votes: [spam, spam, spam, spam] },
    Item { votes: [spam, none, spam, none] },
    Item { votes: [none, spam, none, ham], known: ham },
    Item { votes: [none, none, spam, ham] },
    Item { votes: [none, none, none, ham] },
  ]

  min_margin = 1000
  model = roughvote.fit(2, rules, items).model  // There are 2 labels.
  match model.label(Item { votes: [spam, none, spam, none] }, min_margin) {
    :labeled(label, margin) => Console.print("label {label}, by {margin}")
    :known(label) => Console.print("label {label}, as given")
    :too_close(margin) => Console.print("too close, at {margin}")
    :no_votes => Console.print("every rule abstained")
  }

  for report in model.report(items, min_margin) {
    Console.print("{report.name}: voted on {report.coverage}, decided {report.decisive}")
  }
}
```

demo/main.stet is a longer program, whose rules read text messages.

| Call | What it gives |
|-|-|
| `fit(label_count, rules, items, max_rounds = 500)` | The `model`, each rule's estimated accuracy in `accuracies`, the `rounds` it took, and `is_settled`, which is false if they ran out first. |
| `model.label(item, min_margin)` | One of the four verdicts above. `verdict.label()` is just the label, or none. |
| `model.report(items, min_margin)` | Each rule's `coverage`, `conflicts` and `decisive` votes. |
| `Model.new(label_count, rules)` | A model from weights that you chose, or saved from `model.rules`. |

Labels are numbered from 0, and there are at least two. A call fails, and says where, if an item has the wrong number of votes or a label that's out of range.

## What the numbers mean

- **Weight.** It's 1000 × log₂ of the odds that the rule's vote is right, against any one other label. With two labels, a rule that's right 80% of the time gets 2000. One that's no better than a blind guess gets 0.
- **Score.** Each group adds to a label the weight of its strongest rule that voted for it. So put rules that share a source in one group, and give any other rule a group of its own.
- **Margin.** It's the best score minus the next best. An item is labeled if that's at least `min_margin`, and never on a tie. Each 1000 roughly doubles the odds.
- **Coverage** counts the items that a rule voted on, and **conflicts** those of them on which any other rule voted for a different label.
- **Decisive** counts the items that would lose their label without the rule's vote. Votes in its group with the same label and weight are withdrawn with it. Items with known answers don't count.

## How it estimates

Each rule starts from its record on the known answers. Then each round guesses the other items' labels from the rules, and scores the rules against the guesses, until nothing moves. A rule's guessed votes count only as far as other groups vote on the same items, so a source can't vouch for itself. Rules that vote for just one label, such as keywords, are measured against the other groups' votes, so that one label doesn't take over.

- Agreement is taken as a sign of being right. Rules in different groups that make the same mistakes look better than they are, and so do rules that all vote for the same one label.
- Accuracies are rough when there are only a few rules that each vote for one label. There the model does about as well as a plain majority.
- A weight ignores how rare a label is. With two labels, a rule that's wrong more often than right gets 0, even if its label is very rare.

Fitting 200,000 items with 40 rules takes about a second. A round's time grows with the votes cast times the labels, and its memory with the rules times the labels.

## What's proved

For any weights, and any call that returns:
- An item with a known answer gets that answer.
- Any other item gets no label if every rule abstains, if there's a tie, or if its margin is below the required one. Otherwise it gets the label with the best score, which some rule voted for. The margin that's reported is exact.
- Adding a copy of a rule to its group, with the same weight and vote, changes no verdict or margin. Nor does reordering the rules.
- `label` and `fit` refuse exactly the items that don't fit the rules and labels, and a fitted model has the rules and groups that it was given.

## What's only tested

- That `fit` gives a copy its original's weight, and changes no other weight or accuracy. This is tested to the last bit, on generated votes.
- That `fit` counts known answers as they were given.
- The quality of the estimates, on invented data whose true labels are known.
- The reports, against a plain version that withdraws each vote and counts again, and that a copy changes none of them.

Indexes and sums that aren't proved safe are checked at run time, as are the ranges of `label_count`, `min_margin` and `max_rounds`.
