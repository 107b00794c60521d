# How a fit works

You don't need this page to use the package. [README.md](README.md) has the advice and the method's limits, and estimate/definitions.stet has its exact sums.

## The rounds

Each round guesses the labels of the items without answers from the rules, and scores the rules against the guesses and the answers, until nothing moves. A guess counts the votes as a model does, with each rule's *strength* in place of its weight.

A strength is found as a weight is, but it's measured against the other groups' votes. That keeps one label from taking over when rules vote for just one label, as keywords do. A strength also has a floor, which the rule earns by telling its own items apart. The floor doesn't depend on how common each label is, so good rules keep their say while a rare label's share is still far off.

## Lone votes

Where only one group votes, the guess just repeats its vote. So a rule's lone votes for a label together count for no more than its votes for that label that another group checked, leaving out any that three other groups contradicted and none backed. Such items are also scaled down in what the rules share, such as how common each label is, so a source that nothing checks has no effect on the others.

## Where a fit starts

Each rule starts from its record on the known answers if there are more than ten, or more than one for every hundred other items on which groups meet. Only answers on items with votes count. So a dozen answers can overrule a majority that's usually wrong. With fewer, the rules start as equals. A fit also starts again that way if the answers led it to a model in which fewer than two groups are clearly better or worse than chance.

## The result

The last round's guesses give the accuracies and the head starts. A rule's weight is then the one at which the model, given that vote alone, would expect it to be wrong as often as it was.
