# Notes

## Open questions about the spec
- **Should a head start count lone items in full?** I asked for how common each label is among items that have votes, but rule 7 says that unchecked votes never outweigh checked ones. Rule 7 wins, so a group's lone items count for no more than its checked ones. A label whose rules mostly vote alone then looks rarer than it is. The alternative lets one broad rule set the head starts by itself.
- **Should a rule that's usually right always be able to give its label?** A weight is measured against the other items that have votes. So of two spam rules that are 95% and 80% right, with no other rules, the second gets weight 0, and its items are too close. The alternative is to count items without votes too, which changes what a head start means.
- **Should a rule have a weight for each label?** It has one. A rule that's sure when it says spam, and says ham of everything else, gets a weight between the two, which may not beat ham's head start. Splitting it into two rules in one group works. The alternative changes what a saved rule holds.

## What must always hold
1. An item on which every rule abstains gets no label from the rules.
2. An item whose margin is below the one I asked for gets no label, and neither does a tie. One that reaches it gets the leading label, if a rule whose weight is above 0 voted for that. Otherwise it's too close, with margin 0.
3. Adding an exact copy of a rule to its group changes nothing: no weight, head start, label, margin or count.
4. An answer that I supplied is never overwritten by an estimate.
5. An item never gets a label that no rule voted for, however common that label is.
6. Votes that don't fit the rules or the labels are refused, and never guessed at.
7. Votes that nothing checks never outweigh those that were checked, and a source that nothing checks changes no head start and no other rule's estimate.
8. A model made from weights alone has head starts of 0, so only its weights decide its verdicts and reports.

## Other rules
I've settled these five:
- I don't supply the labels' shares to a fit.
- A known answer counts as one item.
- A fit whose rounds run out returns its latest model, marked as not settled.
- A known answer is kept when every rule abstains, and comes back as `:known`.
- A decisive vote is withdrawn together with its group's votes of the same label and weight. So two different rules with the same group and weight can both be decisive. A vote that only blocks a label isn't counted.

And also:
- An item with a known answer is checked like any other, so bad votes on it are refused.
- Rules' names are only for reports, and needn't differ. Groups are the same only if their names are spelled exactly alike.
- An empty list of head starts is refused like any other of the wrong length. To give none, I call `Model.new`.
- The order of the rules changes no result.
- An item whose only votes have weight 0 is `:too_close(0)`, and not `:no_votes`.
- An item on which every rule abstains has no effect on a fit, even if its answer is known.
- Each rule starts with four imaginary votes, whose accuracy is halfway between a blind guess and perfect. A rule that nothing checks keeps that accuracy, and the weight that goes with it, however common the labels are. With two labels, those are 75% and 1585.
- Each label starts with one imaginary item, so a label that never occurs has a head start of 0, and enough votes can still give it.
- A rule whose vote makes its label less likely isn't reversed. It has no say, and its accuracy is still reported.
- A fit has settled once a round moves no rule's strength, and no label's head start, by more than 1 on the scale of the weights.
