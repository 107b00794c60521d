# Notes

## Open questions about the spec
- **An item has a known answer, and every rule abstains on it.** SPEC.md says both that such an item gets no label and that known answers are never overwritten. The known answer is kept, and comes back as `:known`, which a caller can tell from a label that the rules gave.
- **What is a decisive vote?** If it were a vote whose removal loses the label, a copy of a rule would take that rule's decisive votes away, and a copy must change nothing. So a vote is withdrawn together with the votes in its group that have the same label and weight.

## What must always hold
1. An item on which every rule abstains gets no label from the rules.
2. An item whose margin is below the one I asked for gets no label, and neither does a tie. One that reaches it gets the leading label.
3. Adding an exact copy of a rule to its group changes nothing: no weight, label, margin or count.
4. An answer that I supplied is never overwritten by an estimate.
5. An item never gets a label that no rule voted for.
6. Votes that don't fit the rules or the labels are refused, and never guessed at.

## Other rules
- An item with a known answer is checked like any other, so bad votes on it are refused.
- Rules' names are only for reports, and needn't differ. Groups are the same only if their names are spelled exactly alike.
- The order of the rules changes no result.
- An item whose only votes have weight 0 is `:too_close(0)`, and not `:no_votes`.
- An item on which every rule abstains has no effect on a fit, even if its answer is known.
- Each rule starts with four imaginary votes, whose accuracy is halfway between a blind guess and perfect. A rule that nothing checks keeps that accuracy, which with two labels is 75%, or a weight of 1585.
- A rule that's worse than a blind guess isn't reversed. It has no say, and its low accuracy is reported.
- A fit has settled once a round moves no rule's strength, and no label's head start, by more than 1 on the scale of the weights. One whose rounds run out still returns its latest weights.
