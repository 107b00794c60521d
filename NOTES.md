# Notes

## Open questions about the spec
- **Should a model know how rare each label is?** It doesn't, so a rare label may never be given. Say that 2% of items are spam, and each spam rule is 20 times likelier to fire on spam. Each is still wrong more often than right, and gets weight 0, even if every answer is known. Four such votes against one for ham give ham by a margin near 7000, though the real odds are over 1000 to 1 for spam. The alternative is to freeze a head start for each label, and weigh a vote by how far it moves the odds. That changes what a saved model holds, what a margin means, and perhaps rule 5.
- **Should I be able to say how common the labels are?** A fit guesses that from the votes. Where rules each vote for one label and seldom meet, the guess can drift, so that one label's rules look too good and the others' too poor. Assuming even labels stops the drift, but spoils fits with a rare label. A few hundred known answers stop it too.
- **Should a known answer count for more than a guessed item?** Each counts as one. So two groups that agree on 1000 items get over 90%, even if 12 known answers all contradict one of them.
- **Should `fit` fail if its rounds run out?** It returns its latest weights with `is_settled` false, which a caller can overlook. A few inputs are still moving after 6000 rounds.
- **An item has a known answer, and every rule abstains on it.** SPEC.md says both that such an item gets no label and that known answers are never overwritten. The known answer is kept, and comes back as `:known`, which a caller can tell from a label that the rules gave. The alternative is `:no_votes`.
- **What is a decisive vote?** If it were a vote whose removal loses the label, a copy of a rule would take that rule's decisive votes away, and a copy must change nothing. So a vote is withdrawn together with the votes in its group that have the same label and weight. So two different rules that happen to have the same group and weight can both be decisive, where either would do alone. The alternative is to withdraw only rules that vote alike on all the items, but then one item's count would depend on the others. A vote that only blocks a label isn't counted.

## What must always hold
1. An item on which every rule abstains gets no label from the rules.
2. An item whose margin is below the one I asked for gets no label, and neither does a tie. One that reaches it gets the leading label, if a rule whose weight is above 0 voted for that. Otherwise it's too close, with margin 0.
3. Adding an exact copy of a rule to its group changes nothing: no weight, head start, label, margin or count.
4. An answer that I supplied is never overwritten by an estimate.
5. An item never gets a label that no rule voted for, however common that label is.
6. Votes that don't fit the rules or the labels are refused, and never guessed at.
7. Votes that nothing checks never outweigh those that were checked, and a source that nothing checks changes no head start and no other rule's estimate.
8. A model made from weights alone has head starts of 0, so only its weights decide its verdicts and reports.

## Other rules
- An item with a known answer is checked like any other, so bad votes on it are refused.
- Rules' names are only for reports, and needn't differ. Groups are the same only if their names are spelled exactly alike.
- An empty list of head starts is refused like any other of the wrong length. To give none, I call `Model.new`.
- The order of the rules changes no result.
- An item whose only votes have weight 0 is `:too_close(0)`, and not `:no_votes`.
- An item on which every rule abstains has no effect on a fit, even if its answer is known.
- Each rule starts with four imaginary votes, whose accuracy is halfway between a blind guess and perfect. A rule that nothing checks keeps that accuracy, which with two labels is 75%, or a weight of 1585.
- A rule that's worse than a blind guess isn't reversed. It has no say, and its low accuracy is reported.
- A fit has settled once a round moves no rule's strength, and no label's head start, by more than 1 on the scale of the weights. One whose rounds run out still returns its latest weights.
