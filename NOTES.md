# Notes

## Open questions about the spec
- Is ten the right number of answers to treat as possible corrections? More than ten that favor a rule that's usually wrong look just like fair answers that overrule a bad majority, and are taken as such. So rule 14 only covers more than ten corrections if no rule is usually wrong.

## What must always hold
1. An item on which every rule abstains gets no label from the rules.
2. An item whose margin is below the one I asked for gets no label, and neither does a tie. One that reaches it, and the leading label's bar, gets that label, if the label has its quorum. If no rule whose weight is above 0 voted for the leading label, it's too close, with margin 0. The rules never give a closed label.
3. Adding an exact copy of a rule to its group changes nothing: no weight, head start, bar, label, margin or count, whatever the quorum. In a report or a scorecard, the copy gets its original's counts.
4. An answer that I supplied is never overwritten by an estimate.
5. An item never gets a label that no rule voted for, however common that label is.
6. Votes that don't fit the rules or the labels are refused, and never guessed at.
7. In a rule's own record, its lone votes never outweigh its checked ones, whichever label they're for. A source that nothing checks changes no head start and no other rule's estimate.
8. A model made from weights alone has head starts and bars of 0, and a quorum of 1, so only its weights decide its verdicts and reports.
9. A bar only withholds. It never changes a margin, swaps one label for another, or touches a known answer.
10. Scored on the items that calibrated it, with the same quorum and a required margin of 0, each label reaches its wanted precision or is never given.
11. The rules never give a label that fewer of them voted for than the quorum. A rule whose weight is 0 doesn't count, and rules with the same group and weight count once.
12. A quorum only withholds. It never changes a margin, swaps one label for another, or touches a known answer.
13. A quorum of 1 withholds nothing.
14. Three or more independent rules that are each well better than chance on every label, and often meet, get about their true weights. A rare label, an unused label or a few corrections among thousands of items doesn't change that.

## Other rules
I've settled these twelve:
- I don't supply the labels' shares to a fit.
- A known answer counts as one item.
- A fit whose rounds run out returns its latest model, marked as not settled.
- A known answer is kept when every rule abstains, and comes back as `:known`.
- A decisive vote is withdrawn together with its group's votes of the same label and weight. So two different rules with the same group and weight can both be decisive. A vote that only blocks a label isn't counted.
- A group's lone items count toward head starts for no more than its checked ones.
- A weight is measured against the items that have votes.
- A rule has one weight, whichever label it votes for.
- Rules with the same group and weight count once toward a quorum.
- A rule that nothing checks keeps its usual weight, so it can beat a weak rule that was checked.
- With many labels, a rule with a short record can keep some weight though it's never been right.
- Splitting a rule that's equally sure of its labels can make a fit worse.

And also:
- An item with a known answer is checked like any other, so bad votes on it are refused.
- Rules' names are only for reports and scorecards, and needn't differ. Groups are the same only if their names are spelled exactly alike.
- An empty list of head starts is refused like any other of the wrong length. To give none, I call `Model.new`.
- An empty list of bars is refused too. Bars that I give replace a model's old ones, so to clear them I give 0 for each label.
- The wrong number of wanted precisions is refused before one that's out of range, and of those the first is named.
- A bar below 0, a quorum below 1, or fewer than 1 item for a bar to rest on, is a caller's mistake, as a negative required margin is. Its type rules it out, so it isn't a failure that I can catch.
- Calibrating checks an item that's short of the quorum like any other, so bad votes on it are refused.
- A scorecard counts a rule's votes on every answered item, even one that's too close.
- The order of the rules changes no result.
- An item whose only votes have weight 0 is `:too_close(0)`, and not `:no_votes`.
- An item on which every rule abstains has no effect on a fit, even if its answer is known.
- Each rule starts with four imaginary votes, whose accuracy is halfway between a blind guess and perfect. A rule that nothing checks keeps that accuracy, and the weight that goes with it, however common the labels are. With two labels, those are 75% and 1585.
- Each label starts with one imaginary item, so a label that never occurs has a head start of 0, and enough votes can still give it.
- A rule whose vote makes its label less likely isn't reversed. It has no say, and its accuracy is still reported.
- A rule's accuracy leaves out its lone votes for a label if none of its votes for that label was checked.
- A fit has settled once a round moves no rule's strength, and no label's head start, by more than 1 on the scale of the weights.
