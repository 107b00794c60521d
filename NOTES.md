# Notes

## What must always hold
1. An item on which every rule abstains gets no label from the rules.
2. On any other item, the rules give the leading label if all of these hold, and otherwise they give none:
   - It isn't tied, and it isn't closed.
   - Its margin reaches both its bar and the margin that I asked for.
   - At least a quorum of rules voted for it. A rule whose weight is 0 doesn't count, and rules with the same group and weight count once.

   So they never give a label that no rule voted for, however common it is. If no rule whose weight is above 0 voted for the leading label, the item is `:too_close(0)`, and not `:no_votes`.
3. Bars and quorums only withhold. They never change a margin, swap one label for another, or touch a known answer.
4. An answer that I supplied is never overwritten by an estimate. It comes back as `:known`, even if every rule abstains.
5. Adding an exact copy of a rule to its group changes nothing: no weight, head start, bar, label, margin or count, whatever the quorum. In a report or a scorecard, the copy gets its original's counts.
6. Votes that don't fit the rules or the labels are refused, and never guessed at. That goes for an item whose answer is known too, and for one that calibrating would leave out as short of the quorum.
7. Scored on the items that calibrated it, with the same quorum and a required margin of 0, each label reaches its wanted precision or is never given.
8. In a rule's own record, its lone votes never outweigh its checked ones, whichever label they're for. A source that nothing checks changes no head start and no other rule's estimate.
9. Three or more independent rules that are each well better than chance on every label, and often meet, get about their true weights. A rare label, an unused label or a few corrections among thousands of items doesn't change that. This only covers more than ten corrections if no rule is usually wrong. More than ten that favor such a rule look just like fair answers that overrule a bad majority, and are taken as such.

## Other rules
SPEC.md and README.md give the rest.

- Rules' names are only for reports and scorecards, and needn't differ. Groups are the same only if their names are spelled exactly alike.
- An empty list of head starts or bars is refused, and doesn't stand for none. For no head starts I call `Model.new`. Bars that I give replace a model's old ones, so to clear them I give 0 for each label.
- A bar below 0, a quorum below 1, or fewer than 1 item for a bar to rest on, is a caller's mistake, as a negative required margin is. Its type rules it out, so it isn't a failure that I can catch.
- The wrong number of wanted precisions is refused before one that's out of range, and of those the first is named.
- Two different rules with the same group and weight can both be decisive, since their votes are withdrawn together. A vote that only blocks a label isn't decisive.
- A scorecard counts a rule's votes on every answered item, even one that's too close.
- Each rule starts with four imaginary votes, whose accuracy is halfway between a blind guess and perfect. A rule that nothing checks keeps that accuracy, and the weight that goes with it, however common the labels are. With two labels, those are 75% and 1585.
- Each label starts with one imaginary item, so a label that never occurs has a head start of 0, and enough votes can still give it.
- A rule whose vote makes its label less likely isn't reversed. It has no say, and its accuracy is still reported.
- A rule's accuracy leaves out its lone votes for a label if none of its votes for that label was checked.
- A group's lone items count toward head starts for no more than its checked ones.
- A fit has settled once a round moves no rule's strength, and no label's head start, by more than 1 on the scale of the weights. If its rounds run out first, it returns its latest model.
