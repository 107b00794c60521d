# Reviews

## 2027-01-08, at 0f8579b

I found three bugs, all in what `fit` estimates. I found none in labels, quorums, reports, scorecards, calibrating or saving.

From a separate project, I ran both of README.md's examples, and several hundred fits on items built from known shares and accuracies, each saved to JSON and loaded again. I varied the labels, their rarity, the rules' coverage, the lone votes and the known answers. I also tried no rules, no items, 100,000 rules, odd group names, bad votes, and the largest weight, bar, quorum and `min_items`. Nothing panicked.

Below, a dash is an abstention, ham is 0 and spam is 1. Unless a case says otherwise, each rule has its own group, no answer is known, the quorum is 1 and the required margin is 0. Each bug's fit says that it has settled, so nothing warns the user.

### Bugs, worst first

**1. A few lone votes turn a rule that's always contradicted into one that overrules all the others.**

Fit three labels and rules A, B, C and D on these items. B, C and D vote as independent rules that are right 80% of the time.

| Votes | Items |
|-|-|
| `- 0 0 0` and `- 1 1 1` | 520 each |
| `- 0 0 1`, `- 0 1 0`, `- 1 0 0`, `- 0 1 1`, `- 1 0 1` and `- 1 1 0` | 160 each |
| `1 0 0 0` | 50 |
| `2 - - -` | 20 |

- Right: `1 0 0 0` gets label 0. All three other groups contradict each of A's 50 checked votes, and nothing checks its other 20. By rule 7 of NOTES.md, those can't outweigh the 50. Without the last row, A has accuracy 0.05 and weight 0, and the item gets label 0 by 6868.
- Seen: A has accuracy 0.97 and weight 9520, against 2033 for each of the others. `1 0 0 0` gets **label 1 by 3505**. With 50 items in the last row it still gets label 1, even if 10 of the `1 0 0 0` items are known to be 0.

**2. With a rare label, good rules that sometimes abstain lose their weight, and the label is never given.**

Fit two labels on 392,000 ham and 8000 spam. Three rules each vote on half of the items, and are right on 90% of their votes on each label, independently and in exactly those proportions.

- Right: weights of 3170, accuracies of 0.90, and head starts of 5615 and 0. `1 1 1` is 729 spam to 49 ham, so it gets spam by 3895. The fit gives just those if all the answers are known, and then finds 3159 of the spam.
- Seen: **every weight is 1**, the accuracies are 0.84, and the head starts are 3948 and 0. `1 1 1` is too close, with margin 0, and no item gets spam. More rounds change nothing. With 80 known answers, shared in proportion, the weights are 2. About 800 mend it.
- Likewise, five rules that vote on half of 99,000 ham and 1000 spam, and are 80% right, each get 6 in place of 2000.
- README.md warns of one-label rules, and narrow ones that seldom meet. These vote for both labels, and another rule checks three quarters of each one's votes.

**3. A label that never occurs gives weight to coin flips, and nearly doubles the wrong labels.**

Take 5000 items of label 0 and 5000 of label 1. Six rules vote 0 or 1 on every item, and are right on 90%, 60%, 60%, 60%, 50% and 50% of each label, independently and in exactly those proportions. Fit them with a `label_count` of 3.

- Right: about what a `label_count` of 2 gives, since no item or vote has label 2, and the fit's own head starts say so. The weights are then 2956, 605, 605, 605, 1 and 1, and 1000 items are labeled wrong. `0 1 1 1 1 1`, which is 72 to 27 for label 0, gets it by 1139. README.md says that a rule whose vote makes its label no likelier gets 0.
- Seen: the weights are 1749, 1066, 1066, 1066, **526 and 526**, and 1900 items are labeled wrong. `0 1 1 1 1 1` gets **label 1 by 2501**. The best rule's accuracy is 0.77, and each coin flip's is 0.59.
- On 40,000 items it's no better with 5% of the answers known, or if one item in 200 really has label 2 and every rule gets those right.

### For the owner to decide

README.md or NOTES.md allows or warns of the first five, but each could hurt a user.

- **Should a catch-all rule be able to wipe out good keywords?** Take 14,000 ham and 6000 spam, four independent rules that vote spam on 50% of spam and 2% of ham, and one that always votes ham. The keywords are 91% right, but get accuracy 0.03 and weight 2. Every item is labeled ham, and one with all four keywords gets ham by 5269. With 5% of the answers known, only 375 of the spam are found. README.md warns of broad rules, but also advises "add a broad rule for another label". One that votes ham on 90% of ham and 50% of spam does work.
- **Should different rules with equal weights count once toward a quorum?** This is NOTES.md's open question, and it reaches fully checked rules too. With A and B in one group, fit on `1 - -` and `- 1 -` 20 times each and `1 1 -` 10 times, all known spam, and `- - 0` 50 times, known ham. Both get 5044, so with a quorum of 2, `1 1 -` is too close. With one more `1 - -` in the fit, it's labeled. It cuts the other way too: a near copy that differs on one item of the fit counts as a second rule.
- **Should a rule that nothing checks beat one that was checked?** A is right on 70% of 2000 known answers, and B has only 10 lone votes. They get 1223 and 1585, so B wins when they meet. NOTES.md gives that weight, but its rule 7 reads as ruling this out.
- **Should a keyword that's 90% right get no say?** With all the answers known, A alone votes spam on 990 spam and 10 ham, B alone on 900 spam and 100 ham, and 9000 ham have no votes. B gets weight 0, so none of its items is labeled.
- **Should "under a second" for a fit be qualified?** On 200,000 items with 40 rules, I saw 0.5 s with even labels, and from 0.9 to 7 s with 1% spam. The slowest ran out of rounds.
