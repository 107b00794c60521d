# Reviews

## 2027-01-08, at 0f8579b

I found three bugs, all in what `fit` estimates. I found none in labels, quorums, reports, scorecards, calibrating or saving.

From a separate project, I ran both of README.md's examples, and several hundred fits on items built from known shares and accuracies, each saved to JSON and loaded again. I varied the labels, their rarity, the rules' coverage, the lone votes and the known answers. I also tried no rules, no items, 100,000 rules, odd group names, bad votes, and the largest weight, bar, quorum and `min_items`. Nothing panicked.

Below, a dash is an abstention, ham is 0 and spam is 1. Unless a case says otherwise, each rule has its own group, no answer is known, the quorum is 1 and the required margin is 0. Each bug's fit says that it has settled, so nothing warns the user.

### Bugs, worst first

**1. A few lone votes turn a rule that's always contradicted into one that overrules all the others.**

Fit three labels and rules A, B, C and D on these items. B, C and D vote as independent rules that are right 80% of the time.

| Votes | Items |
|-|-|
| `- 0 0 0` and `- 1 1 1` | 520 each |
| `- 0 0 1`, `- 0 1 0`, `- 1 0 0`, `- 0 1 1`, `- 1 0 1` and `- 1 1 0` | 160 each |
| `1 0 0 0` | 50 |
| `2 - - -` | 20 |

- Right: `1 0 0 0` gets label 0. All three other groups contradict each of A's 50 checked votes, and nothing checks its other 20. By rule 7 of NOTES.md, those can't outweigh the 50. Without the last row, A has accuracy 0.05 and weight 0, and the item gets label 0 by 6868.
- Seen: A has accuracy 0.97 and weight 9520, against 2033 for each of the others. `1 0 0 0` gets **label 1 by 3505**. With 50 items in the last row it still gets label 1, even if 10 of the `1 0 0 0` items are known to be 0.

**2. With a rare label, good rules that sometimes abstain lose their weight, and the label is never given.**

Fit two labels on 392,000 ham and 8000 spam. Three rules each vote on half of the items, and are right on 90% of their votes on each label, independently and in exactly those proportions.

- Right: weights of 3170, accuracies of 0.90, and head starts of 5615 and 0. `1 1 1` is 729 spam to 49 ham, so it gets spam by 3895. The fit gives just those if all the answers are known, and then finds 3159 of the spam.
- Seen: **every weight is 1**, the accuracies are 0.84, and the head starts are 3948 and 0. `1 1 1` is too close, with margin 0, and no item gets spam. More rounds change nothing. With 80 known answers, shared in proportion, the weights are 2. About 800 mend it.
- Likewise, five rules that vote on half of 99,000 ham and 1000 spam, and are 80% right, each get 6 in place of 2000.
- README.md warns of one-label rules, and narrow ones that seldom meet. These vote for both labels, and another rule checks three quarters of each one's votes.

**3. A label that never occurs gives weight to coin flips, and nearly doubles the wrong labels.**

Take 5000 items of label 0 and 5000 of label 1. Six rules vote 0 or 1 on every item, and are right on 90%, 60%, 60%, 60%, 50% and 50% of each label, independently and in exactly those proportions. Fit them with a `label_count` of 3.

- Right: about what a `label_count` of 2 gives, since no item or vote has label 2, and the fit's own head starts say so. The weights are then 2956, 605, 605, 605, 1 and 1, and 1000 items are labeled wrong. `0 1 1 1 1 1`, which is 72 to 27 for label 0, gets it by 1139. README.md says that a rule whose vote makes its label no likelier gets 0.
- Seen: the weights are 1749, 1066, 1066, 1066, **526 and 526**, and 1900 items are labeled wrong. `0 1 1 1 1 1` gets **label 1 by 2501**. The best rule's accuracy is 0.77, and each coin flip's is 0.59.
- On 40,000 items it's no better with 5% of the answers known, or if one item in 200 really has label 2 and every rule gets those right.

### For the owner to decide

README.md or NOTES.md allows or warns of the first five, but each could hurt a user.

- **Should a catch-all rule be able to wipe out good keywords?** Take 14,000 ham and 6000 spam, four independent rules that vote spam on 50% of spam and 2% of ham, and one that always votes ham. The keywords are 91% right, but get accuracy 0.03 and weight 2. Every item is labeled ham, and one with all four keywords gets ham by 5269. With 5% of the answers known, only 375 of the spam are found. README.md warns of broad rules, but also advises "add a broad rule for another label". One that votes ham on 90% of ham and 50% of spam does work.
- **Should different rules with equal weights count once toward a quorum?** This is NOTES.md's open question, and it reaches fully checked rules too. With A and B in one group, fit on `1 - -` and `- 1 -` 20 times each and `1 1 -` 10 times, all known spam, and `- - 0` 50 times, known ham. Both get 5044, so with a quorum of 2, `1 1 -` is too close. With one more `1 - -` in the fit, it's labeled. It cuts the other way too: a near copy that differs on one item of the fit counts as a second rule.
- **Should a rule that nothing checks beat one that was checked?** A is right on 70% of 2000 known answers, and B has only 10 lone votes. They get 1223 and 1585, so B wins when they meet. NOTES.md gives that weight, but its rule 7 reads as ruling this out.
- **Should a keyword that's 90% right get no say?** With all the answers known, A alone votes spam on 990 spam and 10 ham, B alone on 900 spam and 100 ham, and 9000 ham have no votes. B gets weight 0, so none of its items is labeled.
- **Should "under a second" for a fit be qualified?** On 200,000 items with 40 rules, I saw 0.5 s with even labels, and from 0.9 to 7 s with 1% spam. The slowest ran out of rounds.

## 2027-01-08, second review, at cb6ef71

I found three more bugs, again all in what `fit` estimates, and each fit says that it has settled. The code is as the first review saw it, so its bugs and questions still stand. The notation and defaults are the same as there.

From a separate project, I tried what that review didn't: answers that correct a model's mistakes or settle its ties, a few answers picked at random, rules that know nothing beside good ones, a rule split into two in a group, and up to 1000 labels. These went well:
- On 600 drawn sets of good rules, with 2 to 10 labels and up to 300 answers, every fit settled, and got at least 95% as many items right as a plain majority.
- Shuffling the items and renumbering the labels changed no weight or head start in 100 fits.
- Loading as README.md does refused a file cut short at any byte, and a weight, bar or quorum that was out of range.
- Nothing panicked. The slowest fit took 6 s, on 20,000 items with 1000 labels.

### Bugs, worst first

**1. Two true answers among 10,000 items wipe out every good rule, and hand the labels to a coin flip.**

Take 5000 ham and 5000 spam. Rules A, B, C and D vote on every item, and are right on 80%, 80%, 80% and 50% of each label, independently and in exactly those proportions. Fit, and then correct two of the model's mistakes: mark one of the 20 ham that have `1 1 1 0` as known, and one of the 20 spam that have `0 0 0 1`. Fit again.

- Right: about what the first fit gives, since NOTES.md says that a known answer counts as one item. That's weights of 2000, 2000, 2000 and 1, with 1040 items labeled wrong. `1 1 1 0` is 1280 spam to 20 ham, and gets spam by 5999. A, B and C are unanimous on 52% of the items, where rules that knew nothing would be on 25%.
- Seen: the weights are **0, 0, 0 and 2322**, and the accuracies are 0.50, 0.50, 0.50 and 0.83. `1 1 1 0` gets **ham by 2322**, and 5000 items are labeled wrong. The same two answers do the same to 1,000,000 items.
- Without D, every weight is 0, and all 10,000 items are too close. On drawn items with those three rules, correcting the model's first 10 mistakes did that too.
- README.md's advice to pick answers at random makes this rare, but doesn't prevent it. With A, B and C at 70% and five random answers, 6 of 1000 fits got fewer than 60% of the items right.

**2. Two broad rules that know nothing wipe out three good narrow ones, though either alone does no harm.**

Fit two labels on 39,688 items. A, B and C each vote on about 5% of them, and agree as often as independent rules that are 90% right:

| Votes of A, B and C | Items |
|-|-|
| None votes | 34,000 |
| One votes, as in `1 - -` (6 ways) | 900 each |
| Two vote and agree, as in `0 - 0` (6 ways) | 40 each |
| Two vote and disagree, as in `- 0 1` (6 ways) | 8 each |

D and E are independent of those and of each other. D votes spam on half of the items, and E votes ham on half and spam on half. So each way is split equally among `1 0`, `1 1`, `- 0` and `- 1`.

- Right: A, B and C get about 3200, and D and E about 0, since neither agrees with any rule more than by chance. The fit finds just that if either D or E never votes: A, B and C get 3221, and the remaining one gets 3 or 6.
- Seen: A, B and C get **36**, with accuracy 0.51, and the coin flip E gets **1265**, with accuracy 0.71. `1 1 1 - 0` gets **ham by 1150**. More rounds change nothing. It's much the same if D always votes ham.
- On four draws of 20,000 such items, half of those that A, B or C voted on were labeled wrong, in place of a tenth. It was mended by 100 random answers, by A, B and C voting on 10% of the items, or by E being 55% right.
- README.md warns that a broad rule can look good among rules that each vote for one label. Here the good rules vote for both, and it's their own weight that's lost.

**3. Adding a coin flip lifts a rule that's always contradicted from weight 0 to the highest of all.**

Fit two labels on the first three rows of the first review's bug 1, and 3000 items with `1 - - -`. Then add a rule E that votes ham on half of each pattern's items and spam on the other half, and fit again.

- Right: about what the fit without E gives, since E says nothing about any item, and the fit itself gives it weight 1. That's weights of 0, 2056, 2056 and 2056, and head starts of 101 and 0. B, C and D contradict A on all 50 items where they meet it, so `1 0 - -` gets ham by 2157, and `1 - - -` is too close.
- Seen: A has accuracy 0.98 and weight **3466**, against 2936 for each of B, C and D, and the head starts are 0 and 2399. `1 0 - - 0` gets **spam by 2928**, and `1 - - - 0` gets spam by 5864.
- Strictly, E's votes make A's no longer lone. But this is the harm that rule 7 of NOTES.md rules out, and it only takes one useless rule that always votes. Unlike the first review's bug 1, it needs no third label.

### For the owner to decide

README.md or NOTES.md allows or warns of these, but each could hurt a user.

- **Should splitting a rule in two make a fit worse?** README.md advises two rules in one group for a rule that's surer of one label, and that worked on the four such sets that I tried. But take 9000 ham and 1000 spam, and three independent rules that always vote and are 70% right. Whole, they give ham a head start of 3161, and 900 wrong labels. Split, the same votes give it 1207, and 2160 wrong labels.
- **Should a rule that's never been right give labels?** With many labels, its four imaginary votes outweigh its record. Take 200 known items of each label, on which only a second rule votes, and rightly. With 10 labels, a rule that votes 1 on 5 more items, all known to be 0, gets weight 1542, and its vote alone gives label 1 by 1506. With 100 labels, one that's wrong on all of 50 gets 1944.
