# Reviews

## 2027-01-07, at 71ec2c0
**No bug found.**

### What I tried
I used the package through callers that aren't committed.
- README.md's two programs, in a new project after `stet add`. The groups example prints what's shown.
- Raises in and out of a surge, a hundred small raises in one interval, a raise and a lowering in every interval, and a fall from 100,000 to 100.
- 250 generated patterns of traffic, of 50 intervals each, with groups, ties, batches, one-off keys and a change of target. Volume settled at 0.64 to 1.01 times the target.
- Weights against known counts. Over 11 million events, they added up to within 0.5%.
- Targets of 1 and the largest Int, the shortest and longest intervals, both ends of the clock, and one kept identifier sent a million times. Nothing panicked but a target of 0, which is out of range.
- 50 raises among 100,000 keys with widely varied counts, which took about 0.1 s each.

### For the owner to decide
README.md or NOTES.md names each of these gaps, so they aren't bugs, but each could hurt a user. The worst come first. Unless it says otherwise, the target is 1,000, the interval is 10 s, and there are 500 places.

1. **A bad time that keeps coming back stops intervals from ending.** Beside a steady 50,000 events an interval, one event in each has the same time, months ahead, as from a device whose clock is stuck. The sampler kept 1,302, 56, 27, and then 6 to 16 in each of the next 17 intervals, with no recovery. Should one such source be able to do that?
2. **Senders that flush old events multiply the volume.** Twenty hosts take turns to send their last minute, at 100 events a second, with each event's own time as `now`. About 73,500 were kept each minute, where the target allows 6,000, and `overshoot()` showed 0 at the end of each. Should going back give each old interval a new target?
3. **A flood of one-off keys thins a regular rare key, with the default places and README.md's target.** For six intervals, `ok` sends 5,000 and `err` 5. In the seventh, 100,000 one-off keys come first. `err` went to a rate of 5 and lost all five events, and `ok` kept 1 of 5,000. Is 500 the right default for such a target?
4. **Regular keys can shut a new rare key out for good.** With a target of 10,000, 500 keys send one event in every interval. From the third, `err` sends 1 and `busy` a million. Six intervals later both were still in the overflow, at a rate of 105, and `err` had kept 1 of 6. A group helps only if it was set up beforehand.
5. **A raise early in a surge lets the surge through again** (the open question in NOTES.md). 300 new keys each send 3,000 in an interval. A raise to 20,000 after 2% of it took their rates from 1,093 to 1, and the interval kept 30,812. The same raise after 3% left them their paces, and it kept 25,579. In the first case, a return to 1,000 began with the full overshoot of 9,000, so ten intervals kept 95 to 371 each, and a key with five events was thinned. Is that "my usual volume back"?
6. **Busy keys that are always new hold the overshoot at its limit.** In every interval, 400 new keys send 20,000 each, one after another. The first kept 8,534. From the eighth on, the overshoot stayed at 9,000, so the budget was a tenth of the target, and each kept about 1,140. One stray event between batches does the same: 100 keys that send 2,000 each, every other interval, kept about 2,970 a batch.
7. **A common key that leaves the overflow is thinned less than a rarer one.** With a target of 100 and two places, `a` sends 300, `b` 1 and then `big` 100,000. When the interval ended, `a` had a rate of 11 and `big` of 1. SPEC.md's rule on the order of rates makes no exception for this.
