# Reviews

## 2027-01-07, at 71ec2c0
**No bug found.**

### What I tried
I used the package through callers that aren't committed.
- README.md's two programs, in a new project after `stet add`. The groups example prints what's shown.
- Raises in and out of a surge, a hundred small raises in one interval, a raise and a lowering in every interval, and a fall from 100,000 to 100.
- 250 generated patterns of traffic, of 50 intervals each, with groups, ties, batches, one-off keys and a change of target. Volume settled at 0.64 to 1.01 times the target.
- Weights against known counts. Over 11 million events, they added up to within 0.5%.
- Targets of 1 and the largest Int, the shortest and longest intervals, both ends of the clock, and one kept identifier sent a million times. Nothing panicked but a target of 0, which is out of range.
- 50 raises among 100,000 keys with widely varied counts, which took about 0.1 s each.

### For the owner to decide
README.md or NOTES.md names each of these gaps, so they aren't bugs, but each could hurt a user. The worst come first. Unless it says otherwise, the target is 1,000, the interval is 10 s, and there are 500 places.

1. **A bad time that keeps coming back stops intervals from ending.** Beside a steady 50,000 events an interval, one event in each has the same time, months ahead, as from a device whose clock is stuck. The sampler kept 1,302, 56, 27, and then 6 to 16 in each of the next 17 intervals, with no recovery. Should one such source be able to do that?
2. **Senders that flush old events multiply the volume.** Twenty hosts take turns to send their last minute, at 100 events a second, with each event's own time as `now`. About 73,500 were kept each minute, where the target allows 6,000, and `overshoot()` showed 0 at the end of each. Should going back give each old interval a new target?
3. **A flood of one-off keys thins a regular rare key, with the default places and README.md's target.** For six intervals, `ok` sends 5,000 and `err` 5. In the seventh, 100,000 one-off keys come first. `err` went to a rate of 5 and lost all five events, and `ok` kept 1 of 5,000. Is 500 the right default for such a target?
4. **Regular keys can shut a new rare key out for good.** With a target of 10,000, 500 keys send one event in every interval. From the third, `err` sends 1 and `busy` a million. Six intervals later both were still in the overflow, at a rate of 105, and `err` had kept 1 of 6. A group helps only if it was set up beforehand.
5. **A raise early in a surge lets the surge through again** (the open question in NOTES.md). 300 new keys each send 3,000 in an interval. A raise to 20,000 after 2% of it took their rates from 1,093 to 1, and the interval kept 30,812. The same raise after 3% left them their paces, and it kept 25,579. In the first case, a return to 1,000 began with the full overshoot of 9,000, so ten intervals kept 95 to 371 each, and a key with five events was thinned. Is that "my usual volume back"?
6. **Busy keys that are always new hold the overshoot at its limit.** In every interval, 400 new keys send 20,000 each, one after another. The first kept 8,534. From the eighth on, the overshoot stayed at 9,000, so the budget was a tenth of the target, and each kept about 1,140. One stray event between batches does the same: 100 keys that send 2,000 each, every other interval, kept about 2,970 a batch.
7. **A common key that leaves the overflow is thinned less than a rarer one.** With a target of 100 and two places, `a` sends 300, `b` 1 and then `big` 100,000. When the interval ended, `a` had a rate of 11 and `big` of 1. SPEC.md's rule on the order of rates makes no exception for this.

## 2027-01-07, at 0dd8466
**One bug found.** This review looked where the last one didn't. Unless it says otherwise, the target is 1,000, the interval is 10 s, there are 500 places, and the salt is zeros.

### Bug: events that arrive out of order can turn sampling off
**Input.** Key `a` sends five minutes of steady traffic, which is 1,500,000 events. Event N, from 0, has the identifier `trace-N`, and arrives at 60 s + N × 200 µs after the sampler was made. Its `now` is its own timestamp, which differs from that time as the table says.

**Right answer.** About 30,000 are kept, and under 40,000 even if every interval that a timestamp falls in gets a target. SPEC.md holds volume near the target, and so does rule 5 of NOTES.md.

**What it did.** `overshoot()` was 0 at the end of each run, and throughout the first. The weights still added up to the true count, within 1%.

| Timestamps | Kept | Kept, if the same times are sorted |
|-|-|-|
| 1 min ahead if N % 200 is 0, and 30 s old if N % 100 is 7 | **all 1,500,000** | 32,378 |
| The same, but only 1 s ahead | **195,035** | 31,081 |
| None ahead, and each is (N × 7,919) % 30,000 ms old | **91,226** | 31,385 |

Volume grows with the traffic. With ten times the events in the same five minutes, the three kept 15,000,000, 1,548,356 and 665,851. With just the events that are ahead, just those that are 30 s old, or delays of under 19 s, about 29,700 were kept.

README.md's limit on "a long unbroken backlog of old events" doesn't cover this. The stream is live, in the first two rows 98.5% of its times are right, and it keeps far more than one target for each interval that it touches. **The owner has to take part in the fix,** since these answers seem to follow from the rule for going back just as its ticket gave it (d67ace2). If so, that rule and rule 5 can't both hold. Gap 2 of the last review is related.

### What else I tried
I used the package through callers that aren't committed, and none of this found a bug.
- 50,000 answers against Rust's SipHash-2-4, with a salt, and identifiers of 0 to 299 bytes. Two samplers in a chain, whose multiplied weights came within 0.3% of 20 million events.
- 4,000 generated streams, of 60 million events in all, with intervals from 1 µs to a year. No weight changed when I renamed keys, reordered groups, added hidden or unused groups, shifted the clock, called `advance` in a silence or repeated a `set_target`. `rates()` listed the right keys.
- Steady traffic just over the target, targets from 1 to 100, traces of up to 5,000 events, busy keys that swap places, and a timer whose `advance` runs ahead of the events' times.
- Speed with 10,000 groups (16 µs an event), with no limit on places, and in 20,000 quiet intervals after a flood of a million keys.
- `stet release --scripts`, and the tests built optimized, as JavaScript and as Wasm. All passed.

### For the owner to decide
These follow from rules or gaps that SPEC.md, README.md or NOTES.md gives, but each could hurt a user. The worst come first.

1. **Identifiers that last, such as users or hosts, make the weights add up too high.** With a target of 100, one key's 5,000 events an interval came evenly from the same 100 identifiers. Over 2,000 such sets, the weights of intervals 11 to 30 averaged 1.18 times the true count (± 0.02), where a fixed rate of 50 gave 0.99. In 248 of the sets, those intervals kept nothing. It was 1.59 times with 20 identifiers, 1.02 with 1,000, and 1.00 with new ones in each interval. SPEC.md asks only for "a stable identifier". Should README.md say that there must be many, or that they must be short-lived?
2. **A key that's busy in every other interval is all but lost in the quiet ones.** It sends 100,000 and 500 in turn. The busy intervals kept about 1,600, and the quiet ones 0 to 5, though all 500 fit the target. README.md's "well under the target" doesn't suggest so few.
3. **With the default salt, an outsider can inflate the totals.** Of 50,000 events an interval, 2,000 had the identifier `lucky-1269681`, from the tests. Volume stayed at about 2,090, and from the ninth such interval the weights added up to 1.2 million. Should the salt have a default?
4. **A replay that's newest first never ends an interval.** Sixty intervals of 50,000 events kept 1,756 in all, and 90 of a rare key's 300. Oldest first, they kept 59,367, and all 300. README.md's advice on replays doesn't say that order matters.
