# sampler

A Stet package that samples telemetry down to about a target number of events per interval. Each kind of event gets its own one-in-so-many rate: rare kinds are kept whole, and common ones are thinned. A kept event has a weight, which says how many events it stands for, so adding up weights estimates the true count, as long as identifiers are short-lived or very numerous (see [Limits](#limits)).

## Using it
Add it with `stet add PATH/TO/THIS/FOLDER telemetry/sampler`.

```stet
import telemetry/sampler { Sampler, Settings }

fn main() {
  start = Clock.monotonic()
  var events = Sampler.new(Settings { target: 1000, interval: 30s, max_keys: 100 }, start)
  var sent = Map<Text, Int>(), kept = Map<Text, Int>(), weights = Map<Text, Int>()

  // An event comes every millisecond. A live service would pass Clock.monotonic() as its time.
  for n in 0..300_000 {
    key = if n % 20_000 == 19_999 { "GET /cart 500" } else { "GET /cart 200" }
    sent.increment(key)
    if events.sample(key, "trace-{n}", start + 1ms * n) is some(weight) {
      // This is where you'd send the event on, with its weight.
      kept.increment(key)
      weights.get_or_insert(key, 0) += weight
    }
  }

  for key, count in sent {
    Console.print("{key}: sent {count}, kept {kept[key]}, weights add up to {weights[key]}")
  }
}
```
```
GET /cart 200: sent 299985, kept 9937, weights add up to 300353
GET /cart 500: sent 15, kept 15, weights add up to 15
```

It asks for 100 places because the budget is split among all that are taken, and the default of 500 is too many for this target. With 500, a flood of one-off keys can take a regular error with five events to a rate of 5. With 100, that error stays whole.

`stet run demo/main.stet` shows the rates and the volume through a surge.

| Setting | Default | Meaning |
|-|-|-|
| `target` | | Events to keep in each interval, over all keys. `set_target` changes it. |
| `interval` | | How often the rates are recalculated. If events come in batches, make it no shorter than the time between them. |
| `max_keys` | 500 | Ungrouped keys that get a rate of their own. The rest share the overflow rate. Keep it and the groups' places together well under `target`, or a flood of keys leaves too little for the rare ones. |
| `salt` | zeros | The 16-byte key under which identifiers are hashed, by SipHash-2-4. Samplers with the same salt agree on what to keep. Make it secret if outsiders choose identifiers. |
| `groups` | none | Sets of keys that have their own places and overflow. See [Groups](#groups). |

| Call | What it does |
|-|-|
| `sample(key, id, now)` | Counts an event, and returns its weight, or none if it's to be dropped. |
| `rate(key)`, `rates()` | The rate in force for one key, or for each recent key that isn't in an overflow. |
| `estimate(key)` | The count per interval that the key's rate follows from. |
| `is_overflow(key)` | Whether a key is in an overflow: its group's, or that of the ungrouped keys. |
| `overflow_rate()` | The rate of the ungrouped keys' overflow. |
| `group_of(key)` | The position of the key's group, from 0, or none. |
| `report()` | This interval's places and events, for each group and for the ungrouped keys. |
| `kept()`, `overshoot()` | This interval's volume, and what's still owed from earlier ones. |
| `advance(now)` | Moves time on without an event, before you read rates after a silence. |
| `set_target(target, now)` | Asks for a new target, of 1 or more. See [Changing the target](#changing-the-target). |

**As `now`, pass arrival times from one clock where you can,** and not the events' own timestamps, which may be wrong or out of order. To replay recorded events, use a new sampler each time, send them oldest first, and pass a fixed start plus each event's offset.

A sampler is a plain value that uses no ports. If one sampler feeds another, give them different salts and multiply the weights.

## Changing the target
`set_target` changes the volume and keeps all the counts, which a new sampler would have to learn again.

```stet
// An incident begins. This applies at once.
events.set_target(10_000, Clock.monotonic())

// It's over. This applies when the current interval ends.
events.set_target(1000, Clock.monotonic())
```

The call first does what `advance(now)` does. Beyond that, it changes no count of events, no place and no overshoot. Higher and lower go by the target that's then in force, which `events.settings.target` shows.

- **A higher target applies at once.** The rates are recalculated, to fit the estimates of the recent keys and the overflows to the budget that the new target and the overshoot give. No rate gets sparser. Later surges go by the new target, and all that the interval keeps is set against it.
- **A raise can lower an estimate that a surge projected,** so that rare keys stay whole and the rates stay in order. A key that has had no more than an even split of the new target loses its projected pace, and no estimate stays above that of a key that has had as many events or more, both in this interval and in the last.
- **A lower target waits** until the current interval ends, by time or by going back, and changes no answer until then. That interval is settled under the old target. Then overshoot is cut to nine new targets if it's more, and each empty interval that follows pays back one new target. After a surge, that can leave [little for the next intervals](#limits).
- **Each call replaces any target that's waiting,** so asking for the one in force only cancels that.

## Groups
Once the places are full, a new key goes to the overflow, however rare it is. A group can reserve room for the keys that matter, or fence in those that flood you. This does both, and `stet run demo/groups.stet` runs it:

```stet
import telemetry/sampler { Group, Sampler, Settings }

fn main() {
  groups: List<Group> = [
    // Errors have places that no other key can take.
    Group { suffix: " 500", places: 20 },

    // One-off keys take no places at all, and are sampled as one.
    Group { prefix: "GET /user/", places: 0 },
  ]

  start = Clock.monotonic()
  var events = Sampler.new(Settings { target: 1000, interval: 30s, max_keys: 50, groups }, start)
  for n in 0..600_000 {
    key = if n % 20_000 == 19_999 {
      "GET /page/{n / 20_000} 500"
    } else if n % 2 == 0 {
      "GET /user/{n} 200"
    } else {
      "GET /page/{n / 2 % 80} 200"
    }

    _ = events.sample(key, "trace-{n}", start + 300us * n)
  }

  names = ["errors", "users", "ungrouped"]
  for position, row in events.report() {
    room = "places taken: {row.places_taken}, overflowed: {row.overflowed}"
    Console.print("{names[position]}: kept {row.kept} of {row.events} ({room})")
  }
}
```
```
errors: kept 5 of 5 (places taken: 5, overflowed: 0)
users: kept 20 of 50000 (places taken: 0, overflowed: 50000)
ungrouped: kept 948 of 49995 (places taken: 50, overflowed: 18745)
```

- **Matching.** A key belongs to the first group whose `prefix` it begins with and whose `suffix` it ends with, byte for byte. Both are empty by default, an empty one always matches, and the two may overlap in the key. A group that an earlier one hides gets no keys. The groups are tried in order for each event, so a long list costs time.
- **Places.** A group's `places` come on top of `max_keys`, and none is ever lent. Its keys that find no place share its own overflow, so a group with no places samples all its keys as one. **Keep all the places together well under the target.**
- **One target.** A group gives room, and no better rate. All keys share one budget, for which each overflow competes as one key. Surges, silences and going back apply to all groups together, and an interval is empty only if no key at all had an event.

`report()` has a row for each group, in order, and a last for the ungrouped keys. A group that's meant to reserve room needs more if its events overflow. Asking changes nothing, so call `advance` first after a silence.

| Field | Meaning |
|-|-|
| `places_taken` | The places in use, including those kept from the last interval. |
| `events` | The events counted in this interval, kept or not. |
| `overflowed` | How many of those went to its overflow. |
| `kept` | How many of its events were kept. These add up to `kept()`. |
| `overflow_rate` | Its overflow's rate now. |

## How rates are set
- **Estimates.** A key's estimate is its count in the last interval, or its count so far in this one if that's more.
- **Shares.** Every key is offered the same share of the budget. One that needs less is kept whole, and the rest divide what it leaves. Rates are whole numbers, so the plan can miss the budget by up to a third, when traffic is only a little over it.
- **Surges.** Once an interval has kept its budget and an eighth of the target more, rates are recalculated early from each key's pace, and again after every further eighth. A key's estimate rises to its own pace, or to that of any key that has had no more events in this interval, so a burst can thin a commoner key too. An interval with a surge, like a busy first one, typically keeps 1.5 to 2 times the target, but several times the target if many busy keys are new and arrive one after another.
- **Overshoot.** What's kept beyond the target lowers the following budgets until it's paid back, up to nine targets' worth.
- **Falls.** A fall in traffic is noticed only when its interval ends, so the interval in which traffic drops sharply keeps well under the target.
- **Silences.** Up to nine empty intervals in a row change no count, estimate or place, and "the last interval" or "the last two" always skips the empty ones. The tenth clears every count and place. Each pays back one target of overshoot, and the rates follow the budget that this leaves. It makes no difference whether `advance` is called meanwhile.
- **Late events.** A time is late if it's before the start of the current interval, and a late event counts in the current interval. Late events in a row make a run, which any `sample` or `advance` that isn't late ends. An `advance` never adds to it.
- **Going back.** Once a run has 100 events, a late `sample` or `advance` that's at least two intervals after the run's earliest time takes the sampler back. The current interval ends as an ordinary one, with its counts and overshoot carried over, and the new one is the interval on the original grid that holds that call's time. So the sampler recovers from a timestamp that's far ahead, or a clock that's set back.
- **Repeats.** Events that are out of order can look like a clock that keeps going back, and the sampler would rather keep too little than everything. So going back is a repeat if the call's time is earlier than ten intervals after that of the call that last took the sampler back, which includes any time before that call's. The first repeat needs a run of 1,000 events in place of 100, the second 10,000, and each further one ten times as many. Nothing lowers that number, not even a silence, and only a repeat raises it. A call whose run is too short is an ordinary late call, and the run goes on.

## Limits
- **Identifiers must be short-lived, like a trace's, or far more numerous than the rates.** At a given rate, an identifier is always kept or always dropped. So with a few lasting ones, such as hosts or users, a key may keep nothing for many intervals. And since the rates react to which of them are kept, the sums of weights come out too high on average. With 20 identifiers for a key at 50 times the target, about two such sets in three kept nothing in twenty intervals, yet the sums averaged 1.6 times the true count.
- **The order of rates stops at each overflow.** A rare key in a busy overflow is thinned with the rest, and while a flood of one-off keys lasts, a rare key that's new, or that missed an interval in which others sent, seldom gets a place, unless it's in another group than the flood. A key that leaves the overflow starts as a new key does, so for an interval it can be thinned less than a rarer one.
- **The target wins over rare keys.** They're thinned too if they alone exceed the budget. Another key's surge lowers the budget for all, as overshoot does, so even rare keys that fit the target can be thinned then.
- **Rates are whole and steady, even when that leaves volume under the target.** A steady 1,400 events under a target of 1,000 keep about 700.
- **Overshoot can linger while busy keys swap places.** If many of them move between the places and the overflow in every interval, each starts as a new key, so overshoot settles above zero and is never all paid back. Volume still holds at the target, but the budget is lower. Give the busy keys enough places to avoid it.
- **Lowering the target after a surge can starve the next intervals.** What the surge kept beyond the old target is paid back under the new one, up to nine new targets. Going from 10,000 to 1,000 after an interval that kept 16,401, the next nine kept only 129 to 624, and rare errors were thinned. To avoid it, lower the target when `overshoot()` is small and the current interval isn't surging.
- **No shortfall is saved up.** A quiet night doesn't pay for a flood in the morning.
- **After a bad time, volume is low until the sampler goes back,** and rare keys may be thinned. The first time, that takes 100 events and two intervals, and the wait starts again with each further bad time that isn't late.
- **Recovery from a second bad time can take ten intervals,** since going back any sooner is a repeat. It can take longer if the clock is set back again and again, or if a bad time itself took the sampler back. Then the times may be far before that of the call that last took it back, so it waits for a repeat's full run, or for them to catch up.
- **Long backlogs of old events still cost extra volume.** One that's unbroken can take the sampler back, and then each old interval gets a target of its own, and the return to the present counts as a silence.
- **An interval with even one event isn't empty.** One stray event between two batches replaces the first batch's counts, so the second is met as a surge of new keys, and can keep several times the target. Use an interval that's no shorter than the time between batches.

## What's proved
These hold for every call that returns, with any settings. Here the ungrouped keys count as a group with `max_keys` places, and "the last interval" skips empty ones.

**That enough events are dropped to hold the target is only tested.** The proofs say what a weight means, which keys are spared, and what's counted.

**Weights**
- A kept event's weight is exactly the rate in force when it was judged. At a rate of N, an event is kept if, and only if, its identifier's hash is in the lowest Nth of the range. So a rate of 1 keeps every event.
- An identifier that's kept at one rate is kept at every denser one, under any key and by any sampler with the same salt.

**Rates**

A key in an overflow goes by that whole overflow's counts, and shares its rate. What it sends there never counts as its own, even after it leaves. So these rules don't protect a rare key in a busy overflow (see [Limits](#limits)).
- Whenever rates are recalculated, a key is thinned no more than any key, in any group, that has had as many events or more, both in this interval and in the last. Between recalculations the order is by estimates, which a surge may have raised above the counts.
- A key is kept whole, in a surge too, while its counts in this interval and in the last are each within an even split of the budget, provided that the split is at least one event.
  - The budget is that of the latest recalculation, rounded down by less than a billionth of the target. A surge lowers it, so a key that was whole when the interval began can still be thinned.
  - It's split among the places taken in all groups (in this interval or the last, whichever had more), the ungrouped overflow, and each other overflow that has had events in either interval.
- A key's rate is the densest that brings its estimate within the share. No event makes its own key's rate denser within an interval.
- Given estimates and a budget, the search for a share finds the one that plans nearest to that budget, of those from an even split up to twice the budget.

**Surges and overshoot**
- Rates are recalculated early at the very event that [makes a surge](#how-rates-are-set), and at no other. That never makes a rate denser.
- A surge raises a key's estimate to its projected pace, unless the key has had no more than an even split of the target. An estimate goes higher only to match the pace of a key that has had no more events.
- Every kept event is counted against the target, overshoot is carried over up to its limit, and any overshoot lowers the budget.

**Intervals**
- When an interval with events ends, a key's estimate becomes the count under its own name, or the overflow's count if the key is now in the overflow.
- Up to nine empty intervals in a row change no count, estimate or place, and the tenth clears them all.
- The sampler goes back exactly when [the rule](#how-rates-are-set) says, and that ends one interval. Intervals stay on their grid, and each new one holds the time of the call that began it.
- However much traffic comes, and in whatever order, a sampler that has gone back does so again only ten intervals or more after the time of the call that last took it back, or by a repeat with its full run. That run is 1,000 events at first. Each repeat makes it ten times as long, and nothing else changes it.

**Groups and places**
- A key's group is the first that it matches.
- A group holds counts for no more keys than it has places in this interval, and as many from the last.
- Only a group's own keys take its places. A key is in the overflow if, and only if, other keys hold them all.
- A key takes a free place with its first event, and holds it until the interval ends. It keeps it then if, and only if, it had a place and events in both that interval and the one before.
- Each event is counted once, in its own group's row of the report: under `events`, under `overflowed` if it went to the overflow, and under `kept` if it was kept. Those counts restart with each interval, and the rows' `kept` add up to `kept()`. A key in an overflow has its row's overflow rate.

**Changing the target**
- Beyond its advance, `set_target` changes no count of events, no place and no overshoot, and makes no key's rate sparser.
- A higher target is in force at once, for the budget, for surges and for settling the interval.
- Asking for any other target changes only which one is waiting. That one takes over when the interval has ended and been settled under the old one.

**Only tested**
- That volume ends up near the target, including in a surge, in batches, after a bad time and after a change of target.
- That timestamps which are off by up to a minute, with an interval of 10 s, don't multiply the volume.
- That each recalculation gives the search the right estimates and the right budget, and measures each pace over the right events and time. So it's only tested that a raise gives common keys more detail.
- That a raise lowers estimates just as [described](#changing-the-target), and that a waiting target changes no answer of later calls until the interval ends.
- That the hash spreads identifiers evenly over its range, so that with short-lived identifiers, weights add up to about the true count.
- Which keys and rates `rates()` lists, and the rate that's reported for an overflow while no key is in it.
- That a group which matches no key changes no answer.

Besides fixed cases, the tests compare the sampler's weights, estimates, rates and reports with a plain model's, on generated streams that have groups, surges, silences, late events, clocks that are set back, targets that change and more keys than places.

**Checked at run time:** that settings and new targets are in range, and that counts and sums don't overflow.
