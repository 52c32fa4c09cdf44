# sampler

This Stet package thins a stream of telemetry to about the number of events that you can afford to keep. You name each kind of event with a key, and set a target for each interval of time. The sampler keeps rare kinds whole, and keeps one in so many of each common kind. Every kept event has a weight, which says how many events it stands for, so adding up the weights estimates the true count.

## Sampling events
Add the package with `stet add PATH/TO/THIS/FOLDER telemetry/sampler`. Make one sampler, and give `sample` each event's key, identifier and time. It returns the event's weight, or none if you should drop the event.

This program, which `stet run demo/first.stet` runs, makes up five minutes of traffic and asks for 1,000 events every 30 seconds.

```stet
import telemetry/sampler { Sampler, Settings }

fn main() {
  start = Clock.monotonic()
  var events = Sampler.new(Settings { target: 1000, interval: 30s, max_keys: 100 }, start)
  var sent = Map<Text, Int>(), kept = Map<Text, Int>(), weights = Map<Text, Int>()

  // An event comes every millisecond. A live service would pass Clock.monotonic() as its time.
  for n in 0..300_000 {
    key = if n % 20_000 == 19_999 { "GET /cart 500" } else { "GET /cart 200" }
    sent.increment(key)
    if events.sample(key, "trace-{n}", start + 1ms * n) is some(weight) {
      // This is where you'd send the event on, with its weight.
      kept.increment(key)
      weights.get_or_insert(key, 0) += weight
    }
  }

  for key, count in sent {
    Console.print("{key}: sent {count}, kept {kept[key]}, weights add up to {weights[key]}")
  }
}
```
```
GET /cart 200: sent 299985, kept 9937, weights add up to 300353
GET /cart 500: sent 15, kept 15, weights add up to 15
```

It kept about 10,000 events, with every error among them, and the weights come close to the true counts. `stet run demo/main.stet` shows the same through a surge.

`max_keys` is the number of *places*, which are for keys that get a rate of their own. Any other keys share one rate, in the *overflow*. Keep the places well under the target, because the volume is split among all that are taken. The example asks for 100, since the default of 500 is too many for this target: a flood of one-off keys could then thin a regular error with five events to one in 5, and with 100 that error stays whole.

Three more choices decide whether the results are good, and [Limits](#limits) says what goes wrong otherwise.
- Use identifiers that are short-lived, like a trace's, or else far more numerous than the rates.
- Pass arrival times from one clock where you can, since the events' own timestamps may be wrong or out of order. To replay recorded events, use a new sampler each time, send them oldest first, and pass a fixed start plus each event's offset.
- Set a secret `salt` if outsiders choose the identifiers.

## What's proved, and what's only tested
**It's only tested that enough events are dropped to hold the target.** The proofs say what a weight means, which keys are spared, and what's counted. They hold for every call that returns, with any settings.

These things are proved:
- A kept event's weight is exactly the rate in force when it was judged. At a rate of N, an event is kept if, and only if, its identifier's hash is in the lowest Nth of the range, so a rate of 1 keeps every event.
- An identifier that's kept at one rate is kept at every denser one, under any key and by any sampler with the same salt.
- Whenever rates are recalculated, a key is thinned no more than any key, in any group, that has had as many events or more, both in this interval and in the last. Between recalculations the order is by [estimates](#rates).
- A key is kept whole, in a surge too, while its counts in this interval and in the last are each within an [even split](#rates) of the budget, provided that the split is at least one event.

A key in an overflow goes by that whole overflow's counts, so the last two don't protect a rare key in a busy overflow. The finer rules below are proved too, where they're in a list headed "Proved".

These things are only tested:
- Volume ends up near the target, including in a surge, in batches, after a bad time and after a change of target. Timestamps that are off by up to a minute, with an interval of 10 s, don't multiply it.
- The hash spreads identifiers evenly, so that with short-lived ones the weights add up to about the true count.
- Each recalculation gives its search the right estimates and the right budget, and measures each pace over the right events and time.
- `rates()` lists the right keys and rates, and an overflow's rate is reported rightly while no key is in it.
- The finer rules that aren't in a list headed "Proved" hold, such as how a raise lowers estimates.

Besides fixed cases, the tests compare the sampler's weights, estimates, rates and reports with a plain model's. They do so on generated streams that have groups, surges, silences, late events, clocks that are set back, targets that change and more keys than places. It's checked at run time that settings and new targets are in range, and that counts and sums don't overflow.

## Settings and calls
| Setting | Default | Meaning |
|-|-|-|
| `target` | | How many events to keep in each interval, over all keys. It's 1 or more. |
| `interval` | | How often the rates are recalculated. |
| `max_keys` | 500 | The places for keys that are in no group. |
| `salt` | zeros | The 16-byte key under which identifiers are hashed, by SipHash-2-4. |
| `groups` | none | [Sets of keys](#groups) that have their own places and overflow. |

| Call | What it gives or does |
|-|-|
| `rate(key)`, `rates()` | The rate in force for one key, or for each key of this interval or the last that isn't in an overflow. |
| `estimate(key)` | The count per interval that the key's rate follows from. |
| `is_overflow(key)` | Whether the key is in an overflow. |
| `overflow_rate()` | The rate of the ungrouped keys' overflow. |
| `group_of(key)` | The position of the key's group, from 0, or none. |
| `report()` | This interval's places and events, [by group](#groups). |
| `kept()`, `overshoot()` | This interval's volume, and what's still owed from earlier ones. |
| `advance(now)` | Moves time on without an event. Reading changes nothing, so call this first after a silence. |
| `set_target(target, now)` | Asks for a [new target](#changing-the-target). |

A sampler is a plain value that uses no ports. If one sampler feeds another, give them different salts and multiply the weights.

## Groups
Once the places are full, a new key goes to the overflow, however rare it is. A group can reserve room for the keys that matter, or fence in those that flood you. This program, `demo/groups.stet`, does both.

```stet
import telemetry/sampler { Group, Sampler, Settings }

fn main() {
  groups: List<Group> = [
    // Errors have places that no other key can take.
    Group { suffix: " 500", places: 20 },

    // One-off keys take no places at all, and are sampled as one.
    Group { prefix: "GET /user/", places: 0 },
  ]

  start = Clock.monotonic()
  var events = Sampler.new(Settings { target: 1000, interval: 30s, max_keys: 50, groups }, start)
  for n in 0..600_000 {
    key = if n % 20_000 == 19_999 {
      "GET /page/{n / 20_000} 500"
    } else if n % 2 == 0 {
      "GET /user/{n} 200"
    } else {
      "GET /page/{n / 2 % 80} 200"
    }

    _ = events.sample(key, "trace-{n}", start + 300us * n)
  }

  names = ["errors", "users", "ungrouped"]
  for position, row in events.report() {
    room = "places taken: {row.places_taken}, overflowed: {row.overflowed}"
    Console.print("{names[position]}: kept {row.kept} of {row.events} ({room})")
  }
}
```
```
errors: kept 5 of 5 (places taken: 5, overflowed: 0)
users: kept 20 of 50000 (places taken: 0, overflowed: 50000)
ungrouped: kept 948 of 49995 (places taken: 50, overflowed: 18745)
```

A group's `prefix` and `suffix` are empty by default. Its `places` come on top of `max_keys`, and count toward the places that should stay well under the target. Its keys that find no place share its own overflow. The ungrouped keys work as one more group, with `max_keys` places.

A group gives room, and no better rate. All keys share one budget, for which each overflow competes as one key, and surges, silences and going back apply to all groups together. A group that matches no key changes no answer. The groups are tried in order for each event, so a long list costs time.

`report()` has a row for each group, in order, and a last for the ungrouped keys. A row gives `places_taken`, which includes those kept from the last interval, the counts `events`, `overflowed` and `kept`, and the `overflow_rate`. A group that's meant to reserve room needs more places if its events overflow.

Proved:
- A key belongs to the first group whose `prefix` it begins with and whose `suffix` it ends with, byte for byte, so a group that an earlier one hides gets no keys. An empty one always matches, and the two may overlap in the key.
- Only a group's own keys take its places, and a key is in the overflow if, and only if, other keys hold them all. A group holds counts for no more keys than it has places in this interval, and as many from the last.
- A key takes a free place with its first event, and holds it until the interval ends. It keeps it then if, and only if, it had a place and events in both that interval and the one before.
- Each event is counted once, in its own group's row: under `events`, under `overflowed` if it went to the overflow, and under `kept` if it was kept. Those counts restart with each interval, and the rows' `kept` add up to `kept()`.
- A key in an overflow has its row's overflow rate. What it sends there never counts as its own, even after it leaves.

## Changing the target
`set_target` changes the volume and keeps all the counts, which a new sampler would have to learn again. It first does what `advance(now)` does. Higher and lower go by the target that's then in force, which `events.settings.target` shows.

```stet
// An incident begins. This applies at once.
events.set_target(10_000, Clock.monotonic())

// It's over. This applies when the current interval ends.
events.set_target(1000, Clock.monotonic())
```

A raise fits the estimates of the recent keys and the overflows to the budget that the new target and the overshoot give, so common keys get more detail. It can lower an estimate that a surge projected, so that rare keys stay whole and the rates stay in order. A key that has had no more than an even split of the new target loses its projected pace, and no estimate stays above that of a key that has had as many events or more, both in this interval and in the last. A lower target changes no answer while it waits.

Proved:
- Beyond its advance, the call changes no count of events, no place and no overshoot, and makes no rate sparser.
- A higher target is in force at once, for the budget, for surges and for settling all that the interval keeps.
- A lower target waits until the current interval ends, by time or by going back, and that interval is settled under the old one. Overshoot is then cut to nine new targets if it's more, and paid back under the new one.
- Each call replaces any target that's waiting, so asking for the one in force only cancels that.

## Rates
An interval's *budget* is its target, less an allowance for *overshoot*, which is what earlier intervals kept beyond theirs. A key's *estimate* is its count in the last interval, or its count so far in this one if that's more, unless a surge has raised it. Every key is offered the same *share* of the budget. One that needs less is kept whole, and the rest divide what it leaves.

An *even split* divides the budget of the latest recalculation, which is rounded down by less than a billionth of the target. It's split among the places taken in all groups (in this interval or the last, whichever had more), the ungrouped overflow, and each other overflow that has had events in either interval.

Proved:
- A key's rate is the densest that brings its estimate within the share. No event makes its own key's rate denser within an interval.
- Given estimates and a budget, the search finds the share that plans nearest to that budget, of those from an even split up to twice the budget.
- When an interval with events ends, a key's estimate becomes the count under its own name, or the overflow's count if the key is now in the overflow.
- A *surge* comes at the very event by which an interval has kept more than its budget and an eighth of the target, and again after every further eighth. No other event recalculates the rates early, and a surge never makes one denser.
- A surge raises a key's estimate to its projected pace, unless the key has had no more than an even split of the target. An estimate goes higher only to match the pace of a key or an overflow, in any group, that has had no more events in this interval, so a burst can thin a commoner key too.
- Every kept event is counted against the target. Overshoot is carried over, up to nine targets' worth, and any overshoot lowers the budget until it's paid back.

## Silences and late events
Intervals are laid end to end, in both directions, from the time that the sampler was made. One is empty if no key at all had an event in it, and "the last interval" always skips the empty ones. Through a silence, the rates follow the budget as overshoot is paid back, and it makes no difference whether you call `advance` meanwhile.

A time is *late* if it's before the start of the current interval. Many late events can mean that an earlier timestamp was far ahead, or that the clock was set back, and the sampler recovers by *going back*. Events that are merely out of order can look the same, so it's harder to go back repeatedly: the sampler would rather keep too little than everything.

Proved:
- Up to nine empty intervals in a row change no count, estimate or place, and the tenth clears them all. Each pays back one target of overshoot.
- A late event counts in the current interval. Late events in a row make a run, which ends at any call whose time isn't late. An `advance` never adds to it.
- A late call takes the sampler back if, and only if, the run has 100 events (or more, for a repeat) and the call is at least two intervals after the run's earliest time. Otherwise the run goes on.
- Going back ends the current interval as an ordinary one, with its counts and overshoot carried over. Any new interval is the one on the original grid that holds the time of the call that began it.
- Going back is a *repeat* if the call's time is earlier than ten intervals after that of the call that last took the sampler back, which includes any time before that call's. The first repeat needs a run of 1,000 events, and each further one ten times as many. Nothing else changes that number, not even a silence, and no amount or order of traffic gets around it.

## Limits
### The totals can be wrong
- **An outsider who knows the salt can inflate the totals,** and everyone knows the default. They can choose an identifier that's always kept, and each of its events then gets the full weight. With one event in 25 carrying such an identifier, the weights added up to 23 times the true count.
- **A few lasting identifiers, such as hosts or users, bias the totals.** At a given rate, an identifier is always kept or always dropped, so a key may keep nothing for many intervals. And since the rates react to which are kept, the sums of weights come out too high on average. With 20 identifiers for a key at 50 times the target, about two such sets in three kept nothing in twenty intervals, yet the sums averaged 1.6 times the true count.

### It can keep too little
- **The interval in which traffic falls can keep almost nothing,** because a fall is noticed only when its interval ends. Under a target of 1,000, intervals of 100,000, 500, 100,000 and 500 events kept 1,606, 4, 1,610 and 2.
- **One source whose clock is stuck far ahead holds volume very low, for as long as it sends in every interval.** Its events aren't late, so each one ends the run, and no interval ever ends. Under a target of 1,000, nine intervals of 5,000 events, each with one such event, kept 1,292 in all.
- **After any bad time, volume is low until the sampler goes back,** and rare keys may be thinned. The wait starts again with each further bad time that isn't late.
- **Recovery from a second bad time can take ten intervals,** since going back any sooner is a repeat. It can take longer if the clock is set back again and again, or if a bad time itself took the sampler back. Then it waits for a repeat's full run, or for the real times to catch up.
- **Lowering the target after a surge can starve the next intervals,** since they pay back under the new target what the surge kept beyond the old one. Going from 10,000 to 1,000 after an interval that kept 16,401, the next nine kept only 129 to 624, and rare errors were thinned. To avoid it, lower the target when `overshoot()` is small and the current interval isn't surging.
- **Rates are whole and steady,** so the plan can miss the budget by up to a third when traffic is only a little over it. A steady 1,400 events under a target of 1,000 keep about 700.
- **No shortfall is saved up.** A quiet night doesn't pay for a flood in the morning.

### It can keep too much
- **An interval with a surge typically keeps 1.5 to 2 times the target,** and so does a busy first one. It can keep several times the target if many busy keys are new and arrive one after another. A raise early in a surge can let that surge through again.
- **Batches need an interval that's no shorter than the time between them.** Otherwise one stray event between two batches makes its interval not empty, and replaces the first batch's counts. The second is then met as a surge of new keys, and can keep several times the target.
- **A long, unbroken backlog of old events can take the sampler back.** Each old interval then gets a target of its own, and the return to the present counts as a silence.

### Rare keys can be thinned
- **The target wins over rare keys.** They're thinned if they alone exceed the budget. Overshoot and another key's surge both lower the budget for all, so even a key that was whole when the interval began can be thinned then.
- **A rare key in a busy overflow is thinned with the rest.** While a flood of one-off keys lasts, a key that's new, or that missed an interval in which others sent, seldom gets a place, unless it's in another group than the flood. While regular keys fill all of a group's places, it never does.
- **A key that leaves the overflow starts as a new key does,** so for an interval it can be thinned less than a rarer one. If many busy keys swap between the places and the overflow in every interval, overshoot is never all paid back. Volume still holds at the target, but the budget is lower, so give those keys enough places. Busy keys that are new in every interval can hold overshoot at its limit.
