// Tells a few late events from a clock that has gone back, by how many have come in a row and how
// much time they cover.
//
// Going back gives old intervals new targets, and events that are merely out of order can look just
// the same. So it's easy only once in ten intervals, and each repeat is ten times as hard as the
// last.

import ./shares { Count }

const events_to_go_back = 100
const intervals_to_go_back = 2
const intervals_to_stop_repeating = 10
const events_for_first_repeat = 1000
const growth_per_repeat = 10

// Late events in a row. An empty run has no earliest time, so it holds one that's after any other.
pub type LateRun {
  pub readonly events: Count = 0,
  pub readonly earliest: MonotonicTime = MonotonicTime.distant_future(),
}
  claim @events > 0 or @earliest == MonotonicTime.distant_future()

pub fn LateRun.new() -> LateRun { LateRun {} }

pub fn LateRun.add(edit self, time: MonotonicTime) {
  @events += 1
  @earliest = min(@earliest, time)
}

// What the sampler remembers of going back. No silence clears it.
pub type Setbacks {
  // The time of the call that last took the sampler back.
  pub readonly last: MonotonicTime? = none,

  // The run that the next repeat needs.
  pub readonly events_to_repeat: Count = events_for_first_repeat,
}

pub fn Setbacks.new() -> Setbacks { Setbacks {} }

// Notes that a call at `now` has taken the sampler back.
pub fn Setbacks.add(edit self, now: MonotonicTime, interval: Duration) {
  if @is_repeat(now, interval) { @events_to_repeat *= growth_per_repeat }
  @last = now
}

// Whether going back at `now` would be a repeat. It is at any time before the last one's too.
fn Setbacks.is_repeat(self, now: MonotonicTime, interval: Duration) -> Bool {
  @last is some(last) and now - last < interval * intervals_to_stop_repeating
}

// Whether a call at `now`, which is late too, shows that the clock has gone back.
pub fn LateRun.shows_clock_went_back(
  self,
  now: MonotonicTime,
  interval: Duration,
  setbacks: Setbacks,
) -> Bool {
  needed = if setbacks.is_repeat(now, interval) {
    setbacks.events_to_repeat
  } else {
    events_to_go_back
  }

  @events >= needed and now - @earliest >= interval * intervals_to_go_back
}
