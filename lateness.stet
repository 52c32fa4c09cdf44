// Tells a few late events from a clock that has gone back, by how many have come in a row and how
// much time they cover.

import ./shares { Count }

const events_to_go_back = 100
const intervals_to_go_back = 2

// Late events in a row. An empty run has no earliest time, so it holds one that's after any other.
pub type LateRun {
  pub readonly events: Count = 0,
  pub readonly earliest: MonotonicTime = MonotonicTime.distant_future(),
}
  claim @events > 0 or @earliest == MonotonicTime.distant_future()

pub fn LateRun.new() -> LateRun { LateRun {} }

pub fn LateRun.add(edit self, time: MonotonicTime) {
  @events += 1
  @earliest = min(@earliest, time)
}

// Whether a call at `now`, which is late too, shows that the clock has gone back.
pub fn LateRun.shows_clock_went_back(self, now: MonotonicTime, interval: Duration) -> Bool {
  @events >= events_to_go_back and now - @earliest >= interval * intervals_to_go_back
}
