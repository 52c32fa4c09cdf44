// Tells a few late events from a clock that has gone back, by how many have come in a row and how
// much time they cover.
//
// Going back gives old intervals new targets, and events that are merely out of order can look just
// the same. So it's easy only once in ten intervals, and each repeat is ten times as hard as the
// last.

import ./shares { Count }

const events_to_go_back = 100
const intervals_to_go_back = 2
const intervals_to_stop_repeating = 10
const events_for_first_repeat = 1000
const growth_per_repeat = 10

pub type Lateness {
  // The run of late events in a row. An empty run has no earliest time, so it holds one that's
  // after any other.
  pub readonly run_events: Count = 0,
  pub readonly run_earliest: MonotonicTime = MonotonicTime.distant_future(),

  // The time of the call that last took the sampler back, and the run that the next repeat needs.
  // No silence clears these.
  pub readonly went_back_at: MonotonicTime? = none,
  pub readonly events_to_repeat: Count = events_for_first_repeat,
}
  claim @run_events > 0 or @run_earliest == MonotonicTime.distant_future()

pub fn Lateness.new() -> Lateness { Lateness {} }

pub fn Lateness.add_to_run(edit self, time: MonotonicTime) {
  @run_events += 1
  @run_earliest = min(@run_earliest, time)
}

pub fn Lateness.end_run(edit self) {
  @run_events = 0
  @run_earliest = MonotonicTime.distant_future()
}

// The rule for a late call at `now`. This must share no code or constant with `try_going_back`.
pub spec fn Lateness.shows_clock_went_back(self, now: MonotonicTime, interval: Duration) -> Bool {
  require interval > 0s

  is_repeat = @went_back_at is some(last) and (now - last) / interval < 10
  needed = if is_repeat { @events_to_repeat } else { 100 }
  @run_events >= needed and (now - @run_earliest) / interval >= 2
}

pub spec fn Lateness.has_same_record_as(self, other: Lateness) -> Bool {
  @went_back_at == other.went_back_at and @events_to_repeat == other.events_to_repeat
}

// Whether a late call at `now` takes the sampler back. If so, that goes on record and ends the run.
pub fn Lateness.try_going_back(edit self, now: MonotonicTime, interval: Duration) -> Bool {
  proved require interval > 0s

  // A late time is never the last there is, so no gap below is as long as the longest Duration.
  proved require now < MonotonicTime.distant_future()

  claim result == (old self).shows_clock_went_back(now, interval)
  claim if result { @went_back_at == now and @run_events == 0 } else { self == old self }

  // Any time before the last one's is a repeat too.
  is_repeat = @went_back_at is some(last) and now - last < interval * intervals_to_stop_repeating
  needed = if is_repeat { @events_to_repeat } else { events_to_go_back }
  if @run_events < needed or now - @run_earliest < interval * intervals_to_go_back { return false }

  if is_repeat { @events_to_repeat *= growth_per_repeat }
  @went_back_at = now
  @end_run()
  true
}
