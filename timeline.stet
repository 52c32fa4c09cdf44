// Keeps track of which interval is the current one. Intervals are laid end to end, in both
// directions, from the time that the timeline was made.

import ./lateness { Lateness }
import ./shares { Count }

pub type Interval = Duration where it > 0s

pub type Timeline {
  // When the current interval began. An earlier time is late.
  pub readonly start: MonotonicTime,

  // The latest time that a call has given in this interval.
  pub readonly latest: MonotonicTime,
  pub readonly lateness: Lateness,
}
  claim @start <= @latest

pub fn Timeline.new(now: MonotonicTime) -> Timeline {
  Timeline { start: now, latest: now, lateness: Lateness.new() }
}

spec fn Timeline.goes_back(self, now: MonotonicTime, interval: Interval) -> Bool {
  now < @start and @lateness.shows_clock_went_back(now, interval)
}

// How many intervals a call at `now` ends. Going back ends one, however far it goes.
pub spec fn Timeline.intervals_ended(self, now: MonotonicTime, interval: Interval) -> Int {
  if @goes_back(now, interval) { 1 } else { max((now - @start) / interval, 0) }
}

// Whether this is the timeline that a call at `now` makes of `before`.
pub spec fn Timeline.follows(
  self,
  before: Timeline,
  now: MonotonicTime,
  interval: Interval,
) -> Bool {
  // A late call changes nothing, unless it goes back.
  goes_back = before.goes_back(now, interval)
  if now < before.start and not goes_back { return self == before }

  // Any other ends the run, and is in the interval on the grid that holds its time.
  is_new = before.intervals_ended(now, interval) >= 1
  @lateness.run_events == 0
    and (not goes_back or @lateness.went_back_at == now)
    and 0s <= now - @start < interval
    and (@start - before.start) % interval == 0s
    and if is_new {
      @latest == now
    } else {
      @start == before.start and @latest == max(before.latest, now)
    }
}

// Moves to the interval that `now` counts in, and returns how many have ended.
pub fn Timeline.advance(edit self, now: MonotonicTime, interval: Interval) -> Count {
  claim result == (old self).intervals_ended(now, interval)
  claim @follows(old self, now, interval)

  elapsed = now - @start
  if elapsed < 0s {
    if not @lateness.try_going_back(now, interval) { return 0 }
    @begin_interval_at(now, interval)
    return 1
  }

  @lateness.end_run()
  if elapsed < interval {
    @latest = max(@latest, now)
    return 0
  }

  @begin_interval_at(now, interval)
  elapsed / interval
}

// Begins the interval on the grid that holds `now`.
fn Timeline.begin_interval_at(edit self, now: MonotonicTime, interval: Interval) {
  // Otherwise that interval could start before the earliest time there is.
  proved require now >= @start or now - MonotonicTime.distant_past() >= interval

  claim 0s <= now - @start < interval and (@start - old @start) % interval == 0s

  elapsed = now - @start
  @start += elapsed.round_down(interval)
  @latest = now
}

// Whether this is `before`, but with an event at `now` added to the run if it's late.
pub spec fn Timeline.has_counted(self, now: MonotonicTime, before: Timeline) -> Bool {
  @start == before.start
    and @lateness.has_same_record_as(before.lateness)
    and if now < @start {
      @lateness.run_events == before.lateness.run_events + 1
        and @lateness.run_earliest == min(before.lateness.run_earliest, now)
    } else {
      @lateness.run_events == 0
    }
}

// Notes an event, once the timeline has advanced to `now`.
pub fn Timeline.add_event(edit self, now: MonotonicTime) {
  if now < @start { @lateness.add_to_run(now) }
}

// If this has gone back from `before`, the call that did it is on record. It came ten intervals or
// more after the last that did, or else had a repeat's full run and made the next ten times as
// hard. If not, the record is as it was. This is about the harm, so it doesn't use `goes_back`.
pub spec fn Timeline.only_goes_back_if_earned(self, before: Timeline, interval: Interval) -> Bool {
  if @start >= before.start { return @lateness.has_same_record_as(before.lateness) }

  now = @lateness.went_back_at else return false
  needed = before.lateness.events_to_repeat
  is_spaced = before.lateness.went_back_at is not some(last) or (now - last) / interval >= 10
  0s <= now - @start < interval
    and if is_spaced {
      @lateness.events_to_repeat == needed
    } else {
      before.lateness.run_events >= needed and @lateness.events_to_repeat == 10 * needed
    }
}
