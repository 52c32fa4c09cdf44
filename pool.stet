// Counts each key's events, and estimates from those counts how many it sends in an interval. A
// pool has places for only so many keys, and the rest are counted together as its overflow.

import ./paces { Projection, Standing }
import ./shares { Count }

// Events that arrive together have no pace to measure, so none is taken to last under 1/32 of an
// interval. A steeper surge is caught by the recalculations that follow.
const max_extrapolation = 32

// `last` is how many events the last interval brought, and `seen` how many this one has.
// `in_window` counts those since the last surge or the start of the interval, and `pace` is what a
// surge has projected, if anything.
type Tally { last: Count = 0, seen: Count = 0, in_window: Count = 0, pace: Count = 0 }
  claim @seen > 0 or @pace == 0
  claim @in_window <= @seen

fn Tally.add(edit self) {
  @seen += 1
  @in_window += 1
}

// A key that outruns what was expected is thinned as it goes, without waiting for a recalculation.
fn Tally.estimate(self) -> Count { max(max(@last, @pace), @seen) }

// What a whole interval would bring at the pace of `events` in `window`, up to 32 times as many.
spec fn pace(events: Int, window: Duration, interval: Duration) -> Int {
  if window.micros() * 32 <= max(interval.micros(), 0) { return events * 32 }
  events * interval.micros() / window.micros()
}

// The key's own pace: what the last `window` projects, unless it already has a higher one.
spec fn Tally.own_pace(self, window: Duration, interval: Duration, rare_limit: Int) -> Int {
  if @seen > rare_limit { max(@pace, pace(@in_window, window, interval)) } else { @pace }
}

fn Tally.project(self, window: Duration, interval: Duration, rare_limit: Count) -> Projection {
  claim result.count == @seen and result.pace == @own_pace(window, interval, rare_limit)

  at_pace = if window > 0s and interval / window < max_extrapolation {
    Int(i128(@in_window) * interval.micros() / window.micros())
  } else {
    @in_window * max_extrapolation
  }

  Projection { count: @seen, pace: if @seen > rare_limit { max(@pace, at_pace) } else { @pace } }
}

fn Tally.standing(self) -> Standing {
  Standing { count: @seen, last: @last, estimate: @estimate() }
}

spec fn Tally.is_limited(self, was: Tally, limits: Map<Standing, Count>, rare_limit: Int) -> Bool {
  limit = if was.seen > rare_limit { limits.get(was.standing()) else 0 } else { 0 }
  @last == was.last
    and @seen == was.seen
    and @in_window == was.in_window
    and @pace == min(was.pace, limit)
}

fn Tally.limited(self, limits: Map<Standing, Count>, rare_limit: Count) -> Tally {
  claim result.is_limited(self, limits, rare_limit)

  Tally { ..self, pace: if @seen > rare_limit { min(@pace, limits[@standing()]) } else { 0 } }
}

// Which keys compete for the budget, beside the overflow. When an interval begins it's those of the
// last interval, in a surge it's those that have a place, and at a raise it's the recent keys,
// which come from both.
pub type Competitors = last_interval | placed | recent

// The last interval's counts are apart from the places, so that a key which never comes back
// doesn't hold a place for an interval. Here "the last interval" always skips any empty ones.
pub type Pool {
  pub readonly places: Count,
  current: Map<Text, Tally> = Map(),
  previous: Map<Text, Count> = Map(),
  overflow: Tally = Tally {},

  // All that has been counted in this interval, and how much of that was kept.
  pub readonly events: Count = 0,
  pub readonly kept: Count = 0,
}
  claim @events == @current.values().sum(tally => tally.seen) + @overflow.seen
  claim @kept <= @events
  claim @current.size <= @places and @previous.size <= @places
  claim every _, count in @previous { count > 0 }
  claim every key, tally in @current { tally.last == (@previous.get(key) else 0) }

pub fn Pool.new(places: Count) -> Pool { Pool { places } }

pub fn Pool.is_overflow(self, key: Str) -> Bool {
  claim result == (@places_taken() == @places and not @has_place(key))

  @current.size >= @places and not @current.has(key)
}

pub fn Pool.overflow_estimate(self) -> Count { @overflow.estimate() }

// Whether the overflow has had events, in this interval or the last.
pub fn Pool.is_overflow_in_use(self) -> Bool { @overflow.seen > 0 or @overflow.last > 0 }

pub fn Pool.estimate(self, key: Str) -> Count {
  if @current.get(key) is some(tally) { return tally.estimate() }
  if @is_overflow(key) { return @overflow_estimate() }
  @previous.get(key) else 0
}

// The keys of this interval and the last that have an estimate of their own.
pub fn Pool.recent_keys(self) -> List<Text> {
  @current.keys() + @previous.keys().filter(key => @is_awaited(key))
}

// Whether the key has no place yet, and would get one with its next event.
fn Pool.is_awaited(self, key: Str) -> Bool { not @current.has(key) and not @is_overflow(key) }

// The events that have been counted in this interval under the key's own name.
pub spec fn Pool.seen(self, key: Str) -> Int { @current.get(key)?.seen else 0 }

// The same, for the last interval.
pub spec fn Pool.last_seen(self, key: Str) -> Int { @previous.get(key) else 0 }

pub fn Pool.overflow_seen(self) -> Count { @overflow.seen }

// This interval's count for the key, or for the whole overflow if the key is in it.
pub spec fn Pool.count(self, key: Str) -> Int {
  if @is_overflow(key) { @overflow_seen() } else { @seen(key) }
}

// The same, for the last interval.
pub spec fn Pool.last_count(self, key: Str) -> Int {
  if @is_overflow(key) { @overflow.last } else { @last_seen(key) }
}

// The part of this interval's count that has come since the last surge, or all if there was none.
pub spec fn Pool.in_window(self, key: Str) -> Int {
  if @is_overflow(key) { @overflow.in_window } else { @current.get(key)?.in_window else 0 }
}

// What the key's estimate would be after an early recalculation, going by its own pace.
pub spec fn Pool.projection(
  self,
  key: Str,
  window: Duration,
  interval: Duration,
  rare_limit: Int,
) -> Int {
  if @count(key) <= rare_limit { return @estimate(key) }
  max(@estimate(key), pace(@in_window(key), window, interval))
}

// Whether some key that has had at most `count` events has `estimate` as its own pace. The overflow
// counts as a key.
pub spec fn Pool.is_pace_within(
  self,
  count: Int,
  estimate: Int,
  window: Duration,
  interval: Duration,
  rare_limit: Int,
) -> Bool {
  (@overflow.seen <= count and @overflow.own_pace(window, interval, rare_limit) == estimate)
    or any _, tally in @current {
      tally.seen <= count and tally.own_pace(window, interval, rare_limit) == estimate
    }
}

// The larger of the key's count and the last interval's. Unlike an estimate, it's never projected.
pub spec fn Pool.need(self, key: Str) -> Int { max(@count(key), @last_count(key)) }

pub spec fn Pool.has_place(self, key: Str) -> Bool { @current.has(key) }

pub fn Pool.places_taken(self) -> Size { @current.size }

// How many keys had a place and events in the last interval.
pub fn Pool.last_places(self) -> Size { @previous.size }

// Whether only keys with more than `rare_limit` events have been given a pace.
pub spec fn Pool.spares_rare_keys(self, rare_limit: Int) -> Bool {
  (@overflow.seen > rare_limit or @overflow.pace == 0)
    and every _, tally in @current { tally.seen > rare_limit or tally.pace == 0 }
}

pub fn Pool.add(edit self, key: Str, is_kept: Bool) {
  claim @events == old @events + 1 and @kept == old @kept + Int(is_kept)
  claim if not (old self).is_overflow(key) { @seen(key) == (old self).seen(key) + 1 }
  claim every other: Text { other == key or @seen(other) == (old self).seen(other) }
  claim @overflow_seen() == (old self).overflow_seen() + Int((old self).is_overflow(key))
  claim @in_window(key) == (old self).in_window(key) + 1
  claim @need(key) == max((old self).need(key), (old self).count(key) + 1)

  // The key takes a place if one is free, and brings its estimate with it.
  claim @has_place(key) == not (old self).is_overflow(key)
  claim @estimate(key) == max((old self).estimate(key), @count(key))
  claim every other: Text {
    other == key or @has_place(other) == (old self).has_place(other)
  }

  claim @places_taken() >= (old self).places_taken() and @last_places() == (old self).last_places()
  claim if (old self).is_overflow_in_use() { @is_overflow_in_use() }
  claim every rare_limit: Int {
    if (old self).spares_rare_keys(rare_limit) { @spares_rare_keys(rare_limit) }
  }

  if edit @current.get(key) is some(tally) {
    tally.add()
  } else if @is_overflow(key) {
    @overflow.add()
  } else {
    @current[key] = Tally { last: @previous.get(key) else 0, seen: 1, in_window: 1 }
  }

  @events += 1
  @kept += Int(is_kept)
}

// The count and the own pace of each key that has a place, and of the overflow.
pub fn Pool.projections(
  self,
  window: Duration,
  interval: Duration,
  rare_limit: Count,
) -> List<Projection> {
  claim every key: Text {
    @count(key) == 0 or any own in result {
      own.count == @count(key)
        and max(@need(key), own.pace) == @projection(key, window, interval, rare_limit)
    }
  }

  claim every own in result {
    @is_pace_within(own.count, own.pace, window, interval, rare_limit)
  }

  claim every own in result { own.count > 0 or own.pace == 0 }
  claim if @spares_rare_keys(rare_limit) {
    every own in result { own.count > rare_limit or own.pace == 0 }
  }

  var projections = @current.map((_, tally) => tally.project(window, interval, rare_limit))
  projections.push(@overflow.project(window, interval, rare_limit))
  projections
}

// Whether the two pools differ in nothing but their paces.
pub spec fn Pool.has_same_counts_as(self, other: Pool) -> Bool {
  @places == other.places
    and @places_taken() == other.places_taken()
    and identical(@previous, other.previous)
    and @events == other.events
    and @kept == other.kept
    and @overflow.seen == other.overflow.seen
    and @overflow.last == other.overflow.last
    and every key: Text {
      @has_place(key) == other.has_place(key) and @seen(key) == other.seen(key)
    }
}

// Whether this pool is `before`, but with the pace that goes with each count.
pub spec fn Pool.has_paces(self, pace_by_count: Map<Count, Count>, before: Pool) -> Bool {
  @has_same_counts_as(before)
    and (every key: Text {
      @in_window(key) == 0
        and (@count(key) == 0 or pace_by_count.has(@count(key)))
        and @estimate(key) == max(@need(key), pace_by_count.get(@count(key)) else 0)
    })
    and every rare_limit: Int {
      if (every count, pace in pace_by_count { count > rare_limit or pace == 0 }) {
        @spares_rare_keys(rare_limit)
      }
    }
}

// Gives each key the pace that goes with its count, and starts a new window.
pub fn Pool.set_paces(edit self, pace_by_count: Map<Count, Count>) {
  proved require (pace_by_count.get(0) else 0) == 0

  claim @has_paces(pace_by_count, old self)

  for _, edit tally in @current {
    tally = Tally { ..tally, in_window: 0, pace: pace_by_count[tally.seen] }
  }

  @overflow = Tally { ..@overflow, in_window: 0, pace: pace_by_count[@overflow.seen] }
}

// The key's standing, or the whole overflow's if the key is in it.
pub spec fn Pool.standing(self, key: Str) -> Standing {
  Standing { count: @count(key), last: @last_count(key), estimate: @estimate(key) }
}

// The standing of each key that has a place, and of the overflow.
pub fn Pool.standings(self) -> List<Standing> {
  claim every key: Text { @count(key) == 0 or result.has(@standing(key)) }

  var standings = @current.map((_, tally) => tally.standing())
  standings.push(@overflow.standing())
  standings
}

// Whether this pool is `before`, but with its paces limited.
pub spec fn Pool.has_limited_paces(
  self,
  limits: Map<Standing, Count>,
  rare_limit: Int,
  before: Pool,
) -> Bool {
  @has_same_counts_as(before) and @spares_rare_keys(rare_limit) and every key: Text {
    limit = if @count(key) > rare_limit { limits.get(before.standing(key)) else 0 } else { 0 }
    @in_window(key) == before.in_window(key)
      and @estimate(key) == max(@need(key), min(before.estimate(key), limit))
  }
}

// Holds each pace to the limit for its key's standing, and drops it if the key has had no more than
// `rare_limit` events.
pub fn Pool.limit_paces(edit self, limits: Map<Standing, Count>, rare_limit: Count) {
  claim @has_limited_paces(limits, rare_limit, old self)

  for _, edit tally in @current {
    invariant every key, now in @current {
      (old @current).get(key) is some(was)
        and if _rest.has(key) { now == was } else { now.is_limited(was, limits, rare_limit) }
    }

    tally = tally.limited(limits, rare_limit)
  }

  @overflow = @overflow.limited(limits, rare_limit)
}

// How many keys those are.
pub spec fn Pool.number_of(self, competitors: Competitors) -> Int {
  match competitors {
    :last_interval => @last_places()
    :placed => @places_taken()
    :recent => @places_taken() + @previous.keys().count(key => @is_awaited(key))
  }
}

// The estimate of each of those keys, and the overflow's, which competes as one more key.
pub fn Pool.estimates(self, competitors: Competitors) -> List<Count> {
  claim result.size == @number_of(competitors) + Int(@is_overflow_in_use())

  var estimates = match competitors {
    // As an interval begins, a key's estimate is just its last count.
    :last_interval => @previous.values()
    :placed => @current.map((_, tally) => tally.estimate())
    :recent => @recent_keys().map(key => @estimate(key))
  }

  if @overflow_estimate() > 0 { estimates.push(@overflow_estimate()) }
  estimates
}

// Whether this interval has had any event, kept or not.
pub fn Pool.has_events(self) -> Bool {
  claim result == (@overflow_seen() > 0 or any key: Text { @seen(key) > 0 })

  @events > 0
}

// Whether this pool has the counts and places that `ended` leaves to the next interval.
pub spec fn Pool.follows(self, ended: Pool) -> Bool {
  @places == ended.places
    and max(@places_taken(), @last_places()) <= ended.places_taken()
    and @overflow_estimate() == ended.overflow_seen()
    and @is_overflow_in_use() == (ended.overflow_seen() > 0)
    and every key: Text {
      @last_seen(key) == ended.seen(key)
        and (@is_overflow(key) or @estimate(key) == ended.seen(key))
        and @has_place(key) == (ended.seen(key) > 0 and ended.last_seen(key) > 0)
    }
}

// Makes this interval's counts the last interval's.
pub fn Pool.roll_over(edit self) {
  claim @events == 0 and @follows(old self)

  @current.retain((_, tally) => tally.seen > 0)
  var counts = Map<Text, Count>()
  for key, edit tally in @current {
    invariant every other: Text {
      counts.has(other) == (@current.has(other) and not _rest.has(other))
    }

    invariant every other, count in counts {
      count == (old self).seen(other) and @current.get(other) == Tally { last: count }
    }

    counts[key] = tally.seen
    tally = Tally { last: tally.seen }
  }

  prove every key: Text { (counts.get(key) else 0) == (old self).seen(key) }
  prove every key, tally in @current { tally.seen == 0 and counts.get(key) == tally.last }

  // A key that came in two intervals running keeps its place, so a flood of one-off keys can't push
  // it into the overflow.
  @current.retain((key, _) => @previous.has(key))
  @previous = counts
  @overflow = Tally { last: @overflow.seen }
  @events = 0
  @kept = 0
}
