// Counts each key's events, and estimates from those counts how many it sends in an interval. There
// are places for only so many keys, and the rest are counted together as the overflow.

import ./paces { Projection }
import ./shares { Count }

// Events that arrive together have no pace to measure, so none is taken to last under 1/32 of an
// interval. A steeper surge is caught by the recalculations that follow.
const max_extrapolation = 32

// Counts and places outlast this many empty intervals in a row, so that a batch isn't taken for a
// surge of new keys.
const max_empty_intervals = 9

// `last` is how many events the last interval brought, and `seen` how many this one has. `recent`
// counts those since the last recalculation, and `pace` is what a surge has projected, if anything.
type Tally { last: Count = 0, seen: Count = 0, recent: Count = 0, pace: Count = 0 }
  claim @seen > 0 or @pace == 0
  claim @recent <= @seen

fn Tally.add(edit self) {
  @seen += 1
  @recent += 1
}

// A key that outruns what was expected is thinned as it goes, without waiting for a recalculation.
fn Tally.estimate(self) -> Count { max(max(@last, @pace), @seen) }

// What a whole interval would bring at the pace of `events` in `window`, up to 32 times as many.
spec fn pace(events: Int, window: Duration, interval: Duration) -> Int {
  if window.micros() * 32 <= max(interval.micros(), 0) { return events * 32 }
  events * interval.micros() / window.micros()
}

// The key's own pace: what the last `window` projects, unless it already has a higher one.
spec fn Tally.own_pace(self, window: Duration, interval: Duration, rare_limit: Int) -> Int {
  if @seen > rare_limit { max(@pace, pace(@recent, window, interval)) } else { @pace }
}

fn Tally.project(self, window: Duration, interval: Duration, rare_limit: Count) -> Projection {
  claim result.count == @seen and result.pace == @own_pace(window, interval, rare_limit)

  at_pace = if window > 0s and interval / window < max_extrapolation {
    Int(i128(@recent) * interval.micros() / window.micros())
  } else {
    @recent * max_extrapolation
  }

  Projection { count: @seen, pace: if @seen > rare_limit { max(@pace, at_pace) } else { @pace } }
}

// The last interval's counts are apart from the places, so that a key which never comes back
// doesn't hold a place for an interval. Here "the last interval" always skips any empty ones.
pub type Traffic {
  pub readonly max_keys: Count,
  current: Map<Text, Tally> = Map(),
  previous: Map<Text, Count> = Map(),
  overflow: Tally = Tally {},

  // How many intervals in a row have ended with no events.
  pub readonly empty_intervals: Count = 0,
}
  claim @current.size <= @max_keys and @previous.size <= @max_keys
  claim every _, count in @previous { count > 0 }
  claim every key, tally in @current { tally.last == (@previous.get(key) else 0) }

pub fn Traffic.new(max_keys: Count) -> Traffic { Traffic { max_keys } }

pub fn Traffic.is_overflow(self, key: Str) -> Bool {
  claim result == (@places_taken() == @max_keys and not @has_place(key))

  @current.size >= @max_keys and not @current.has(key)
}

pub fn Traffic.overflow_estimate(self) -> Count { @overflow.estimate() }

pub fn Traffic.estimate(self, key: Str) -> Count {
  if @current.get(key) is some(tally) { return tally.estimate() }
  if @is_overflow(key) { return @overflow_estimate() }
  @previous.get(key) else 0
}

// The keys that have an estimate of their own.
pub fn Traffic.keys(self) -> List<Text> {
  awaited = @previous.keys().filter(key => not @current.has(key) and not @is_overflow(key))
  @current.keys() + awaited
}

// The events that have been counted in this interval under the key's own name.
pub spec fn Traffic.seen(self, key: Str) -> Int { @current.get(key)?.seen else 0 }

// The same, for the last interval.
pub spec fn Traffic.last_seen(self, key: Str) -> Int { @previous.get(key) else 0 }

pub spec fn Traffic.overflow_seen(self) -> Int { @overflow.seen }

// This interval's count for the key, or for the whole overflow if the key is in it.
pub spec fn Traffic.count(self, key: Str) -> Int {
  if @is_overflow(key) { @overflow_seen() } else { @seen(key) }
}

// The same, for the last interval.
pub spec fn Traffic.last_count(self, key: Str) -> Int {
  if @is_overflow(key) { @overflow.last } else { @last_seen(key) }
}

// Whether `key` has had no more events than `other`, both in this interval and in the last.
pub spec fn Traffic.is_no_commoner(self, key: Str, other: Str) -> Bool {
  @count(key) <= @count(other) and @last_count(key) <= @last_count(other)
}

// The part of this interval's count that has come since the last recalculation.
pub spec fn Traffic.recent(self, key: Str) -> Int {
  if @is_overflow(key) { @overflow.recent } else { @current.get(key)?.recent else 0 }
}

// What the key's estimate would be after an early recalculation, going by its own pace.
pub spec fn Traffic.projection(
  self,
  key: Str,
  window: Duration,
  interval: Duration,
  target: Count,
) -> Int {
  if @count(key) <= target / (@places_taken() + 1) { return @estimate(key) }
  max(@estimate(key), pace(@recent(key), window, interval))
}

// Whether some key that has had at most `count` events has `estimate` as its own pace. The overflow
// counts as a key.
pub spec fn Traffic.is_pace_within(
  self,
  count: Int,
  estimate: Int,
  window: Duration,
  interval: Duration,
  target: Count,
) -> Bool {
  rare_limit = target / (@places_taken() + 1)
  (@overflow.seen <= count and @overflow.own_pace(window, interval, rare_limit) == estimate)
    or any _, tally in @current {
      tally.seen <= count and tally.own_pace(window, interval, rare_limit) == estimate
    }
}

// The larger of the key's count and the last interval's. Unlike an estimate, it's never projected.
pub spec fn Traffic.need(self, key: Str) -> Int { max(@count(key), @last_count(key)) }

pub spec fn Traffic.has_place(self, key: Str) -> Bool { @current.has(key) }

pub spec fn Traffic.places_taken(self) -> Int { @current.size }

// How many ways a budget is split: the places of this interval or the last, and the overflow.
pub spec fn Traffic.sharers(self) -> Int { max(@current.size, @previous.size) + 1 }

// Whether only keys with more than an even split of `target` have been given a pace.
pub spec fn Traffic.spares_rare_keys(self, target: Int) -> Bool {
  even_split = target / (@current.size + 1)
  (@overflow.seen > even_split or @overflow.pace == 0)
    and every _, tally in @current { tally.seen > even_split or tally.pace == 0 }
}

pub fn Traffic.add(edit self, key: Str) {
  claim if not (old self).is_overflow(key) { @seen(key) == (old self).seen(key) + 1 }
  claim every other: Text { other == key or @seen(other) == (old self).seen(other) }
  claim @overflow_seen() == (old self).overflow_seen() + Int((old self).is_overflow(key))
  claim @recent(key) == (old self).recent(key) + 1
  claim @need(key) == max((old self).need(key), (old self).count(key) + 1)

  // The key takes a place if one is free, and brings its estimate with it.
  claim @has_place(key) == not (old self).is_overflow(key)
  claim @estimate(key) == max((old self).estimate(key), @count(key))
  claim every other: Text {
    other == key or @has_place(other) == (old self).has_place(other)
  }

  claim @sharers() >= (old self).sharers()
  claim every target: Count {
    if (old self).spares_rare_keys(target) { @spares_rare_keys(target) }
  }

  if edit @current.get(key) is some(tally) {
    tally.add()
  } else if @is_overflow(key) {
    @overflow.add()
  } else {
    @current[key] = Tally { last: @previous.get(key) else 0, seen: 1, recent: 1 }
  }
}

// Raises the estimates of keys that sped up in the last `window`, and of those that have had as
// many events or more, and returns every estimate. A key that has had no more than an even split of
// `target` is left alone, since one event in a short window would make a rare key look common.
pub fn Traffic.project(
  edit self,
  window: Duration,
  interval: Duration,
  target: Count,
) -> List<Count> {
  claim every key: Text { @estimate(key) >= (old self).estimate(key) }
  claim every key: Text {
    @estimate(key) >= (old self).projection(key, window, interval, target)
  }

  // An estimate goes above its own projection only to match a key that has had no more events.
  claim every key: Text {
    @estimate(key) == (old self).projection(key, window, interval, target)
      or (old self).is_pace_within(@count(key), @estimate(key), window, interval, target)
  }

  claim every key: Text {
    every other: Text {
      if @is_no_commoner(key, other) { @estimate(key) <= @estimate(other) }
    }
  }

  claim every key: Text { @recent(key) == 0 }
  claim every key: Text { @seen(key) == (old self).seen(key) }
  claim every key: Text { @need(key) == (old self).need(key) }
  claim every key: Text { @has_place(key) == (old self).has_place(key) }
  claim @overflow_seen() == (old self).overflow_seen()
  claim if (old self).spares_rare_keys(target) { @spares_rare_keys(target) }
  claim result.size <= @sharers() and @sharers() == (old self).sharers()

  even_split = target / (@current.size + 1)
  var projections = @current.map((_, tally) => tally.project(window, interval, even_split))
  projections.push(@overflow.project(window, interval, even_split))
  highest = paces.highest_by_count(projections)
  for _, edit tally in @current {
    tally = Tally { ..tally, recent: 0, pace: highest[tally.seen] }
  }

  @overflow = Tally { ..@overflow, recent: 0, pace: highest[@overflow.seen] }
  @with_overflow(@current.map((_, tally) => tally.estimate()))
}

// Closes the current interval, and any empty ones that followed it. Returns the counts that are the
// forecast for the next.
pub fn Traffic.end_intervals(edit self, intervals: Count) -> List<Count> {
  require intervals >= 1

  spec had_events = (old self).has_events()
  claim @empty_intervals
    == if had_events { intervals - 1 } else { old @empty_intervals + intervals }
  claim result.size <= @sharers()
  claim @sharers() <= if had_events { (old self).places_taken() + 1 } else { (old self).sharers() }
  claim every target: Int { @spares_rare_keys(target) }
  claim not @has_events()
  claim every key: Text { @need(key) == @estimate(key) and @recent(key) == 0 }

  claim if @empty_intervals >= 10 {
    @overflow_estimate() == 0 and every key: Text { @last_seen(key) == 0 and not @has_place(key) }
  } else if had_events {
    @overflow_estimate() == (old self).overflow_seen() and every key: Text {
      @last_seen(key) == (old self).seen(key)
        and @has_place(key) == ((old self).seen(key) > 0 and (old self).last_seen(key) > 0)
    }
  } else {
    identical(self, Traffic { ..old self, empty_intervals: @empty_intervals })
  }

  if @has_events() {
    @roll_over()
    @empty_intervals = intervals - 1
  } else {
    @empty_intervals += intervals
  }

  if @empty_intervals > max_empty_intervals {
    self = Traffic { max_keys: @max_keys, empty_intervals: @empty_intervals }
  }

  @with_overflow(@previous.values())
}

// Whether this interval has had any event, kept or not.
pub fn Traffic.has_events(self) -> Bool {
  claim result == (@overflow_seen() > 0 or any key: Text { @seen(key) > 0 })

  @overflow.seen > 0 or @current.any((_, tally) => tally.seen > 0)
}

// Makes this interval's counts the last interval's.
fn Traffic.roll_over(edit self) {
  claim @sharers() <= (old self).places_taken() + 1
  claim every target: Int { @spares_rare_keys(target) }
  claim every key: Text { @seen(key) == 0 and @recent(key) == 0 }
  claim every key: Text { @is_overflow(key) or @estimate(key) == (old self).seen(key) }
  claim every key: Text { @last_seen(key) == (old self).seen(key) }
  claim every key: Text { @need(key) == @estimate(key) }
  claim @overflow_estimate() == (old self).overflow_seen() and @overflow_seen() == 0
  claim every key: Text {
    @has_place(key) == ((old self).seen(key) > 0 and (old self).last_seen(key) > 0)
  }

  @current.retain((_, tally) => tally.seen > 0)
  var counts = Map<Text, Count>()
  for key, edit tally in @current {
    invariant every other: Text {
      counts.has(other) == (@current.has(other) and not _rest.has(other))
    }

    invariant every other, count in counts {
      count == (old self).seen(other) and @current.get(other) == Tally { last: count }
    }

    counts[key] = tally.seen
    tally = Tally { last: tally.seen }
  }

  prove every key: Text { (counts.get(key) else 0) == (old self).seen(key) }
  prove every key, tally in @current { tally.seen == 0 and counts.get(key) == tally.last }

  // A key that came in two intervals running keeps its place, so a flood of one-off keys can't push
  // it into the overflow.
  @current.retain((key, _) => @previous.has(key))
  @previous = counts
  @overflow = Tally { last: @overflow.seen }
}

// The overflow competes for the budget as one more key.
fn Traffic.with_overflow(self, take counts: List<Count>) -> List<Count> {
  if @overflow_estimate() > 0 { counts.push(@overflow_estimate()) }
  counts
}
