// Counts each key's events, and estimates from those counts how many it sends in an interval. There
// are places for only so many keys, and the rest are counted together as the overflow.

import ./shares { Count }

// Events that arrive together have no pace to measure, so none is taken to last under 1/32 of an
// interval. A steeper surge is caught by the recalculations that follow.
const max_extrapolation = 32

// `forecast` is how many events this interval was expected to bring, and `seen` how many it has.
// `recent` counts those since the last recalculation.
type Tally { forecast: Count = 0, seen: Count = 0, recent: Count = 0 }

fn Tally.add(edit self) {
  @seen += 1
  @recent += 1
}

// A key that outruns its forecast is thinned as it goes, without waiting for a recalculation.
fn Tally.estimate(self) -> Count { max(@forecast, @seen) }

// What a whole interval would bring at the pace of `events` in `window`, up to 32 times as many.
spec fn pace(events: Int, window: Duration, interval: Duration) -> Int {
  if window.micros() * 32 <= max(interval.micros(), 0) { return events * 32 }
  events * interval.micros() / window.micros()
}

// Raises the forecast to what a whole interval would bring at the pace of the last `window`.
fn Tally.project(edit self, window: Duration, interval: Duration, rare_limit: Count) {
  spec projected = if old @seen > rare_limit { pace(old @recent, window, interval) } else { 0 }
  claim @forecast == max(old @forecast, projected) and @seen == old @seen and @recent == 0

  at_pace = if window > 0s and interval / window < max_extrapolation {
    Int(i128(@recent) * interval.micros() / window.micros())
  } else {
    @recent * max_extrapolation
  }

  if @seen > rare_limit { @forecast = max(@forecast, at_pace) }
  @recent = 0
}

// The last interval's counts are apart from the places, so that a key which never comes back
// doesn't hold a place for an interval.
pub type Traffic {
  pub readonly max_keys: Count,
  current: Map<Text, Tally> = Map(),
  previous: Map<Text, Count> = Map(),
  overflow: Tally = Tally {},

  // The overflow's count in the last interval, since a surge overwrites its forecast.
  previous_overflow: ProofOnly<Count> = proof_only(0),
}
  claim @current.size <= @max_keys and @previous.size <= @max_keys
  claim every _, count in @previous { count > 0 }

pub fn Traffic.new(max_keys: Count) -> Traffic { Traffic { max_keys } }

pub fn Traffic.is_overflow(self, key: Str) -> Bool {
  claim result == (@places_taken() == @max_keys and not @has_place(key))

  @current.size >= @max_keys and not @current.has(key)
}

pub fn Traffic.overflow_estimate(self) -> Count { @overflow.estimate() }

pub fn Traffic.estimate(self, key: Str) -> Count {
  if @current.get(key) is some(tally) { return tally.estimate() }
  if @is_overflow(key) { return @overflow_estimate() }
  @previous.get(key) else 0
}

// The keys that have an estimate of their own.
pub fn Traffic.keys(self) -> List<Text> {
  awaited = @previous.keys().filter(key => not @current.has(key) and not @is_overflow(key))
  @current.keys() + awaited
}

// The events that have been counted in this interval under the key's own name.
pub spec fn Traffic.seen(self, key: Str) -> Int { @current.get(key)?.seen else 0 }

// The same, for the last interval.
pub spec fn Traffic.last_seen(self, key: Str) -> Int { @previous.get(key) else 0 }

pub spec fn Traffic.overflow_seen(self) -> Int { @overflow.seen }

// This interval's count for the key, or for the whole overflow if the key is in it.
pub spec fn Traffic.count(self, key: Str) -> Int {
  if @is_overflow(key) { @overflow_seen() } else { @seen(key) }
}

// The same, for the last interval.
pub spec fn Traffic.last_count(self, key: Str) -> Int {
  if @is_overflow(key) { @previous_overflow } else { @last_seen(key) }
}

// Whether `key` has had no more events than `other`, both in this interval and in the last.
pub spec fn Traffic.is_no_commoner(self, key: Str, other: Str) -> Bool {
  @count(key) <= @count(other) and @last_count(key) <= @last_count(other)
}

// The part of this interval's count that has come since the last recalculation.
pub spec fn Traffic.recent(self, key: Str) -> Int {
  if @is_overflow(key) { @overflow.recent } else { @current.get(key)?.recent else 0 }
}

// What the key's estimate should be after an early recalculation.
pub spec fn Traffic.projection(
  self,
  key: Str,
  window: Duration,
  interval: Duration,
  target: Count,
) -> Int {
  if @count(key) <= target / (@places_taken() + 1) { return @estimate(key) }
  max(@estimate(key), pace(@recent(key), window, interval))
}

// The larger of the key's count and the last interval's. Unlike an estimate, it's never projected.
pub spec fn Traffic.need(self, key: Str) -> Int { max(@count(key), @last_count(key)) }

pub spec fn Traffic.has_place(self, key: Str) -> Bool { @current.has(key) }

pub spec fn Traffic.places_taken(self) -> Int { @current.size }

// How many ways a budget is split: the places of this interval or the last, and the overflow.
pub spec fn Traffic.sharers(self) -> Int { max(@current.size, @previous.size) + 1 }

// Whether only keys with more than an even split of `target` have had their forecasts changed.
pub spec fn Traffic.spares_rare_keys(self, target: Int) -> Bool {
  even_split = target / (@current.size + 1)
  (@overflow.seen > even_split or @overflow.forecast == @previous_overflow)
    and every key, tally in @current {
      tally.seen > even_split or tally.forecast == @last_seen(key)
    }
}

pub fn Traffic.add(edit self, key: Str) {
  claim if not (old self).is_overflow(key) { @seen(key) == (old self).seen(key) + 1 }
  claim every other: Text { other == key or @seen(other) == (old self).seen(other) }
  claim @overflow_seen() == (old self).overflow_seen() + Int((old self).is_overflow(key))
  claim @recent(key) == (old self).recent(key) + 1

  // The key takes a place if one is free, and brings its estimate with it.
  claim @has_place(key) == not (old self).is_overflow(key)
  claim @estimate(key) == max((old self).estimate(key), @count(key))
  claim every other: Text {
    other == key or @has_place(other) == (old self).has_place(other)
  }

  claim @sharers() >= (old self).sharers()
  claim every target: Count {
    if (old self).spares_rare_keys(target) { @spares_rare_keys(target) }
  }

  if edit @current.get(key) is some(tally) {
    tally.add()
  } else if @is_overflow(key) {
    @overflow.add()
  } else {
    @current[key] = Tally { forecast: @previous.get(key) else 0, seen: 1, recent: 1 }
  }
}

// Raises the forecasts of keys that sped up in the last `window`, and returns every estimate. A key
// that has had no more than an even split of `target` is left alone, since one event in a short
// window would make a rare key look common.
pub fn Traffic.project(
  edit self,
  window: Duration,
  interval: Duration,
  target: Count,
) -> List<Count> {
  claim every key: Text { @estimate(key) >= (old self).estimate(key) }
  claim every key: Text {
    @estimate(key) == (old self).projection(key, window, interval, target)
  }

  claim every key: Text { @recent(key) == 0 }
  claim every key: Text { @seen(key) == (old self).seen(key) }
  claim every key: Text { @has_place(key) == (old self).has_place(key) }
  claim @overflow_seen() == (old self).overflow_seen()
  claim if (old self).spares_rare_keys(target) { @spares_rare_keys(target) }
  claim result.size <= @sharers() and @sharers() == (old self).sharers()

  even_split = target / (@current.size + 1)
  for _, edit tally in @current { tally.project(window, interval, even_split) }
  @overflow.project(window, interval, even_split)
  @with_overflow(@current.map((_, tally) => tally.estimate()))
}

// Makes this interval's counts the forecast for the next, and returns them.
pub fn Traffic.end_interval(edit self) -> List<Count> {
  claim result.size <= @sharers() <= (old self).places_taken() + 1
  claim every target: Int { @spares_rare_keys(target) }
  claim every key: Text { @seen(key) == 0 and @recent(key) == 0 }
  claim every key: Text { @is_overflow(key) or @estimate(key) == (old self).seen(key) }
  claim every key: Text { @last_seen(key) == (old self).seen(key) }
  claim every key: Text { @need(key) == @estimate(key) }
  claim @overflow_estimate() == (old self).overflow_seen() and @overflow_seen() == 0
  claim every key: Text {
    @has_place(key) == ((old self).seen(key) > 0 and (old self).last_seen(key) > 0)
  }

  @current.retain((_, tally) => tally.seen > 0)
  var counts = Map<Text, Count>()
  for key, edit tally in @current {
    invariant every other: Text {
      counts.has(other) == (@current.has(other) and not _rest.has(other))
    }

    invariant every other, count in counts {
      count == (old self).seen(other) and @current.get(other) == Tally { forecast: count }
    }

    counts[key] = tally.seen
    tally = Tally { forecast: tally.seen }
  }

  prove every key: Text { (counts.get(key) else 0) == (old self).seen(key) }
  prove every key, tally in @current { tally.seen == 0 and counts.get(key) == tally.forecast }

  // A key that came in two intervals running keeps its place, so a flood of one-off keys can't push
  // it into the overflow.
  @current.retain((key, _) => @previous.has(key))
  @previous = counts
  @previous_overflow = proof_only(@overflow.seen)
  @overflow = Tally { forecast: @overflow.seen }
  @with_overflow(@previous.values())
}

// The overflow competes for the budget as one more key.
fn Traffic.with_overflow(self, take counts: List<Count>) -> List<Count> {
  if @overflow_estimate() > 0 { counts.push(@overflow_estimate()) }
  counts
}
