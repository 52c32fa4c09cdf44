// Counts each key's events, and estimates from those counts how many it sends in an interval. There
// are places for only so many keys, and the rest are counted together as the overflow.

import ./shares { Count }

// `forecast` is how many events this interval was expected to bring, and `seen` how many it has.
type Tally { forecast: Count = 0, seen: Count = 0 }

// A key that outruns its forecast is thinned as it goes, without waiting for a recalculation.
fn Tally.estimate(self) -> Count { max(@forecast, @seen) }

// The last interval's counts are apart from the places, so that a key which never comes back
// doesn't hold a place for an interval.
pub type Traffic {
  pub readonly max_keys: Count,
  current: Map<Text, Tally> = Map(),
  previous: Map<Text, Count> = Map(),
  overflow: Tally = Tally {},
}
  claim @current.size <= @max_keys and @previous.size <= @max_keys

pub fn Traffic.new(max_keys: Count) -> Traffic { Traffic { max_keys } }

pub fn Traffic.is_overflow(self, key: Str) -> Bool {
  @current.size >= @max_keys and not @current.has(key)
}

pub fn Traffic.overflow_estimate(self) -> Count { @overflow.estimate() }

pub fn Traffic.estimate(self, key: Str) -> Count {
  if @current.get(key) is some(tally) { return tally.estimate() }
  if @is_overflow(key) { return @overflow_estimate() }
  @previous.get(key) else 0
}

// The keys that have an estimate of their own.
pub fn Traffic.keys(self) -> List<Text> {
  awaited = @previous.keys().filter(key => not @current.has(key) and not @is_overflow(key))
  @current.keys() + awaited
}

pub fn Traffic.add(edit self, key: Str) {
  if edit @current.get(key) is some(tally) {
    tally.seen += 1
  } else if @is_overflow(key) {
    @overflow.seen += 1
  } else {
    @current[key] = Tally { forecast: @previous.get(key) else 0, seen: 1 }
  }
}

// Makes this interval's counts the forecast for the next, and returns them, with the overflow's as
// one key's.
pub fn Traffic.end_interval(edit self) -> List<Count> {
  @current.retain((_, tally) => tally.seen > 0)
  var counts = Map<Text, Count>()
  for key, edit tally in @current {
    counts[key] = tally.seen
    tally = Tally { forecast: tally.seen }
  }

  // A key that came in two intervals running keeps its place, so a flood of one-off keys can't push
  // it into the overflow.
  @current.retain((key, _) => @previous.has(key))
  @previous = counts
  @overflow = Tally { forecast: @overflow.seen }

  var forecasts = @previous.values()
  if @overflow.forecast > 0 { forecasts.push(@overflow.forecast) }
  forecasts
}
