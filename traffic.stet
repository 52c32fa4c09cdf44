// Holds the counts of all keys, and takes them through surges, intervals and silences.

import ./paces
import ./pool { Pool }
import ./shares { Count }

// Counts and places outlast this many empty intervals in a row, so that a batch isn't taken for a
// surge of new keys.
const max_empty_intervals = 9

pub type Traffic {
  pub readonly pool: Pool,

  // How many intervals in a row have ended with no events.
  pub readonly empty_intervals: Count = 0,
}

pub fn Traffic.new(max_keys: Count) -> Traffic { Traffic { pool: Pool.new(max_keys) } }

pub fn Traffic.is_overflow(self, key: Str) -> Bool { @pool.is_overflow(key) }

pub fn Traffic.overflow_estimate(self) -> Count { @pool.overflow_estimate() }

pub fn Traffic.estimate(self, key: Str) -> Count { @pool.estimate(key) }

// The keys that have an estimate of their own.
pub fn Traffic.keys(self) -> List<Text> { @pool.keys() }

// These are what the key's pool says of it.
pub spec fn Traffic.seen(self, key: Str) -> Int { @pool.seen(key) }
pub spec fn Traffic.last_seen(self, key: Str) -> Int { @pool.last_seen(key) }
pub spec fn Traffic.count(self, key: Str) -> Int { @pool.count(key) }
pub spec fn Traffic.last_count(self, key: Str) -> Int { @pool.last_count(key) }
pub spec fn Traffic.recent(self, key: Str) -> Int { @pool.recent(key) }
pub spec fn Traffic.need(self, key: Str) -> Int { @pool.need(key) }
pub spec fn Traffic.has_place(self, key: Str) -> Bool { @pool.has_place(key) }

pub spec fn Traffic.overflow_seen(self) -> Int { @pool.overflow_seen() }

// Whether `key` has had no more events than `other`, both in this interval and in the last.
pub spec fn Traffic.is_no_commoner(self, key: Str, other: Str) -> Bool {
  @count(key) <= @count(other) and @last_count(key) <= @last_count(other)
}

// What the key's estimate would be after an early recalculation, going by its own pace.
pub spec fn Traffic.projection(
  self,
  key: Str,
  window: Duration,
  interval: Duration,
  target: Count,
) -> Int {
  @pool.projection(key, window, interval, target / (@places_taken() + 1))
}

// Whether some key that has had at most `count` events has `estimate` as its own pace. The overflow
// counts as a key.
pub spec fn Traffic.is_pace_within(
  self,
  count: Int,
  estimate: Int,
  window: Duration,
  interval: Duration,
  target: Count,
) -> Bool {
  @pool.is_pace_within(count, estimate, window, interval, target / (@places_taken() + 1))
}

pub fn Traffic.places_taken(self) -> Count { @pool.places_taken() }

// How many ways a budget is split: the places of this interval or the last, and the overflow.
pub spec fn Traffic.sharers(self) -> Int { max(@places_taken(), @pool.last_places()) + 1 }

// Whether only keys with more than an even split of `target` have been given a pace.
pub spec fn Traffic.spares_rare_keys(self, target: Int) -> Bool {
  @pool.spares_rare_keys(target / (@places_taken() + 1))
}

pub fn Traffic.add(edit self, key: Str) {
  claim @sharers() >= (old self).sharers()
  claim every target: Count {
    if (old self).spares_rare_keys(target) { @spares_rare_keys(target) }
  }

  @pool.add(key)
}

// Raises the estimates of keys that sped up in the last `window`, and of those that have had as
// many events or more, and returns every estimate. A key that has had no more than an even split of
// `target` is left alone, since one event in a short window would make a rare key look common.
pub fn Traffic.project(
  edit self,
  window: Duration,
  interval: Duration,
  target: Count,
) -> List<Count> {
  claim every key: Text { @estimate(key) >= (old self).estimate(key) }
  claim every key: Text {
    @estimate(key) >= (old self).projection(key, window, interval, target)
  }

  // An estimate goes above its own projection only to match a key that has had no more events.
  claim every key: Text {
    @estimate(key) == (old self).projection(key, window, interval, target)
      or (old self).is_pace_within(@count(key), @estimate(key), window, interval, target)
  }

  claim every key: Text {
    every other: Text {
      if @is_no_commoner(key, other) { @estimate(key) <= @estimate(other) }
    }
  }

  claim every key: Text { @recent(key) == 0 }
  claim every key: Text { @seen(key) == (old self).seen(key) }
  claim every key: Text { @need(key) == (old self).need(key) }
  claim every key: Text { @has_place(key) == (old self).has_place(key) }
  claim @overflow_seen() == (old self).overflow_seen()
  claim if (old self).spares_rare_keys(target) { @spares_rare_keys(target) }
  claim result.size <= @sharers() and @sharers() == (old self).sharers()

  even_split = target / (@places_taken() + 1)
  highest = paces.highest_by_count(@pool.projections(window, interval, even_split))
  @pool.set_paces(highest)
  @pool.estimates()
}

// Closes the current interval, and any empty ones that followed it. Returns the counts that are the
// forecast for the next.
pub fn Traffic.end_intervals(edit self, intervals: Count) -> List<Count> {
  require intervals >= 1

  spec had_events = (old self).has_events()
  claim @empty_intervals
    == if had_events { intervals - 1 } else { old @empty_intervals + intervals }
  claim result.size <= @sharers()
  claim @sharers() <= if had_events { (old self).places_taken() + 1 } else { (old self).sharers() }
  claim every target: Int { @spares_rare_keys(target) }
  claim not @has_events()
  claim every key: Text { @need(key) == @estimate(key) and @recent(key) == 0 }

  claim if @empty_intervals >= 10 {
    @overflow_estimate() == 0 and every key: Text { @last_seen(key) == 0 and not @has_place(key) }
  } else if had_events {
    @overflow_estimate() == (old self).overflow_seen() and every key: Text {
      @last_seen(key) == (old self).seen(key)
        and @has_place(key) == ((old self).seen(key) > 0 and (old self).last_seen(key) > 0)
    }
  } else {
    identical(self, Traffic { ..old self, empty_intervals: @empty_intervals })
  }

  if @has_events() {
    @pool.roll_over()
    @empty_intervals = intervals - 1
  } else {
    @empty_intervals += intervals
  }

  if @empty_intervals > max_empty_intervals { @pool = Pool.new(@pool.max_keys) }
  @pool.forecast()
}

// Whether this interval has had any event, kept or not.
pub fn Traffic.has_events(self) -> Bool { @pool.has_events() }
