// Holds the counts of all keys, and takes them through surges, intervals and silences.

import ./groups { Group }
import ./paces
import ./pool { Pool }
import ./shares { Count }

// Counts and places outlast this many empty intervals in a row, so that a batch isn't taken for a
// surge of new keys.
const max_empty_intervals = 9

pub type Traffic {
  pub readonly groups: List<Group>,

  // A pool for each group, in order, and a last for the ungrouped keys.
  pub readonly pools: List<Pool>,

  // How many intervals in a row have ended with no events.
  pub readonly empty_intervals: Count = 0,
}
  claim @pools.size == @groups.size + 1
  claim every position, group in @groups { @pools[position].max_keys == group.places }

  // No place is ever lent.
  claim every position, pool in @pools {
    every key: Text {
      if pool.has_place(key) { pool_position(@groups, key) == position }
    }
  }

fn pool_position(key_groups: [Group], key: Str) -> Size {
  groups.find(key_groups, key) else key_groups.size
}

pub fn Traffic.new(key_groups: [Group], max_keys: Count) -> Traffic {
  var pools = key_groups.map(group => Pool.new(group.places))
  pools.push(Pool.new(max_keys))
  Traffic { groups: key_groups, pools }
}

pub fn Traffic.position(self, key: Str) -> Size { pool_position(@groups, key) }

pub fn Traffic.pool(self, key: Str) -> read Pool {
  from self

  @pools[@position(key)]
}

pub fn Traffic.ungrouped(self) -> read Pool { @pools[@groups.size] }

pub fn Traffic.is_overflow(self, key: Str) -> Bool { @pool(key).is_overflow(key) }

pub fn Traffic.estimate(self, key: Str) -> Count { @pool(key).estimate(key) }

// The keys that have an estimate of their own.
pub fn Traffic.keys(self) -> List<Text> { @pools.flat_map(pool => pool.keys()) }

// These are what the key's pool says of it.
pub spec fn Traffic.seen(self, key: Str) -> Int { @pool(key).seen(key) }
pub spec fn Traffic.last_seen(self, key: Str) -> Int { @pool(key).last_seen(key) }
pub spec fn Traffic.count(self, key: Str) -> Int { @pool(key).count(key) }
pub spec fn Traffic.last_count(self, key: Str) -> Int { @pool(key).last_count(key) }
pub spec fn Traffic.recent(self, key: Str) -> Int { @pool(key).recent(key) }
pub spec fn Traffic.need(self, key: Str) -> Int { @pool(key).need(key) }
pub spec fn Traffic.has_place(self, key: Str) -> Bool { @pool(key).has_place(key) }

// Whether `key` has had no more events than `other`, both in this interval and in the last.
pub spec fn Traffic.is_no_commoner(self, key: Str, other: Str) -> Bool {
  @count(key) <= @count(other) and @last_count(key) <= @last_count(other)
}

// What the key's estimate would be after an early recalculation, going by its own pace.
pub spec fn Traffic.projection(
  self,
  key: Str,
  window: Duration,
  interval: Duration,
  target: Count,
) -> Int {
  @pool(key).projection(key, window, interval, target / @current_sharers())
}

// Whether some key that has had at most `count` events has `estimate` as its own pace. Each
// overflow counts as a key.
pub spec fn Traffic.is_pace_within(
  self,
  count: Int,
  estimate: Int,
  window: Duration,
  interval: Duration,
  target: Count,
) -> Bool {
  rare_limit = target / @current_sharers()
  any pool in @pools {
    pool.is_pace_within(count, estimate, window, interval, rare_limit)
  }
}

// How many ways a surge splits the target: this interval's places, and the overflows.
pub fn Traffic.current_sharers(self) -> Count {
  @pools.sum(pool => pool.places_taken()) + @sharing_overflows()
}

// How many ways a budget is split: the places of this interval or the last, and the overflows.
pub spec fn Traffic.sharers(self) -> Int {
  max(@current_sharers(), @pools.sum(pool => pool.last_places()) + @sharing_overflows())
}

// The ungrouped overflow always counts. A group's counts only while it's in use, so that a group
// which gets no keys changes nothing.
fn Traffic.sharing_overflows(self) -> Count {
  @pools[..@groups.size].count(pool => pool.is_overflow_in_use()) + 1
}

// Whether only keys with more than an even split of `target` have been given a pace.
pub spec fn Traffic.spares_rare_keys(self, target: Int) -> Bool {
  every pool in @pools { pool.spares_rare_keys(target / @current_sharers()) }
}

pub fn Traffic.add(edit self, key: Str, is_kept: Bool) {
  claim @sharers() >= (old self).sharers()
  claim every target: Count {
    if (old self).spares_rare_keys(target) { @spares_rare_keys(target) }
  }

  position = @position(key)
  @pools[position].add(key, is_kept)
}

// Raises the estimates of keys that sped up in the last `window`, and of those that have had as
// many events or more, and returns every estimate. A key that has had no more than an even split of
// `target` is left alone, since one event in a short window would make a rare key look common.
pub fn Traffic.project(
  edit self,
  window: Duration,
  interval: Duration,
  target: Count,
) -> List<Count> {
  claim every key: Text { @estimate(key) >= (old self).estimate(key) }
  claim every key: Text {
    @estimate(key) >= (old self).projection(key, window, interval, target)
  }

  // An estimate goes above its own projection only to match a key that has had no more events.
  claim every key: Text {
    @estimate(key) == (old self).projection(key, window, interval, target)
      or (old self).is_pace_within(@count(key), @estimate(key), window, interval, target)
  }

  claim every key: Text {
    every other: Text {
      if @is_no_commoner(key, other) { @estimate(key) <= @estimate(other) }
    }
  }

  claim every key: Text { @recent(key) == 0 }
  claim every key: Text { @seen(key) == (old self).seen(key) }
  claim every key: Text { @need(key) == (old self).need(key) }
  claim every key: Text { @has_place(key) == (old self).has_place(key) }
  claim every position, pool in @pools {
    pool.overflow_seen() == (old @pools)[position].overflow_seen()
  }

  claim if (old self).spares_rare_keys(target) { @spares_rare_keys(target) }
  claim result.size <= @sharers() and @sharers() == (old self).sharers()

  even_split = target / @current_sharers()
  projections = @pools.flat_map(pool => pool.projections(window, interval, even_split))
  highest = paces.highest_by_count(projections)
  for edit pool in @pools { pool.set_paces(highest) }
  @pools.flat_map(pool => pool.estimates())
}

// Whether each overflow's estimate is just what it had counted in `ended`.
pub spec fn Traffic.has_last_overflows_of(self, ended: Traffic) -> Bool {
  @pools.size == ended.pools.size and every position, pool in @pools {
    pool.overflow_estimate() == ended.pools[position].overflow_seen()
  }
}

// Closes the current interval, and any empty ones that followed it. Returns the counts that are the
// forecast for the next.
pub fn Traffic.end_intervals(edit self, intervals: Count) -> List<Count> {
  require intervals >= 1

  spec had_events = (old self).has_events()
  claim @empty_intervals
    == if had_events { intervals - 1 } else { old @empty_intervals + intervals }
  claim result.size <= @sharers()
  claim @sharers() <= if had_events { (old self).current_sharers() } else { (old self).sharers() }
  claim every target: Int { @spares_rare_keys(target) }
  claim not @has_events()
  claim every key: Text { @need(key) == @estimate(key) and @recent(key) == 0 }

  claim if @empty_intervals >= 10 {
    (every pool in @pools { pool.overflow_estimate() == 0 })
      and every key: Text { @last_seen(key) == 0 and not @has_place(key) }
  } else if had_events {
    @has_last_overflows_of(old self) and every key: Text {
      @last_seen(key) == (old self).seen(key)
        and @has_place(key) == ((old self).seen(key) > 0 and (old self).last_seen(key) > 0)
    }
  } else {
    identical(self, Traffic { ..old self, empty_intervals: @empty_intervals })
  }

  if @has_events() {
    for edit pool in @pools { pool.roll_over() }
    @empty_intervals = intervals - 1
  } else {
    @empty_intervals += intervals
  }

  if @empty_intervals > max_empty_intervals {
    for edit pool in @pools { pool = Pool.new(pool.max_keys) }
  }

  @pools.flat_map(pool => pool.forecast())
}

// Whether this interval has had any event, kept or not, in any group.
pub fn Traffic.has_events(self) -> Bool { @pools.any(pool => pool.has_events()) }
