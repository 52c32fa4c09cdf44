// Holds the counts of all keys, and takes them through surges, intervals and silences.

import ./groups { Group }
import ./paces { Standing }
import ./pool { Competitors, Pool }
import ./shares { Count }

// Counts and places outlast this many empty intervals in a row, so that a batch isn't taken for a
// surge of new keys.
const max_empty_intervals = 9

pub type Traffic {
  pub readonly groups: List<Group>,

  // A pool for each group, in order, and a last for the ungrouped keys.
  pub readonly pools: List<Pool>,

  // How many intervals in a row have ended with no events.
  pub readonly empty_intervals: Count = 0,
}
  claim @pools.size == @groups.size + 1
  claim every position, group in @groups { @pools[position].places == group.places }

  // No place is ever lent.
  claim every position, pool in @pools {
    every key: Text {
      if pool.has_place(key) { pool_position(@groups, key) == position }
    }
  }

fn pool_position(key_groups: [Group], key: Str) -> Size {
  groups.find(key_groups, key) else key_groups.size
}

pub fn Traffic.new(key_groups: [Group], ungrouped_places: Count) -> Traffic {
  var pools = key_groups.map(group => Pool.new(group.places))
  pools.push(Pool.new(ungrouped_places))
  Traffic { groups: key_groups, pools }
}

pub fn Traffic.position(self, key: Str) -> Size { pool_position(@groups, key) }

pub fn Traffic.pool(self, key: Str) -> read Pool {
  from self

  @pools[@position(key)]
}

pub fn Traffic.ungrouped(self) -> read Pool { @pools[@groups.size] }

pub fn Traffic.is_overflow(self, key: Str) -> Bool { @pool(key).is_overflow(key) }

pub fn Traffic.estimate(self, key: Str) -> Count { @pool(key).estimate(key) }

// The keys of this interval and the last that have an estimate of their own.
pub fn Traffic.recent_keys(self) -> List<Text> { @pools.flat_map(pool => pool.recent_keys()) }

// These are what the key's pool says of it.
pub spec fn Traffic.seen(self, key: Str) -> Int { @pool(key).seen(key) }
pub spec fn Traffic.last_seen(self, key: Str) -> Int { @pool(key).last_seen(key) }
pub spec fn Traffic.count(self, key: Str) -> Int { @pool(key).count(key) }
pub spec fn Traffic.last_count(self, key: Str) -> Int { @pool(key).last_count(key) }
pub spec fn Traffic.in_window(self, key: Str) -> Int { @pool(key).in_window(key) }
pub spec fn Traffic.need(self, key: Str) -> Int { @pool(key).need(key) }
pub spec fn Traffic.standing(self, key: Str) -> Standing { @pool(key).standing(key) }
pub spec fn Traffic.has_place(self, key: Str) -> Bool { @pool(key).has_place(key) }

// Whether `key` has had no more events than `other`, both in this interval and in the last.
pub spec fn Traffic.is_no_commoner(self, key: Str, other: Str) -> Bool {
  @count(key) <= @count(other) and @last_count(key) <= @last_count(other)
}

// What the key's estimate would be after an early recalculation, going by its own pace.
pub spec fn Traffic.projection(
  self,
  key: Str,
  window: Duration,
  interval: Duration,
  target: Count,
) -> Int {
  @pool(key).projection(key, window, interval, target / @current_sharers())
}

// Whether some key that has had at most `count` events has `estimate` as its own pace. Each
// overflow counts as a key.
pub spec fn Traffic.is_pace_within(
  self,
  count: Int,
  estimate: Int,
  window: Duration,
  interval: Duration,
  target: Count,
) -> Bool {
  rare_limit = target / @current_sharers()
  any pool in @pools {
    pool.is_pace_within(count, estimate, window, interval, rare_limit)
  }
}

pub spec fn Traffic.kept(self) -> Int { @pools.sum(pool => pool.kept) }

spec fn Traffic.places_taken(self) -> Int { @pools.sum(pool => pool.places_taken()) }
spec fn Traffic.last_places(self) -> Int { @pools.sum(pool => pool.last_places()) }

// The ungrouped overflow always counts in a split. A group's counts only while it's in use, so that
// a group which gets no keys changes nothing.
spec fn Traffic.sharing_overflows(self) -> Int { overflows_in_use(@pools[..@groups.size]) + 1 }

spec fn overflows_in_use(pools: [Pool]) -> Int { pools.sum(pool => Int(pool.is_overflow_in_use())) }

// How many ways a surge splits the target: this interval's places, and the overflows.
pub spec fn Traffic.current_sharers(self) -> Int {
  opaque

  claim result >= 1

  @places_taken() + @sharing_overflows()
}

// How many ways a budget is split: the places of this interval or the last, and the overflows.
pub spec fn Traffic.sharers(self) -> Int {
  opaque

  claim result >= @current_sharers()

  max(@places_taken(), @last_places()) + @sharing_overflows()
}

pub fn Traffic.count_sharers(self) -> Int {
  claim result == @sharers()

  places = max(@pools.sum(pool => pool.places_taken()), @pools.sum(pool => pool.last_places()))
  places + @count_sharing_overflows()
}

fn Traffic.count_sharing_overflows(self) -> Int {
  claim result == @sharing_overflows()

  @pools[..@groups.size].count(pool => pool.is_overflow_in_use()) + 1
}

// An even split of `target`, in whole events. A key that has had no more is never given a pace.
fn Traffic.rare_limit(self, target: Count) -> Count {
  claim result == target / @current_sharers()

  places = @pools.sum(pool => pool.places_taken())
  target / (places + @count_sharing_overflows())
}

// Whether only keys with more than an even split of `target` have been given a pace.
pub spec fn Traffic.spares_rare_keys(self, target: Int) -> Bool {
  every pool in @pools { pool.spares_rare_keys(target / @current_sharers()) }
}

// Whether the pools' totals are those of `before`, with one more event for the key's own group.
pub spec fn Traffic.has_counted(self, key: Str, is_kept: Bool, before: Traffic) -> Bool {
  @pools.size == before.pools.size and every position, pool in @pools {
    was = before.pools[position]
    is_own = position == before.position(key)
    pool.events == was.events + Int(is_own)
      and pool.overflow_seen() == was.overflow_seen() + Int(is_own and before.is_overflow(key))
      and pool.kept == was.kept + Int(is_own and is_kept)
  }
}

pub fn Traffic.add(edit self, key: Str, is_kept: Bool) {
  claim @has_counted(key, is_kept, old self)
  claim @estimate(key) >= (old self).estimate(key)
  claim @sharers() >= (old self).sharers() and @kept() == (old self).kept() + Int(is_kept)
  claim every target: Count {
    if (old self).spares_rare_keys(target) { @spares_rare_keys(target) }
  }

  position = @position(key)
  @pools[position].add(key, is_kept)

  proof compare_totals(old self, self)
  prove @current_sharers() >= (old self).current_sharers()
  prove every target: Count {
    target / @current_sharers() <= target / (old self).current_sharers()
  }
}

pub spec fn Traffic.has_same_counts_as(self, other: Traffic) -> Bool {
  @pools.size == other.pools.size
    and every position, pool in @pools { pool.has_same_counts_as(other.pools[position]) }
}

// Raises the estimates of keys that sped up in the last `window`, and of those that have had as
// many events or more, and returns every estimate. A key that has had no more than an even split of
// `target` is left alone, since one event in a short window would make a rare key look common.
pub fn Traffic.project(
  edit self,
  window: Duration,
  interval: Duration,
  target: Count,
) -> List<Count> {
  claim every key: Text { @estimate(key) >= (old self).estimate(key) }
  claim every key: Text {
    @estimate(key) >= (old self).projection(key, window, interval, target)
  }

  // An estimate goes above its own projection only to match a key that has had no more events.
  claim every key: Text {
    @estimate(key) == (old self).projection(key, window, interval, target)
      or (old self).is_pace_within(@count(key), @estimate(key), window, interval, target)
  }

  claim every key: Text {
    every other: Text {
      if @is_no_commoner(key, other) { @estimate(key) <= @estimate(other) }
    }
  }

  claim every key: Text { @in_window(key) == 0 }
  claim every key: Text { @seen(key) == (old self).seen(key) }
  claim every key: Text { @need(key) == (old self).need(key) }
  claim every key: Text { @has_place(key) == (old self).has_place(key) }
  claim @has_same_counts_as(old self) and @kept() == (old self).kept()

  claim if (old self).spares_rare_keys(target) { @spares_rare_keys(target) }
  claim result.size <= @sharers() and @sharers() == (old self).sharers()

  highest = @highest_paces(window, interval, target)
  @set_paces(highest)
  proof compare_totals(self, old self)
  proof compare_totals(old self, self)
  prove @current_sharers() == (old self).current_sharers()
  @estimates(:placed)
}

// For each count, the highest pace of any key or overflow, in any group, that has had no more.
fn Traffic.highest_paces(
  self,
  window: Duration,
  interval: Duration,
  target: Count,
) -> Map<Count, Count> {
  claim (result.get(0) else 0) == 0
  claim every key: Text {
    max(@need(key), result.get(@count(key)) else 0) >= @projection(key, window, interval, target)
  }

  claim every count, pace in result { @is_pace_within(count, pace, window, interval, target) }
  claim every count, pace in result {
    every higher, other_pace in result {
      if count <= higher { pace <= other_pace }
    }
  }

  claim if @spares_rare_keys(target) {
    every count, pace in result { count > target / @current_sharers() or pace == 0 }
  }

  rare_limit = @rare_limit(target)
  projections = @pools.flat_map(pool => pool.projections(window, interval, rare_limit))
  paces.highest_by_count(projections)
}

fn Traffic.set_paces(edit self, pace_by_count: Map<Count, Count>) {
  proved require (pace_by_count.get(0) else 0) == 0

  claim @pools.size == (old @pools).size
  claim every position, pool in @pools { pool.has_paces(pace_by_count, (old @pools)[position]) }

  for edit pool in @pools { pool.set_paces(pace_by_count) }
}

// Takes back the paces that a higher `target` can't keep: that of a key which has had no more than
// an even split of it, and whatever puts a key's estimate above a commoner key's.
pub fn Traffic.relax_paces(edit self, target: Count) {
  claim @spares_rare_keys(target)
  claim every key: Text { @estimate(key) <= (old self).estimate(key) }
  claim every key: Text {
    every other: Text {
      if @is_no_commoner(key, other) { @estimate(key) <= @estimate(other) }
    }
  }

  claim every key: Text { @in_window(key) == (old self).in_window(key) }
  claim @has_same_counts_as(old self) and @kept() == (old self).kept()

  limits = @lowest_estimates()
  @limit_paces(limits, @rare_limit(target))
  proof compare_totals(self, old self)
  proof compare_totals(old self, self)
  prove @current_sharers() == (old self).current_sharers()
}

// For each key or overflow, the lowest estimate of any, in any group, that's no rarer.
fn Traffic.lowest_estimates(self) -> Map<Standing, Count> {
  claim every key: Text { (result.get(@standing(key)) else 0) <= @estimate(key) }

  claim every key: Text {
    every other: Text {
      if @count(key) > 0 and @is_no_commoner(key, other) {
        (result.get(@standing(key)) else 0) <= (result.get(@standing(other)) else 0)
      }
    }
  }

  paces.lowest_by_standing(@pools.flat_map(pool => pool.standings()))
}

fn Traffic.limit_paces(edit self, limits: Map<Standing, Count>, rare_limit: Count) {
  claim @pools.size == (old @pools).size
  claim every position, pool in @pools {
    pool.has_limited_paces(limits, rare_limit, (old @pools)[position])
  }

  for edit pool in @pools { pool.limit_paces(limits, rare_limit) }
}

// What competes for the budget: the estimate of each of those keys, and of each overflow in use.
pub fn Traffic.estimates(self, competitors: Competitors) -> List<Count> {
  claim result.size == @pools.sum(pool => pool.number_of(competitors)) + overflows_in_use(@pools)
  claim if competitors is :placed { result.size <= @current_sharers() }

  // The recent keys come from two intervals, so there may be more of them than a split counts.
  claim competitors is :recent or result.size <= @sharers()

  var estimates = List<Count>()
  for position, pool in @pools {
    invariant estimates.size
      == @pools[..position].sum(done => done.number_of(competitors))
        + overflows_in_use(@pools[..position])

    estimates.append(pool.estimates(competitors))
  }

  estimates
}

// Whether this has the counts and places that `before` leaves, once its interval has ended and then
// `intervals - 1` empty ones.
pub spec fn Traffic.follows(self, before: Traffic, intervals: Int) -> Bool {
  // This is how many empty intervals in a row have ended, with those that earlier calls ended.
  silence = if before.has_events() { intervals - 1 } else { before.empty_intervals + intervals }
  @empty_intervals == silence
    and not @has_events()
    and @sharers()
      <= (if before.has_events() { before.current_sharers() } else { before.sharers() })
    and if silence >= 10 {
      @is_cleared()
    } else if before.has_events() {
      @has_last_counts_of(before)
    } else {
      identical(self, Traffic { ..before, empty_intervals: @empty_intervals })
    }
}

// Whether every count is gone, and every place is free.
spec fn Traffic.is_cleared(self) -> Bool {
  (every pool in @pools { pool.overflow_estimate() == 0 }) and every key: Text {
    @last_seen(key) == 0 and @estimate(key) == 0 and not @has_place(key)
  }
}

// Whether each estimate is just what its key or overflow had counted in `ended`, and the places are
// held by just the keys that had a place and events both then and in the interval before.
spec fn Traffic.has_last_counts_of(self, ended: Traffic) -> Bool {
  @pools.size == ended.pools.size
    and (every position, pool in @pools {
      pool.overflow_estimate() == ended.pools[position].overflow_seen()
    })
    and every key: Text {
      @last_seen(key) == ended.seen(key)
        and (@is_overflow(key) or @estimate(key) == ended.seen(key))
        and @has_place(key) == (ended.seen(key) > 0 and ended.last_seen(key) > 0)
    }
}

// Closes the current interval, and any empty ones that followed it. Returns the counts that are the
// forecast for the next.
pub fn Traffic.end_intervals(edit self, intervals: Count) -> List<Count> {
  require intervals >= 1

  claim @follows(old self, intervals)
  claim result.size <= @sharers()
  claim every target: Int { @spares_rare_keys(target) }
  claim @kept() == 0
  claim every key: Text { @count(key) == 0 }
  claim every key: Text { @need(key) == @estimate(key) and @in_window(key) == 0 }

  if @has_events() {
    @roll_over()
    @empty_intervals = intervals - 1
  } else {
    @empty_intervals += intervals
  }

  if @empty_intervals > max_empty_intervals { @clear() }
  prove every pool in @pools { pool.events == 0 }
  proof all_start_afresh(self)
  @estimates(:last_interval)
}

// Makes this interval's counts the last interval's, even in a group that had no events.
fn Traffic.roll_over(edit self) {
  claim @pools.size == (old @pools).size
  claim every position, pool in @pools { pool.events == 0 and pool.follows((old @pools)[position]) }
  claim @sharers() <= (old self).current_sharers()

  for edit pool in @pools { pool.roll_over() }
  proof compare_totals(self, old self)
}

fn Traffic.clear(edit self) {
  claim @pools.size == (old @pools).size
  claim every position, pool in @pools { identical(pool, Pool.new((old @pools)[position].places)) }

  claim @sharers() == 1

  for edit pool in @pools { pool = Pool.new(pool.places) }
}

// Whether this interval has had any event, kept or not, in any group.
pub fn Traffic.has_events(self) -> Bool {
  claim result == any pool in @pools { pool.events > 0 }

  @pools.any(pool => pool.has_events())
}

// With no events, there's nothing but the last interval's counts to go by.
proof fn all_start_afresh(traffic: Traffic) {
  require every pool in traffic.pools { pool.events == 0 }

  claim traffic.kept() == 0
  claim every target: Int { traffic.spares_rare_keys(target) }
  claim every key: Text {
    traffic.need(key) == traffic.estimate(key) and traffic.in_window(key) == 0
  }
}

// What holds pool by pool holds of the totals.
proof fn compare_totals(a: Traffic, b: Traffic) {
  require a.pools.size == b.pools.size

  spec size = a.pools.size
  claim if (every i in 0..size { a.pools[i].kept <= b.pools[i].kept }) { a.kept() <= b.kept() }
  claim if (every i in 0..size { a.pools[i].places_taken() <= b.pools[i].places_taken() }) {
    a.places_taken() <= b.places_taken()
  }

  claim if (every i in 0..size { a.pools[i].last_places() <= b.pools[i].last_places() }) {
    a.last_places() <= b.last_places()
  }

  claim if (every i in 0..size { a.pools[i].last_places() <= b.pools[i].places_taken() }) {
    a.last_places() <= b.places_taken()
  }

  claim if (every i in 0..size {
    b.pools[i].is_overflow_in_use() or not a.pools[i].is_overflow_in_use()
  }) {
    a.sharing_overflows() <= b.sharing_overflows()
  }
}
