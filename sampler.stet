// Samples a stream of events so that about a target number are kept in each interval. Each kind of
// event, named by a key, gets its own rate: rare kinds are kept whole, and common ones are thinned.
//
//     settings = Settings { target: 1000, interval: 30s, max_keys: 100 }
//     var events = Sampler.new(settings, Clock.monotonic())
//     if events.sample("GET /cart 200", trace_id, Clock.monotonic()) is some(weight) { … }

pub module

import ./draws
import ./groups
import ./ledger { Ledger }
import ./shares { Volume }
import ./timeline { Timeline }
import ./traffic { Traffic }

// One event in this many is kept, and each of those stands for this many.
pub type Rate = draws.Rate

pub type Count = shares.Count
pub type Group = groups.Group
pub type Target = ledger.Target
pub type Interval = timeline.Interval

pub data Settings {
  // How many events to keep in each interval, over all keys. `Sampler.set_target` changes it.
  target: Target,
  interval: Interval,

  // How many ungrouped keys get a rate of their own in one interval. The rest share the overflow
  // rate.
  max_keys: Count = 500,

  // Samplers with the same salt keep the same identifiers. If outsiders choose the identifiers, use
  // a secret one, or they can pick some that are always kept, or never.
  salt: [u8; 16] = [0; 16],

  // A key belongs to the first of these that it matches, and is ungrouped if there's none.
  // Their places come on top of `max_keys`.
  groups: List<Group> = [],
}

// What one group, or the ungrouped keys, have had in the current interval.
pub data ReportRow {
  // This includes the places that were kept from the last interval.
  places_taken: Count,

  // The events that were counted, kept or not, and how many of those went to the overflow.
  events: Count,
  overflowed: Count,
  kept: Count,
  overflow_rate: Rate,
}

// No rate is stored. Each follows from its key's estimate and the one share, so the rates can't get
// out of order.
pub type Sampler {
  pub readonly settings: Settings,

  // A lower target that takes over from `settings.target` when the current interval ends.
  waiting_target: Target? = none,
  ledger: Ledger,
  traffic: Traffic,
  share: Volume,
  timeline: Timeline,

  // The window is the time since the last surge or the start of the interval, and the next surge is
  // measured over it. A raise doesn't start a new one, or small raises could put off a surge for
  // good.
  window_start: MonotonicTime,
  kept_before_window: Count = 0,

  // How much of this interval's volume the latest recalculation's budget counted as overshoot.
  kept_in_budget: ProofOnly<Count> = proof_only(0),
}
  claim if @waiting_target is some(target) { target < @settings.target }
  claim @ledger.is_within_limit(@settings.target)
  claim @traffic.groups == @settings.groups and @traffic.ungrouped().places == @settings.max_keys
  claim @kept_in_budget <= @kept_before_window <= @ledger.kept
  claim @ledger.kept == @traffic.kept()
  // Together, these keep a rare key whole at all times.
  claim @share >= @even_split_of_budget()
  claim @traffic.spares_rare_keys(@settings.target)
  // No call can give old intervals new targets any more easily than this.
  claim every pub method {
    @timeline.only_goes_back_if_earned(old @timeline, @settings.interval)
  }

// An even split of the latest recalculation's budget, in a Volume's fractions of an event.
spec fn Sampler.even_split_of_budget(self) -> Int {
  @ledger.budget_after(@settings.target, @kept_in_budget) / @traffic.sharers()
}

// What every recalculation has to leave true. It goes by the events that were counted, since the
// sampler could put its own estimates in any order.
spec fn Sampler.has_rates_in_order(self) -> Bool {
  every rarer: Text {
    every commoner: Text {
      if @traffic.is_no_commoner(rarer, commoner) { @rate(rarer) <= @rate(commoner) }
    }
  }
}

// This holds of every sampler, so no surge of other keys can break it.
internal proof fn rare_key_is_kept_whole(events: Sampler, key: Str) {
  require max(events.traffic.need(key), 1) * shares.one_event <= events.even_split_of_budget()

  claim events.rate(key) == 1

  target = events.settings.target
  need = events.traffic.need(key)
  keys = events.traffic.current_sharers()
  prove need * shares.one_event * keys <= target * shares.one_event
}

// How many places the settings give to a group, or to the ungrouped keys.
spec fn Sampler.places_of(self, group: Size?) -> Int {
  if group is some(position) and position < @settings.groups.size {
    @settings.groups[position].places
  } else {
    @settings.max_keys
  }
}

// This holds of every sampler too, so no flood of keys can take another group's room.
internal proof fn places_are_never_lent(events: Sampler, key: Str) {
  spec group = events.group_of(key)
  spec pool = events.traffic.pools[group else events.settings.groups.size]
  claim every other: Text {
    if pool.has_place(other) { events.group_of(other) == group }
  }

  claim max(pool.places_taken(), pool.last_places()) <= events.places_of(group)
}

// The first interval starts at `now`, and every key starts out whole.
pub fn Sampler.new(settings: Settings, now: MonotonicTime) -> Sampler {
  claim result.settings == settings and result.kept() == 0 and result.overshoot() == 0
  claim every key: Text { result.estimate(key) == 0 and result.rate(key) == 1 }
  claim every pool in result.traffic.pools { pool.events == 0 and pool.places_taken() == 0 }
  claim result.waiting_target is none
  spec lateness = result.timeline.lateness
  claim result.timeline.start == now and lateness.run_events == 0
  claim lateness.went_back_at is none and lateness.events_to_repeat == 1000

  unspent = Ledger.new()
  Sampler {
    settings,
    ledger: unspent,
    traffic: Traffic.new(settings.groups, settings.max_keys),
    share: shares.fit_share([], unspent.budget(settings.target)),
    timeline: Timeline.new(now),
    window_start: now,
  }
}

// Counts an event and judges it. Returns its weight if it's to be kept, and none if not.
pub fn Sampler.sample(edit self, key: Str, id: [u8], now: MonotonicTime) -> Rate? {
  // The event is judged at the rate that's in force at `now`, which is also its weight.
  spec before = advanced(old self, now)
  spec rate = before.rate(key)
  claim result == draws.judge(id, rate, old @settings.salt)
  claim if result is some(weight) { weight == rate }
  claim (result is not none) == draws.is_one_in(id, rate, old @settings.salt)
  claim if rate == 1 { result == 1 }

  // It's counted once, under its own key, whether or not it's kept.
  claim before.is_overflow(key) or @traffic.seen(key) == before.traffic.seen(key) + 1
  claim every other: Text {
    other == key or @traffic.seen(other) == before.traffic.seen(other)
  }

  claim @traffic.has_events() and @traffic.empty_intervals == before.traffic.empty_intervals

  // It's counted for its own group, and for no other.
  claim @traffic.has_counted(key, result is not none, before.traffic)
  claim @traffic.need(key) == max(before.traffic.need(key), before.traffic.count(key) + 1)

  // Its key takes a place if one is free, and no other key gains or loses one.
  claim @traffic.has_place(key) == not before.is_overflow(key)
  claim every other: Text {
    other == key or @traffic.has_place(other) == before.traffic.has_place(other)
  }

  // No event loosens its own key's rate, not even the one that takes a place.
  claim @rate(key) >= rate

  claim @kept() == before.kept() + Int(result is not none) and @overshoot() == before.overshoot()
  claim @settings == before.settings and @waiting_target == before.waiting_target

  // Rates are recalculated early at the very event that makes a surge, and at no other.
  spec earlier = before.kept_before_window
  claim if result is not none and @ledger.is_surging(@settings.target, earlier) {
    @kept_before_window == @kept() and @kept_in_budget == @kept() and @traffic.in_window(key) == 0
  } else {
    @kept_before_window == earlier
      and @kept_in_budget == before.kept_in_budget
      and @share == before.share
  }

  claim if @kept_before_window != earlier { @has_rates_in_order() }

  // It counts in the interval that `advance` leaves, and adds to the run if it's late for that one.
  claim @timeline.has_counted(now, before.timeline)

  @advance(now)
  @timeline.add_event(now)
  weight = draws.judge(id, @rate(key), @settings.salt)
  spec budget = @ledger.budget_after(@settings.target, @kept_in_budget)
  spec keys = @traffic.sharers()
  @traffic.add(key, is_kept: weight is not none)
  proof shares.split_shrinks(budget, budget, @traffic.sharers(), keys)
  if weight is not none {
    @ledger.add_kept()
    if @ledger.is_surging(@settings.target, @kept_before_window) { @tighten() }
  }

  weight
}

// The rate in force: the key's next event is judged at it, unless the interval ends first.
pub fn Sampler.rate(self, key: Str) -> Rate {
  claim result == shares.rate_for(max(@estimate(key), 1), @share)

  @rate_at(@estimate(key))
}

// How many events the key is thought to send in an interval, which is what its rate follows from.
// For a key in an overflow, it's that whole overflow's.
pub fn Sampler.estimate(self, key: Str) -> Count { @traffic.estimate(key) }

// The position of the key's group in the settings, or none if the key is ungrouped.
pub fn Sampler.group_of(self, key: Str) -> Size? { groups.find(@settings.groups, key) }

// Whether the key would be judged at the rate of its group's overflow, because other keys have
// taken all of that group's places. The same goes for the ungrouped keys.
pub fn Sampler.is_overflow(self, key: Str) -> Bool {
  spec group = @group_of(key)
  spec pool = @traffic.pools[group else @settings.groups.size]
  claim result == (pool.places_taken() == @places_of(group) and not pool.has_place(key))
  claim if result { @rate(key) == @rate_at(pool.overflow_estimate()) }
  claim if result and group is none { @rate(key) == @overflow_rate() }

  @traffic.is_overflow(key)
}

// The rate of the ungrouped keys' overflow.
pub fn Sampler.overflow_rate(self) -> Rate { @rate_at(@traffic.ungrouped().overflow_estimate()) }

// A key that's being judged has at least that one event. If a new key counted as none, a flood of
// new keys would all be kept, however small the share.
fn Sampler.rate_at(self, estimate: Count) -> Rate { shares.rate_for(max(estimate, 1), @share) }

// The rate in force for each key of this interval or the last that isn't in an overflow.
pub fn Sampler.rates(self) -> Map<Text, Rate> {
  Map.of(@traffic.recent_keys(), key => (key, @rate(key)))
}

// How many events have been kept in the current interval.
pub fn Sampler.kept(self) -> Count { @ledger.kept }

// A row for each group, in order, and a last for the ungrouped keys.
pub fn Sampler.report(self) -> List<ReportRow> {
  claim result.size == @settings.groups.size + 1
  claim result.sum(row => row.kept) == @kept()
  claim every row in result { row.overflowed <= row.events and row.kept <= row.events }
  claim every position, row in result {
    pool = @traffic.pools[position]
    row.places_taken == pool.places_taken()
      and row.events == pool.events
      and row.overflowed == pool.overflow_seen()
      and row.kept == pool.kept
  }

  claim every key: Text {
    row = result[@group_of(key) else @settings.groups.size]
    if @is_overflow(key) { @rate(key) == row.overflow_rate }
  }

  @traffic.pools.map(pool => ReportRow {
    places_taken: pool.places_taken(),
    events: pool.events,
    overflowed: pool.overflow_seen(),
    kept: pool.kept,
    overflow_rate: @rate_at(pool.overflow_estimate()),
  })
}

// What earlier intervals kept beyond the target, and later ones haven't yet made up for.
pub fn Sampler.overshoot(self) -> Count { @ledger.overshoot }

// Recalculates the rates if the interval has ended. `sample` does this itself, so it's only needed
// before reading rates after a silence. A time before the current interval is late, and counts as
// part of it, unless a long run of late events shows that the clock has gone back.
//
// It's inline because every event calls it, and nearly always ends no interval.
pub inline fn Sampler.advance(edit self, now: MonotonicTime) {
  spec interval = (old @settings).interval
  spec intervals = (old @timeline).intervals_ended(now, interval)
  claim @timeline.follows(old @timeline, now, interval)
  claim if intervals == 0 {
    identical(self, Sampler { ..old self, timeline: @timeline })
  } else {
    @has_settled(old self, intervals)
      and @traffic.follows(old @traffic, intervals)
      and @has_fresh_rates()
  }

  ended = @timeline.advance(now, @settings.interval)
  if ended > 0 { @end_intervals(ended) }
}

// The first of the intervals was settled under its own target, and then any that was waiting took
// over. Each of the others paid back one target.
spec fn Sampler.has_settled(self, before: Sampler, intervals: Int) -> Bool {
  unpaid = before.overshoot() + before.kept() - before.settings.target
  target = before.waiting_target else before.settings.target
  @settings == Settings { ..before.settings, target }
    and @waiting_target is none
    and @overshoot() == max(min(unpaid, 9 * target) - (intervals - 1) * target, 0)
}

// The rates have been recalculated, and nothing is left of the last interval's surges: neither
// their window, nor their lower budgets, nor their paces.
spec fn Sampler.has_fresh_rates(self) -> Bool {
  @has_rates_in_order()
    and @window_start == @timeline.start
    and @kept_before_window == 0
    and every key: Text { @estimate(key) == @traffic.need(key) }
}

// Closes the intervals that the timeline has just left, and sets the rates for the new one.
fn Sampler.end_intervals(edit self, intervals: Count) {
  proved require intervals >= 1

  claim @has_settled(old self, intervals)
  claim @traffic.follows(old @traffic, intervals)
  claim @has_fresh_rates()

  next_target = @waiting_target.take() else @settings.target
  @ledger.end_intervals(intervals, @settings.target, next_target)
  @settings.target = next_target

  counts = @traffic.end_intervals(intervals)
  budget = @ledger.budget(@settings.target)
  @share = shares.fit_share(counts, budget)
  @window_start = @timeline.start
  @kept_before_window = 0
  @kept_in_budget = proof_only(0)

  proof shares.split_shrinks(budget, budget, @traffic.sharers(), max(counts.size, 1))
}

// Advances to `now`, and then asks for a new target, in place of any that's waiting. One that's
// higher than the target in force applies at once, and a lower one when the current interval ends.
pub fn Sampler.set_target(edit self, target: Target, now: MonotonicTime) {
  spec before = advanced(old self, now)
  spec is_raise = target > before.settings.target
  claim @settings == if is_raise { Settings { ..before.settings, target } } else { before.settings }
  claim @waiting_target == if target < before.settings.target { target } else { none }

  // Beyond its advance, it changes no count of events, no place and no overshoot.
  claim @traffic.has_same_counts_as(before.traffic)
  claim @traffic.empty_intervals == before.traffic.empty_intervals
  claim @kept() == before.kept() and @overshoot() == before.overshoot()

  // It doesn't move the interval, or what the next surge is measured from.
  claim @timeline == before.timeline
  claim @window_start == before.window_start and @kept_before_window == before.kept_before_window
  claim every key: Text { @traffic.in_window(key) == before.traffic.in_window(key) }

  // Nobody who asks for more detail gets less, and a raise is a recalculation like any other.
  claim every key: Text { @rate(key) <= before.rate(key) }
  claim if is_raise { @has_rates_in_order() and @kept_in_budget == 0 }

  // Any other target is only noted.
  claim if not is_raise {
    identical(self, Sampler { ..before, waiting_target: @waiting_target })
  }

  @advance(now)
  @waiting_target = if target < @settings.target { target } else { none }
  if target > @settings.target { @raise_target(target) }
}

// Puts a higher target in force, and recalculates the rates for it.
fn Sampler.raise_target(edit self, target: Target) {
  proved require target > @settings.target

  claim @has_rates_in_order()
  claim every key: Text { @rate(key) <= (old self).rate(key) }

  @settings.target = target
  @kept_in_budget = proof_only(0)
  @traffic.relax_paces(target)
  budget = @ledger.budget(target)
  fitted = shares.fit_share(@traffic.estimates(:recent), budget)

  // The recent keys come from two intervals, so there may be more than an even split counts.
  @share = max(@share, max(fitted, budget / @traffic.count_sharers()))

  prove every key: Text { @rate(key) <= (old self).rate(key) } by {
    shares.rarer_is_never_thinned_more(
      max(@estimate(key), 1),
      max((old self).estimate(key), 1),
      @share,
    )
    shares.larger_share_thins_less(max((old self).estimate(key), 1), old @share, @share)
  }
}

// Recalculates the rates ahead of the interval's end, from each key's pace in the window.
fn Sampler.tighten(edit self) {
  claim @has_rates_in_order()
  claim every key: Text { @rate(key) >= (old self).rate(key) }

  // Each estimate rises to its key's own pace, or to that of a key that has had no more events.
  spec window = old @timeline.latest - old @window_start
  spec interval = (old @settings).interval
  spec target = (old @settings).target
  claim every key: Text {
    own = (old @traffic).projection(key, window, interval, target)
    count = (old @traffic).count(key)
    @estimate(key) == own
      or (@estimate(key) > own
        and (old @traffic).is_pace_within(count, @estimate(key), window, interval, target))
  }

  claim every key: Text { @traffic.need(key) == (old @traffic).need(key) }
  claim @traffic.has_same_counts_as(old @traffic)
    and every key: Text { @traffic.in_window(key) == 0 }
  claim @window_start == old @timeline.latest and @kept_before_window == @kept()
  claim @kept_in_budget == @kept()

  estimates =
    @traffic.project(@timeline.latest - @window_start, @settings.interval, @settings.target)
  @share = min(@share, shares.fit_share(estimates, @ledger.surge_budget(@settings.target)))
  @window_start = @timeline.latest
  @kept_before_window = @ledger.kept
  @kept_in_budget = proof_only(@ledger.kept)

  spec budget = @ledger.budget_after(@settings.target, @ledger.kept)
  spec earlier_budget = @ledger.budget_after(@settings.target, old @kept_in_budget)
  spec keys = @traffic.sharers()
  proof ledger.budget_shrinks(@ledger, @settings.target, old @kept_in_budget, @ledger.kept)
  proof shares.split_shrinks(budget, earlier_budget, keys, keys)
  proof shares.split_shrinks(budget, budget, keys, max(estimates.size, 1))
}

// A claim can't make a call that edits, so claims use this in place of `advance`.
fn advanced(take sampler: Sampler, now: MonotonicTime) -> Sampler {
  sampler.advance(now)
  sampler
}
