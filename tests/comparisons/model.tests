// A slow, plain sampler that follows README.md and NOTES.md, for the real one to be compared with.
// They must share no code, or one slip would change both.

import sampler { ReportRow, Settings }
import siphash

// Budgets and shares are in fractions of an event, as fine as the sampler's, so they round alike.
const one_event = 1 << 32

// What an event is counted under. An overflow has its group's position, or none for the ungrouped.
pub type Counter = own(Text) | overflow(Int?)

// What has happened in one interval.
pub data Period {
  places: List<Text> = [],
  counts: Map<Counter, Int> = Map(),
  paces: Map<Counter, Int> = Map(),

  // The key of each event that was kept.
  kept_keys: List<Text> = [],
}

pub fn Period.count(self, counter: Counter) -> Int { @counts.get(counter) else 0 }

// The time since the latest surge or start of an interval, and the events that have come in it.
pub data Window { start: Duration = 0s, kept_before: Int = 0, counts: Map<Counter, Int> = Map() }

pub data Model {
  settings: Settings,
  share: Int,
  overshoot: Int = 0,
  waiting_target: Int? = none,

  // What the latest recalculation's budget counted as overshoot, of this interval's volume.
  kept_in_budget: Int = 0,
  latest: Duration = 0s,
  start: Duration = 0s,
  current: Period = Period {},

  // The last interval that had events, and how many have ended empty since.
  last: Period = Period {},
  empty_intervals: Int = 0,
  window: Window = Window {},

  // The times of the late events that have come in a row.
  late_run: List<Duration> = [],

  // The time of each call that has taken it back.
  went_back_at: List<Duration> = [],
}

pub fn Model.new(settings: Settings) -> Model {
  Model { settings, share: fit_share([], settings.target * one_event) }
}

pub fn Model.group_of(self, key: Str) -> Int? {
  for position, group in @settings.groups {
    (start, end) =
      (key.bytes.first_items(group.prefix.size), key.bytes.last_items(group.suffix.size))
    if start == group.prefix.bytes and end == group.suffix.bytes { return position }
  }

  none
}

// Each group's position, and then none for the ungrouped keys.
fn Model.all_groups(self) -> List<Int?> {
  var all = List<Int?>()
  for position in 0..@settings.groups.size { all.push(position) }
  all.push(none)
  all
}

fn Model.holders(self, group: Int?) -> List<Text> {
  @current.places.filter(key => @group_of(key) == group)
}

pub fn Model.counter(self, key: Str) -> Counter {
  group = @group_of(key)
  places = if group is some(position) {
    @settings.groups[position].places
  } else {
    @settings.max_keys
  }

  has_room = @current.places.has(key) or @holders(group).size < places
  if has_room { :own(key) } else { :overflow(group) }
}

// The overflows that an even split counts.
pub fn Model.sharing_overflows(self) -> Int {
  @all_groups().count(group => group is none or @need(:overflow(group)) > 0)
}

pub fn Model.report(self) -> List<ReportRow> {
  @all_groups().map(group => {
    holders = @holders(group)
    overflowed = @current.count(:overflow(group))
    ReportRow {
      places_taken: holders.size,
      events: holders.sum(key => @current.count(:own(key))) + overflowed,
      overflowed,
      kept: @current.kept_keys.count(key => @group_of(key) == group),
      overflow_rate: @rate(:overflow(group)),
    }
  })
}

// The count in the last interval, or so far in this one if that's more.
pub fn Model.need(self, counter: Counter) -> Int {
  max(@last.count(counter), @current.count(counter))
}

pub fn Model.estimate(self, counter: Counter) -> Int {
  max(@need(counter), @current.paces.get(counter) else 0)
}

pub fn Model.rate(self, counter: Counter) -> Int { rate_for(max(@estimate(counter), 1), @share) }

// An event is kept if its hash, as a fraction of the hashes' range, is under one in its rate.
pub fn Model.weight(self, key: Str, id: Str) -> Int? {
  rate = @rate(@counter(key))
  if ((i128(siphash.siphash(@settings.salt, id)) * rate) >> 64) == 0 { rate } else { none }
}

fn Model.budget(self, kept: Int = 0) -> Int {
  target = @settings.target
  target * (target * one_event / (target + @overshoot + kept))
}

pub fn Model.set_target(edit self, target: Int, now: Duration) {
  @advance(now)
  @waiting_target = if target < @settings.target { target } else { none }
  if target <= @settings.target { return }

  @settings.target = target
  var recent = Set.of(@current.counts.keys() + @last.counts.keys()).into_list()
  recent.retain(counter => counter is not :own(key) or @counter(key) == counter)

  ways = @current.places.size + @sharing_overflows()
  for counter in recent {
    if @current.count(counter) * ways <= target { @current.paces[counter] = 0 }
  }

  for counter in recent {
    for other in recent {
      if @is_no_commoner(counter, other) and @estimate(counter) > @estimate(other) {
        @current.paces[counter] = @estimate(other)
      }
    }
  }

  @kept_in_budget = 0
  last_places = @last.counts.count((counter, _) => counter is :own(_))
  even_split = @budget() / (max(last_places, @current.places.size) + @sharing_overflows())
  fitted = fit_share(recent.map(counter => @estimate(counter)), @budget())
  @share = max(@share, max(fitted, even_split))
}

pub fn Model.is_no_commoner(self, a: Counter, b: Counter) -> Bool {
  @current.count(a) <= @current.count(b) and @last.count(a) <= @last.count(b)
}

// Whether going back at `time` is a repeat, after going back at those earlier calls.
fn Model.is_repeat(self, time: Duration, earlier: [Duration]) -> Bool {
  earlier.last() is some(last) and time < last + @settings.interval * 10
}

pub fn Model.repeats(self) -> Int {
  var repeats = 0
  for n, time in @went_back_at { repeats += Int(@is_repeat(time, @went_back_at[..n])) }
  repeats
}

fn Model.goes_back(self, now: Duration) -> Bool {
  needed = if @is_repeat(now, @went_back_at) { 1000 * Int(10).pow(@repeats()) } else { 100 }
  @late_run.size >= needed and @late_run.any(time => now >= time + @settings.interval * 2)
}

// Ends the intervals one at a time, even the empty ones.
pub fn Model.advance(edit self, now: Duration) {
  interval = @settings.interval
  if now >= @start {
    @late_run.clear()
  } else if @goes_back(now) {
    @went_back_at.push(now)
    @late_run.clear()
    @latest = now
    @end_interval(interval * now.micros().floor_div(interval.micros()))
  }

  @latest = max(@latest, now)
  while now >= @start + interval { @end_interval(@start + interval) }
}

fn Model.end_interval(edit self, next_start: Duration) {
  @start = next_start
  @overshoot =
    (@overshoot + @current.kept_keys.size - @settings.target).clamp(0, 9 * @settings.target)
  if @waiting_target.take() is some(target) {
    @settings.target = target
    @overshoot = min(@overshoot, 9 * target)
  }

  if @current.counts.is_empty() {
    @empty_intervals += 1
    if @empty_intervals == 10 {
      @current = Period {}
      @last = Period {}
    }
  } else {
    places = @current.places.filter(key => {
      @current.count(:own(key)) > 0 and @last.count(:own(key)) > 0
    })

    @last = replace(edit @current, Period { places })
    @empty_intervals = 0
  }

  @window = Window { start: @start }
  @kept_in_budget = 0
  @share = fit_share(@last.counts.values(), @budget())
}

pub fn Model.add(edit self, key: Str, time: Duration, is_kept: Bool) {
  if time < @start { @late_run.push(time) }

  counter = @counter(key)
  if counter is :own(_) { @current.places.push_unique(key) }
  @current.counts.increment(counter)
  @window.counts.increment(counter)
  if is_kept { @current.kept_keys.push(key) }

  allowed = max(@budget(), @window.kept_before * one_event)
  if (@current.kept_keys.size * one_event - allowed) * 8 > @settings.target * one_event {
    @tighten()
  }
}

fn Model.tighten(edit self) {
  var counters = @current.places.map(key => Counter.own(key))
  for group in @all_groups() {
    if @need(:overflow(group)) > 0 { counters.push(:overflow(group)) }
  }

  ways = @current.places.size + @sharing_overflows()
  window = (@latest - @window.start).micros()
  for counter in counters {
    if @current.count(counter) * ways <= @settings.target { continue }
    events = @window.counts.get(counter) else 0
    measured = min(events * @settings.interval.micros() / max(window, 1), events * 32)
    pace = max(measured, @current.paces.get(counter) else 0)
    for other in counters {
      if @current.count(other) >= @current.count(counter) {
        @current.paces[other] = max(pace, @current.paces.get(other) else 0)
      }
    }
  }

  @window = Window { start: @latest, kept_before: @current.kept_keys.size }
  @kept_in_budget = @current.kept_keys.size
  estimates = counters.map(counter => @estimate(counter))
  @share = min(@share, fit_share(estimates, @budget(@kept_in_budget)))
}

fn rate_for(count: Int, share: Int) -> Int { max((count * one_event).ceil_div(share), 1) }

fn volume(counts: [Int], share: Int) -> Int {
  counts.sum(count => count * one_event / rate_for(count, share))
}

// The largest share that fits, short of twice the budget, or the next if that comes nearer.
fn fit_share(counts: [Int], budget: Int) -> Int {
  var share = 0
  for bit in reverse 0..48 {
    larger = share + (1 << bit)
    if larger < 2 * budget and volume(counts, larger) <= budget { share = larger }
  }

  share + Int(volume(counts, share + 1) - budget < budget - volume(counts, share))
}
