// Runs the sampler beside the model, on generated streams that may have more keys than places.

import random
import sampler { Group, ReportRow, Sampler, Settings }
import ./stream { at, interval, lucky_id }
import ./model { Model }

type Kind = get_ok | get_error | put_ok | put_error | ping
type SmallTarget = Int where 1 <= it <= 200
type Places = Int where 0 <= it <= 5

// `repeat` sends an identifier that's always kept, and `late` an event from an interval ago.
// `wait` is in tenths of a second, and `long_wait` and `set_back` are in seconds.
type Step =
  | send(Kind, u8)
  | repeat(Kind, u8)
  | late(Kind)
  | wait(u8)
  | long_wait(u8)
  | set_back(u8)
  | advance
  | next_interval
  | set_target(SmallTarget)

type Pair { events: Sampler, model: Model, now: Duration = 0s, sent: Int = 0 }

fn Pair.new(target: SmallTarget, max_keys: Places, groups: List<Group> = []) -> Pair {
  settings = Settings { target, interval, max_keys, groups }
  Pair { events: Sampler.new(settings, at(0s)), model: Model.new(settings) }
}

fn Pair.run(edit self, step: Step) {
  match step {
    :send(kind, count) => for _ in 0..count { @send(kind, "{@sent}", @now) }
    :repeat(kind, count) => for _ in 0..count { @send(kind, lucky_id, @now) }
    :late(kind) => @send(kind, "{@sent}", @now - interval)
    // The sampler only learns of this wait from the next event.
    :wait(tenths) => @now += 100ms * tenths
    :long_wait(seconds) => @now += 1s * seconds
    :set_back(seconds) => @now -= 1s * seconds
    :advance => @advance()
    :next_interval => {
      @now = @now.round_down(interval) + interval
      @advance()
    }
    :set_target(target) => @set_target(target)
  }

  @expect_agreement()
  @expect_rare_keys_spared()
}

fn Pair.advance(edit self) {
  @events.advance(at(@now))
  @model.advance(@now)
  if @model.window.counts.is_empty() { @expect_rates_in_order() }
}

// The rules for a new target go by the sampler's own answers, and not by the model's.
fn Pair.set_target(edit self, target: SmallTarget) {
  var before = copy @events
  before.advance(at(@now))
  @events.set_target(target, at(@now))
  @model.set_target(target, @now)

  is_raise = target > before.settings.target
  if is_raise { @expect_rates_in_order() }
  expect @events.kept() == before.kept() and @events.overshoot() == before.overshoot()
  for position, row in before.report() {
    expect ReportRow { ..@events.report()[position], overflow_rate: row.overflow_rate } == row
  }

  for kind in Kind.all {
    (rate, earlier) = (@events.rate(kind.name), before.rate(kind.name))
    expect if is_raise { rate <= earlier } else { rate == earlier }
  }
}

fn Pair.send(edit self, kind: Kind, id: Str, time: Duration) {
  @model.advance(time)
  weight = @model.weight(kind.name, id)
  expect @events.sample(kind.name, id, at(time)) == weight
  @model.add(kind.name, time, weight is not none)
  @sent += 1
  if @model.window.counts.is_empty() { @expect_rates_in_order() }
}

fn Pair.expect_agreement(self) {
  expect @events.settings == @model.settings
  expect @events.kept() == @model.current.kept_keys.size and @events.overshoot() == @model.overshoot
  expect @events.overflow_rate() == @model.rate(:overflow(none))
  expect @events.report() == @model.report()
  rates = @events.rates()
  for kind in Kind.all {
    counter = @model.counter(kind.name)
    expect @events.group_of(kind.name) == @model.group_of(kind.name)
    expect @events.is_overflow(kind.name) == (counter is :overflow(_))
    expect @events.estimate(kind.name) == @model.estimate(counter)
    expect @events.rate(kind.name) == @model.rate(counter)
    if counter is :overflow(_) or @model.need(counter) == 0 {
      expect not rates.has(kind.name)
    } else {
      expect rates.get(kind.name) == @model.rate(counter)
    }
  }
}

// This uses just the model's counts, so it doesn't rely on how either of them sets a rate.
fn Pair.expect_rare_keys_spared(self) {
  target = @model.settings.target
  budget = target * target / (target + @model.overshoot + @model.kept_in_budget)
  places = max(@model.last.places.size, @model.current.places.size)
  even_split = budget / (places + @model.sharing_overflows())
  for kind in Kind.all {
    need = max(@model.need(@model.counter(kind.name)), 1)
    if need <= even_split { expect @events.rate(kind.name) == 1 }
  }
}

// So does this, which is for just after a recalculation.
fn Pair.expect_rates_in_order(self) {
  for kind in Kind.all {
    for other in Kind.all {
      (a, b) = (@model.counter(kind.name), @model.counter(other.name))
      if @model.is_no_commoner(a, b) { expect @events.rate(kind.name) <= @events.rate(other.name) }
    }
  }
}

test "the sampler agrees with the model on any stream" (
  target: SmallTarget,
  max_keys: Places,
  steps: List<Step>,
) {
  var pair = Pair.new(target, max_keys)
  for step in steps { pair.run(step) }
}

// Most of these are small bursts and short waits, so that an interval holds several.
fn busy_step(edit rng: random.Rng) -> Step {
  kind = Kind.all[rng.below(Kind.all.size)]
  match rng.below(16) {
    0..=5 => :send(kind, u8(rng.below(6)))
    6..=8 => :send(kind, u8(rng.below(60)))
    9 => :repeat(kind, u8(rng.below(20)))
    10 => :late(kind)
    11..=14 => :wait(u8(rng.below(12)))
    else => :next_interval
  }
}

fn Pair.is_overflow_surging(self, group: Int?) -> Bool {
  @model.estimate(:overflow(group)) > @model.need(:overflow(group))
}

// A generated list is seldom long enough for a key to earn a place and then lose it.
test "they agree on a long stream in which keys gain, keep and lose places" {
  var pair = Pair.new(each(4, 24, 60), each(1, 2, 3)), rng = random.new(1)
  var gained = 0, held = 0, lost = 0, overflow_surges = 0
  for _ in 0..2000 {
    step = busy_step(edit rng)
    if step is :next_interval {
      (last, current) = (pair.model.last, pair.model.current)
      gained += current.places.count(key => not last.places.has(key))
      lost += last.places.count(key => pair.events.is_overflow(key))
      overflow_surges += Int(pair.is_overflow_surging(none))
    }

    pair.run(step)
    if step is :next_interval { held += pair.model.current.places.size }
  }

  expect gained >= 10 and held >= 10 and lost >= 10 and overflow_surges >= 10
}

// Runs of late events end at about the size and the length at which they take the sampler back.
fn unsteady_step(edit rng: random.Rng) -> Step {
  kind = Kind.all[rng.below(Kind.all.size)]
  match rng.below(16) {
    0..=5 => :send(kind, u8(rng.below(70)))
    6 => :late(kind)
    7..=10 => :wait(u8(50 * rng.below(6)))
    11..=12 => :set_back(u8(5 * rng.below(12)))
    13..=14 => :advance
    else => :next_interval
  }
}

test "they agree on a long stream whose clock keeps being set back" {
  var pair = Pair.new(each(4, 60), each(2, 5)), rng = random.new(1)
  var back_by_event = 0, back_by_advance = 0, caught_up = 0

  // The stream drifts forward, so it starts well before the sampler was made.
  pair.now = -10m
  for _ in 0..9000 {
    step = unsteady_step(edit rng)
    (start, late_events) = (pair.model.start, pair.model.late_run.size)
    pair.run(step)
    if pair.model.start < start {
      if step is :advance | :next_interval { back_by_advance += 1 } else { back_by_event += 1 }
    } else if late_events >= 100 and pair.model.late_run.is_empty() {
      caught_up += 1
    }
  }

  expect back_by_event >= 10 and back_by_advance >= 10 and caught_up >= 10
}

test "they agree on a stream whose runs are long enough for repeats" {
  var pair = Pair.new(each(4, 60), 2), rng = random.new(each(1, 2))
  var refused = 0, back_after_repeat = 0
  for _ in 0..40 {
    // The sampler learns of a time far ahead, and the traffic then starts from about where it was.
    earlier = pair.now
    pair.now = 2h
    pair.run(:advance)
    pair.now = earlier + 1s * (rng.below(160) - 80)

    (setbacks, repeats) = (pair.model.went_back_at.size, pair.model.repeats())
    for _ in 0..[1, 5, 50][rng.below(3)] { pair.run(:send(Kind.all[rng.below(3)], 250)) }
    pair.run(:long_wait(20))
    pair.run(if rng.below(2) == 0 { :advance } else { :set_target(1 + rng.below(60)) })
    if pair.model.went_back_at.size == setbacks {
      refused += 1
    } else if repeats > 0 and pair.model.repeats() == repeats {
      back_after_repeat += 1
    }
  }

  expect pair.model.repeats() == 2 and refused >= 5 and back_after_repeat >= 3
}

// Silences are of about the length that clears the counts, and some are broken up by advances.
fn sparse_step(edit rng: random.Rng) -> Step {
  kind = Kind.all[rng.below(Kind.all.size)]
  match rng.below(16) {
    0..=5 => :send(kind, u8(rng.below(40)))
    6 => :repeat(kind, u8(rng.below(80)))
    7 => :late(kind)
    8..=10 => :long_wait(u8(10 * rng.below(12)))
    11..=12 => :advance
    else => :next_interval
  }
}

test "they agree on a long stream with short and long silences" {
  var pair = Pair.new(each(4, 60), each(0, 2, 5)), rng = random.new(1)
  var ninths = 0, tenths = 0
  for _ in 0..2000 {
    pair.run(sparse_step(edit rng))
    ninths += Int(pair.model.empty_intervals == 9)
    tenths += Int(pair.model.empty_intervals == 10)
  }

  expect ninths >= 10 and tenths >= 10
}

// No key begins with "post".
table Prefix | text: Str {
  any_start  | ""
  get        | "get"
  put        | "put"
  p          | "p"
  post       | "post"
}

table Suffix | text: Str {
  any_end    | ""
  ok         | "ok"
  error      | "error"
}

type GroupPlaces = Int where 0 <= it <= 2
type Shape { prefix: Prefix, suffix: Suffix, places: GroupPlaces }

fn Shape.group(self) -> Group {
  Group { prefix: @prefix.text, suffix: @suffix.text, places: @places }
}

test "they agree on any stream with up to four groups" (
  target: SmallTarget,
  max_keys: GroupPlaces,
  shapes: [Shape?; 4],
  steps: List<Step>,
) {
  groups = shapes.filter_map(shape => shape?.group())
  var pair = Pair.new(target, max_keys, groups)
  for step in steps { pair.run(step) }
}

test "they agree on a long stream in which groups contest their places" {
  groups: List<Group> = [
    Group { suffix: "error", places: 1 },
    Group { prefix: "put", places: each(0, 1) },
  ]

  var pair = Pair.new(each(8, 60), 1, groups), rng = random.new(1)
  var held = 0, overflow_surges = 0, cleared = 0, went_back = 0
  for n in 0..9000 {
    step = match n / 500 % 3 {
      0 => busy_step(edit rng)
      1 => unsteady_step(edit rng)
      else => sparse_step(edit rng)
    }

    start = pair.model.start
    pair.run(step)
    if step is :next_interval { held += pair.events.report()[0].places_taken }
    overflow_surges += Int(pair.is_overflow_surging(0))
    cleared += Int(pair.model.empty_intervals == 10)
    went_back += Int(pair.model.start < start)
  }

  expect held >= 10 and overflow_surges >= 10 and cleared >= 10 and went_back >= 10
}

test "groups that match no key change no answer" {
  (target, max_keys) = (each(8, 60), each(0, 2, 5))
  idle: List<Group> = [Group { prefix: "post", places: 0 }, Group { suffix: "get", places: 3 }]
  var plain = Pair.new(target, max_keys), grouped = Pair.new(target, max_keys, idle)
  var rng = random.new(1)
  for _ in 0..1000 {
    step = busy_step(edit rng)
    plain.run(step)
    grouped.run(step)
    expect grouped.events.report().last() == plain.events.report().last()
    expect grouped.events.rates().entry_list() == plain.events.rates().entry_list()
    for kind in Kind.all {
      expect grouped.events.estimate(kind.name) == plain.events.estimate(kind.name)
      expect grouped.events.rate(kind.name) == plain.events.rate(kind.name)
    }
  }
}

test "they agree on a long stream whose target keeps changing" {
  groups: List<Group> = [Group { suffix: "error", places: each(0, 1) }]
  var pair = Pair.new(20, each(1, 3), groups), rng = random.new(1)
  var relaxed = 0, loosened = 0, cut = 0, lowered_going_back = 0
  for n in 0..6000 {
    target = pair.model.settings.target
    step = match (rng.below(12), n / 500 % 3) {
      (0, _) => Step.set_target(1 + rng.below(30))
      (1, _) => :set_target(min(target + rng.below(20), 200))
      (_, 0) => busy_step(edit rng)
      (_, 1) => unsteady_step(edit rng)
      else => sparse_step(edit rng)
    }

    before = pair.model
    pair.run(step)
    after = pair.model
    if step is :set_target(_) and after.start == before.start {
      relaxed += Int(after.current.paces.values().sum() < before.current.paces.values().sum())
      loosened += Int(after.share > before.share)
    }

    if after.settings.target < target {
      cut += Int(after.overshoot == 9 * after.settings.target)
      lowered_going_back += Int(after.start < before.start)
    }
  }

  expect relaxed >= 10 and loosened >= 10 and cut >= 3 and lowered_going_back >= 3
}

test "a lower target changes no answer while it waits, or once it's canceled" {
  target: SmallTarget = each(8, 60)
  var plain = Pair.new(target, 3), asking = Pair.new(target, 3), rng = random.new(1)
  for _ in 0..1000 {
    step = busy_step(edit rng)
    if step is :send(_, _) | :repeat(_, _) {
      plain.run(:advance)
      asking.run(:set_target(1))
    }

    plain.run(step)
    asking.run(step)
    expect asking.events.settings == plain.events.settings
    expect asking.events.report() == plain.events.report()
    expect asking.events.rates() == plain.events.rates()
    if step is :send(_, _) | :repeat(_, _) { asking.run(:set_target(target)) }
  }
}
