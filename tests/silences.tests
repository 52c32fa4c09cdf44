import sampler { Sampler, Settings }
import ./stream { Stream, at, interval, lucky_id }

test "batches that come every other interval settle near the target" {
  var events = Sampler.new(Settings { target: 100, interval: 30s }, at(0s)), kept = 0
  for n in 0..200_000 {
    batch = n / 20_000
    weight = events.sample("k{n / 1000 % 20}", "trace-{n}", at(60s * batch))
    if batch >= 4 and weight is not none { kept += 1 }
  }

  expect 500 <= kept <= 700
}

type ShortSilence = Int where 0 <= it <= 9
type Keys = Int where 1 <= it <= 20

test "batches settle near the target, across any short silence" (
  silence: ShortSilence,
  keys: Keys,
  is_advanced: Bool,
) {
  var events = Sampler.new(Settings { target: 100, interval }, at(0s)), kept = 0
  events_each = 1500 / keys
  for batch in 0..16 {
    start = interval * (batch * (silence + 1))
    for n in 0..keys * events_each {
      weight = events.sample("k{n / events_each}", "{batch}/{n}", at(start))
      if batch >= 10 and weight is not none { kept += 1 }
    }

    if not is_advanced { continue }
    for ended in 1..=silence + 1 {
      events.advance(at(start + interval * ended))
      for key in 0..keys { expect events.estimate("k{key}") == events_each }
    }
  }

  expect 500 <= kept <= 700
}

test "counts outlast nine empty intervals and not ten, whether or not advance is called" {
  var events = Sampler.new(Settings { target: 100, interval }, at(0s))
  for n in 0..1000 { _ = events.sample("a", "trace-{n}", at(10ms * n)) }
  is_advanced = each(false, true)

  if is_advanced {
    for second in 10..100 { events.advance(at(1s * second)) }
  }

  events.advance(at(100s))
  expect events.estimate("a") == 1000 and events.rate("a") == 10 and events.overshoot() == 0

  if is_advanced {
    for second in 101..110 { events.advance(at(1s * second)) }
  }

  events.advance(at(110s))
  expect events.estimate("a") == 0 and events.rate("a") == 1 and events.rates().is_empty()
}

test "a key earns and keeps its place across empty intervals" {
  var events = Sampler.new(Settings { target: 100, interval, max_keys: 1 }, at(0s))
  for time in [0s, 20s] { _ = events.sample("a", "trace-0", at(time)) }
  events.advance(at(40s))
  expect not events.is_overflow("a") and events.estimate("a") == 1 and events.is_overflow("b")
}

// Returns the overshoot and the key's rate, after 400 events were kept under a target of 100.
fn after_empty_intervals(count: Int) -> (Int, Int) {
  var events = Sampler.new(Settings { target: 100, interval }, at(0s))
  for _ in 0..400 { _ = events.sample("a", lucky_id, at(0s)) }
  events.advance(at(interval * (count + 1)))
  (events.overshoot(), events.rate("a"))
}

// The budgets are 25, 33.3, 50 and 100.
test after_empty_intervals {
  0 => (300, 16)
  1 => (200, 12)
  2 => (100, 8)
  3 => (0, 4)
}

test "an interval with one event isn't empty, even if it's dropped, late or in the overflow" {
  var events = Sampler.new(Settings { target: 10, interval, max_keys: each(0, 1) }, at(0s))
  for n in 0..1000 { _ = events.sample("a", "trace-{n}", at(0s)) }
  events.advance(at(interval))
  expect events.sample("a", "trace-0", at(each(0s, interval))) is none
  events.advance(at(interval * 2))
  expect events.estimate("a") == 1
}

test "a raise doesn't break a silence" {
  var stream = Stream.new(100)
  _ = stream.send(0s, [("a", 1000)])
  stream.set_target(200, 100s)
  expect stream.standing("a") == (1000, 5)
  stream.advance(110s)
  expect stream.standing("a") == (0, 1)
}
