import sampler { Sampler, Settings }
import ./stream { Stream, at, interval, lucky, traces }

test "batches that come every other interval settle near the target" {
  var stream = Stream { sampler: Sampler.new(Settings { target: 100, interval: 30s }, at(0s)) }
  batch_size = 20_000
  kept = stream.send_each(10 * batch_size, n => ("k{n / 1000 % 20}", 60s * (n / batch_size)))
  expect 500 <= kept.count(event => event.number >= 4 * batch_size) <= 700
}

type ShortSilence = Int where 0 <= it <= 9
type Keys = Int where 1 <= it <= 20

test "batches settle near the target, across any short silence" (
  silence: ShortSilence,
  keys: Keys,
  is_advanced: Bool,
) {
  var stream = Stream.new(100), total = 0
  events_each = 1500 / keys
  load = List.filled_by(keys, key => ("k{key}", events_each))
  for batch in 0..16 {
    start = interval * (batch * (silence + 1))
    kept = stream.send(start, load, :numbered("{batch}/", 0))
    if batch >= 10 { total += kept.size }

    if not is_advanced { continue }
    for ended in 1..=silence + 1 {
      stream.advance(start + interval * ended)
      for (key, count) in load { expect stream.sampler.estimate(key) == count }
    }
  }

  expect 500 <= total <= 700
}

test "counts outlast nine empty intervals and not ten, whether or not advance is called" {
  var stream = Stream.new(100)
  _ = stream.send_each(1000, n => ("a", 10ms * n))
  is_advanced = each(false, true)

  if is_advanced {
    for second in 10..100 { stream.advance(1s * second) }
  }

  stream.advance(100s)
  expect stream.standing("a") == (1000, 10) and stream.sampler.overshoot() == 0

  if is_advanced {
    for second in 101..110 { stream.advance(1s * second) }
  }

  stream.advance(110s)
  expect stream.standing("a") == (0, 1) and stream.sampler.rates().is_empty()
}

test "a key earns and keeps its place across empty intervals" {
  var stream = Stream.new(100, max_keys: 1, ids: :same("trace-0"))
  for time in [0s, 20s] { _ = stream.send(time, [("a", 1)]) }
  stream.advance(40s)
  events = stream.sampler
  expect not events.is_overflow("a") and events.estimate("a") == 1 and events.is_overflow("b")
}

// Returns the overshoot and the key's rate, after 400 events were kept under a target of 100.
fn after_empty_intervals(count: Int) -> (Int, Int) {
  var stream = Stream.new(100, ids: lucky)
  _ = stream.send(0s, [("a", 400)])
  stream.advance(interval * (count + 1))
  (stream.sampler.overshoot(), stream.sampler.rate("a"))
}

// The budgets are 25, 33.3, 50 and 100.
test after_empty_intervals {
  0 => (300, 16)
  1 => (200, 12)
  2 => (100, 8)
  3 => (0, 4)
}

test "an interval with one event isn't empty, even if it's dropped, late or in the overflow" {
  var stream = Stream.new(10, max_keys: each(0, 1))
  _ = stream.send(0s, [("a", 1000)])
  stream.advance(interval)
  expect stream.send(each(0s, interval), [("a", 1)], traces).is_empty()
  stream.advance(interval * 2)
  expect stream.sampler.estimate("a") == 1
}

test "a raise doesn't break a silence" {
  var stream = Stream.new(100)
  _ = stream.send(0s, [("a", 1000)])
  stream.set_target(200, 100s)
  expect stream.standing("a") == (1000, 5)
  stream.advance(110s)
  expect stream.standing("a") == (0, 1)
}
