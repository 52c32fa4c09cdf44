import sampler { Sampler, Settings }
import ./stream { Stream, at, from_one, interval, lucky_id, weights }

test "volume returns to the target after one event that's stamped a year ahead" {
  var events = Sampler.new(Settings { target: 100, interval }, at(0s)), kept = 0
  for n in 0..20_000 {
    time = if n == 3500 { 24h * 365 } else { 10ms * n }
    weight = events.sample("a", "trace-{n}", at(time))
    if n >= 10_000 and weight is not none { kept += 1 }
  }

  expect 900 <= kept <= 1100
}

// The ways in which a sampler's time can get ahead of its traffic's.
type Slip = event_ahead | advance_ahead | made_ahead | clock_set_back
type Intervals = Int where 0 <= it <= 1_000_000_000

test "sampling recovers, however the sampler's time got ahead and by however much" (
  slip: Slip,
  ahead: Intervals,
  extra_ms: u16,
) {
  load: List<(Text, Int)> = [("ok", 600), ("error", 2)]
  var stream = Stream.new(100, ids: from_one)
  for _ in 0..2 { _ = stream.send_interval(load) }

  bad_time = at(interval * (stream.next_interval + ahead) + 1ms * extra_ms)
  match slip {
    :event_ahead => _ = stream.sampler.sample("ok", "bad", bad_time)
    :advance_ahead => stream.sampler.advance(bad_time)
    :made_ahead => stream.sampler = Sampler.new(stream.sampler.settings, at(interval * ahead))
    :clock_set_back => stream.next_interval -= ahead
  }

  // These give it time to go back, and to pay for what it kept on the way.
  for _ in 0..10 { _ = stream.send_interval(load) }

  var total = 0
  for _ in 0..10 {
    kept = stream.send_interval(load)
    expect stream.sampler.estimate("ok") == 600 and weights(kept, "error") == [1, 1]
    total += kept.size
  }

  expect 900 <= total <= 1100
}

// A sampler whose time is 1,000 s, and which has since had this many events at 5 s.
fn after_late_events(count: Int) -> Sampler {
  var events = Sampler.new(Settings { target: 1000, interval }, at(0s))
  events.advance(at(1000s))
  send(edit events, count, 5s)
  events
}

fn send(edit events: Sampler, count: Int, time: Duration) {
  for n in 0..count { _ = events.sample("a", "trace-{n}", at(time)) }
}

test "100 late events and two intervals take the sampler back, to an interval on its grid" {
  var events = after_late_events(100)
  events.advance(at(25s - 1us))
  expect events.kept() == 100
  events.advance(at(25s))
  expect events.kept() == 0 and events.estimate("a") == 100
  send(edit events, 1, 29s)
  expect events.kept() == 1
  events.advance(at(30s))
  expect events.kept() == 0 and events.estimate("a") == 1
}

test "an event that takes the sampler back is judged and counted in the new interval" {
  var events = after_late_events(100)
  expect events.sample("a", "back", at(25s)) == 1
  expect events.kept() == 1
}

test "99 late events don't take the sampler back, and an advance doesn't add to them" {
  var events = after_late_events(99)
  for _ in 0..2 {
    events.advance(at(25s))
    expect events.kept() == 99
  }
}

test "the event that brings a run to 100 doesn't take the sampler back, but the next call can" {
  var events = after_late_events(99)
  send(edit events, 1, 25s)
  expect events.kept() == 100
  events.advance(at(25s))
  expect events.kept() == 0
}

test "an event that isn't late ends the run" {
  var events = after_late_events(50)
  send(edit events, 1, 1000s)
  send(edit events, 50, 5s)
  events.advance(at(25s))
  expect events.kept() == 101
}

test "an advance that isn't late ends the run" {
  var events = after_late_events(100)
  events.advance(at(1000s))
  events.advance(at(25s))
  expect events.kept() == 100
}

test "a run's earliest time is its earliest event's, and never an advance's" {
  var events = after_late_events(100)
  events.advance(at(-1h))
  events.advance(at(24s))
  expect events.kept() == 100
  send(edit events, 1, 4s)
  events.advance(at(24s))
  expect events.kept() == 0
}

test "the grid and the overshoot carry back to before the sampler was made" {
  var events = Sampler.new(Settings { target: 10, interval }, at(0s))
  for _ in 0..100 { _ = events.sample("a", lucky_id, at(-45s)) }
  expect events.sample("a", lucky_id, at(-25s)) == 100
  events.advance(at(-20s - 1us))
  expect events.kept() == 1 and events.overshoot() == 90
  events.advance(at(-20s))
  expect events.kept() == 0 and events.overshoot() == 81
}

test "the sampler goes back across the whole range of times" {
  start = MonotonicTime.distant_past()
  var events = Sampler.new(Settings { target: 1000, interval }, start)
  events.advance(MonotonicTime.distant_future())
  for _ in 0..100 { _ = events.sample("a", "", start) }
  for elapsed in [20s, 30s - 1us] { _ = events.sample("a", "", start + elapsed) }
  expect events.kept() == 2
  events.advance(start + 30s)
  expect events.kept() == 0
}

// Moves the sampler on to 1,000 s, sends this many events at 5 s, and advances to `time`.
fn try_going_back(edit events: Sampler, count: Int, time: Duration) -> Bool {
  events.advance(at(1000s))
  send(edit events, count, 5s)
  events.advance(at(time))
  counted = events.report()[0].events
  expect counted == 0 or counted == count
  counted == 0
}

// The sampler goes back at `time` with a run of this many, which it was one short of just before.
fn expect_run_needed(edit events: Sampler, count: Int, time: Duration) {
  expect not try_going_back(edit events, count - 1, time)
  send(edit events, 1, 5s)
  events.advance(at(time))
  expect events.report()[0].events == 0
}

fn after_going_back(time: Duration) -> Sampler {
  var events = Sampler.new(Settings { target: 1000, interval }, at(0s))
  expect try_going_back(edit events, 100, time)
  events
}

test "100 events take the sampler back again ten intervals after the call that last did" {
  var events = after_going_back(25s)
  expect not try_going_back(edit events, 100, 125s - 1us)
  events.advance(at(125s))
  expect events.report()[0].events == 0
}

test "the first repeat needs 1,000 events, and each further one ten times as many" {
  var events = after_going_back(25s)
  for count in [1000, 10_000, 100_000] { expect_run_needed(edit events, count, 25s) }
}

test "going back to before the last time is a repeat, and nothing lowers what the next needs" {
  var events = after_going_back(500s)
  expect_run_needed(edit events, 1000, 25s)
  expect try_going_back(edit events, 100, 125s)
  expect_run_needed(edit events, 10_000, 125s)
}

test "going back that isn't a repeat doesn't raise what a repeat needs, however long its run" {
  var events = after_going_back(25s)
  for _ in 0..2 { expect try_going_back(edit events, 1000, 125s) }
}

test "a repeat with its full run still needs two intervals" {
  var events = after_going_back(25s)
  expect not try_going_back(edit events, 1000, 25s - 1us)
  events.advance(at(25s))
  expect events.report()[0].events == 0
}

test "volume returns to the target after a second bad time takes the sampler only part way back" {
  var events = Sampler.new(Settings { target: 100, interval }, at(0s)), kept = 0
  for n in 0..20_000 {
    time = match n {
      3500 => 24h * 730
      3700 => 24h * 365
      else => 10ms * n
    }

    weight = events.sample("a", "trace-{n}", at(time))
    if n >= 10_000 and weight is not none { kept += 1 }
  }

  expect 900 <= kept <= 1100
}

test "asking for a target can take the sampler back, and a lower one then waits" {
  var stream = Stream.new(1000)
  stream.advance(1000s)
  _ = stream.send(5s, [("a", 100)])
  stream.set_target(10, 25s)
  expect stream.sampler.report()[0].events == 0
  expect stream.target() == 1000 and stream.standing("a") == (100, 1)

  stream.advance(30s)
  expect stream.target() == 10 and stream.sampler.rate("a") == 10
}

test "the event that completes a repeat's run doesn't take the sampler back, but the next does" {
  var stream = Stream.new(1000)
  stream.advance(1000s)
  _ = stream.send(5s, [("a", 100)])
  for time in [25s, 1000s] { stream.advance(time) }
  _ = stream.send(5s, [("a", 999)])
  _ = stream.send(25s, [("a", 1)])
  expect stream.sampler.report()[0].events == 1000

  _ = stream.send(25s, [("a", 1)])
  expect stream.sampler.report()[0].events == 1 and stream.sampler.estimate("a") == 1000
}

test "a source whose clock is stuck far ahead stops intervals from ending, while it keeps sending" {
  var stream = Stream.new(1000)
  for round in 0..10 {
    _ = stream.send_each(5000, n => ("a", interval * round + 2ms * n))
    _ = stream.send(24h, [("a", 1)])
  }

  expect stream.sampler.report()[0].events == 45_010 and stream.sampler.report()[0].kept == 1292
}
