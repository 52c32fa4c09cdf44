import sampler { Sampler, Settings }
import ./stream { Stream, at, from_one, interval, lucky, traces, weights }

// Sends 20 intervals of steady traffic, in which the events with these numbers have these times.
// Returns how many were kept in the last ten, where the target allows 1,000.
fn kept_after(bad_times: [(Int, Duration)]) -> Int {
  times = Map.of_pairs(bad_times)
  var stream = Stream.new(100)
  kept = stream.send_each(20_000, n => ("a", times.get(n) else (10ms * n)))
  kept.count(event => event.number >= 10_000)
}

test "volume returns to the target after one event that's stamped a year ahead" {
  expect 900 <= kept_after([(3500, 24h * 365)]) <= 1100
}

test "volume returns to the target after a second bad time takes the sampler only part way back" {
  expect 900 <= kept_after([(3500, 24h * 730), (3700, 24h * 365)]) <= 1100
}

// The ways in which a sampler's time can get ahead of its traffic's.
type Slip = event_ahead | advance_ahead | made_ahead | clock_set_back
type Intervals = Int where 0 <= it <= 1_000_000_000

test "sampling recovers, however the sampler's time got ahead and by however much" (
  slip: Slip,
  ahead: Intervals,
  extra_ms: u16,
) {
  load: List<(Text, Int)> = [("ok", 600), ("error", 2)]
  var stream = Stream.new(100, ids: from_one)
  for _ in 0..2 { _ = stream.send_interval(load) }

  bad_time = at(interval * (stream.next_interval + ahead) + 1ms * extra_ms)
  match slip {
    :event_ahead => _ = stream.sampler.sample("ok", "bad", bad_time)
    :advance_ahead => stream.sampler.advance(bad_time)
    :made_ahead => stream.sampler = Sampler.new(stream.sampler.settings, at(interval * ahead))
    :clock_set_back => stream.next_interval -= ahead
  }

  // These give it time to go back, and to pay for what it kept on the way.
  for _ in 0..10 { _ = stream.send_interval(load) }

  var total = 0
  for _ in 0..10 {
    kept = stream.send_interval(load)
    expect stream.sampler.estimate("ok") == 600 and weights(kept, "error") == [1, 1]
    total += kept.size
  }

  expect 900 <= total <= 1100
}

// The events in the current interval, which is how these tests tell that the sampler went back: it
// starts the count again. Those that fit the target have all been kept.
fn Stream.counted(self) -> Int {
  counted = @sampler.report()[0].events
  if counted <= @target() { expect @sampler.kept() == counted }
  counted
}

// A sampler whose time is 1,000 s, and which has since had this many events at 5 s.
fn after_late_events(count: Int) -> Stream {
  var stream = Stream.new(1000)
  stream.advance(1000s)
  _ = stream.send(5s, [("a", count)])
  stream
}

test "100 late events and two intervals take the sampler back, to an interval on its grid" {
  var stream = after_late_events(100)
  stream.advance(25s - 1us)
  expect stream.counted() == 100
  stream.advance(25s)
  expect stream.counted() == 0 and stream.sampler.estimate("a") == 100
  _ = stream.send(29s, [("a", 1)], traces)
  expect stream.counted() == 1
  stream.advance(30s)
  expect stream.counted() == 0 and stream.sampler.estimate("a") == 1
}

test "an event that takes the sampler back is judged and counted in the new interval" {
  var stream = after_late_events(100)
  expect stream.sampler.sample("a", "back", at(25s)) == 1
  expect stream.counted() == 1
}

test "99 late events don't take the sampler back, and an advance doesn't add to them" {
  var stream = after_late_events(99)
  for _ in 0..2 {
    stream.advance(25s)
    expect stream.counted() == 99
  }
}

test "the event that brings a run to 100 doesn't take the sampler back, but the next call can" {
  var stream = after_late_events(99)
  _ = stream.send(25s, [("a", 1)], traces)
  expect stream.counted() == 100
  stream.advance(25s)
  expect stream.counted() == 0
}

test "an event that isn't late ends the run" {
  var stream = after_late_events(50)
  _ = stream.send(1000s, [("a", 1)], traces)
  _ = stream.send(5s, [("a", 50)], traces)
  stream.advance(25s)
  expect stream.counted() == 101
}

test "an advance that isn't late ends the run" {
  var stream = after_late_events(100)
  stream.advance(1000s)
  stream.advance(25s)
  expect stream.counted() == 100
}

test "a run's earliest time is its earliest event's, and never an advance's" {
  var stream = after_late_events(100)
  stream.advance(-1h)
  stream.advance(24s)
  expect stream.counted() == 100
  _ = stream.send(4s, [("a", 1)], traces)
  stream.advance(24s)
  expect stream.counted() == 0
}

test "the grid and the overshoot carry back to before the sampler was made" {
  var stream = Stream.new(10, ids: lucky)
  _ = stream.send(-45s, [("a", 100)])
  expect weights(stream.send(-25s, [("a", 1)]), "a") == [100]
  stream.advance(-20s - 1us)
  expect stream.counted() == 1 and stream.sampler.overshoot() == 90
  stream.advance(-20s)
  expect stream.counted() == 0 and stream.sampler.overshoot() == 81
}

test "the sampler goes back across the whole range of times" {
  (first, last) = (MonotonicTime.distant_past(), MonotonicTime.distant_future())
  sampler = Sampler.new(Settings { target: 1000, interval }, first)
  var stream = Stream { sampler, ids: :same("") }
  stream.advance(last - at(0s))

  start = first - at(0s)
  _ = stream.send(start, [("a", 100)])
  for elapsed in [20s, 30s - 1us] { _ = stream.send(start + elapsed, [("a", 1)]) }
  expect stream.counted() == 2
  stream.advance(start + 30s)
  expect stream.counted() == 0
}

// Moves the sampler on to 1,000 s, sends this many events at 5 s, and advances to `time`.
fn Stream.try_going_back(edit self, count: Int, time: Duration) -> Bool {
  @advance(1000s)
  _ = @send(5s, [("a", count)], traces)
  @advance(time)
  expect @counted() == 0 or @counted() == count
  @counted() == 0
}

// The sampler goes back at `time` with a run of this many, which it was one short of just before.
fn Stream.expect_run_needed(edit self, count: Int, time: Duration) {
  expect not @try_going_back(count - 1, time)
  _ = @send(5s, [("a", 1)], traces)
  @advance(time)
  expect @counted() == 0
}

fn after_going_back(time: Duration) -> Stream {
  var stream = Stream.new(1000)
  expect stream.try_going_back(100, time)
  stream
}

test "100 events take the sampler back again ten intervals after the call that last did" {
  var stream = after_going_back(25s)
  expect not stream.try_going_back(100, 125s - 1us)
  stream.advance(125s)
  expect stream.counted() == 0
}

test "the first repeat needs 1,000 events, and each further one ten times as many" {
  var stream = after_going_back(25s)
  for count in [1000, 10_000, 100_000] { stream.expect_run_needed(count, 25s) }
}

test "going back to before the last time is a repeat, and nothing lowers what the next needs" {
  var stream = after_going_back(500s)
  stream.expect_run_needed(1000, 25s)
  expect stream.try_going_back(100, 125s)
  stream.expect_run_needed(10_000, 125s)
}

test "going back that isn't a repeat doesn't raise what a repeat needs, however long its run" {
  var stream = after_going_back(25s)
  for _ in 0..2 { expect stream.try_going_back(1000, 125s) }
}

test "a repeat with its full run still needs two intervals" {
  var stream = after_going_back(25s)
  expect not stream.try_going_back(1000, 25s - 1us)
  stream.advance(25s)
  expect stream.counted() == 0
}

test "asking for a target can take the sampler back, and a lower one then waits" {
  var stream = after_late_events(100)
  stream.set_target(10, 25s)
  expect stream.counted() == 0
  expect stream.target() == 1000 and stream.standing("a") == (100, 1)

  stream.advance(30s)
  expect stream.target() == 10 and stream.sampler.rate("a") == 10
}

test "the event that completes a repeat's run doesn't take the sampler back, but the next does" {
  var stream = after_late_events(100)
  for time in [25s, 1000s] { stream.advance(time) }
  _ = stream.send(5s, [("a", 999)])
  _ = stream.send(25s, [("a", 1)])
  expect stream.counted() == 1000

  _ = stream.send(25s, [("a", 1)])
  expect stream.counted() == 1 and stream.sampler.estimate("a") == 1000
}

test "a source whose clock is stuck far ahead stops intervals from ending, while it keeps sending" {
  var stream = Stream.new(1000)
  for round in 0..10 {
    _ = stream.send_each(5000, n => ("a", interval * round + 2ms * n))
    _ = stream.send(24h, [("a", 1)])
  }

  expect stream.counted() == 45_010 and stream.sampler.kept() == 1292
}
