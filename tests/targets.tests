import sampler { Group }
import ./feed { Feed, at, interval, lucky_id }
import ./stream { Stream }

fn Stream.ask(edit self, target: Int, time: Duration) { @events.set_target(target, at(time)) }

fn Stream.target(self) -> Int { @events.settings.target }

fn Stream.rates(self, keys: [Str]) -> List<Int> { keys.map(key => @events.rate(key)) }

// Ten intervals have paid back the first one's overshoot, and its counts are still remembered.
fn rested() -> Stream {
  var stream = Stream.new(100, groups: [Group { prefix: "u", places: 0 }])
  _ = stream.send(0s, [("e", 10), ("a", 600), ("u1", 300)])
  stream.events.advance(at(100s))
  stream
}

test "a higher target fits the rates to the estimates at once" {
  var stream = rested()
  expect stream.rates(["e", "a", "u1"]) == [1, 13, 7]

  stream.ask(310, 100s)
  expect stream.target() == 310
  expect ["e", "a", "u1"].map(key => stream.standing(key)) == [(10, 1), (600, 4), (300, 2)]
}

test "a raise makes no rate sparser, even where a new key has used up the budget" {
  var stream = rested()
  expect stream.send(101s, [("c", 40)]).size == 40
  expect stream.rates(["e", "a", "u1", "c"]) == [1, 13, 7, 1]

  report = stream.events.report()
  stream.ask(101, 102s)
  expect stream.rates(["e", "a", "u1", "c"]) == [1, 13, 7, 1] and stream.events.report() == report
}

fn overshoot_after_raise(time: Duration) -> Int {
  var stream = Stream.new(100)
  expect stream.send(0s, [("a", 110)]).size == 110
  stream.ask(200, time)
  stream.events.advance(at(10s))
  stream.events.overshoot()
}

test overshoot_after_raise {
  5s  => 0
  10s => 10
}

test "a higher target goes for surges, and for settling the interval" {
  var stream = Stream.new(100)
  stream.ask(1000, 0s)
  expect stream.send(0s, [("a", 1100)]) == List.filled(1100, 1)
  stream.events.advance(at(10s))
  expect stream.events.overshoot() == 100
}

test "a lower target waits until the interval ends" {
  var stream = Stream.new(1000)
  _ = stream.send(0s, [("e", 10), ("a", 600)])
  stream.ask(100, 5s)
  _ = stream.send(5s, [("b", 300)])
  expect stream.target() == 1000 and stream.events.kept() == 910

  stream.events.advance(at(10s))
  expect stream.target() == 100 and stream.events.overshoot() == 0
  expect stream.rates(["e", "a", "b"]) == [1, 13, 7]
}

fn overshoot_after_lowering(time: Duration) -> Int {
  var stream = Stream.new(1000)
  expect stream.send(0s, [("a", 1100)]).size == 1100
  stream.ask(10, 5s)
  stream.events.advance(at(time))
  stream.events.overshoot()
}

test overshoot_after_lowering {
  10s => 90
  40s => 60
}

// The target was 100. Returns the new target and the overshoot, once these intervals have ended.
fn after_asking_for(target: Int, kept: Int, intervals: Int) -> (Int, Int) {
  var stream = Stream.new(100)
  stream.ask(target, 0s)
  for _ in 0..kept { _ = stream.events.sample("a", lucky_id, at(0s)) }
  expect stream.events.kept() == kept
  stream.events.advance(at(interval * intervals))
  (stream.target(), stream.events.overshoot())
}

test after_asking_for {
  200, 250, 1  => (200, 50)
  200, 5000, 2 => (200, 1600)
  10, 100, 1   => (10, 0)
  10, 150, 1   => (10, 50)
  10, 150, 3   => (10, 30)
  10, 250, 1   => (10, 90)
  10, 250, 10  => (10, 0)
}

// The target just after the second call, and when the interval has ended.
fn targets_after_second_call(target: Int) -> (Int, Int) {
  var stream = Stream.new(100)
  stream.ask(10, 1s)
  stream.ask(target, 2s)
  at_once = stream.target()
  stream.events.advance(at(10s))
  (at_once, stream.target())
}

test targets_after_second_call {
  50  => (100, 50)
  100 => (100, 100)
  200 => (200, 200)
}

test "going back brings in a lower target" {
  var stream = Stream.new(1000)
  stream.events.advance(at(1000s))
  _ = stream.send(5s, [("a", 100)])
  stream.ask(10, 6s)
  expect stream.target() == 1000

  stream.events.advance(at(25s))
  expect stream.target() == 10 and stream.events.overshoot() == 0 and stream.events.rate("a") == 10
}

test "higher and lower go by the target that the call's own advance leaves" {
  var stream = Stream.new(100)
  stream.ask(10, 1s)
  stream.ask(50, 10s)
  expect stream.target() == 50
}

test "a raise's budget allows for overshoot" {
  var stream = Stream.new(100)
  for _ in 0..300 { _ = stream.events.sample("a", lucky_id, at(0s)) }

  // The budget is 200² / (200 + 200), or 100 events.
  stream.ask(200, 10s)
  expect stream.events.overshoot() == 200 and stream.standing("a") == (300, 3)
}

test "a raise keeps an even split whole, even if the last interval's keys haven't come back" {
  var stream = Stream.new(60)
  _ = stream.send(0s, [("a", 90), ("b", 90), ("c", 90)])
  _ = stream.send(100s, [("d", 25), ("e", 25)])
  expect stream.standing("d") == (25, 2)

  // The split is among three places and the overflow, though five keys are recent.
  stream.ask(100, 100s)
  expect stream.rates(["d", "e"]) == [1, 1]
}

test "a raise at every event doesn't put off a surge" {
  var stream = Stream.new(10_000)
  _ = stream.send(0s, [("a", 11_000)])
  for n in 1..=500 {
    stream.ask(10_000 + n, 0s)
    _ = stream.send(0s, [("a", 2)])
  }

  expect stream.events.estimate("a") > 12_000
}

test "volume follows the target up and back down, with no interval to relearn the counts" {
  var run = Feed.new(Stream.new(1000).events.settings)
  load: List<(Text, Int)> = [("ok", 50_000), ("error", 5)]
  for _ in 0..6 { _ = run.run_interval(load) }

  // Each is the target that's asked for as an interval begins, and the one that's then in force.
  for (asked, target) in [(5000, 5000), (1000, 5000), (1000, 1000), (1000, 1000)] {
    run.sampler.set_target(asked, at(interval * run.intervals))
    budget = target * target / (target + run.sampler.overshoot())
    expect budget >= target * 4 / 5
    expect (run.run_interval(load).size - budget).abs() <= budget / 10
  }
}

test "the ends of the range of targets work" {
  var stream = Stream.new(1)
  _ = stream.send(0s, [("a", 100)])
  stream.ask(Int.max_value(), 10s)
  expect stream.send(10s, [("a", 100)]) == List.filled(100, 1)

  stream.ask(1, 10s)
  stream.events.advance(at(20s))
  expect stream.events.overshoot() == 0 and stream.standing("a") == (100, 100)
}

// The last of these 91 events sets off a surge, which projects ten times each key's count.
fn after_surge(load: [(Str, Int)]) -> Stream {
  var stream = Stream.new(80, groups: [Group { prefix: "u", places: 0 }])
  expect stream.send(1s, load).size == 91
  stream
}

test "a raise fits a surge's estimates, to a budget that the surge no longer lowers" {
  var stream = after_surge([("a", 91)])
  stream.ask(80, 1s)
  expect stream.standing("a") == (910, 24)
  stream.ask(130, 1s)
  expect stream.standing("a") == (910, 7)
}

test "a raise keeps a key whole that's rare under the new target, whatever pace it was given" {
  key: Str = each("b", "u1")
  var stream = after_surge([(key, 30), ("a", 61)])
  expect stream.events.estimate(key) == 300
  stream.ask(90, 1s)
  expect stream.standing(key) == (30, 1) and stream.events.estimate("a") == 610
}

test "a raise doesn't leave a short burst thinned more than a key that has since sent more" {
  key: Str = each("a", "u1")
  var stream = after_surge([(key, 91)])
  _ = stream.send(1s, [("b", 100)])
  expect stream.events.estimate(key) == 910 and stream.events.estimate("b") == 576

  before = stream.events.rate("b")
  stream.ask(81, 1s)
  expect stream.events.estimate(key) == 576 and stream.events.estimate("b") == 576
  expect stream.events.rate(key) <= stream.events.rate("b") <= before
}
