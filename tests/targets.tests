import sampler { Group }
import ./stream { Stream, from_one, interval, lucky, weights }

fn Stream.rates(self, keys: [Str]) -> List<Int> { keys.map(key => @sampler.rate(key)) }

// Ten intervals have paid back the first one's overshoot, and its counts are still remembered.
fn rested() -> Stream {
  var stream = Stream.new(100, groups: [Group { prefix: "u", places: 0 }])
  _ = stream.send(0s, [("e", 10), ("a", 600), ("u1", 300)])
  stream.advance(100s)
  stream
}

test "a higher target fits the rates to the estimates at once" {
  var stream = rested()
  expect stream.rates(["e", "a", "u1"]) == [1, 13, 7]

  stream.set_target(310, 100s)
  expect stream.target() == 310
  expect ["e", "a", "u1"].map(key => stream.standing(key)) == [(10, 1), (600, 4), (300, 2)]
}

test "a raise makes no rate sparser, even where a new key has used up the budget" {
  var stream = rested()
  expect stream.send(101s, [("c", 40)]).size == 40
  expect stream.rates(["e", "a", "u1", "c"]) == [1, 13, 7, 1]

  report = stream.sampler.report()
  stream.set_target(101, 102s)
  expect stream.rates(["e", "a", "u1", "c"]) == [1, 13, 7, 1] and stream.sampler.report() == report
}

fn overshoot_after_raise(time: Duration) -> Int {
  var stream = Stream.new(100)
  expect stream.send(0s, [("a", 110)]).size == 110
  stream.set_target(200, time)
  stream.advance(10s)
  stream.sampler.overshoot()
}

test overshoot_after_raise {
  5s  => 0
  10s => 10
}

test "a higher target goes for surges, and for settling the interval" {
  var stream = Stream.new(100)
  stream.set_target(1000, 0s)
  expect weights(stream.send(0s, [("a", 1100)]), "a") == List.filled(1100, 1)
  stream.advance(10s)
  expect stream.sampler.overshoot() == 100
}

test "a lower target waits until the interval ends" {
  var stream = Stream.new(1000)
  _ = stream.send(0s, [("e", 10), ("a", 600)])
  stream.set_target(100, 5s)
  _ = stream.send(5s, [("b", 300)])
  expect stream.target() == 1000 and stream.sampler.kept() == 910

  stream.advance(10s)
  expect stream.target() == 100 and stream.sampler.overshoot() == 0
  expect stream.rates(["e", "a", "b"]) == [1, 13, 7]
}

fn overshoot_after_lowering(time: Duration) -> Int {
  var stream = Stream.new(1000)
  expect stream.send(0s, [("a", 1100)]).size == 1100
  stream.set_target(10, 5s)
  stream.advance(time)
  stream.sampler.overshoot()
}

test overshoot_after_lowering {
  10s => 90
  40s => 60
}

// The target was 100. Returns the new target and the overshoot, once these intervals have ended.
fn after_asking_for(target: Int, kept: Int, intervals: Int) -> (Int, Int) {
  var stream = Stream.new(100)
  stream.set_target(target, 0s)
  _ = stream.send(0s, [("a", kept)], lucky)
  expect stream.sampler.kept() == kept
  stream.advance(interval * intervals)
  (stream.target(), stream.sampler.overshoot())
}

test after_asking_for {
  200, 250, 1  => (200, 50)
  200, 5000, 2 => (200, 1600)
  10, 100, 1   => (10, 0)
  10, 150, 1   => (10, 50)
  10, 150, 3   => (10, 30)
  10, 250, 1   => (10, 90)
  10, 250, 10  => (10, 0)
}

// The target just after the second call, and when the interval has ended.
fn targets_after_second_call(target: Int) -> (Int, Int) {
  var stream = Stream.new(100)
  stream.set_target(10, 1s)
  stream.set_target(target, 2s)
  at_once = stream.target()
  stream.advance(10s)
  (at_once, stream.target())
}

test targets_after_second_call {
  50  => (100, 50)
  100 => (100, 100)
  200 => (200, 200)
}

test "going back brings in a lower target" {
  var stream = Stream.new(1000)
  stream.advance(1000s)
  _ = stream.send(5s, [("a", 100)])
  stream.set_target(10, 6s)
  expect stream.target() == 1000

  stream.advance(25s)
  expect stream.target() == 10
    and stream.sampler.overshoot() == 0
    and stream.sampler.rate("a") == 10
}

test "higher and lower go by the target that the call's own advance leaves" {
  var stream = Stream.new(100)
  stream.set_target(10, 1s)
  stream.set_target(50, 10s)
  expect stream.target() == 50
}

test "a raise's budget allows for overshoot" {
  var stream = Stream.new(100)
  _ = stream.send(0s, [("a", 300)], lucky)

  // The budget is 200² / (200 + 200), or 100 events.
  stream.set_target(200, 10s)
  expect stream.sampler.overshoot() == 200 and stream.standing("a") == (300, 3)
}

test "a raise keeps an even split whole, even if the last interval's keys haven't come back" {
  var stream = Stream.new(60)
  _ = stream.send(0s, [("a", 90), ("b", 90), ("c", 90)])
  _ = stream.send(100s, [("d", 25), ("e", 25)])
  expect stream.standing("d") == (25, 2)

  // The split is among three places and the overflow, though five keys are recent.
  stream.set_target(100, 100s)
  expect stream.rates(["d", "e"]) == [1, 1]
}

test "a raise at every event doesn't put off a surge" {
  var stream = Stream.new(10_000)
  _ = stream.send(0s, [("a", 11_000)])
  for n in 1..=500 {
    stream.set_target(10_000 + n, 0s)
    _ = stream.send(0s, [("a", 2)])
  }

  expect stream.sampler.estimate("a") > 12_000
}

test "volume follows the target up and back down, with no interval to relearn the counts" {
  var stream = Stream.new(1000, ids: from_one)
  load: List<(Text, Int)> = [("ok", 50_000), ("error", 5)]
  for _ in 0..6 { _ = stream.send_interval(load) }

  // Each is the target that's asked for as an interval begins, and the one that's then in force.
  for (asked, target) in [(5000, 5000), (1000, 5000), (1000, 1000), (1000, 1000)] {
    stream.set_target(asked, interval * stream.next_interval)
    budget = target * target / (target + stream.sampler.overshoot())
    expect budget >= target * 4 / 5
    expect (stream.send_interval(load).size - budget).abs() <= budget / 10
  }
}

test "the ends of the range of targets work" {
  var stream = Stream.new(1)
  _ = stream.send(0s, [("a", 100)])
  stream.set_target(Int.max_value(), 10s)
  expect weights(stream.send(10s, [("a", 100)]), "a") == List.filled(100, 1)

  stream.set_target(1, 10s)
  stream.advance(20s)
  expect stream.sampler.overshoot() == 0 and stream.standing("a") == (100, 100)
}

// The last of these 91 events sets off a surge, which projects ten times each key's count.
fn after_surge(load: [(Text, Int)]) -> Stream {
  var stream = Stream.new(80, groups: [Group { prefix: "u", places: 0 }])
  expect stream.send(1s, load).size == 91
  stream
}

test "a raise fits a surge's estimates, to a budget that the surge no longer lowers" {
  var stream = after_surge([("a", 91)])
  stream.set_target(80, 1s)
  expect stream.standing("a") == (910, 24)
  stream.set_target(130, 1s)
  expect stream.standing("a") == (910, 7)
}

test "a raise keeps a key whole that's rare under the new target, whatever pace it was given" {
  key: Str = each("b", "u1")
  var stream = after_surge([(key, 30), ("a", 61)])
  expect stream.sampler.estimate(key) == 300
  stream.set_target(90, 1s)
  expect stream.standing(key) == (30, 1) and stream.sampler.estimate("a") == 610
}

test "a raise doesn't leave a short burst thinned more than a key that has since sent more" {
  key: Str = each("a", "u1")
  var stream = after_surge([(key, 91)])
  _ = stream.send(1s, [("b", 100)])
  expect stream.sampler.estimate(key) == 910 and stream.sampler.estimate("b") == 576

  before = stream.sampler.rate("b")
  stream.set_target(81, 1s)
  expect stream.sampler.estimate(key) == 576 and stream.sampler.estimate("b") == 576
  expect stream.sampler.rate(key) <= stream.sampler.rate("b") <= before
}
