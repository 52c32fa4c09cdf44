import sampler { Sampler, Settings }
import ./stream { Stream, at, from_one, from_zero, interval, weights }

test "traffic within the target is kept whole" {
  var stream = Stream.new(100, ids: from_one)
  for _ in 0..3 {
    expect stream.send_interval([("ok", 97), ("error", 3)]).size == 100
  }
}

test "common keys are thinned to the target, and a rare one is kept whole" {
  var stream = Stream.new(1010, ids: from_one)
  load: List<(Text, Int)> = [("ok", 20_000), ("slow", 2000), ("error", 10)]
  for _ in 0..5 { _ = stream.send_interval(load) }
  for _ in 0..5 {
    kept = stream.send_interval(load)
    expect 900 <= kept.size <= 1100
    expect weights(kept, "error") == List.filled(10, 1)
    expect 17_000 <= weights(kept, "ok").sum() <= 23_000
  }
}

test "a common key keeps its rate after its first event of the next interval" {
  var stream = Stream.new(100, ids: from_one)
  _ = stream.send_interval([("ok", 5000)])
  rate = stream.sampler.rate("ok")
  _ = stream.sampler.sample("ok", "first", at(interval))
  expect stream.sampler.estimate("ok") == 5000 and stream.sampler.rate("ok") == rate
}

test "a key that has become rare is whole again in the next interval" {
  var stream = Stream.new(100, ids: from_one)
  _ = stream.send_interval([("ok", 5000)])
  expect stream.sampler.estimate("ok") == 5000 and stream.sampler.rate("ok") >= 50
  _ = stream.send_interval([("ok", 5)])
  expect stream.sampler.estimate("ok") == 5 and stream.sampler.rate("ok") == 1
}

test "a long silence clears the counts, and intervals stay on their grid" {
  var stream = Stream.new(10, ids: from_zero)
  _ = stream.send(9s, [("ok", 500)])
  expect stream.sampler.sample("ok", "a", at(115s)) == 1
  stream.advance(120s - 1us)
  expect stream.sampler.kept() == 1
  stream.advance(120s)
  expect stream.sampler.kept() == 0
}

test "an event from an earlier time counts in the current interval" {
  var stream = Stream.new(10, ids: :same("a"))
  for time in [15s, 5s, -1h, 16s] { _ = stream.send(time, [("ok", 1)]) }
  expect stream.sampler.kept() == 4
}

test "the ends of the ranges of times and targets work" {
  settings = Settings { target: each(1, Int.max_value()), interval: 1us }
  var events = Sampler.new(settings, MonotonicTime.distant_past())
  expect events.sample("", "", MonotonicTime.distant_past()) == 1
  expect events.sample("", "", MonotonicTime.distant_future()) == 1
}

test "the interval in which traffic falls keeps almost nothing" {
  var stream = Stream.new(1000), kept = List<Int>()
  for round, count in [100_000, 500, 100_000, 500] {
    kept.push(stream.send_each(count, n => ("a", interval * round + interval * n / count)).size)
  }

  expect kept == [1606, 4, 1610, 2]
}
