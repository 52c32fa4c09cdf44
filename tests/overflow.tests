import sampler { Sampler, Settings }
import ./feed { Feed, at, interval, one_off_keys, weights }

test "excess keys share the rate of one key with their total count" {
  var run = Feed.new(Settings { target: 1000, interval, max_keys: 1 })
  load: List<(Text, Int)> = [("ok", 3000), ("a", 2000), ("b", 1000)]
  for _ in 0..2 { _ = run.run_interval(load) }
  events = run.sampler
  expect events.is_overflow("a") and not events.is_overflow("ok")
  expect events.estimate("b") == 3000 and events.overflow_rate() >= 6
  expect events.rate(each("a", "b", "never seen")) == events.overflow_rate()
  expect events.rates() == Map.of_pairs([("ok", events.overflow_rate())])
}

test "a flood of one-off keys doesn't displace a regular rare key" {
  var run = Feed.new(Settings { target: 200, interval, max_keys: 10 })
  for _ in 0..2 { _ = run.run_interval([("error", 3)]) }
  for round in 0..4 {
    kept = run.run_interval(one_off_keys(round, 300, 10) + [("error", 3)])
    expect weights(kept, "error") == [1, 1, 1]
    expect run.sampler.rates().size == 10
  }
}

test "a regular key gives up its place after a silent interval" {
  var run = Feed.new(Settings { target: 100, interval, max_keys: 1 })
  for _ in 0..2 { _ = run.run_interval([("old", 5)]) }
  expect run.sampler.is_overflow("new")
  _ = run.run_interval([("new", 5)])
  expect not run.sampler.is_overflow("new")
}

test "with no places, every key is in the overflow" {
  var events = Sampler.new(Settings { target: 10, interval, max_keys: 0 }, at(0s))
  for n in 0..1000 { _ = events.sample("key {n}", "{n}", at(5s)) }
  expect events.rates().is_empty() and events.overflow_rate() >= 50
}
