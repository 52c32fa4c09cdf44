import sampler { Settings }
import ./feed { Feed, interval, weights }

test "the first interval's overshoot is paid back by the common key" {
  var run = Feed.new(Settings { target: 1000, interval })
  load: List<(Text, Int)> = [("ok", 20_000), ("error", 5)]
  var total = run.run_interval(load).size
  expect total > 1000 and run.sampler.overshoot() == total - 1000
  for _ in 1..12 {
    kept = run.run_interval(load)
    expect weights(kept, "error") == List.filled(5, 1)
    total += kept.size
  }

  expect 11_760 <= total <= 12_240
}

test "quiet intervals don't raise a later budget" {
  settings = Settings { target: 100, interval }
  var fresh = Feed.new(settings), rested = Feed.new(settings)
  for _ in 0..20 { _ = rested.run_interval([]) }
  expect rested.run_interval([("ok", 5000)]) == fresh.run_interval([("ok", 5000)])
}
