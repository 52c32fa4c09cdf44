import ./stream { Stream, from_one, weights }

test "the first interval's overshoot is paid back by the common key" {
  var stream = Stream.new(1000, ids: from_one)
  load: List<(Text, Int)> = [("ok", 20_000), ("error", 5)]
  var total = stream.send_interval(load).size
  expect total > 1000 and stream.sampler.overshoot() == total - 1000
  for _ in 1..12 {
    kept = stream.send_interval(load)
    expect weights(kept, "error") == List.filled(5, 1)
    total += kept.size
  }

  expect 11_760 <= total <= 12_240
}

test "quiet intervals don't raise a later budget" {
  var fresh = Stream.new(100, ids: from_one), rested = Stream.new(100, ids: from_one)
  for _ in 0..20 { _ = rested.send_interval([]) }
  expect rested.send_interval([("ok", 5000)]) == fresh.send_interval([("ok", 5000)])
}
