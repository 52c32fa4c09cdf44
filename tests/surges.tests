import ./stream { Stream, at, from_one, from_zero, interval, lucky, one_off_keys, weights }

const usual: List<(Text, Int)> = [("ok", 2000), ("error", 5)]

fn settled() -> Stream {
  var stream = Stream.new(400, ids: from_one)
  for _ in 0..6 { _ = stream.send_interval(usual) }
  stream
}

test "a hundredfold surge keeps under twice the target, and spares the rare key" {
  var stream = settled()
  kept = stream.send_interval(usual + [(each("ok", "new"), 200_000)])
  expect 400 <= kept.size < 800
  expect weights(kept, "error") == List.filled(5, 1)
  expect 160_000 <= kept.sum(event => event.weight) <= 240_000
}

test "a surge in one instant is held too, wherever it falls in the interval" {
  var stream = settled()
  time = interval * 6 + each(0s, 5s, interval - 1us)
  expect weights(stream.send(time, [("error", 5)], from_zero), "error") == List.filled(5, 1)
  _ = stream.send(time, [("ok", 200_000)], from_zero)
  expect 400 <= stream.sampler.kept() < 800
  expect stream.sampler.rate("error") == 1 and stream.sampler.rate("never seen") == 1
}

test "a surge's rate comes from its pace, and not just from its count so far" {
  var stream = Stream.new(80, ids: from_one)
  kept = stream.send_each(91, n => ("ok", 10ms * (n + 1)))
  expect weights(kept, "ok") == List.filled(91, 1)

  // The budget is now 80² / (80 + 91), or 37.4 events.
  expect stream.standing("ok") == (1000, 27)
}

test "a surge of excess keys gets its rate from their pace together" {
  var stream = Stream.new(80, max_keys: 0, ids: from_one)
  kept = stream.send_each(91, n => ("key {n + 1}", 10ms * (n + 1)))
  expect kept.map(event => event.weight) == List.filled(91, 1)
  expect stream.sampler.estimate("never seen") == 1000 and stream.sampler.overflow_rate() == 27
}

test "a surge after an earlier one is caught just as soon" {
  var stream = Stream.new(80)

  // The ten empty intervals between them clear the first one's count, and pay back its overshoot.
  for start in [0s, interval * 11] {
    _ = stream.send_each(90, n => ("ok", start + 10ms * (n + 1)), from_one)
    expect stream.standing("ok") == (90, 1)
    _ = stream.send(start + 910ms, [("ok", 1)])
    expect stream.standing("ok") == (1000, 27)
  }
}

test "a surge while overshoot is owed is caught sooner, and held tighter" {
  var stream = Stream.new(80, ids: lucky)
  _ = stream.send(0s, [("ok", 239)])

  // An interval with one event leaves the key rare again.
  _ = stream.send(interval, [("ok", 1)])
  stream.advance(interval * 2)
  expect stream.sampler.overshoot() == 80

  // The budget starts at 80² / (80 + 80), or 40 events, and falls to 80² / (80 + 80 + 51), or 30.3.
  kept = stream.send_each(51, n => ("ok", interval * 2 + 10ms * (n + 1)), from_one)
  expect weights(kept, "ok") == List.filled(51, 1)
  expect stream.standing("ok") == (1000, 33)
}

// Returns a key's estimate and rate, just after another key's surge has caused a recalculation.
fn bystander_after_surge(count: Int) -> (Int, Int) {
  var stream = Stream.new(80, ids: from_zero)
  _ = stream.send(1s, [("slow", count), ("ok", 91 - count)])
  stream.standing("slow")
}

// Among two keys and the overflow, an even split of the surge's budget is 12 events, which are kept
// whole. An even split of the target is 26, which may be thinned, but whose pace isn't projected.
test bystander_after_surge {
  12 => (12, 1)
  26 => (26, 2)
  27 => (270, 15)
}

test "a short burst isn't thinned more than a key that has sent more" {
  var stream = Stream.new(80, ids: from_zero), sent = 0
  _ = stream.send(0s, [("error", 91)])

  // The burst's last event set off a recalculation, and so does every 11th that's kept after it.
  stream.ids = from_one
  while stream.sampler.kept() < 91 + 4 * 11 and sent < 1000 {
    sent += 1
    _ = stream.send(10ms * sent, [("ok", 1)])
  }

  expect 91 < sent < 1000
  expect stream.sampler.rate("error") <= stream.sampler.rate("ok")
}

test "a late event doesn't make a surge look steeper" {
  var stream = Stream.new(80, ids: from_one)
  _ = stream.send(5s, [("ok", 90)])
  _ = stream.sampler.sample("ok", "late", at(0s))
  expect stream.sampler.estimate("ok") == 182
}

test "steady traffic that comes in one batch each interval isn't taken for a surge" {
  var stream = Stream.new(1000)
  for round in 0..10 {
    _ = stream.send(interval * round, [("ok", 10_000)], :numbered("{round}/", 0))
    if round >= 5 {
      expect 850 <= stream.sampler.kept() <= 1150 and stream.sampler.estimate("ok") == 10_000
    }
  }
}

test "a flood of new keys is held to the target, even when there are places for them all" {
  var stream = Stream.new(50, ids: from_one)
  var total = 0
  for round in 0..12 {
    total += stream.send_interval(one_off_keys(round, 300, 1)).size
  }

  expect 540 <= total <= 660
}
