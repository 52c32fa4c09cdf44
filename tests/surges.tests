import sampler { Sampler, Settings }
import ./stream { Stream, at, from_one, interval, lucky_id, one_off_keys, weights }

const usual: List<(Text, Int)> = [("ok", 2000), ("error", 5)]

fn settled() -> Stream {
  var stream = Stream.new(400, ids: from_one)
  for _ in 0..6 { _ = stream.send_interval(usual) }
  stream
}

test "a hundredfold surge keeps under twice the target, and spares the rare key" {
  var stream = settled()
  kept = stream.send_interval(usual + [(each("ok", "new"), 200_000)])
  expect 400 <= kept.size < 800
  expect weights(kept, "error") == List.filled(5, 1)
  expect 160_000 <= kept.sum(event => event.weight) <= 240_000
}

test "a surge in one instant is held too, wherever it falls in the interval" {
  var events = settled().sampler
  now = at(interval * 6 + each(0s, 5s, interval - 1us))
  for n in 0..5 { expect events.sample("error", "{n}", now) == 1 }
  for n in 0..200_000 { _ = events.sample("ok", "{n}", now) }
  expect 400 <= events.kept() < 800
  expect events.rate("error") == 1 and events.rate("never seen") == 1
}

test "a surge's rate comes from its pace, and not just from its count so far" {
  var events = Sampler.new(Settings { target: 80, interval }, at(0s))
  for n in 1..=91 { expect events.sample("ok", "{n}", at(10ms * n)) == 1 }

  // The budget is now 80² / (80 + 91), or 37.4 events.
  expect events.estimate("ok") == 1000 and events.rate("ok") == 27
}

test "a surge of excess keys gets its rate from their pace together" {
  var events = Sampler.new(Settings { target: 80, interval, max_keys: 0 }, at(0s))
  for n in 1..=91 { expect events.sample("key {n}", "{n}", at(10ms * n)) == 1 }
  expect events.estimate("never seen") == 1000 and events.overflow_rate() == 27
}

test "a surge after an earlier one is caught just as soon" {
  var events = Sampler.new(Settings { target: 80, interval }, at(0s))

  // The ten empty intervals between them clear the first one's count, and pay back its overshoot.
  for start in [0s, interval * 11] {
    for n in 1..=90 { _ = events.sample("ok", "{n}", at(start + 10ms * n)) }
    expect events.estimate("ok") == 90 and events.rate("ok") == 1
    _ = events.sample("ok", "91", at(start + 910ms))
    expect events.estimate("ok") == 1000 and events.rate("ok") == 27
  }
}

test "a surge while overshoot is owed is caught sooner, and held tighter" {
  var events = Sampler.new(Settings { target: 80, interval }, at(0s))
  for _ in 0..239 { _ = events.sample("ok", lucky_id, at(0s)) }

  // An interval with one event leaves the key rare again.
  _ = events.sample("ok", lucky_id, at(interval))
  events.advance(at(interval * 2))
  expect events.overshoot() == 80

  // The budget starts at 80² / (80 + 80), or 40 events, and falls to 80² / (80 + 80 + 51), or 30.3.
  for n in 1..=51 {
    expect events.sample("ok", "{n}", at(interval * 2 + 10ms * n)) == 1
  }

  expect events.estimate("ok") == 1000 and events.rate("ok") == 33
}

// Returns a key's estimate and rate, just after another key's surge has caused a recalculation.
fn bystander_after_surge(count: Int) -> (Int, Int) {
  var events = Sampler.new(Settings { target: 80, interval }, at(0s))
  for n in 0..91 {
    _ = events.sample(if n < count { "slow" } else { "ok" }, "{n}", at(1s))
  }

  (events.estimate("slow"), events.rate("slow"))
}

// Among two keys and the overflow, an even split of the surge's budget is 12 events, which are kept
// whole. An even split of the target is 26, which may be thinned, but whose pace isn't projected.
test bystander_after_surge {
  12 => (12, 1)
  26 => (26, 2)
  27 => (270, 15)
}

test "a short burst isn't thinned more than a key that has sent more" {
  var events = Sampler.new(Settings { target: 80, interval }, at(0s)), sent = 0
  for n in 0..91 { _ = events.sample("error", "{n}", at(0s)) }

  // The burst's last event set off a recalculation, and so does every 11th that's kept after it.
  while events.kept() < 91 + 4 * 11 and sent < 1000 {
    sent += 1
    _ = events.sample("ok", "{sent}", at(10ms * sent))
  }

  expect 91 < sent < 1000
  expect events.rate("error") <= events.rate("ok")
}

test "a late event doesn't make a surge look steeper" {
  var events = Sampler.new(Settings { target: 80, interval }, at(0s))
  for n in 1..=90 { _ = events.sample("ok", "{n}", at(5s)) }
  _ = events.sample("ok", "late", at(0s))
  expect events.estimate("ok") == 182
}

test "steady traffic that comes in one batch each interval isn't taken for a surge" {
  var events = Sampler.new(Settings { target: 1000, interval }, at(0s))
  for round in 0..10 {
    for n in 0..10_000 { _ = events.sample("ok", "{round}/{n}", at(interval * round)) }
    if round >= 5 {
      expect 850 <= events.kept() <= 1150 and events.estimate("ok") == 10_000
    }
  }
}

test "a flood of new keys is held to the target, even when there are places for them all" {
  var stream = Stream.new(50, ids: from_one)
  var total = 0
  for round in 0..12 {
    total += stream.send_interval(one_off_keys(round, 300, 1)).size
  }

  expect 540 <= total <= 660
}
