// Volume has to hold when events carry their own timestamps, and arrive out of order.

import sampler { Sampler, Settings }
import ./feed { at, interval }

// How many are kept of one key's events, if the Nth to arrive has the time `time_of(N)`.
fn count_kept(target: Int, count: Int, time_of: fn(Int) -> Duration) -> Int {
  var events = Sampler.new(Settings { target, interval }, at(0s)), kept = 0
  for n in 0..count {
    if events.sample("a", "trace-{n}", at(time_of(n))) is not none { kept += 1 }
  }

  kept
}

// Five minutes of steady traffic, whose timestamps are each off by `error_of(N)`.
fn kept_of_steady_traffic(error_of: fn(Int) -> Duration) -> Int {
  count_kept(1000, 1_500_000, n => 60s + 200us * n + error_of(n))
}

test "a few timestamps that are ahead, and a few that are old, don't turn sampling off" {
  ahead = each(60s, 1s)
  kept = kept_of_steady_traffic(n => {
    if n % 200 == 0 { ahead } else if n % 100 == 7 { -30s } else { 0s }
  })

  expect 29_000 <= kept <= 33_000
}

test "delays of up to three intervals don't add volume" {
  expect 29_000 <= kept_of_steady_traffic(n => -1ms * (n * 7919 % 30_000)) <= 33_000
}

test "senders that take turns to flush their last minute don't multiply the volume" {
  kept = count_kept(1000, 200 * 6000, n => 3s * (n / 6000) + 10ms * (n % 6000))
  expect 66_000 <= kept <= 80_000
}
