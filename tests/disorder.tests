// Volume has to hold when events carry their own timestamps, and arrive out of order.

import random
import ./stream { Stream, interval }

// Five minutes of steady traffic, whose timestamps are each off by `error_of(N)`.
fn kept_of_steady_traffic(error_of: fn(Int) -> Duration) -> Int {
  var stream = Stream.new(1000)
  stream.send_each(1_500_000, n => ("a", 60s + 200us * n + error_of(n))).size
}

test "a few timestamps that are ahead, and a few that are old, don't turn sampling off" {
  ahead = each(60s, 1s)
  kept = kept_of_steady_traffic(n => {
    if n % 200 == 0 { ahead } else if n % 100 == 7 { -30s } else { 0s }
  })

  expect 29_000 <= kept <= 33_000
}

test "delays of up to three intervals don't add volume" {
  expect 29_000 <= kept_of_steady_traffic(n => -1ms * (n * 7919 % 30_000)) <= 33_000
}

test "senders that take turns to flush their last minute don't multiply the volume" {
  var stream = Stream.new(1000)
  kept = stream.send_each(200 * 6000, n => ("a", 3s * (n / 6000) + 10ms * (n % 6000))).size
  expect 66_000 <= kept <= 80_000
}

type Seconds = Int where 1 <= it <= 60
type Hosts = Int where 1 <= it <= 200
type Spacing = Int where 1 <= it <= 5000

// The ways in which the timestamps of live traffic can be off, each by up to a minute.
type Disorder = strays(Strays) | delays(Seconds) | flushes(Flushes)

// One event in so many is ahead, and one in so many is behind.
data Strays { ahead: Seconds, ahead_one_in: Spacing, behind: Seconds, behind_one_in: Spacing }

// Hosts take turns, and each sends all that it has had since its last turn, oldest first.
data Flushes { hosts: Hosts, period: Seconds }

const gap = 5ms

// The timestamp of the Nth event to arrive, where `gap * n` would be right.
fn Disorder.time_of(self, n: Int, edit rng: random.Rng) -> Duration {
  match self {
    :strays(strays) => {
      if n % strays.ahead_one_in == 0 { return gap * n + 1s * strays.ahead }
      if n % strays.behind_one_in == 0 { return gap * n - 1s * strays.behind }
      gap * n
    }
    :delays(longest) => gap * n - 1ms * rng.below(1000 * longest)
    :flushes(Flushes { hosts, period }) => {
      events_each = 1s * period / gap / hosts
      position = n % events_each
      gap * (n - position) - 1s * period + gap * hosts * position
    }
  }
}

// The traffic lasts 60 intervals, at 20 times the target, so 6,000 would be exact.
test "no disorder in live traffic multiplies the volume, or stops intervals from ending" (
  disorder: Disorder,
) {
  var stream = Stream.new(100), rng = random.new(1)
  kept = stream.send_each(interval * 60 / gap, n => ("a", 60s + disorder.time_of(n, edit rng))).size

  // This allows for the intervals beyond each end, and for those that going back still runs twice.
  expect kept <= 9000

  // Late events crowd into the current interval, so disorder may keep too little. At worst, times
  // that are ahead come 25 s apart and each holds its interval open, so that only 24 end.
  expect kept >= 2000
}
