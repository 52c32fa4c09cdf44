// Checks the rules against plain bookkeeping, on generated streams with few enough keys that each
// has a place.

import sampler { Sampler }
import ./stream { Stream, from_one, interval }

type Kind = ok | slow | error
type Step = send(Kind, u8) | wait(u8)
type SmallTarget = Int where 1 <= it <= 200

test "the rules hold for any stream" (target: SmallTarget, steps: List<Step>) {
  var stream = Stream.new(target, max_keys: 3, ids: from_one)
  var elapsed = 0s, interval_end = interval, counts = [0; 3], kept = 0, owed = 0
  var last_counts = [0; 3], empty_intervals = 0
  for step in steps {
    match step {
      :send(kind, count) => for _ in 0..count {
        counts[Int(kind)] += 1
        rate = stream.sampler.rate(kind.name)
        for event in stream.send(elapsed, [(kind.name, 1)]) {
          expect event.weight == rate
          kept += 1
        }
      }
      :wait(tenths) => {
        elapsed += 100ms * tenths
        stream.advance(elapsed)
        while elapsed >= interval_end {
          owed = (owed + kept - target).clamp(0, 9 * target)
          interval_end += interval
          empty_intervals = if counts.sum() == 0 { empty_intervals + 1 } else { 0 }
          if empty_intervals == 0 or empty_intervals == 10 { last_counts = counts }
          if elapsed < interval_end { expect_rates_follow(stream.sampler, last_counts) }
          counts = [0; 3]
          kept = 0
        }
      }
    }

    expect stream.sampler.kept() == kept and stream.sampler.overshoot() == owed
  }
}

fn expect_rates_follow(events: Sampler, counts: [Int; 3]) {
  for a in Kind.all {
    expect events.estimate(a.name) == counts[Int(a)]
    for b in Kind.all {
      if counts[Int(a)] <= counts[Int(b)] { expect events.rate(a.name) <= events.rate(b.name) }
    }
  }
}
