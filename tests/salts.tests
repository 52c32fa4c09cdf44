import sampler { Sampler, Settings }
import ./stream { Stream, at, interval, lucky_id }

// How many of 1,000 events are kept, and the sum of their weights, if each byte of the salt is
// this.
fn kept_under_salt(byte: u8) -> (Int, Int) {
  settings = Settings { target: 100, interval, salt: [byte; 16] }
  var stream = Stream { sampler: Sampler.new(settings, at(0s)) }
  kept = stream.send(0s, [("a", 1000)])
  (kept.size, kept.sum(event => event.weight))
}

test kept_under_salt {
  0 => (123, 883)
  1 => (121, 729)
}

// Each interval has 50,000 events, and one in 25 has an identifier that the default salt always
// keeps. Returns the sum of the twelfth interval's weights, if each byte of the salt is this.
fn total_with_outsider(byte: u8) -> Int {
  settings = Settings { target: 1000, interval, salt: [byte; 16] }
  var stream = Stream { sampler: Sampler.new(settings, at(0s)) }, total = 0
  for round in 0..12 {
    total = 0
    for n in 0..2000 {
      time = interval * round + 5ms * n
      total += stream.send(time, [("a", 24)]).sum(event => event.weight)
      total += stream.sampler.sample("a", lucky_id, at(time)) else 0
    }
  }

  total
}

test "an outsider can inflate the totals, but only under the salt that they know" {
  expect total_with_outsider(0) > 20 * 50_000
  expect 45_000 <= total_with_outsider(1) <= 55_000
}
