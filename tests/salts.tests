import sampler { Sampler, Settings }
import ./feed { at, interval }
import ./stream { Stream }

// How many of 1,000 events are kept, and the sum of their weights, if each byte of the salt is
// this.
fn kept_under_salt(byte: u8) -> (Int, Int) {
  settings = Settings { target: 100, interval, salt: [byte; 16] }
  var stream = Stream { events: Sampler.new(settings, at(0s)) }
  weights = stream.send(0s, [("a", 1000)])
  (weights.size, weights.sum())
}

test kept_under_salt {
  0 => (123, 883)
  1 => (121, 729)
}
