import sampler { Sampler, Settings }
import ./stream { Stream, at, interval }

// How many of 1,000 events are kept, and the sum of their weights, if each byte of the salt is
// this.
fn kept_under_salt(byte: u8) -> (Int, Int) {
  settings = Settings { target: 100, interval, salt: [byte; 16] }
  var stream = Stream { sampler: Sampler.new(settings, at(0s)) }
  kept = stream.send(0s, [("a", 1000)])
  (kept.size, kept.sum(event => event.weight))
}

test kept_under_salt {
  0 => (123, 883)
  1 => (121, 729)
}
