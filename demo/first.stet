// Samples five minutes of traffic, and adds up the weights. README.md shows this program.

import sampler { Sampler, Settings }

fn main() {
  start = Clock.monotonic()
  var events = Sampler.new(Settings { target: 1000, interval: 30s, max_keys: 100 }, start)
  var sent = Map<Text, Int>(), kept = Map<Text, Int>(), weights = Map<Text, Int>()

  // An event comes every millisecond. A live service would pass Clock.monotonic() as its time.
  for n in 0..300_000 {
    key = if n % 20_000 == 19_999 { "GET /cart 500" } else { "GET /cart 200" }
    sent.increment(key)
    if events.sample(key, "trace-{n}", start + 1ms * n) is some(weight) {
      // This is where you'd send the event on, with its weight.
      kept.increment(key)
      weights.get_or_insert(key, 0) += weight
    }
  }

  for key, count in sent {
    Console.print("{key}: sent {count}, kept {kept[key]}, weights add up to {weights[key]}")
  }
}
