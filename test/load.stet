// Sends two million events under half a million keys, and checks the volume and the rare key.

import sampler { Sampler, Settings }

const target = 10_000
const rounds = 10
const events_per_round = 200_000

fn key_of(event: Int) -> Text {
  if event % 100_000 == 0 { return "error" }
  if event % 4 == 0 { "one-off {event}" } else { "route {event % 200}" }
}

fn main() -> u8 {
  start = Clock.monotonic()
  var events = Sampler.new(Settings { target, interval: 1s }, start), kept = 0, errors = 0
  for event in 0..rounds * events_per_round {
    key = key_of(event)
    if events.sample(key, "{event}", start + 1s * event / events_per_round) is some(weight) {
      kept += 1
      if key == "error" and weight == 1 { errors += 1 }
    }
  }

  Console.print("kept {kept}, with {errors} errors whole, in {Clock.monotonic() - start}")
  is_near_target = (kept - rounds * target).abs() <= rounds * target / 20
  if is_near_target and errors == 20 and events.rates().size == 500 { 0 } else { 1 }
}
