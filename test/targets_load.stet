// Raises the target in a surge of 100,000 keys whose counts vary widely, and then lowers it again.

import sampler { Sampler, Settings }

const keys = 100_000
const usual_target = 200_000
const raised_target = 400_000

// The counts fall off with a key's rank, which is different in each round.
fn count_of(key: Int, round: Int) -> Int { 1 + keys / (1 + (key + round * 500) % keys) }

fn counts_of(events: Sampler) -> List<[Int; 4]> {
  events.report().map(row => [row.places_taken, row.events, row.overflowed, row.kept])
}

fn main() -> u8 {
  start = Clock.monotonic()
  settings = Settings { target: usual_target, interval: 1s, max_keys: keys }
  var events = Sampler.new(settings, start), sent = 0
  for round in 0..2 {
    for key in 0..keys {
      for _ in 0..count_of(key, round) {
        sent += 1
        _ = events.sample("route {key}", "{sent}", start + 1s * round + 1us * key)
      }
    }
  }

  (rates_before, counts_before) = (events.rates(), counts_of(events))
  asked_at = Clock.monotonic()
  events.set_target(raised_target, start + 1500ms)
  Console.print("raised the target after {sent} events, in {Clock.monotonic() - asked_at}")

  is_looser = rates_before.all((key, rate) => events.rate(key) <= rate)
    and rates_before.any((key, rate) => events.rate(key) < rate)
  has_same_counts = counts_of(events) == counts_before

  events.set_target(usual_target, start + 1600ms)
  is_waiting = events.settings.target == raised_target
  events.advance(start + 2s)
  if is_looser and has_same_counts and is_waiting and events.settings == settings { 0 } else { 1 }
}
