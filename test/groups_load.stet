// Sends two million events through a hundred groups, with more routes than places and a flood of
// one-off keys. Each round ends with an error that's new, and every one has to be kept whole.

import sampler { Group, Sampler, Settings }

const target = 10_000
const rounds = 10
const events_per_round = 200_000

fn key_of(event: Int) -> Text {
  if event % events_per_round >= events_per_round - 5 {
    return "GET /{event / events_per_round} 500"
  }

  match event % 4 {
    0 => "GET /user/{event} 200"
    1 => "tenant {event / 4 % 98}/{event % 5}"
    else => "GET /route/{event / 4 % 800} 200"
  }
}

fn main() -> u8 {
  var groups = List.filled_by(98, n => Group { prefix: "tenant {n}/", places: 2 })
  groups.push(Group { suffix: " 500", places: 10 })
  groups.push(Group { prefix: "GET /user/", places: 0 })

  start = Clock.monotonic()
  var events = Sampler.new(Settings { target, interval: 1s, groups }, start)
  var kept_at_first = 0, kept = 0, errors = 0
  for event in 0..rounds * events_per_round {
    key = key_of(event)
    if events.sample(key, "{event}", start + 1s * event / events_per_round) is some(weight) {
      if event < events_per_round { kept_at_first += 1 } else { kept += 1 }
      if key.ends_with(" 500") and weight == 1 { errors += 1 }
    }
  }

  Console.print(
    "kept {kept_at_first} + {kept}, with {errors} errors whole, in {Clock.monotonic() - start}"
  )
  report = events.report()

  // The first round is a surge. Its overshoot isn't all paid back, because 300 routes swap between
  // the places and the overflow in every round, and each starts as a new key.
  planned = (rounds - 1) * target
  is_near_target = kept_at_first <= 2 * target and (kept - planned).abs() <= planned / 20
  adds_up = report.sum(row => row.events) == events_per_round
    and report.sum(row => row.kept) == events.kept()
    and report.sum(row => row.places_taken) == 98 * 2 + 1 + 500
  if is_near_target and errors == 5 * rounds and adds_up { 0 } else { 1 }
}
