// Reserves room for errors, and fences in a flood of one-off keys. README.md shows this program.

import sampler { Group, Sampler, Settings }

fn main() {
  groups: List<Group> = [
    // Errors have places that no other key can take.
    Group { suffix: " 500", places: 20 },

    // One-off keys take no places at all, and are sampled as one.
    Group { prefix: "GET /user/", places: 0 },
  ]

  start = Clock.monotonic()
  var events = Sampler.new(Settings { target: 1000, interval: 30s, max_keys: 50, groups }, start)
  for n in 0..600_000 {
    key = if n % 20_000 == 19_999 {
      "GET /page/{n / 20_000} 500"
    } else if n % 2 == 0 {
      "GET /user/{n} 200"
    } else {
      "GET /page/{n / 2 % 80} 200"
    }

    _ = events.sample(key, "trace-{n}", start + 300us * n)
  }

  names = ["errors", "users", "ungrouped"]
  for position, row in events.report() {
    room = "places taken: {row.places_taken}, overflowed: {row.overflowed}"
    Console.print("{names[position]}: kept {row.kept} of {row.events} ({room})")
  }
}
