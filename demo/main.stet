// Samples a made-up web service's events, through a fiftyfold surge and out the other side.

import sampler { Sampler, Settings }

const interval = 10s
const target = 500

// Whatever the load, an interval has three errors, and a tenth of its requests are searches.
fn kind_of(request: Int, requests: Int) -> Str {
  if request % (requests / 3 + 1) == 0 { return "error" }
  if request % 10 == 0 { "search" } else { "page" }
}

fn main() {
  start = Clock.monotonic()
  var events = Sampler.new(Settings { target, interval }, start)
  Console.print("Keeping about {target} events every {interval}")
  print_row(["sent", "kept", "weighted", "errors", "page", "search", "error"])

  for round in 0..14 {
    requests = if 5 <= round < 9 { 250_000 } else { 5000 }
    var totals = Map<Text, Int>()
    for request in 0..requests {
      // A live service would pass Clock.monotonic().
      now = start + interval * round + interval * request / requests
      kind = kind_of(request, requests)
      if events.sample(kind, "request-{round}-{request}", now) is some(weight) {
        // This is where to send the event on. Whoever counts events then adds up their weights.
        totals.get_or_insert(kind, 0) += weight
      }
    }

    figures = [requests, events.kept(), totals.values().sum(), totals.get("error") else 0]
    rates = ["page", "search", "error"].map(kind => "1/{events.rate(kind)}")
    print_row(figures.map(figure => "{figure}") + rates)
  }
}

fn print_row(cells: [Text]) { Console.print(cells.map(cell => cell.pad_start(9)).join("")) }
