// Sends 30 million events out of order in five minutes. More traffic mustn't mean more volume.

import sampler { Sampler, Settings }

fn error_of(event: Int) -> Duration {
  if event % 200 == 0 { return 60s }
  if event % 100 == 7 { -30s } else { 0s }
}

fn main() -> u8 {
  start = Clock.monotonic()
  var events = Sampler.new(Settings { target: 1000, interval: 10s }, start), kept = 0
  for event in 0..30_000_000 {
    now = start + 60s + 10us * event + error_of(event)
    if events.sample("a", "trace-{event}", now) is not none { kept += 1 }
  }

  Console.print("kept {kept} in {Clock.monotonic() - start}")
  if 29_000 <= kept <= 33_000 { 0 } else { 1 }
}
