import sampler { Sampler, Settings }
import ./feed { Feed, at, interval, weights }

test "volume returns to the target after one event that's stamped a year ahead" {
  var events = Sampler.new(Settings { target: 100, interval }, at(0s)), kept = 0
  for n in 0..20_000 {
    time = if n == 3500 { 24h * 365 } else { 10ms * n }
    weight = events.sample("a", "trace-{n}", at(time))
    if n >= 10_000 and weight is not none { kept += 1 }
  }

  expect 900 <= kept <= 1100
}

// The ways in which a sampler's time can get ahead of its traffic's.
type Slip = event_ahead | advance_ahead | made_ahead | clock_set_back
type Intervals = Int where 0 <= it <= 1_000_000_000

test "sampling recovers, however the sampler's time got ahead and by however much" (
  slip: Slip,
  ahead: Intervals,
  extra_ms: u16,
) {
  settings = Settings { target: 100, interval }
  load: List<(Text, Int)> = [("ok", 600), ("error", 2)]
  var run = Feed.new(settings)
  for _ in 0..2 { _ = run.run_interval(load) }

  bad_time = at(interval * (run.intervals + ahead) + 1ms * extra_ms)
  match slip {
    :event_ahead => _ = run.sampler.sample("ok", "bad", bad_time)
    :advance_ahead => run.sampler.advance(bad_time)
    :made_ahead => run.sampler = Sampler.new(settings, at(interval * ahead))
    :clock_set_back => run.intervals -= ahead
  }

  // These give it time to go back, and to pay for what it kept on the way.
  for _ in 0..10 { _ = run.run_interval(load) }

  var total = 0
  for _ in 0..10 {
    kept = run.run_interval(load)
    expect run.sampler.estimate("ok") == 600 and weights(kept, "error") == [1, 1]
    total += kept.size
  }

  expect 900 <= total <= 1100
}
