import sampler { Sampler, Settings }
import ./feed { at, interval }

test "volume returns to the target after one event that's stamped a year ahead" {
  var events = Sampler.new(Settings { target: 100, interval }, at(0s)), kept = 0
  for n in 0..20_000 {
    time = if n == 3500 { 24h * 365 } else { 10ms * n }
    weight = events.sample("a", "trace-{n}", at(time))
    if n >= 10_000 and weight is not none { kept += 1 }
  }

  expect 900 <= kept <= 1100
}
