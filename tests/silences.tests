import sampler { Sampler, Settings }
import ./feed { at }

test "batches that come every other interval settle near the target" {
  var events = Sampler.new(Settings { target: 100, interval: 30s }, at(0s)), kept = 0
  for n in 0..200_000 {
    batch = n / 20_000
    weight = events.sample("k{n / 1000 % 20}", "trace-{n}", at(60s * batch))
    if batch >= 4 and weight is not none { kept += 1 }
  }

  expect 500 <= kept <= 700
}
