import sampler { Sampler, Settings }
import ./feed { at, interval }

test "batches that come every other interval settle near the target" {
  var events = Sampler.new(Settings { target: 100, interval: 30s }, at(0s)), kept = 0
  for n in 0..200_000 {
    batch = n / 20_000
    weight = events.sample("k{n / 1000 % 20}", "trace-{n}", at(60s * batch))
    if batch >= 4 and weight is not none { kept += 1 }
  }

  expect 500 <= kept <= 700
}

type ShortSilence = Int where 0 <= it <= 9
type Keys = Int where 1 <= it <= 20

test "batches settle near the target, across any short silence" (
  silence: ShortSilence,
  keys: Keys,
  is_advanced: Bool,
) {
  var events = Sampler.new(Settings { target: 100, interval }, at(0s)), kept = 0
  events_each = 1500 / keys
  for batch in 0..16 {
    start = interval * (batch * (silence + 1))
    for n in 0..keys * events_each {
      weight = events.sample("k{n / events_each}", "{batch}/{n}", at(start))
      if batch >= 10 and weight is not none { kept += 1 }
    }

    if not is_advanced { continue }
    for ended in 1..=silence + 1 {
      events.advance(at(start + interval * ended))
      for key in 0..keys { expect events.estimate("k{key}") == events_each }
    }
  }

  expect 500 <= kept <= 700
}
