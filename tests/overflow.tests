import ./stream { Stream, at, from_one, from_zero, interval, one_off_keys, weights }

test "excess keys share the rate of one key with their total count" {
  var stream = Stream.new(1000, max_keys: 1, ids: from_one)
  load: List<(Text, Int)> = [("ok", 3000), ("a", 2000), ("b", 1000)]
  for _ in 0..2 { _ = stream.send_interval(load) }
  events = stream.sampler
  expect events.is_overflow("a") and not events.is_overflow("ok")
  expect events.estimate("b") == 3000 and events.overflow_rate() >= 6
  expect events.rate(each("a", "b", "never seen")) == events.overflow_rate()
  expect events.rates() == Map.of_pairs([("ok", events.overflow_rate())])
}

test "a flood of one-off keys doesn't displace a regular rare key" {
  var stream = Stream.new(200, max_keys: 10, ids: from_one)
  for _ in 0..2 { _ = stream.send_interval([("error", 3)]) }
  for round in 0..4 {
    kept = stream.send_interval(one_off_keys(round, 300, 10) + [("error", 3)])
    expect weights(kept, "error") == [1, 1, 1]
    expect stream.sampler.rates().size == 10
  }
}

test "a regular key gives up its place after an interval in which only others send" {
  var stream = Stream.new(100, max_keys: 1, ids: from_one)
  for _ in 0..2 { _ = stream.send_interval([("old", 5)]) }
  expect stream.sampler.is_overflow("new")
  _ = stream.send_interval([("new", 5)])
  expect not stream.sampler.is_overflow("new")
}

// Two keys take both places, and then a far commoner one and a rare one go into the overflow.
fn after_hot_overflow() -> Stream {
  var stream = Stream.new(100, max_keys: 2, ids: from_one)
  for key in ["a", "b"] { _ = stream.sampler.sample(key, key, at(0s)) }
  _ = stream.send_interval([("b", 499), ("hot", 50_000), ("error", 3)])
  stream
}

test "a key that leaves the overflow starts as a new key does, however common it was" {
  events = after_hot_overflow().sampler
  expect not events.is_overflow("hot") and events.estimate("hot") == 0 and events.rate("hot") == 1
  expect events.estimate("b") == 500 and 1 < events.rate("b") < events.overflow_rate()
}

test "a common key that leaves the overflow is held as a surge, and is in order an interval later" {
  var stream = after_hot_overflow()
  expect stream.send_interval([("b", 500), ("hot", 50_000)]).size < 200
  expect stream.sampler.estimate("hot") == 50_000
    and stream.sampler.rate("hot") > stream.sampler.rate("b")
}

test "a rare key that leaves a busy overflow is whole at once" {
  var stream = after_hot_overflow()
  expect weights(stream.send_interval([("b", 500), ("error", 3)]), "error") == [1, 1, 1]
}

test "a key that loses its place has the overflow's rate, whatever its own count was" {
  var events = after_hot_overflow().sampler
  expect events.rate("a") == 1
  for key in ["b", "hot"] { _ = events.sample(key, key, at(interval)) }
  expect events.is_overflow("a") and events.estimate("a") == 50_003
  expect events.rate("a") > events.rate("b")
}

test "with no places, every key is in the overflow" {
  var stream = Stream.new(10, max_keys: 0, ids: from_zero)
  _ = stream.send_each(1000, n => ("key {n}", 5s))
  expect stream.sampler.rates().is_empty() and stream.sampler.overflow_rate() >= 50
}

// In the seventh interval, 100,000 one-off keys come before the regular events. Returns how many
// errors were kept in all, and their rate at the end.
fn errors_through_flood(max_keys: Int) -> (Int, Int) {
  var stream = Stream.new(1000, max_keys), errors = 0
  for round in 0..7 {
    var keys = List.filled_by(if round == 6 { 100_000 } else { 0 }, n => "one-off {n}")
    for n in 0..5005 {
      keys.push(if n % 1001 == 500 { "err" } else { "ok" })
    }

    kept = stream.send_each(keys.size, n => (keys[n], interval * round + interval * n / keys.size))
    errors += weights(kept, "err").size
  }

  (errors, stream.sampler.rate("err"))
}

test "a regular error stays whole through a flood with 100 places, but not with 500" {
  expect errors_through_flood(100) == (35, 1)
  expect errors_through_flood(500).1 == 5
}

test "regular keys that fill the places keep a new one in the overflow, though it comes first" {
  var stream = Stream.new(1000, 2)
  for time in [0s, 10s] { _ = stream.send(time, [("a", 1), ("b", 1)]) }
  for time in [20s, 30s] { _ = stream.send(time, [("c", 1), ("a", 1), ("b", 1)]) }
  expect stream.sampler.is_overflow("c") and stream.sampler.rates().keys().sorted() == ["a", "b"]
  row = stream.sampler.report()[0]
  expect (row.places_taken, row.events, row.overflowed, row.kept) == (2, 3, 1, 3)
}
