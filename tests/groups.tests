import sampler { Group }
import ./stream { Stream, weights }

fn group_of(key: Str) -> Size? {
  groups: List<Group> = [
    Group { prefix: "GET ", suffix: " 500", places: 1 },
    Group { suffix: " 500", places: 1 },
    Group { prefix: "ab", suffix: "bc", places: 1 },
    Group { prefix: "GET /cart", places: 1 },
  ]

  Stream.new(100, 500, groups).sampler.group_of(key)
}

test group_of {
  "GET /cart 500" => 0
  "PUT /cart 500" => 1
  "abc"           => 2
  "GET /cart 200" => 3
  "get /cart 200" => none
  ""              => none
  "GET 500"       => 0
  "ab"            => none
  "a 500 b"       => none
}

test "a group with no prefix or suffix has every key, and hides those after it" (key: Text) {
  stream = Stream.new(100, 500, [Group { places: 0 }, Group { prefix: key, places: 1 }])
  expect stream.sampler.group_of(key) == 0
}

test "keys are matched by their bytes, and not by how they look" {
  stream = Stream.new(100, 500, [Group { suffix: "\u{e9}", places: 1 }])
  expect stream.sampler.group_of("caf\u{e9}") == 0
    and stream.sampler.group_of("cafe\u{301}") is none
}

const errors = Group { suffix: " 500", places: 1 }
const e_keys = Group { prefix: "e", places: 1 }
const u_keys = Group { prefix: "u", places: 0 }

fn Stream.rows(self) -> List<[Int; 5]> {
  @sampler.report().map(row => {
    [row.places_taken, row.events, row.overflowed, row.kept, row.overflow_rate]
  })
}

fn after_flood(groups: List<Group>) -> Stream {
  var stream = Stream.new(100, 2, groups)
  _ = stream.send_each(1000, n => ("u{n}", 10ms * n))
  stream
}

test "a group's place keeps a new error whole through a flood of other keys" {
  var stream = after_flood([errors])
  expect weights(stream.send(9990ms, [("GET /cart 500", 3)]), "GET /cart 500") == [1, 1, 1]
  expect stream.sampler.is_overflow("GET /pay 500") and stream.standing("GET /pay 500") == (0, 1)
  expect stream.sampler.overflow_rate() == 29
  expect stream.rows() == [[1, 3, 0, 3, 1], [2, 1000, 998, 149, 29]]
}

test "without the group, that error is lost" {
  var stream = after_flood([])
  expect stream.send(9990ms, [("GET /cart 500", 3)]).is_empty()
  expect stream.rows() == [[2, 1003, 1001, 149, 26]]
}

test "each group has its own places and overflow, and lends nothing" {
  var stream = Stream.new(1000, 1, [Group { prefix: "e", places: 2 }, u_keys])
  _ = stream.send(0s, [("a", 1), ("b", 2), ("e1", 3), ("u1", 4), ("u2", 5)])
  expect stream.sampler.is_overflow("b") and stream.sampler.estimate("b") == 2
  expect stream.sampler.is_overflow("u3") and stream.sampler.estimate("u3") == 9
  expect not stream.sampler.is_overflow("e2") and stream.sampler.estimate("e2") == 0
  expect stream.sampler.rates().keys().sorted() == ["a", "e1"]
  expect stream.rows() == [[1, 3, 0, 3, 1], [0, 9, 9, 9, 1], [1, 3, 2, 3, 1]]

  stream.advance(10s)
  expect stream.sampler.estimate("u3") == 9
  expect stream.rows() == [[0, 0, 0, 0, 1], [0, 0, 0, 0, 1], [0, 0, 0, 0, 1]]
}

test "all groups share one budget, and a long silence clears them together" {
  var stream = Stream.new(100, 1, [e_keys, u_keys])
  _ = stream.send(0s, [("e1", 10), ("a", 300), ("b", 600), ("u1", 900)])
  stream.advance(100s)
  expect ["e1", "a", "u1"].map(key => stream.sampler.rate(key)) == [1, 10, 30]
  expect stream.sampler.overflow_rate() == 20

  stream.advance(110s)
  expect stream.standing(each("e1", "a", "b", "u1")) == (0, 1)
}

fn with_regular_key() -> Stream {
  var stream = Stream.new(100, 500, [e_keys])
  for time in [0s, 10s] { _ = stream.send(time, [("e1", 1)]) }
  stream
}

test "a group keeps its counts and places through an empty interval" {
  var stream = with_regular_key()
  stream.advance(30s)
  expect stream.sampler.estimate("e1") == 1 and stream.sampler.is_overflow("e2")
  expect stream.rows()[0] == [1, 0, 0, 0, 1]
}

test "it loses them in an interval in which only other keys send" {
  var stream = with_regular_key()
  _ = stream.send(20s, [("a", 1)])
  stream.advance(30s)
  expect stream.sampler.estimate("e1") == 0 and not stream.sampler.is_overflow("e2")
  expect stream.rows()[0] == [0, 0, 0, 0, 1]
}

test "a surge matches paces across groups" {
  var stream = Stream.new(80, 500, [e_keys])
  _ = stream.send(5s, [("a", 50), ("b", 41), ("e1", 28)])
  expect stream.standing(each("a", "b", "e1")) == (544, 49)
}

test "an even split leaves out a group's overflow that has had no events" {
  var stream = Stream.new(80, 500, [u_keys])
  _ = stream.send(5s, [("a", 1), ("b", 25), ("a", 65)])
  expect stream.standing("b") == (25, 2) and stream.standing("a") == (132, 6)
}

test "it counts one that has had an event" {
  var stream = Stream.new(80, 500, [u_keys])
  _ = stream.send(5s, [("u1", 1), ("b", 25), ("a", 65)])
  expect stream.standing("b") == (50, 3) and stream.standing("a") == (130, 7)
  expect stream.standing("u1") == (1, 1)
}

test "going back ends the interval for a group too" {
  var stream = Stream.new(1000, 500, [e_keys])
  stream.advance(1000s)
  _ = stream.send(5s, [("e1", 60), ("e2", 40)])
  expect stream.rows()[0] == [1, 100, 40, 100, 1]

  _ = stream.send(25s, [("e1", 1)])
  expect stream.rows()[0] == [1, 1, 0, 1, 1]
  expect stream.sampler.estimate("e1") == 60
  expect stream.sampler.is_overflow("e2") and stream.sampler.estimate("e2") == 40
}
