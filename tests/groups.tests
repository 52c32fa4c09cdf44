import sampler { Group, Sampler, Settings }
import ./feed { at, interval }

fn new_sampler(target: Int, max_keys: Int, groups: List<Group>) -> Sampler {
  Sampler.new(Settings { target, interval, max_keys, groups }, at(0s))
}

fn group_of(key: Str) -> Size? {
  groups: List<Group> = [
    Group { prefix: "GET ", suffix: " 500", places: 1 },
    Group { suffix: " 500", places: 1 },
    Group { prefix: "ab", suffix: "bc", places: 1 },
    Group { prefix: "GET /cart", places: 1 },
  ]

  new_sampler(100, 500, groups).group_of(key)
}

test group_of {
  "GET /cart 500" => 0
  "PUT /cart 500" => 1
  "abc"           => 2
  "GET /cart 200" => 3
  "get /cart 200" => none
  ""              => none
  "GET 500"       => 0
  "ab"            => none
  "a 500 b"       => none
}

test "a group with no prefix or suffix has every key, and hides those after it" (key: Text) {
  events = new_sampler(100, 500, [Group { places: 0 }, Group { prefix: key, places: 1 }])
  expect events.group_of(key) == 0
}

test "keys are matched by their bytes, and not by how they look" {
  events = new_sampler(100, 500, [Group { suffix: "\u{e9}", places: 1 }])
  expect events.group_of("caf\u{e9}") == 0 and events.group_of("cafe\u{301}") is none
}
