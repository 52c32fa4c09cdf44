// Compares the sampler with the model, on streams whose keys are in groups.

import random
import sampler { Group }
import ./pair { Pair }
import ./steps { Kind, SmallTarget, Step, busy_step, mixed_step }

// No key begins with "post".
table Prefix | text: Str {
  any_start  | ""
  get        | "get"
  put        | "put"
  p          | "p"
  post       | "post"
}

table Suffix | text: Str {
  any_end    | ""
  ok         | "ok"
  error      | "error"
}

type GroupPlaces = Int where 0 <= it <= 2
type Shape { prefix: Prefix, suffix: Suffix, places: GroupPlaces }

fn Shape.group(self) -> Group {
  Group { prefix: @prefix.text, suffix: @suffix.text, places: @places }
}

test "they agree on any stream with up to four groups" (
  target: SmallTarget,
  max_keys: GroupPlaces,
  shapes: [Shape?; 4],
  steps: List<Step>,
) {
  groups = shapes.filter_map(shape => shape?.group())
  var pair = Pair.new(target, max_keys, groups)
  for step in steps { pair.run(step) }
}

test "they agree on a long stream in which groups contest their places" {
  groups: List<Group> = [
    Group { suffix: "error", places: 1 },
    Group { prefix: "put", places: each(0, 1) },
  ]

  var pair = Pair.new(each(8, 60), 1, groups), rng = random.new(1)
  var held = 0, overflow_surges = 0, cleared = 0, went_back = 0
  for n in 0..9000 {
    step = mixed_step(n, edit rng)
    start = pair.model.start
    pair.run(step)
    if step is :next_interval { held += pair.sampler.report()[0].places_taken }
    overflow_surges += Int(pair.is_overflow_surging(0))
    cleared += Int(pair.model.empty_intervals == 10)
    went_back += Int(pair.model.start < start)
  }

  expect held >= 10 and overflow_surges >= 10 and cleared >= 10 and went_back >= 10
}

test "groups that match no key change no answer" {
  (target, max_keys) = (each(8, 60), each(0, 2, 5))
  idle: List<Group> = [Group { prefix: "post", places: 0 }, Group { suffix: "get", places: 3 }]
  var plain = Pair.new(target, max_keys), grouped = Pair.new(target, max_keys, idle)
  var rng = random.new(1)
  for _ in 0..1000 {
    step = busy_step(edit rng)
    plain.run(step)
    grouped.run(step)
    expect grouped.sampler.report().last() == plain.sampler.report().last()
    expect grouped.sampler.rates().entry_list() == plain.sampler.rates().entry_list()
    for kind in Kind.all {
      expect grouped.sampler.estimate(kind.name) == plain.sampler.estimate(kind.name)
      expect grouped.sampler.rate(kind.name) == plain.sampler.rate(kind.name)
    }
  }
}
