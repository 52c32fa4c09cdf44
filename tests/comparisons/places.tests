// Compares the sampler with the model, on streams that may have more keys than places.

import random
import ./pair { Pair, Places }
import ./steps { SmallTarget, Step, busy_step }

test "the sampler agrees with the model on any stream" (
  target: SmallTarget,
  max_keys: Places,
  steps: List<Step>,
) {
  var pair = Pair.new(target, max_keys)
  for step in steps { pair.run(step) }
}

// A generated list is seldom long enough for a key to earn a place and then lose it.
test "they agree on a long stream in which keys gain, keep and lose places" {
  var pair = Pair.new(each(4, 24, 60), each(1, 2, 3)), rng = random.new(1)
  var gained = 0, held = 0, lost = 0, overflow_surges = 0
  for _ in 0..2000 {
    step = busy_step(edit rng)
    if step is :next_interval {
      (last, current) = (pair.model.last, pair.model.current)
      gained += current.places.count(key => not last.places.has(key))
      lost += last.places.count(key => pair.sampler.is_overflow(key))
      overflow_surges += Int(pair.is_overflow_surging(none))
    }

    pair.run(step)
    if step is :next_interval { held += pair.model.current.places.size }
  }

  expect gained >= 10 and held >= 10 and lost >= 10 and overflow_surges >= 10
}
