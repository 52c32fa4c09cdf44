// Compares the sampler with the model, on streams whose clock goes back.

import random
import ./pair { Pair }
import ./steps { Kind, unsteady_step }

test "they agree on a long stream whose clock keeps being set back" {
  var pair = Pair.new(each(4, 60), each(2, 5)), rng = random.new(1)
  var back_by_event = 0, back_by_advance = 0, caught_up = 0

  // The stream drifts forward, so it starts well before the sampler was made.
  pair.now = -10m
  for _ in 0..9000 {
    step = unsteady_step(edit rng)
    (start, late_events) = (pair.model.start, pair.model.late_run.size)
    pair.run(step)
    if pair.model.start < start {
      if step is :advance | :next_interval { back_by_advance += 1 } else { back_by_event += 1 }
    } else if late_events >= 100 and pair.model.late_run.is_empty() {
      caught_up += 1
    }
  }

  expect back_by_event >= 10 and back_by_advance >= 10 and caught_up >= 10
}

test "they agree on a stream whose runs are long enough for repeats" {
  var pair = Pair.new(each(4, 60), 2), rng = random.new(each(1, 2))
  var refused = 0, back_after_repeat = 0
  for _ in 0..40 {
    // The sampler learns of a time far ahead, and the traffic then starts from about where it was.
    earlier = pair.now
    pair.now = 2h
    pair.run(:advance)
    pair.now = earlier + 1s * (rng.below(160) - 80)

    (setbacks, repeats) = (pair.model.went_back_at.size, pair.model.repeats())
    for _ in 0..[1, 5, 50][rng.below(3)] { pair.run(:send(Kind.all[rng.below(3)], 250)) }
    pair.run(:long_wait(20))
    pair.run(if rng.below(2) == 0 { :advance } else { :set_target(1 + rng.below(60)) })
    if pair.model.went_back_at.size == setbacks {
      refused += 1
    } else if repeats > 0 and pair.model.repeats() == repeats {
      back_after_repeat += 1
    }
  }

  expect pair.model.repeats() == 2 and refused >= 5 and back_after_repeat >= 3
}
