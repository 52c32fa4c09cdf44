// Compares the sampler with the model, on streams whose target changes.

import random
import sampler { Group }
import ./pair { Pair }
import ./steps { SmallTarget, Step, busy_step, mixed_step }

test "they agree on a long stream whose target keeps changing" {
  groups: List<Group> = [Group { suffix: "error", places: each(0, 1) }]
  var pair = Pair.new(20, each(1, 3), groups), rng = random.new(1)
  var relaxed = 0, loosened = 0, cut = 0, lowered_going_back = 0
  for n in 0..6000 {
    target = pair.model.settings.target
    step = match rng.below(12) {
      0 => Step.set_target(1 + rng.below(30))
      1 => :set_target(min(target + rng.below(20), 200))
      else => mixed_step(n, edit rng)
    }

    before = pair.model
    pair.run(step)
    after = pair.model
    if step is :set_target(_) and after.start == before.start {
      relaxed += Int(after.current.paces.values().sum() < before.current.paces.values().sum())
      loosened += Int(after.share > before.share)
    }

    if after.settings.target < target {
      cut += Int(after.overshoot == 9 * after.settings.target)
      lowered_going_back += Int(after.start < before.start)
    }
  }

  expect relaxed >= 10 and loosened >= 10 and cut >= 3 and lowered_going_back >= 3
}

test "a lower target changes no answer while it waits, or once it's canceled" {
  target: SmallTarget = each(8, 60)
  var plain = Pair.new(target, 3), asking = Pair.new(target, 3), rng = random.new(1)
  for _ in 0..1000 {
    step = busy_step(edit rng)
    if step is :send(_, _) | :send_lucky(_, _) {
      plain.run(:advance)
      asking.run(:set_target(1))
    }

    plain.run(step)
    asking.run(step)
    expect asking.sampler.settings == plain.sampler.settings
    expect asking.sampler.report() == plain.sampler.report()
    expect asking.sampler.rates() == plain.sampler.rates()
    if step is :send(_, _) | :send_lucky(_, _) { asking.run(:set_target(target)) }
  }
}
