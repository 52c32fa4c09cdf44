// Divides a budget among keys. Every key is offered the same share. One that needs less is kept
// whole, and what it leaves raises the share, down to which the others are thinned.

import ./draws { Rate }

pub type Count = Int where it >= 0

// A number of events, with a fraction: when keys outnumber the budget, a share is less than one.
pub type Volume = i128 where 1 <= it <= 1 << 96

// A budget is no more events than an Int holds, which leaves room for a share of twice that.
pub type Budget = i128 where 1 <= it <= 1 << 95

pub const one_event: i128 = 1 << 32

// The densest rate that brings `count` events within `share`, or the sparsest there is if none
// does.
pub fn rate_for(count: Count, share: Volume) -> Rate {
  claim (result == 1) == (count * one_event <= share)
  claim count * one_event <= share * result or result == Int.max_value()
  claim count * one_event > share * (result - 1) or result == 1

  needed = (count * one_event + share - 1) / share
  Int(needed.clamp(1, Int.max_value()))
}

// How much is expected to be kept of keys with these counts.
spec fn planned_volume(counts: [Count], share: Volume) -> Int {
  counts.sum(count => count * one_event / rate_for(count, share))
}

spec fn miss(counts: [Count], share: Volume, budget: Budget) -> Int {
  max(planned_volume(counts, share) - budget, budget - planned_volume(counts, share))
}

// The share that brings keys with these counts nearest to the budget.
pub fn fit_share(counts: [Count], budget: Budget) -> Volume {
  // A key that needs no more than an even split is kept whole.
  claim result >= budget / max(counts.size, 1)
  claim every count in counts {
    if count * one_event * counts.size <= budget { rate_for(count, result) == 1 }
  }

  // No other share, from an even split up to twice the budget, comes nearer.
  claim every other: Volume {
    if budget / max(counts.size, 1) <= other <= 2 * budget {
      miss(counts, result, budget) <= miss(counts, other, budget)
    }
  }

  // Rates are whole, so volume moves in steps, and the step just over the budget may be the nearer.
  // Without this, 101 events under a budget of 100 would be halved.
  under = largest_share_within(counts, budget)
  over = under + 1
  shortfall = budget - volume_kept(counts, under)
  excess = volume_kept(counts, over) - budget
  prove every other: Volume {
    if other <= under {
      planned_volume(counts, other) <= planned_volume(counts, under)
    } else {
      planned_volume(counts, over) <= planned_volume(counts, other)
    }
  } by {
    larger_share_keeps_more(counts, other, under)
    larger_share_keeps_more(counts, over, other)
  }

  proof larger_share_keeps_more(counts, under, over)
  if excess < shortfall { over } else { under }
}

// The search stops short of twice the budget, since a key that filled such a share would be further
// from the budget than keeping nothing.
fn largest_share_within(counts: [Count], budget: Budget) -> Volume {
  claim budget / max(counts.size, 1) <= result < 2 * budget
  claim planned_volume(counts, result) <= budget or result == max(budget / max(counts.size, 1), 1)
  claim result + 1 == 2 * budget or planned_volume(counts, result + 1) > budget

  even_split = max(budget / max(counts.size, 1), 1)
  var fits: Volume = even_split, too_large: Volume = 2 * budget
  while too_large - fits > 1 {
    decreases too_large - fits

    // Once an end has moved, it's known to be on its own side of the budget.
    invariant fits == even_split or planned_volume(counts, fits) <= budget

    // The prover finds this half by itself, but a reader needs both.
    invariant too_large == 2 * budget or planned_volume(counts, too_large) > budget

    middle = (fits + too_large) / 2
    if volume_kept(counts, middle) <= budget { fits = middle } else { too_large = middle }
  }

  fits
}

fn volume_kept(counts: [Count], share: Volume) -> i128 {
  claim result == planned_volume(counts, share)

  counts.sum(count => count * one_event / rate_for(count, share))
}

pub proof fn rarer_is_never_thinned_more(rarer: Count, commoner: Count, share: Volume) {
  require rarer <= commoner

  claim rate_for(rarer, share) <= rate_for(commoner, share)
}

pub proof fn larger_share_thins_less(count: Count, smaller: Volume, larger: Volume) {
  require smaller <= larger

  claim rate_for(count, larger) <= rate_for(count, smaller)
}

pub proof fn split_shrinks(less: Int, budget: Int, more: Int, keys: Int) {
  require 0 <= less <= budget and 1 <= keys <= more

  claim less / more <= budget / keys
}

pub proof fn is_within_split(volume: Int, keys: Int, budget: Int) {
  require keys >= 1 and volume >= 0

  claim if volume * keys <= budget { volume <= budget / keys }
}

proof fn larger_share_keeps_more(counts: [Count], smaller: Volume, larger: Volume) {
  claim if smaller <= larger {
    planned_volume(counts, smaller) <= planned_volume(counts, larger)
  }

  if smaller > larger { return }
  prove every count in counts {
    count * one_event / rate_for(count, smaller) <= count * one_event / rate_for(count, larger)
  }
}
