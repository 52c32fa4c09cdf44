// Keeps account of volume against the target, and sets the budget that pays back any overshoot.
// The target itself is in the sampler's settings, where callers read it.

import ./shares { Budget, Count, one_event }

pub type Target = Int where it >= 1

// Overshoot beyond this many targets is written off. Otherwise one accident, such as a kept
// identifier that's sent a million times, would starve even the rare keys for days.
const max_targets_owed = 9

pub type Ledger {
  // The events that have been kept in the current interval.
  pub readonly kept: Count = 0,

  // What earlier intervals kept beyond the target, and later ones haven't yet made up for.
  pub readonly overshoot: Count = 0,
}

pub fn Ledger.new() -> Ledger { Ledger {} }

pub spec fn Ledger.is_within_limit(self, target: Target) -> Bool {
  @overshoot <= max_targets_owed * target
}

pub fn Ledger.add_kept(edit self) { @kept += 1 }

// Closes the current interval under `target`, and any empty ones that followed it under
// `next_target`.
pub fn Ledger.end_intervals(edit self, intervals: Count, target: Target, next_target: Target) {
  require intervals >= 1

  // Overshoot is carried in full up to the limit, and a shortfall is never saved up.
  spec unpaid = old @overshoot + old @kept - target
  claim @overshoot == max(min(unpaid, 9 * next_target) - (intervals - 1) * next_target, 0)
  claim @kept == 0 and @is_within_limit(next_target)

  excess = i128(@overshoot) + @kept - target
  owed = min(excess, i128(next_target) * max_targets_owed)
  @overshoot = Int(max(owed - i128(intervals - 1) * next_target, 0))
  @kept = 0
}

// The budget of a recalculation that's made when the interval has kept this many events.
pub spec fn Ledger.budget_after(self, target: Target, kept: Count) -> Int {
  claim 1 <= result <= target * one_event

  target * max(target * one_event / (target + @overshoot + kept), 1)
}

pub proof fn budget_shrinks(ledger: Ledger, target: Target, kept: Count, more: Count) {
  require kept <= more

  claim ledger.budget_after(target, more) <= ledger.budget_after(target, kept)
}

// The volume to plan for at the start of an interval.
pub fn Ledger.budget(self, target: Target) -> Budget {
  claim if @overshoot == 0 { result == target * one_event } else { result < target * one_event }
  claim if @is_within_limit(target) { result * 11 > target * one_event }
  claim result == @budget_after(target, 0)

  budget_owing(target, @overshoot)
}

// The pace to hold for the rest of an interval whose budget is spent, as a volume per interval.
pub fn Ledger.surge_budget(self, target: Target) -> Budget {
  claim result == @budget_after(target, @kept)

  // A surge is never a way out of paying back overshoot.
  claim result <= @budget(target)

  budget_owing(target, i128(@overshoot) + @kept)
}

// Whether enough has been kept to call for an early recalculation, given how much had been kept at
// the last surge, if any. The margin stops chance from passing for a surge, and spaces surges out.
pub fn Ledger.is_surging(self, target: Target, kept_before_window: Count) -> Bool {
  claim if @overshoot == 0 and @kept <= target { not result }
  spec allowed = max(@budget_after(target, 0), kept_before_window * one_event)
  claim result == (8 * (@kept * one_event - allowed) > target * one_event)

  margin = target * one_event / 8
  (@kept - kept_before_window) * one_event > margin and @kept * one_event > @budget(target) + margin
}

// This is target² / (target + owed). That's about `target - owed` while little is owed, but it
// never falls to nothing, so there's always room for rare keys.
fn budget_owing(target: Target, owed: i128) -> Budget {
  require owed >= 0

  fraction = target * one_event / (target + owed)
  target * max(fraction, 1)
}
