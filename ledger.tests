fn after_keeping(kept: Count, intervals: Count) -> (Int, Int) {
  var ledger = Ledger { target: 100, next_target: 100, kept }
  ledger.end_intervals(intervals)
  (ledger.overshoot, Int((ledger.budget() + one_event / 2) / one_event))
}

// Each result is the overshoot, and the next budget to the nearest event.
test after_keeping {
  40, 1         => (0, 100)
  100, 1        => (0, 100)
  105, 1        => (5, 95)
  200, 1        => (100, 50)
  250, 2        => (50, 67)
  250, 3        => (0, 100)
  1_000_000, 1  => (900, 10)
  1_000_000, 3  => (700, 13)
  1_000_000, 10 => (0, 100)
}

fn after_asking_for(target: Target, kept: Count, intervals: Count) -> (Int, Int) {
  var ledger = Ledger { target: 100, next_target: 100, kept }
  ledger.set_target(target)
  ledger.end_intervals(intervals)
  (ledger.target, ledger.overshoot)
}

// The target was 100. Each result is the new target, and the overshoot.
test after_asking_for {
  200, 250, 1       => (200, 50)
  200, 1_000_000, 2 => (200, 1600)
  10, 100, 1        => (10, 0)
  10, 150, 1        => (10, 50)
  10, 150, 3        => (10, 30)
  10, 250, 1        => (10, 90)
  10, 250, 10       => (10, 0)
}
