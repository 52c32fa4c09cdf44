fn after_keeping(kept: Count, intervals: Count) -> (Int, Int) {
  var ledger = Ledger { kept }
  ledger.end_intervals(intervals, 100, 100)
  (ledger.overshoot, Int((ledger.budget(100) + one_event / 2) / one_event))
}

// Each result is the overshoot, and the next budget to the nearest event.
test after_keeping {
  40, 1         => (0, 100)
  100, 1        => (0, 100)
  105, 1        => (5, 95)
  200, 1        => (100, 50)
  250, 2        => (50, 67)
  250, 3        => (0, 100)
  1_000_000, 1  => (900, 10)
  1_000_000, 3  => (700, 13)
  1_000_000, 10 => (0, 100)
}

test "the limit on overshoot goes by a target that was raised" {
  var ledger = Ledger { kept: 1_000_000 }
  ledger.end_intervals(2, 200, 200)
  expect ledger.overshoot == 1600
}
