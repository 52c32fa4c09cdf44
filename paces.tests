fn raised(keys: [(Count, Count)]) -> List<Count> {
  highest = highest_by_count(keys.map(((count, pace)) => Projection { count, pace }))
  keys.map(((count, _)) => highest[count])
}

// Each key is a count and a pace.
test raised {
  []                              => []
  [(50, 500), (10, 100), (2, 0)]  => [500, 100, 0]
  [(50, 60), (10, 320), (2, 0)]   => [320, 320, 0]
  [(10, 20), (10, 320), (10, 40)] => [320, 320, 320]
}

fn lowered(keys: [(Count, Count, Count)]) -> List<Count> {
  standings = keys.map(((count, last, estimate)) => Standing { count, last, estimate })
  lowest = lowest_by_standing(standings)
  standings.map(key => lowest[key])
}

// Each key is this interval's count, the last one's, and an estimate.
test lowered {
  []                                        => []
  [(50, 0, 500), (10, 0, 100)]              => [500, 100]
  [(10, 0, 320), (50, 0, 60), (20, 0, 200)] => [60, 60, 60]
  [(10, 5, 320), (10, 5, 20), (10, 5, 320)] => [20, 20, 20]
  [(10, 9, 320), (50, 8, 60), (11, 9, 200)] => [200, 60, 200]
}
