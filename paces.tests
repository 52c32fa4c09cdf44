fn raised(keys: [(Count, Count)]) -> List<Count> {
  highest = highest_by_count(keys.map(((count, pace)) => Projection { count, pace }))
  keys.map(((count, _)) => highest[count])
}

// Each key is a count and a pace.
test raised {
  []                              => []
  [(50, 500), (10, 100), (2, 0)]  => [500, 100, 0]
  [(50, 60), (10, 320), (2, 0)]   => [320, 320, 0]
  [(10, 20), (10, 320), (10, 40)] => [320, 320, 320]
}
