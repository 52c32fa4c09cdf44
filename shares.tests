fn rates(counts: [Count], events: Int) -> List<Int> {
  share = fit_share(counts, events * one_event)
  counts.map(count => Int(rate_for(count, share)))
}

test rates {
  [], 100                               => []
  [0, 40, 60], 100                      => [1, 1, 1]
  [9000, 10], 100                       => [100, 1]
  [450, 10, 9000], 100                  => [10, 1, 200]
  [101], 100                            => [1]
  [150], 100                            => [2]
  [1, 1, 1, 1, 1, 1], 2                 => [3, 3, 3, 3, 3, 3]
  [Int.max_value()], Int.max_value()    => [1]
  [Int.max_value(), Int.max_value()], 1 => [Int.max_value(), Int.max_value()]
}

type Events = Int where 1 <= it <= 100_000

test "the planned volume is within a third of the budget, or everything" (
  sizes: List<Events>,
  budget: Events,
) {
  counts = sizes.map(size => Count(size))
  chosen = rates(counts, budget)
  if counts.sum() <= budget {
    expect chosen.all(rate => rate == 1)
  } else {
    var volume = 0.0
    for i, count in counts { volume += F64(count) / F64(chosen[i]) }
    expect (volume - F64(budget)).abs() <= F64(budget) / 3.0 + 0.000_001
  }
}
