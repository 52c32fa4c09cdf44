// Keeps projected paces in the order of the keys' counts, so that no key is thinned more than a
// commoner one.
//
// In a surge, a short burst has a higher pace than a key that has had far more events, so
// `highest_by_count` lifts the commoner key to match. At a raise of the target no rate may get
// sparser, so `lowest_by_standing` brings the rarer key down instead.

import ./shares { Count }

// A key that has had `count` events in this interval, and whose pace would bring `pace` in one.
pub data Projection { count: Count, pace: Count }

// For each count, the highest pace of any key that has had no more events.
pub fn highest_by_count(keys: [Projection]) -> Map<Count, Count> {
  claim every key in keys { result.has(key.count) }
  claim every count, pace in result {
    every key in keys {
      if key.count <= count { key.pace <= pace }
    }
  }

  claim every count, pace in result {
    any key in keys { key.count <= count and key.pace == pace }
  }

  sorted = keys.sorted_by(key => key.count)
  var paces = Map<Count, Count>(), highest: Count = 0
  for i, key in sorted {
    invariant every done in sorted[..i] { paces.has(done.count) and done.pace <= highest }
    invariant highest == 0 or any done in sorted[..i] { done.pace == highest }
    invariant every count, pace in paces {
      every done in sorted[..i] {
        if done.count <= count { done.pace <= pace }
      }
    }

    invariant every count, _ in paces {
      every later in sorted[i..] { count <= later.count }
    }

    highest = max(highest, key.pace)
    paces[key.count] = highest
  }

  paces
}

// A key's events in this interval and in the last, and its estimate.
pub data Standing { count: Count, last: Count, estimate: Count }

spec fn Standing.is_no_commoner(self, other: Standing) -> Bool {
  @count <= other.count and @last <= other.last
}

// For each key, the lowest estimate of any that has had as many events or more in both intervals.
// A key can overtake another after a surge, and this restores their order without thinning either.
pub fn lowest_by_standing(keys: [Standing]) -> Map<Standing, Count> {
  claim every key in keys { result.has(key) }
  claim every key, limit in result {
    every other in keys {
      if key.is_no_commoner(other) { limit <= other.estimate }
    }
  }

  claim every key, limit in result { limit <= key.estimate }
  claim every key, limit in result {
    every other, other_limit in result {
      if key.is_no_commoner(other) { limit <= other_limit }
    }
  }

  claim every key, limit in result {
    any other in keys { key.is_no_commoner(other) and limit == other.estimate }
  }

  // Commoner keys come first, so each key need only look at one estimate for each last count.
  sorted = Set.of(keys).into_list().sorted_by(key => (-key.count, -key.last, key.estimate))
  var limits = Map<Standing, Count>(), lowest_by_last = Map<Count, Count>()
  for i, key in sorted {
    invariant every done in sorted[..i] {
      limits.has(done) and lowest_by_last.get(done.last) is some(low) and low <= done.estimate
    }

    invariant every last, estimate in lowest_by_last {
      any done in sorted[..i] { last <= done.last and estimate == done.estimate }
    }

    invariant every done, limit in limits {
      any other in keys { done.is_no_commoner(other) and limit == other.estimate }
    }

    invariant every done, limit in limits {
      every other in keys {
        if done.is_no_commoner(other) { limit <= other.estimate }
      }
    }

    lowest = lowest_from(key, lowest_by_last)
    prove every done in sorted[..i] { key.count <= done.count }
    prove any other in sorted[..i + 1] { key.is_no_commoner(other) and lowest == other.estimate }
    prove every other in sorted {
      if key.is_no_commoner(other) { lowest <= other.estimate }
    }

    lowest_by_last[key.last] = lowest
    limits[key] = lowest
  }

  limits
}

fn lowest_from(key: Standing, lowest_by_last: Map<Count, Count>) -> Count {
  claim result <= key.estimate
  claim every last, estimate in lowest_by_last { last < key.last or result <= estimate }
  claim result == key.estimate
    or any last, estimate in lowest_by_last { key.last <= last and result == estimate }

  var lowest = key.estimate
  for last, estimate in lowest_by_last {
    if key.last <= last { lowest = min(lowest, estimate) }
  }

  lowest
}
