// Counts each key's events, and estimates from those counts how many it sends in an interval.

import ./shares { Count }

// `forecast` is how many events this interval was expected to bring, and `seen` how many it has.
type Tally { forecast: Count = 0, seen: Count = 0 }

// A key that outruns its forecast is thinned as it goes, without waiting for a recalculation.
fn Tally.estimate(self) -> Count { max(@forecast, @seen) }

pub type Traffic { current: Map<Text, Tally>, previous: Map<Text, Count> }

pub fn Traffic.new() -> Traffic { Traffic { current: Map(), previous: Map() } }

pub fn Traffic.estimate(self, key: Str) -> Count {
  if @current.get(key) is some(tally) { return tally.estimate() }
  @previous.get(key) else 0
}

pub fn Traffic.add(edit self, key: Str) {
  if edit @current.get(key) is some(tally) {
    tally.seen += 1
  } else {
    @current[key] = Tally { forecast: @previous.get(key) else 0, seen: 1 }
  }
}

// Makes this interval's counts the forecast for the next, and returns them.
pub fn Traffic.end_interval(edit self) -> List<Count> {
  @previous.clear()
  for key, tally in @current { @previous[key] = tally.seen }
  @current.clear()
  @previous.values()
}
