// Feeds a sampler with evenly spread traffic, an interval at a time.

import sampler { Sampler, Settings }

pub const interval = 10s

// Under the default salt, this identifier is kept at every rate up to one in a million.
pub const lucky_id = "lucky-1269681"

// The time this long after the sampler was made, which is midway through the clock's range.
pub fn at(elapsed: Duration) -> MonotonicTime {
  range = MonotonicTime.distant_future() - MonotonicTime.distant_past()
  MonotonicTime.distant_past() + range / 2 + elapsed
}

pub data Feed { sampler: Sampler, intervals: Int = 0, events: Int = 0 }
pub data Kept { key: Text, weight: Int }

pub fn Feed.new(settings: Settings) -> Feed { Feed { sampler: Sampler.new(settings, at(0s)) } }

// Sends each key its number of events, all with new identifiers, and returns those that were kept.
pub fn Feed.run_interval(edit self, load: [(Text, Int)]) -> List<Kept> {
  ticks = 1000
  var kept = List<Kept>()
  for tick in 0..ticks {
    now = at(interval * @intervals + interval * tick / ticks)
    for (key, count) in load {
      for _ in (count * tick / ticks)..(count * (tick + 1) / ticks) {
        @events += 1
        if @sampler.sample(key, "{@events}", now) is some(weight) {
          kept.push(Kept { key, weight })
        }
      }
    }
  }

  @intervals += 1
  @sampler.advance(at(interval * @intervals))
  kept
}

pub fn weights(kept: [Kept], key: Str) -> List<Int> {
  kept.filter(event => event.key == key).map(event => event.weight)
}

// A load of keys that no other round has.
pub fn one_off_keys(round: Int, keys: Size, events_each: Int) -> List<(Text, Int)> {
  List.filled_by(keys, n => ("{round}/{n}", events_each))
}
