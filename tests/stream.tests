// Sends a sampler bursts of events, with identifiers that are numbered in the order they're sent.

import sampler { Group, Sampler, Settings }
import ./feed { at, interval }

pub data Stream { events: Sampler, sent: Int = 0 }

pub fn Stream.new(target: Int, max_keys: Int = 500, groups: List<Group> = []) -> Stream {
  Stream { events: Sampler.new(Settings { target, interval, max_keys, groups }, at(0s)) }
}

// Sends each key its number of events, one key after another, and returns the weights.
pub fn Stream.send(edit self, time: Duration, load: [(Str, Int)]) -> List<Int> {
  var weights = List<Int>()
  for (key, count) in load {
    for _ in 0..count {
      if @events.sample(key, "trace-{@sent}", at(time)) is some(weight) { weights.push(weight) }
      @sent += 1
    }
  }

  weights
}

// The key's estimate and its rate.
pub fn Stream.standing(self, key: Str) -> (Int, Int) { (@events.estimate(key), @events.rate(key)) }
