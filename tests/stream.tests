// Sends a sampler events, and returns those that it keeps. Times are from when it was made.

import sampler { Group, Sampler, Settings }

pub const interval = 10s

// The time this long after the sampler was made, which is midway through the clock's range.
pub fn at(elapsed: Duration) -> MonotonicTime {
  range = MonotonicTime.distant_future() - MonotonicTime.distant_past()
  MonotonicTime.distant_past() + range / 2 + elapsed
}

// The identifiers to come: a prefix and the next number, or always the same one. They decide which
// events are kept, so a test's figures depend on them.
pub type Ids = numbered(Text, Int) | same(Text)

// Under the default salt, this identifier is kept at every rate up to one in a million.
pub const lucky_id = "lucky-1269681"

pub const traces = Ids.numbered("trace-", 0)
pub const from_zero = Ids.numbered("", 0)
pub const from_one = Ids.numbered("", 1)
pub const lucky = Ids.same(lucky_id)

fn Ids.next(edit self) -> Text {
  match edit self {
    :numbered(prefix, number) => {
      number += 1
      "{prefix}{number - 1}"
    }
    :same(id) => id
  }
}

pub data Stream {
  sampler: Sampler,
  ids: Ids = traces,
  sent: Int = 0,

  // The interval that `send_interval` fills next, counting from 0.
  next_interval: Int = 0,
}

// `number` is how many events the stream had sent before this one.
pub data Kept { key: Text, weight: Int, number: Int }

const defaults = Settings { target: 1, interval }

pub fn Stream.new(
  target: Int,
  max_keys: Int = defaults.max_keys,
  groups: List<Group> = [],
  take ids: Ids = traces,
) -> Stream {
  Stream { sampler: Sampler.new(Settings { target, interval, max_keys, groups }, at(0s)), ids }
}

// Sends this many events, of which the Nth, from 0, has the key and the time `event_of(N)`. Any
// `ids` take over from the stream's, from here on.
pub fn Stream.send_each(
  edit self,
  count: Int,
  event_of: fn(Int) -> (Text, Duration),
  ids: Ids? = none,
) -> List<Kept> {
  if ids is some(given) { @ids = given }
  var kept = List<Kept>()
  for n in 0..count {
    (key, time) = event_of(n)
    if @sampler.sample(key, @ids.next(), at(time)) is some(weight) {
      kept.push(Kept { key, weight, number: @sent })
    }

    @sent += 1
  }

  kept
}

// Sends each key its number of events at one time, one key after another.
pub fn Stream.send(edit self, time: Duration, load: [(Text, Int)], ids: Ids? = none) -> List<Kept> {
  keys = load.flat_map(((key, count)) => List.filled(count, key))
  @send_each(keys.size, n => (keys[n], time), ids)
}

// Spreads each key's events evenly over the next interval, and then ends it.
pub fn Stream.send_interval(edit self, load: [(Text, Int)]) -> List<Kept> {
  ticks = 1000
  var events = List<(Text, Duration)>()
  for tick in 0..ticks {
    time = interval * @next_interval + interval * tick / ticks
    for (key, count) in load {
      for _ in (count * tick / ticks)..(count * (tick + 1) / ticks) { events.push((key, time)) }
    }
  }

  kept = @send_each(events.size, n => events[n])
  @next_interval += 1
  @advance(interval * @next_interval)
  kept
}

pub fn Stream.advance(edit self, time: Duration) { @sampler.advance(at(time)) }

pub fn Stream.set_target(edit self, target: Int, time: Duration) {
  @sampler.set_target(target, at(time))
}

pub fn Stream.target(self) -> Int { @sampler.settings.target }

// The key's estimate and its rate.
pub fn Stream.standing(self, key: Str) -> (Int, Int) {
  (@sampler.estimate(key), @sampler.rate(key))
}

pub fn weights(kept: [Kept], key: Str) -> List<Int> {
  kept.filter(event => event.key == key).map(event => event.weight)
}

// A load of keys that no other round has.
pub fn one_off_keys(round: Int, keys: Size, events_each: Int) -> List<(Text, Int)> {
  List.filled_by(keys, n => ("{round}/{n}", events_each))
}
