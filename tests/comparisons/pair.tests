// Runs the sampler beside the model, and after each step expects them to agree and the rules to
// hold.

import sampler { Group, ReportRow, Sampler, Settings }
import ../stream { at, interval, lucky_id }
import ./model { Model }
import ./steps { Kind, SmallTarget, Step }

pub type Places = Int where 0 <= it <= 5

pub data Pair { sampler: Sampler, model: Model, now: Duration = 0s, sent: Int = 0 }

pub fn Pair.new(target: SmallTarget, max_keys: Places, groups: List<Group> = []) -> Pair {
  settings = Settings { target, interval, max_keys, groups }
  Pair { sampler: Sampler.new(settings, at(0s)), model: Model.new(settings) }
}

pub fn Pair.run(edit self, step: Step) {
  match step {
    :send(kind, count) => for _ in 0..count { @send(kind, "{@sent}", @now) }
    :send_lucky(kind, count) => for _ in 0..count { @send(kind, lucky_id, @now) }
    :late(kind) => @send(kind, "{@sent}", @now - interval)
    // The sampler only learns of this wait from the next event.
    :wait(tenths) => @now += 100ms * tenths
    :long_wait(seconds) => @now += 1s * seconds
    :set_back(seconds) => @now -= 1s * seconds
    :advance => @advance()
    :next_interval => {
      @now = @now.round_down(interval) + interval
      @advance()
    }
    :set_target(target) => @set_target(target)
  }

  @expect_agreement()
  @expect_rare_keys_spared()
}

fn Pair.advance(edit self) {
  @sampler.advance(at(@now))
  @model.advance(@now)
  if @model.window.counts.is_empty() { @expect_rates_in_order() }
}

// The rules for a new target go by the sampler's own answers, and not by the model's.
fn Pair.set_target(edit self, target: SmallTarget) {
  var before = copy @sampler
  before.advance(at(@now))
  @sampler.set_target(target, at(@now))
  @model.set_target(target, @now)

  is_raise = target > before.settings.target
  if is_raise { @expect_rates_in_order() }
  expect @sampler.kept() == before.kept() and @sampler.overshoot() == before.overshoot()
  for position, row in before.report() {
    expect ReportRow { ..@sampler.report()[position], overflow_rate: row.overflow_rate } == row
  }

  for kind in Kind.all {
    (rate, earlier) = (@sampler.rate(kind.name), before.rate(kind.name))
    expect if is_raise { rate <= earlier } else { rate == earlier }
  }
}

fn Pair.send(edit self, kind: Kind, id: Str, time: Duration) {
  @model.advance(time)
  weight = @model.weight(kind.name, id)
  expect @sampler.sample(kind.name, id, at(time)) == weight
  @model.add(kind.name, time, weight is not none)
  @sent += 1
  if @model.window.counts.is_empty() { @expect_rates_in_order() }
}

fn Pair.expect_agreement(self) {
  expect @sampler.settings == @model.settings
  expect @sampler.kept() == @model.current.kept_keys.size
    and @sampler.overshoot() == @model.overshoot
  expect @sampler.overflow_rate() == @model.rate(:overflow(none))
  expect @sampler.report() == @model.report()
  rates = @sampler.rates()
  for kind in Kind.all {
    counter = @model.counter(kind.name)
    expect @sampler.group_of(kind.name) == @model.group_of(kind.name)
    expect @sampler.is_overflow(kind.name) == (counter is :overflow(_))
    expect @sampler.estimate(kind.name) == @model.estimate(counter)
    expect @sampler.rate(kind.name) == @model.rate(counter)
    if counter is :overflow(_) or @model.need(counter) == 0 {
      expect not rates.has(kind.name)
    } else {
      expect rates.get(kind.name) == @model.rate(counter)
    }
  }
}

// This uses just the model's counts, so it doesn't rely on how either of them sets a rate.
fn Pair.expect_rare_keys_spared(self) {
  target = @model.settings.target
  budget = target * target / (target + @model.overshoot + @model.kept_in_budget)
  places = max(@model.last.places.size, @model.current.places.size)
  even_split = budget / (places + @model.sharing_overflows())
  for kind in Kind.all {
    need = max(@model.need(@model.counter(kind.name)), 1)
    if need <= even_split { expect @sampler.rate(kind.name) == 1 }
  }
}

// So does this, which is for just after a recalculation.
fn Pair.expect_rates_in_order(self) {
  for kind in Kind.all {
    for other in Kind.all {
      (a, b) = (@model.counter(kind.name), @model.counter(other.name))
      if @model.is_no_commoner(a, b) {
        expect @sampler.rate(kind.name) <= @sampler.rate(other.name)
      }
    }
  }
}

pub fn Pair.is_overflow_surging(self, group: Int?) -> Bool {
  @model.estimate(:overflow(group)) > @model.need(:overflow(group))
}
