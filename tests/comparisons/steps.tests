// The steps that a `Pair` can take, and ways to draw long streams of them.

import random

pub type Kind = get_ok | get_error | put_ok | put_error | ping
pub type SmallTarget = Int where 1 <= it <= 200

// `send_lucky` sends an identifier that's always kept, and `late` an event from an interval ago.
// `wait` is in tenths of a second, and `long_wait` and `set_back` are in seconds.
pub type Step =
  | send(Kind, u8)
  | send_lucky(Kind, u8)
  | late(Kind)
  | wait(u8)
  | long_wait(u8)
  | set_back(u8)
  | advance
  | next_interval
  | set_target(SmallTarget)

// Most of these are small bursts and short waits, so that an interval holds several.
pub fn busy_step(edit rng: random.Rng) -> Step {
  kind = Kind.all[rng.below(Kind.all.size)]
  match rng.below(16) {
    0..=5 => :send(kind, u8(rng.below(6)))
    6..=8 => :send(kind, u8(rng.below(60)))
    9 => :send_lucky(kind, u8(rng.below(20)))
    10 => :late(kind)
    11..=14 => :wait(u8(rng.below(12)))
    else => :next_interval
  }
}

// Runs of late events end at about the size and the length at which they take the sampler back.
pub fn unsteady_step(edit rng: random.Rng) -> Step {
  kind = Kind.all[rng.below(Kind.all.size)]
  match rng.below(16) {
    0..=5 => :send(kind, u8(rng.below(70)))
    6 => :late(kind)
    7..=10 => :wait(u8(50 * rng.below(6)))
    11..=12 => :set_back(u8(5 * rng.below(12)))
    13..=14 => :advance
    else => :next_interval
  }
}

// Silences are of about the length that clears the counts, and some are broken up by advances.
pub fn sparse_step(edit rng: random.Rng) -> Step {
  kind = Kind.all[rng.below(Kind.all.size)]
  match rng.below(16) {
    0..=5 => :send(kind, u8(rng.below(40)))
    6 => :send_lucky(kind, u8(rng.below(80)))
    7 => :late(kind)
    8..=10 => :long_wait(u8(10 * rng.below(12)))
    11..=12 => :advance
    else => :next_interval
  }
}

// The Nth step of a stream that's busy, unsteady and sparse in turn, for 500 steps at a time.
pub fn mixed_step(n: Int, edit rng: random.Rng) -> Step {
  match n / 500 % 3 {
    0 => busy_step(edit rng)
    1 => unsteady_step(edit rng)
    else => sparse_step(edit rng)
  }
}
