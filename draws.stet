// Decides whether an identifier is kept at a rate. The answer depends on nothing else but the salt,
// so separate processes agree without talking to each other.

import siphash

// One event in this many is kept.
pub type Rate = Int where it >= 1

pub type Salt = [u8; 16]

const possible_draws: i128 = 1 << 64

// Whether the identifier's hash is in the lowest one in `rate` of all hashes, which is what a
// weight of `rate` stands for. This must share no code with `judge`.
pub spec fn is_one_in(id: [u8], rate: Rate, salt: Salt) -> Bool {
  siphash.siphash(salt, id) <= u64.max_value() / rate
}

// Returns the event's weight, or none if it's dropped.
pub fn judge(id: [u8], rate: Rate, salt: Salt) -> Rate? {
  claim if result is some(weight) { weight == rate }
  claim (result is not none) == is_one_in(id, rate, salt)
  claim if rate == 1 { result == 1 }

  if survives(siphash.siphash(salt, id), rate) { rate } else { none }
}

// The lowest draws survive. A test such as `draw % rate == 0` would keep as many, but would keep
// some at one in 3 that it drops at one in 2.
fn survives(draw: u64, rate: Rate) -> Bool {
  claim result == (draw <= u64.max_value() / rate)

  i128(draw) * rate < possible_draws
}

pub proof fn kept_at_every_denser_rate(id: [u8], sparse: Rate, dense: Rate, salt: Salt) {
  require dense <= sparse

  claim if judge(id, sparse, salt) is not none { judge(id, dense, salt) is not none }
}
