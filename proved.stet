// Laws that compare several calls of the package. This file is only here for its proofs.

import ./sampler { Sampler }

// This holds of every sampler, and so after each recalculation and between them.
pub proof fn rarer_key_is_never_thinned_more(events: Sampler, rarer: Str, commoner: Str) {
  require events.estimate(rarer) <= events.estimate(commoner)

  claim events.rate(rarer) <= events.rate(commoner)
}

// The two samplers need have nothing in common but their salt.
pub fn is_kept_at_denser_rate(
  edit sparse: Sampler,
  sparse_key: Str,
  edit dense: Sampler,
  dense_key: Str,
  id: [u8],
  now: MonotonicTime,
) -> Bool {
  require sparse.settings.salt == dense.settings.salt

  claim result

  sparse.advance(now)
  dense.advance(now)
  if dense.rate(dense_key) > sparse.rate(sparse_key) { return true }
  sparse.sample(sparse_key, id, now) is none or dense.sample(dense_key, id, now) is not none
}
