// Laws that compare several calls of the package. This file is only here for its proofs.

import ./draws
import ./sampler { Sampler }

// This holds of every sampler, and so after each recalculation and between them.
pub proof fn rarer_key_is_never_thinned_more(events: Sampler, rarer: Str, commoner: Str) {
  require events.estimate(rarer) <= events.estimate(commoner)

  claim events.rate(rarer) <= events.rate(commoner)
}

// The two samplers need have nothing in common but their salt.
pub fn is_kept_at_denser_rate(
  edit sparse: Sampler,
  sparse_key: Str,
  edit dense: Sampler,
  dense_key: Str,
  id: [u8],
  now: MonotonicTime,
) -> Bool {
  require sparse.settings.salt == dense.settings.salt

  claim result

  sparse.advance(now)
  dense.advance(now)
  if dense.rate(dense_key) > sparse.rate(sparse_key) { return true }

  spec sparse_rate = sparse.rate(sparse_key)
  spec dense_rate = dense.rate(dense_key)
  spec salt = sparse.settings.salt
  sparse_weight = sparse.sample(sparse_key, id, now)
  dense_weight = dense.sample(dense_key, id, now)
  proof draws.kept_at_every_denser_rate(id, sparse_rate, dense_rate, salt)
  sparse_weight is none or dense_weight is not none
}
