// Compares the sampler with the model, on streams with empty intervals.

import random
import ./pair { Pair }
import ./steps { sparse_step }

test "they agree on a long stream with short and long silences" {
  var pair = Pair.new(each(4, 60), each(0, 2, 5)), rng = random.new(1)
  var ninths = 0, tenths = 0
  for _ in 0..2000 {
    pair.run(sparse_step(edit rng))
    ninths += Int(pair.model.empty_intervals == 9)
    tenths += Int(pair.model.empty_intervals == 10)
  }

  expect ninths >= 10 and tenths >= 10
}
