const counting_salt: Salt = [0, 1, 2, 3, 4, 5, 6, 7, 8, 9, 10, 11, 12, 13, 14, 15]

fn kept_ids(rate: Rate, salt: Salt) -> List<Int> {
  List.filled_by(20_000, n => n).filter(n => judge("trace-{n}", rate, salt) is not none)
}

// SipHash's published hash of no bytes is 0x726fdb47dd0e0e31, which is 0.447 of the range. If this
// changed, two versions of the package would keep different halves of a trace.
test "an identifier's draw is its SipHash-2-4" {
  expect judge("", 2, counting_salt) == 2
  expect judge("", 3, counting_salt) is none
}

fn weight_under_zeros(id: Str, rate: Rate) -> Rate? { judge(id, rate, [0; 16]) }

test weight_under_zeros {
  "trace-198", 71       => 71
  "trace-198", 72       => none
  "trace-45343", 73_932 => 73_932
  "trace-45343", 73_933 => none
}

test "an identifier is kept at just the rates that its draw allows" (id: Text, salt: Salt) {
  sparsest = Int(u64.max_value() / siphash.siphash(salt, id))
  expect judge(id, sparsest, salt) == sparsest
  expect judge(id, sparsest + 1, salt) is none
}

test survives {
  0xffff_ffff_ffff_ffff, 1 => true
  0x7fff_ffff_ffff_ffff, 2 => true
  0x8000_0000_0000_0000, 2 => false
  0, Int.max_value()       => true
}

test "about one in so many consecutive identifiers is kept" {
  rate: Rate = each(2, 3, 10, 100)
  expected = 20_000 / rate
  expect (kept_ids(rate, counting_salt).size - expected).abs() <= 3 * expected.isqrt()
}

test "another salt keeps other identifiers" {
  expect kept_ids(100, counting_salt) != kept_ids(100, [0; 16])
}
