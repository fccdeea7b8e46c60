import ./drawn { Cells }

// Returns whether the pattern can match.
fn judge(seed: u64) -> Bool {
  var cells = Cells(seed)
  pattern = cells.pattern(cells.rng.below(8))
  expected = cells.every_sort_of_access().any(access => pattern.matches(access))
  expect can_match(pattern) == expected
  expected
}

test "a pattern can match just when some sort of access matches it" (seed: u64) { _ = judge(seed) }

test "many of the drawn patterns can match, and many can't" {
  expect 50 < List.filled_by(200, seed => judge(u64(seed))).count(can => can) < 150
}

test "the one access that a pattern matches is found, wherever it lies" (access: Access) {
  var pattern = Pattern.accesses().at(access.address)
  for position in 0..32 {
    bit = u32(1) << position
    pattern = pattern.without_bits(~access.value & bit, mask: bit)
  }

  expect matching(pattern, access.kind).example(access.kind) == access
  expect not can_match(pattern.without_value(access.value))
}
