fn write(address: u32, value: u32) -> Access { Access { kind: :write, address, value } }

test "a pattern matches only its kinds" {
  kind = each(Kind.all)
  access = Access { kind, address: 0, value: 0 }
  expect Pattern.reads().matches(access) == (kind is :read)
  expect Pattern.writes().matches(access) == (kind is :write)
  expect Pattern.fetches().matches(access) == (kind is :fetch)
  expect Pattern.reads_and_writes().matches(access) == (kind is not :fetch)
  expect Pattern.accesses().matches(access)
}

test "a range has both of its ends, and nothing past them" {
  word = u32(each(0..10))
  is_inside = 3 <= word <= 6
  expect Pattern.writes().in_range(3, 6).matches(write(word, 99)) == is_inside
  expect Pattern.writes().outside_range(3, 6).matches(write(word, 99)) != is_inside
  expect Pattern.writes().with_value_in(3, 6).matches(write(99, word)) == is_inside
  expect Pattern.writes().with_value_outside(3, 6).matches(write(99, word)) != is_inside
}

test "one address or value matches only itself" {
  word = u32(each(0..10))
  expect Pattern.writes().at(5).matches(write(word, 99)) == (word == 5)
  expect Pattern.writes().with_value(5).matches(write(99, word)) == (word == 5)
  expect Pattern.writes().without_value(5).matches(write(99, word)) == (word != 5)
}

test "bits outside the mask are ignored" (value: u32) {
  is_match = (value & 6) == 4
  expect Pattern.writes().with_bits(4, mask: 6).matches(write(0, value)) == is_match
  expect Pattern.writes().without_bits(4, mask: 6).matches(write(0, value)) != is_match
}

test "each call narrows the pattern" {
  address = u32(each(0..10))
  pattern = Pattern.writes().in_range(2, 7).outside_range(4, 5).with_value(1)
  expect pattern.matches(write(address, 1)) == (address is 2 | 3 | 6 | 7)
  expect not pattern.matches(write(address, 0))
}

test "a range or a mask that can't match is rejected" {
  expect Pattern.reads().in_range(5, 4) fails :backward_range(5, 4)
  expect Pattern.reads().with_value_outside(5, 4) fails :backward_range(5, 4)
  expect Pattern.reads().with_bits(3, mask: 1) fails :bits_outside_mask(3, 1)
  expect "{Invalid.backward_range(5, 4)}" == "the range 0x00000005 to 0x00000004 runs backward"
  expect "{Invalid.bits_outside_mask(3, 1)}" == "0x00000003 has bits outside the mask 0x00000001"
}
