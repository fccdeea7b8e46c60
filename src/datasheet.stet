// REGISTERS.md, as definitions for claims to use. It has that page's own numbers, and none of the
// package's constants or decoding, so that a slip in those can't change it too.

import ./bus { Access }
import ./settings { Write }

// The bits that are listed for the register at an offset. It's 0 if there's no register there.
pub spec fn listed_bits(offset: Int) -> u32 {
  if offset % 4 != 0 { return 0 }
  match offset {
    0x000 | 0x008 => 0b1
    0x004 => 0xff
    0x010..=0x014 => 0xffff
    0x020..=0x03c => 0b1_0011_0111_0111
    0x040..=0x05c => 0b11
    0x060..=0x09c | 0x100..=0x15c | 0x200..=0x7fc => 0xffff_ffff
    else => 0
  }
}

pub spec fn is_listed(write: Write) -> Bool {
  listed_bits(write.offset) != 0 and (write.value & ~listed_bits(write.offset)) == 0
}

// What the register at an offset holds after these writes to a cleared unit.
pub spec fn held(writes: [Write], offset: Int) -> u32 {
  last = writes.last() else return 0
  if last.offset == 0x000 and last.value == 1 { return 0 }
  if last.offset != 0x000 and last.offset == offset { return last.value }
  held(writes[..writes.size - 1], offset)
}

// How many accesses a unit with these writes records after its trigger.
pub spec fn records_after(writes: [Write]) -> Int { held(writes, 0x004) & 0xff }

// The position of the access on which a unit with these writes fires, if any.
pub spec fn fires_on(writes: [Write], activity: [Access]) -> Int? {
  fires_on_rest(writes, 0, 0, activity, 0)
}

// The same, if it gets to an index in this state, with this many hits counted.
pub spec fn fires_on_rest(
  writes: [Write],
  state: Int,
  counted: Int,
  activity: [Access],
  index: Int,
) -> Int? {
  decreases activity.size - index

  if not (0 <= index < activity.size) { return none }
  word = held(writes, 0x020 + 4 * state)
  counter = held(writes, 0x010 + 4 * Int((word >> 8) & 1)) & 0xffff
  (next_state, next_counted) = match action_code(writes, state, activity[index]) {
    0 => (state, counted)
    1 if is_set(word, 9) and counted < counter => (state, counted + 1)
    1 if is_set(word, 12) => return index
    1 => (Int(word & 7), 0)
    2 => (Int((word >> 4) & 7), 0)
    else => (0, 0)
  }

  fires_on_rest(writes, next_state, next_counted, activity, index + 1)
}

pub spec fn action_code(writes: [Write], state: Int, access: Access) -> Int {
  outputs = output_bits(writes, access, 8)
  word = held(writes, 0x200 + 192 * state + 64 * kind_number(access) + 4 * (outputs / 16))
  (word >> (2 * (outputs % 16))) & 3
}

// Whether a unit with these writes has the SKIP bit set for an access.
pub spec fn is_skipped(writes: [Write], access: Access) -> Bool {
  outputs = output_bits(writes, access, 8)
  word = held(writes, 0x100 + 32 * kind_number(access) + 4 * (outputs / 32))
  ((word >> (outputs % 32)) & 1) == 1
}

// Whether it ignores SKIP after its trigger.
pub spec fn has_ends(writes: [Write]) -> Bool { is_set(held(writes, 0x008), 0) }

spec fn kind_number(access: Access) -> Int {
  match access.kind {
    :read => 0
    :write => 1
    :fetch => 2
  }
}

// The outputs of the first few comparators, as a number.
pub spec fn output_bits(writes: [Write], access: Access, count: Int) -> Int {
  claim result >= 0

  if count <= 0 { return 0 }
  n = count - 1
  output_bits(writes, access, n) + if is_output_set(writes, access, n) { 1 << n } else { 0 }
}

pub spec fn is_output_set(writes: [Write], access: Access, n: Int) -> Bool {
  source = held(writes, 0x040 + 4 * n)
  word = if is_set(source, 1) { access.value } else { access.address }
  is_set(source, 0) and (word & held(writes, 0x060 + 4 * n)) == held(writes, 0x080 + 4 * n)
}

spec fn is_set(word: u32, bit: u8) -> Bool { ((word >> bit) & 1) == 1 }
