// REGISTERS.md, as definitions for claims to use. It has that page's own numbers, and none of the
// package's constants or decoding, so that a slip in those can't change it too.

import ./settings { Write }

// The bits that are listed for the register at an offset. It's 0 if there's no register there.
pub spec fn listed_bits(offset: Int) -> u32 {
  if offset % 4 != 0 { return 0 }
  match offset {
    0x000 => 0b1
    0x004 => 0xff
    0x010..=0x014 => 0xffff
    0x020..=0x03c => 0b1_0011_0111_0111
    0x040..=0x05c => 0b11
    0x060..=0x09c | 0x200..=0x7fc => 0xffff_ffff
    else => 0
  }
}

pub spec fn is_listed(write: Write) -> Bool {
  listed_bits(write.offset) != 0 and (write.value & ~listed_bits(write.offset)) == 0
}

// What the register at an offset holds after these writes to a cleared unit.
pub spec fn held(writes: [Write], offset: Int) -> u32 {
  last = writes.last() else return 0
  if last.offset == 0x000 and last.value == 1 { return 0 }
  if last.offset != 0x000 and last.offset == offset { return last.value }
  held(writes[..writes.size - 1], offset)
}
