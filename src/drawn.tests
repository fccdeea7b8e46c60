// Draws patterns that only look at a few bits, so that a test can try every sort of access on them.

import random { Rng }
import ./bus { Access, Kind }
import ./pattern { Pattern }

// The patterns are about eight neighboring cells of words, of any size and at any place.
pub type Cells { pub rng: Rng, base: u32, size: u32 }

pub fn Cells.new(seed: u64) -> Cells {
  var rng = random.new(seed)
  size = u32(1) << (if rng.chance(0.3) { 0 } else { rng.below(29) })
  base = [0, u32.max_value(), u32.wrap(rng.next())][rng.below(3)] & ~(size * 8 - 1)
  Cells { rng, base, size }
}

pub fn Cells.pattern(edit self, check_count: Int) -> Pattern {
  kinds = [Pattern.reads(), Pattern.writes(), Pattern.reads_and_writes(), Pattern.accesses()]
  var pattern = copy kinds[@rng.below(4)]
  for _ in 0..check_count {
    (a, b) = (@rng.below(8), @rng.below(8))
    (low, high) = (@start(min(a, b)), @start(max(a, b)) + (@size - 1))
    mask = @size * u32(@rng.below(8))
    pattern = match @rng.below(6) {
      0 => pattern.in_range(low, high)
      1 => pattern.outside_range(low, high)
      2 => pattern.with_value_in(low, high)
      3 => pattern.with_value_outside(low, high)
      4 => pattern.with_bits(@start(a) & mask, mask)
      else => pattern.without_bits(@start(a) & mask, mask)
    }
  }

  pattern
}

// All that a check can tell of a word is which cell its bits name, and whether it's outside all
// eight.
pub fn Cells.every_sort_of_access(self) -> List<Access> {
  words = List.filled_by(8, n => @start(n)).flat_map(start => [start, start ^ 0x8000_0000])
  words.flat_map(address => {
    words.flat_map(value => Kind.all.map(kind => Access { kind, address, value }))
  })
}

fn Cells.start(self, cell: Int) -> u32 { @base + @size * u32(cell) }
