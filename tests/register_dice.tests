// Draws lists of patterns on 64 neighboring registers, so that they cut into each other.

import random { Rng }
import tracetrigger { Pattern, Request }
import /src/requests { sequence, step_of }

pub type RegisterDice { pub rng: Rng, base: u32 }

pub fn RegisterDice.new(seed: u64) -> RegisterDice {
  var rng = random.new(seed)
  base = u32.wrap(rng.next()) & ~u32(0xff)
  RegisterDice { rng, base }
}

fn RegisterDice.accesses(edit self) -> Pattern {
  [Pattern.writes(), Pattern.writes(), Pattern.reads(), Pattern.accesses()][@rng.below(4)]
}

// These merge into one mask, unless they're pooled with a range that has some of them.
pub fn RegisterDice.spaced(edit self) -> List<Pattern> {
  (accesses, count) = (@accesses(), 4 << @rng.below(3))
  first = @base + 4 * u32(@rng.below(64 / count))
  List.filled_by(count, n => accesses.at(first + u32(256 / count * n)))
}

// Its ends are on multiples of the grain, so a coarse one takes few comparators.
pub fn RegisterDice.range(edit self, grain: u32) -> Pattern {
  (a, b) = (u32(@rng.below(256 / grain)), u32(@rng.below(256 / grain)))
  @accesses().in_range(@base + grain * min(a, b), @base + grain * max(a, b) + (grain - 1))
}

pub fn RegisterDice.list(edit self) -> List<Pattern> {
  match @rng.below(5) {
    0 | 1 => @spaced()
    2 | 3 => [@range(4)]
    else => [@range(16).with_value_in(1, 14), @range(16).with_bits(4, mask: 6)]
  }
}

pub fn RegisterDice.lists(edit self) -> List<List<Pattern>> {
  List.filled_by(2 + @rng.below(3), _ => @list())
}

// One of the lists, forward or backward, or else no pattern.
pub fn RegisterDice.perhaps(edit self, lists: [List<Pattern>]) -> List<Pattern> {
  list = lists[@rng.below(lists.size)]
  match @rng.below(4) {
    0 => list
    1 => list.reversed()
    else => []
  }
}

// Each list but the last is a step's hits, and any of them may come again anywhere.
pub fn RegisterDice.trigger(edit self, lists: [List<Pattern>]) -> Request {
  steps = lists[..lists.size - 1].map(hits => step_of(hits, @perhaps(lists), @perhaps(lists)))
  sequence(steps, @perhaps(lists))
}
