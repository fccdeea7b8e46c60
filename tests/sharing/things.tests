// Draws patterns and steps from a few things, so that a test knows how many comparators are enough.

import random { Rng }
import tracetrigger { Pattern, Request, Step }
import /src/requests { sequence, step_of }

// Something that one comparator can watch.
pub type Thing = addresses(u32, u32) | values(u32, u32) | bits(u32, u32)

// The words are near each other, so that blocks often lie inside others or beside them.
pub fn any_thing(edit rng: Rng, base: u32) -> Thing {
  word = base ^ u32(rng.below(1 << rng.below(12)))
  free = if rng.chance(0.5) { u32(0) } else { u32.wrap((1 << rng.below(33)) - 1) }
  mask = if rng.chance(0.5) { u32(1) << rng.below(32) } else { u32.wrap(rng.next()) }
  match rng.below(5) {
    0 | 1 => :addresses(word & ~free, word | free)
    2 | 3 => :values(word & ~free, word | free)
    else => :bits(word & mask, mask)
  }
}

pub fn any_pattern(edit rng: Rng, things: [Thing]) -> Pattern {
  kinds = [Pattern.reads(), Pattern.writes(), Pattern.fetches(), Pattern.accesses()]
  var pattern = copy kinds[rng.below(4)]
  for _ in 0..1 + rng.below(3) {
    pattern = match (things[rng.below(things.size)], rng.chance(0.7)) {
      (:addresses(low, high), true) => pattern.in_range(low, high)
      (:addresses(low, high), false) => pattern.outside_range(low, high)
      (:values(low, high), true) => pattern.with_value_in(low, high)
      (:values(low, high), false) => pattern.with_value_outside(low, high)
      (:bits(value, mask), true) => pattern.with_bits(value, mask)
      (:bits(value, mask), false) => pattern.without_bits(value, mask)
    }
  }

  pattern
}

pub fn any_step(edit rng: Rng, things: [Thing]) -> Step {
  var step = Step.on(any_pattern(edit rng, things))
  for _ in 0..rng.below(3) {
    pattern = any_pattern(edit rng, things)
    step = match rng.below(3) {
      0 => step.or_on(pattern)
      1 => step.recount_on(pattern)
      else => step.reset_on(pattern)
    }
  }

  step
}

// Lists every word that differs from one word only in some bits, so one comparator can watch them
// all. The lists of one base often overlap, or lie side by side.
pub fn any_list(edit rng: Rng, base: u32, accesses: Pattern) -> List<Pattern> {
  var words: List<u32> = [base ^ u32(rng.below(1 << rng.below(5)))]
  for bit in 0..6 {
    if rng.chance(0.4) { words += words.map(word => word ^ (u32(1) << bit)) }
  }

  is_of_values = rng.chance(0.25)
  words.map(word => if is_of_values { accesses.with_value(word) } else { accesses.at(word) })
}

// A list that merges into one mask, or a few ragged ranges that do best when they're pooled.
pub fn any_patterns(edit rng: Rng, base: u32) -> List<Pattern> {
  if rng.chance(0.5) { return any_list(edit rng, base, Pattern.writes()) }
  ends = List.filled_by(3, _ => base ^ u32(rng.below(64))).sorted()
  things: List<Thing> = [:addresses(ends[0], ends[1]), :addresses(ends[1], ends[2])]
  List.filled_by(1 + rng.below(2), _ => any_pattern(edit rng, things))
}

pub fn any_trigger(edit rng: Rng, base: u32) -> Request {
  sequence(List.filled_by(1 + rng.below(4), _ => step_of(any_patterns(edit rng, base))))
}
