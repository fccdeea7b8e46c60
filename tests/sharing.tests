// The search for comparators isn't proved, and its check can't notice a request that's needlessly
// refused. These are requests that plainly fit, so they have to be placed.

import random { Rng }
import tracetrigger { Pattern, Request, Settings, Step, compile }

// Something that one comparator can watch.
type Thing = addresses(u32, u32) | values(u32, u32) | bits(u32, u32)

// The words are near each other, so that blocks often lie inside others or beside them.
fn any_thing(edit rng: Rng, base: u32) -> Thing {
  word = base ^ u32(rng.below(1 << rng.below(12)))
  free = if rng.chance(0.5) { u32(0) } else { u32.wrap((1 << rng.below(33)) - 1) }
  mask = if rng.chance(0.5) { u32(1) << rng.below(32) } else { u32.wrap(rng.next()) }
  match rng.below(5) {
    0 | 1 => :addresses(word & ~free, word | free)
    2 | 3 => :values(word & ~free, word | free)
    else => :bits(word & mask, mask)
  }
}

fn any_pattern(edit rng: Rng, things: [Thing]) -> Pattern {
  kinds = [Pattern.reads(), Pattern.writes(), Pattern.fetches(), Pattern.accesses()]
  var pattern = copy kinds[rng.below(4)]
  for _ in 0..1 + rng.below(3) {
    pattern = match (things[rng.below(things.size)], rng.chance(0.7)) {
      (:addresses(low, high), true) => pattern.in_range(low, high)
      (:addresses(low, high), false) => pattern.outside_range(low, high)
      (:values(low, high), true) => pattern.with_value_in(low, high)
      (:values(low, high), false) => pattern.with_value_outside(low, high)
      (:bits(value, mask), true) => pattern.with_bits(value, mask)
      (:bits(value, mask), false) => pattern.without_bits(value, mask)
    }
  }

  pattern
}

fn any_step(edit rng: Rng, things: [Thing]) -> Step {
  var step = Step.on(any_pattern(edit rng, things))
  for _ in 0..rng.below(3) {
    pattern = any_pattern(edit rng, things)
    step = match rng.below(3) {
      0 => step.or_on(pattern)
      1 => step.recount_on(pattern)
      else => step.reset_on(pattern)
    }
  }

  step
}

// A register is only written if it isn't zero, so these are the comparators that are switched on.
fn comparators_in(settings: Settings) -> Int {
  settings.writes().count(write => 0x040 <= write.offset < 0x060)
}

test "eight steps take one comparator at most for each thing that they watch" (seed: u64) {
  var rng = random.new(seed)
  base = u32.wrap(rng.next())
  things = List.filled_by(1 + rng.below(8), _ => any_thing(edit rng, base))
  counts = [1, 1 + rng.below(65_536), 1 + rng.below(65_536)]
  steps = List.filled_by(8, _ => any_step(edit rng, things).times(u32(counts[rng.below(3)])))

  var request = Request.new(steps[0])
  for step in steps[1..] { request = request.then(step) }
  expect comparators_in(compile(request)) <= things.size
}

// Counts them even if there are too many.
fn comparators_needed(request: Request) -> Int {
  settings = compile(request) catch refusal {
    :comparators(needed) = refusal else panic("it has states to spare")
    return needed
  }

  comparators_in(settings)
}

test "a step that comes again takes no more comparators, however ragged its ranges" (seed: u64) {
  var rng = random.new(seed)
  ends = List.filled_by(4, _ => u32(rng.below(64))).sorted()
  things: List<Thing> = [
    :addresses(ends[0], ends[2]),
    :addresses(ends[1], ends[3]),
    :values(ends[0], ends[3]),
    :bits(4, 6),
  ]
  (first, second) = (any_step(edit rng, things), any_step(edit rng, things))

  once = Request.new(first).then(second)
  expect comparators_needed(once.then(first).then(second)) == comparators_needed(once)
}
