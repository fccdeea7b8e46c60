// The search for comparators isn't proved, and its check can't notice a request that's needlessly
// refused. These are requests that plainly fit, so they have to be placed.

import random { Rng }
import tracetrigger { Access, Pattern, Positions, Request, Settings, Step, compile }
import /src/compiler { place }
import /src/requests { sequence, step_of, with_filter }
import ./mount { comparators_in, fed, read_of, write_to }

// Something that one comparator can watch.
type Thing = addresses(u32, u32) | values(u32, u32) | bits(u32, u32)

// The words are near each other, so that blocks often lie inside others or beside them.
fn any_thing(edit rng: Rng, base: u32) -> Thing {
  word = base ^ u32(rng.below(1 << rng.below(12)))
  free = if rng.chance(0.5) { u32(0) } else { u32.wrap((1 << rng.below(33)) - 1) }
  mask = if rng.chance(0.5) { u32(1) << rng.below(32) } else { u32.wrap(rng.next()) }
  match rng.below(5) {
    0 | 1 => :addresses(word & ~free, word | free)
    2 | 3 => :values(word & ~free, word | free)
    else => :bits(word & mask, mask)
  }
}

fn any_pattern(edit rng: Rng, things: [Thing]) -> Pattern {
  kinds = [Pattern.reads(), Pattern.writes(), Pattern.fetches(), Pattern.accesses()]
  var pattern = copy kinds[rng.below(4)]
  for _ in 0..1 + rng.below(3) {
    pattern = match (things[rng.below(things.size)], rng.chance(0.7)) {
      (:addresses(low, high), true) => pattern.in_range(low, high)
      (:addresses(low, high), false) => pattern.outside_range(low, high)
      (:values(low, high), true) => pattern.with_value_in(low, high)
      (:values(low, high), false) => pattern.with_value_outside(low, high)
      (:bits(value, mask), true) => pattern.with_bits(value, mask)
      (:bits(value, mask), false) => pattern.without_bits(value, mask)
    }
  }

  pattern
}

fn any_step(edit rng: Rng, things: [Thing]) -> Step {
  var step = Step.on(any_pattern(edit rng, things))
  for _ in 0..rng.below(3) {
    pattern = any_pattern(edit rng, things)
    step = match rng.below(3) {
      0 => step.or_on(pattern)
      1 => step.recount_on(pattern)
      else => step.reset_on(pattern)
    }
  }

  step
}

test "eight steps take one comparator at most for each thing that they watch" (seed: u64) {
  var rng = random.new(seed)
  base = u32.wrap(rng.next())
  things = List.filled_by(1 + rng.below(8), _ => any_thing(edit rng, base))
  counts = [1, 1 + rng.below(65_536), 1 + rng.below(65_536)]
  steps = List.filled_by(8, _ => any_step(edit rng, things).times(u32(counts[rng.below(3)])))
  expect comparators_in(place(sequence(steps)).settings) <= things.size
}

// Counts them even if there are too many.
fn comparators_needed(request: Request) -> Int {
  placement = place(request) catch refusal {
    :comparators(needed) | :comparators_with_filter(needed, _) =
      refusal else panic("it has states to spare")
    return needed
  }

  comparators_in(placement.settings)
}

test "a step that comes again takes no more comparators, however ragged its ranges" (seed: u64) {
  var rng = random.new(seed)
  ends = List.filled_by(4, _ => u32(rng.below(64))).sorted()
  things: List<Thing> = [
    :addresses(ends[0], ends[2]),
    :addresses(ends[1], ends[3]),
    :values(ends[0], ends[3]),
    :bits(4, 6),
  ]
  (first, second) = (any_step(edit rng, things), any_step(edit rng, things))

  once = Request.new(first).then(second)
  expect comparators_needed(once.then(first).then(second)) == comparators_needed(once)
}

// Lists every word that differs from one word only in some bits, so one comparator can watch them
// all. The lists of one base often overlap, or lie side by side.
fn any_list(edit rng: Rng, base: u32, accesses: Pattern) -> List<Pattern> {
  var words: List<u32> = [base ^ u32(rng.below(1 << rng.below(5)))]
  for bit in 0..6 {
    if rng.chance(0.4) { words += words.map(word => word ^ (u32(1) << bit)) }
  }

  is_of_values = rng.chance(0.25)
  words.map(word => if is_of_values { accesses.with_value(word) } else { accesses.at(word) })
}

test "lists that take one comparator each take no more together, wherever they're used" (
  seed: u64,
) {
  var rng = random.new(seed)
  base = u32.wrap(rng.next())
  var steps = List<Step>(), resets = List<Pattern>(), lists = 0

  if rng.chance(0.3) {
    resets = any_list(edit rng, base, Pattern.writes())
    lists += 1
  }

  for _ in 0..1 + rng.below(8) {
    var step = step_of(any_list(edit rng, base, Pattern.writes()))
    lists += 1

    // A step may have a second list of hits, for other kinds, and lists that recount and reset.
    for use in 0..3 {
      if rng.chance(0.75) { continue }
      for pattern in any_list(edit rng, base, Pattern.accesses()) {
        step = match use {
          0 => step.or_on(pattern)
          1 => step.recount_on(pattern)
          else => step.reset_on(pattern)
        }
      }

      lists += 1
    }

    steps.push(step)
  }

  expect comparators_needed(sequence(steps, resets)) <= lists
}

test "a request takes no more comparators than its steps and its resets do alone" (seed: u64) {
  var rng = random.new(seed)
  base = u32.wrap(rng.next())
  var parts = List<List<Pattern>>()
  for _ in 0..2 + rng.below(4) {
    var patterns = any_list(edit rng, base, Pattern.writes())
    (a, b) = (base ^ u32(rng.below(64)), base ^ u32(rng.below(64)))
    things: List<Thing> = [:addresses(min(a, b), max(a, b)), any_thing(edit rng, base)]
    if rng.chance(0.4) { patterns.push(any_pattern(edit rng, things)) }
    parts.push(patterns)
  }

  together = sequence(parts[1..].map(part => step_of(part)), parts[0])
  expect comparators_needed(together)
    <= parts.sum(part => comparators_needed(Request.new(step_of(part))))
}

// Strides of 0x1000 and 0x1000_0000 are among these, and between them they use all 32 bits.
test "the same register of sixteen boards takes one comparator, however far apart they are" {
  stride = u32(1) << each(0..=28)
  first = each(u32(0x4000_0010), 0x10) & ~(15 * stride)
  registers = List.filled_by(16, board => Pattern.writes().at(first + stride * u32(board)))
  expect comparators_in(compile(Request.new(step_of(registers)))) == 1
}

test "two addresses, or two values, that differ in any one bit take one comparator" {
  words: List<u32> = [0x4000_0010, 0x4000_0010 ^ (u32(1) << each(0..32))]
  hits = each(
    words.map(word => Pattern.writes().at(word)),
    words.map(word => Pattern.writes().with_value(word)),
  )

  expect comparators_in(compile(Request.new(step_of(hits)))) == 1
}

test "a bit's set and clear take one comparator, whichever bit it is" {
  bit = u32(1) << each(0..32)
  is_set = Pattern.reads().with_bits(bit, mask: bit)
  is_clear = Pattern.reads().with_bits(0, mask: bit)
  request = each(
    Request.new(Step.on(is_set).recount_on(is_clear)),
    Request.new(Step.on(is_clear)).then(Step.on(is_set)),
  )

  expect comparators_in(compile(request)) == 1
}

// A list that merges into one mask, or a few ragged ranges that do best when they're pooled.
fn any_patterns(edit rng: Rng, base: u32) -> List<Pattern> {
  if rng.chance(0.5) { return any_list(edit rng, base, Pattern.writes()) }
  ends = List.filled_by(3, _ => base ^ u32(rng.below(64))).sorted()
  things: List<Thing> = [:addresses(ends[0], ends[1]), :addresses(ends[1], ends[2])]
  List.filled_by(1 + rng.below(2), _ => any_pattern(edit rng, things))
}

fn any_trigger(edit rng: Rng, base: u32) -> Request {
  sequence(List.filled_by(1 + rng.below(4), _ => step_of(any_patterns(edit rng, base))))
}

test "a trigger and a filter take no more comparators than they do alone, in any order" (
  seed: u64,
) {
  var rng = random.new(seed)
  base = u32.wrap(rng.next())
  trigger = any_trigger(edit rng, base)
  record_only = if rng.chance(0.7) { any_patterns(edit rng, base) } else { [] }
  leave_out = if rng.chance(0.7) { any_patterns(edit rng, base) } else { [] }

  filter_alone = with_filter(Request.new(Step.on(Pattern.accesses())), record_only, leave_out)
  together = comparators_needed(with_filter(trigger, record_only, leave_out))
  expect together <= comparators_needed(trigger) + comparators_needed(filter_alone)
  expect together
    == comparators_needed(with_filter(trigger, record_only.reversed(), leave_out.reversed()))
}

test "a filter on kinds, or on just what a step watches, takes no comparator" (seed: u64) {
  var rng = random.new(seed)
  base = u32.wrap(rng.next())
  hits = any_patterns(edit rng, base)
  trigger = any_trigger(edit rng, base).then(step_of(hits))
  for request in [
    with_filter(trigger, [Pattern.reads_and_writes()], [Pattern.reads()]),
    with_filter(trigger, hits, []),
    with_filter(trigger, [], hits),
  ] {
    expect comparators_needed(request) == comparators_needed(trigger)
  }
}

// The same register of several boards.
fn spaced(accesses: Pattern, first: u32, stride: u32, count: Int) -> List<Pattern> {
  List.filled_by(count, n => accesses.at(first + stride * u32(n)))
}

fn setup_writes() -> Pattern { Pattern.writes().in_range(0x4000_000c, 0x4000_0033) }

fn board_reads_then_block_reads() -> List<Step> {
  [
    step_of(spaced(Pattern.reads(), 0x4000_000c, 0x40, 8)).times(3),
    Step.on(Pattern.reads().in_range(0x4000_0030, 0x4000_0047)).times(3),
  ]
}

fn interrupted_night() -> List<Access> {
  List.filled(3, read_of(0x4000_000c))
    + [read_of(0x4000_0030), read_of(0x4000_0030), write_to(0x4000_0033)]
    + [read_of(0x4000_0047), read_of(0x4000_0047), write_to(0x4000_0034), read_of(0x4000_0047)]
}

test "two steps that recount on one range share it" {
  steps = board_reads_then_block_reads().map(step => step.recount_on(setup_writes()))
  settings = compile(sequence(steps))
  expect comparators_in(settings) <= 7
  expect fed(settings, interrupted_night()).fired_at == 9
}

test "two steps that recount on one range get their comparators in the order of their lists" {
  steps = board_reads_then_block_reads().map(step => step.recount_on(setup_writes()))
  settings = compile(sequence(steps))
  expect settings.writes().size == 34
  expect written_to_bank(settings, 0x040) == [1; 7]
  expect written_to_bank(settings, 0x080)
    == [0x4000_000c, 0x4000_000c, 0x4000_0010, 0x4000_0020, 0x4000_0030, 0x4000_0030, 0x4000_0040]
  expect written_to_bank(settings, 0x060)
    == [0xffff_fe3f, 0xffff_fffc, 0xffff_fff0, 0xffff_fff0, 0xffff_fffc, 0xffff_fff0, 0xffff_fff8]
}

// The eight SOURCE registers start at 0x040, the MASK ones at 0x060 and the VALUE ones at 0x080.
fn written_to_bank(settings: Settings, start: u32) -> List<u32> {
  settings.writes().filter(write => start <= write.offset < start + 0x20).map(write => write.value)
}

test "two steps that reset on one range share it, wherever the reset is written" {
  steps = board_reads_then_block_reads()
  settings = compile(
    each(
      sequence(steps, [setup_writes()]),
      sequence(steps.map(step => step.reset_on(setup_writes()))),
    )
  )

  night = interrupted_night()
  expect comparators_in(settings) <= 7
  expect fed(settings, night).fired_at is none
  expect fed(settings, night.filter(access => access != write_to(0x4000_0033))).fired_at == 5
}

test "two steps that take five and three with the request's reset fit together" {
  reading = Pattern.reads().with_value_in(1, 14)
  request = Request.new(step_of(spaced(reading, 0x4000_0014, 0x40, 4)))
    .then(Step.on(Pattern.writes().in_range(0x4000_0044, 0x4000_0073)))
    .reset_on(Pattern.writes().in_range(0x4000_0040, 0x4000_005f))
  night = [
    read_of(0x4000_0054, 15),
    write_to(0x4000_0060),
    read_of(0x4000_0054, 14),
    write_to(0x4000_005f),
    write_to(0x4000_0060),
    read_of(0x4000_00d4, 1),
    write_to(0x4000_0073),
  ]
  expect fed(compile(request), night).fired_at == 6
}

test "a filter on just what a step counts takes no comparator, though the step has a recount" {
  block = Pattern.reads().in_range(0x4000_0030, 0x4000_0053)
  status = Pattern.reads().in_range(0x4000_0054, 0x4000_005b)
  var first = Step.on(block).times(3)
  for recount in spaced(Pattern.writes(), 0x4000_000c, 0x10, 8) {
    first = first.recount_on(recount)
  }

  trigger = Request.new(first).then(Step.on(status).times(3).recount_on(block))
  (request, positions) = each(
    (trigger.record_only(status), Positions { before: [0, 4, 6], trigger: 7, after: [9] }),
    (trigger.leave_out(status), Positions { before: [1, 2, 3, 5], trigger: 7, after: [8] }),
  )

  settings = compile(request)
  offsets: List<u32> = [0x54, 0x53, 0x53, 0x53, 0x54, 0x5c, 0x5b, 0x5b, 0x53, 0x58]
  night = offsets.map(offset => read_of(0x4000_0000 + offset))
  expect comparators_in(settings) <= 7
  expect fed(settings, night).capture_positions() == positions
}

test "a filter on a flag takes no comparator if the values that are watched settle it" {
  var trigger = Request.new(Step.on(Pattern.writes().with_value(0x1111_1111)))
  for n in u32(2)..=8 {
    trigger = trigger.then(Step.on(Pattern.writes().with_value(0x1111_1111 * n)))
  }

  request = trigger.record_only(Pattern.reads().with_value(0x1111_1111).with_bits(1, mask: 1))
  expect comparators_in(compile(request)) == 8
}

test "a filter that the comparators can tell takes none, however many tests it has" {
  trigger = Request.new(Step.on(Pattern.writes().with_value(0)))
  any_flag =
    List.filled_by(32, bit => Pattern.reads().with_bits(u32(1) << bit, mask: u32(1) << bit))
  settings = compile(with_filter(trigger, any_flag, []))
  night = [read_of(0, 1), read_of(0, 0), read_of(0, 0x8000_0000), write_to(0, 1), write_to(0, 0)]
  expect comparators_in(settings) == 1
  expect fed(settings, night).capture_positions()?.before == [0, 2]

  // Without its lowest flag, it has to tell 0 from 1.
  expect compile(with_filter(trigger, any_flag[1..], [])) fails :comparators_with_filter(32, 1)
  expect compile(with_filter(trigger, any_flag, any_flag)) fails :records_nothing
}

test "a filter that comes down to kinds adds nothing to a trigger that's too large" {
  ragged = Pattern.writes().in_range(0, 0x5_5554)
  request = Request.new(Step.on(ragged)).record_only(Pattern.reads()).leave_out(setup_writes())
  expect compile(request) fails :comparators_with_filter(10, 10)
}

test "an alternative that adds no hit can still take comparators" {
  block = Step.on(Pattern.accesses().in_range(0x4000_0000, 0x4000_ffff))
  redundant = Pattern.writes().in_range(0x4000_0554, 0x4000_aaa7).with_value(1)
  expect comparators_in(compile(Request.new(block))) == 1
  expect compile(Request.new(block.or_on(redundant))) fails refusal
    and "{refusal}" == "out of comparators: the best placement found takes 14, and the unit has 8"
}
