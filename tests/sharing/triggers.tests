// Triggers whose patterns and steps share comparators, and one that shows where sharing ends.

import tracetrigger { Access, Pattern, Request, Settings, Step, compile }
import /src/comparators { comparators_for }
import /src/letters { letter, on }
import /src/requests { sequence, step_of }
import /src/settings { Comparator }
import /tests/mount { comparators_in, fed, read_of, setup_writes, spaced, write_to }

fn needed(step: Step) -> Int { comparators_for(Request(step)).size }

fn writes_in(low: u32, high: u32) -> Pattern { Pattern.writes().in_range(low, high) }

// The eight SOURCE registers start at 0x040, the MASK ones at 0x060 and the VALUE ones at 0x080.
fn written_to_bank(settings: Settings, start: u32) -> List<u32> {
  settings.writes().filter(write => start <= write.offset < start + 0x20).map(write => write.value)
}

test "a kind, the whole bus and an empty mask need no comparator" {
  expect needed(Step.on(Pattern.fetches())) == 0
  expect needed(Step.on(writes_in(0, 0xffff_ffff).with_bits(0, mask: 0))) == 0
}

test "steps and resets share a comparator for one address, whatever their kinds" {
  request = Request(on('a')).then(Step.on(Pattern.reads().at('a')).reset_on(letter('a')))
  expect comparators_for(request) == [Comparator { lines: :address, mask: 0xffff_ffff, value: 'a' }]
}

test "addresses and values are shared separately" {
  var request = Request(Step.on(letter('a').with_value(1)))
  request = request.then(Step.on(letter('a').with_value(2)))
  request = request.then(Step.on(letter('z').with_value(2)))
  request = request.then(Step.on(letter('z').without_value(1)))
  expect comparators_for(request).size == 4
}

test "a bit that's set and the same bit clear share a comparator" {
  is_set = Pattern.reads().with_bits(4, mask: 4)
  expect needed(Step.on(is_set).recount_on(Pattern.reads().with_bits(0, mask: 4))) == 1
}

test "alternatives that add up to a block are one comparator" {
  expect needed(Step.on(writes_in(0x100, 0x132)).or_on(writes_in(0x120, 0x1ff))) == 1
}

test "the order of a pattern's calls doesn't matter" {
  first = Pattern.writes().at(0x10).with_value(7).with_bits(1, mask: 1)
  second = Pattern.writes().with_bits(1, mask: 1).with_value(7).at(0x11)
  expect needed(Step.on(first).or_on(second)) == 3
}

test "two ranges that meet share the comparators at their edge" {
  request = Request(Step.on(writes_in(0x100, 0x12a))).then(Step.on(writes_in(0x12b, 0x1ff)))
  expect comparators_for(request).size == 5
}

test "an edge that a reset hides needs no comparator" {
  expect needed(Step.on(writes_in(0x100, 0x1d5)).reset_on(writes_in(0x180, 0x1ff))) == 2
}

test "an alternative with a test of its own doesn't break up a list" {
  var step = Step.on(letter(0x10).with_bits(1, mask: 1)).or_on(letter(0))
  for address in u8(1)..16 { step = step.or_on(letter(4 * address)) }
  expect needed(step.or_on(letter(0x11).with_bits(1, mask: 1))) == 3
}

test "a long list of registers shares one comparator" {
  var step = Step.on(Pattern.writes().at(0x4000))
  for n in u32(1)..64 { step = step.or_on(Pattern.writes().at(0x4000 + 4 * n)) }
  settings = compile(Request(step))
  expect comparators_in(settings) == 1 and written_to_bank(settings, 0x060) == [0xffff_ff03]
}

// The register at this offset of each of four axes, which one comparator can watch.
fn on_any_axis(offset: u32) -> Step {
  var step = Step.on(Pattern.writes().at(0x4000 + offset))
  for axis in u32(1)..4 {
    step = step.or_on(Pattern.writes().at(0x4000 + 0x100 * axis + offset))
  }

  step
}

test "three registers on any axis, and then each of them on one axis, fit" {
  offsets: List<u32> = [0x0, 0x8, 0x10]
  on_first_axis = offsets.map(offset => Step.on(Pattern.writes().at(0x4000 + offset)))
  settings = compile(sequence(offsets.map(offset => on_any_axis(offset)) + on_first_axis))

  addresses: List<u32> = [0x4300, 0x4108, 0x4010, 0x4000, 0x4008, 0x4210, 0x4010]
  expect settings.evaluate(addresses.map(address => Access { kind: :write, address, value: 0 }))
    == 6
}

// Strides of 0x1000 and 0x1000_0000 are among these, and between them they use all 32 bits.
test "the same register of sixteen boards takes one comparator, however far apart they are" {
  stride = u32(1) << each(0..=28)
  first = each(u32(0x4000_0010), 0x10) & ~(15 * stride)
  registers = List.filled_by(16, board => Pattern.writes().at(first + stride * u32(board)))
  expect comparators_in(compile(Request.new(step_of(registers)))) == 1
}

test "two addresses, or two values, that differ in any one bit take one comparator" {
  words: List<u32> = [0x4000_0010, 0x4000_0010 ^ (u32(1) << each(0..32))]
  hits = each(
    words.map(word => Pattern.writes().at(word)),
    words.map(word => Pattern.writes().with_value(word)),
  )

  expect comparators_in(compile(Request.new(step_of(hits)))) == 1
}

test "a bit's set and clear take one comparator, whichever bit it is" {
  bit = u32(1) << each(0..32)
  is_set = Pattern.reads().with_bits(bit, mask: bit)
  is_clear = Pattern.reads().with_bits(0, mask: bit)
  request = each(
    Request.new(Step.on(is_set).recount_on(is_clear)),
    Request.new(Step.on(is_clear)).then(Step.on(is_set)),
  )

  expect comparators_in(compile(request)) == 1
}

fn board_reads_then_block_reads() -> List<Step> {
  [
    step_of(spaced(Pattern.reads(), 0x4000_000c, 0x40, 8)).times(3),
    Step.on(Pattern.reads().in_range(0x4000_0030, 0x4000_0047)).times(3),
  ]
}

fn interrupted_night() -> List<Access> {
  List.filled(3, read_of(0x4000_000c))
    + [read_of(0x4000_0030), read_of(0x4000_0030), write_to(0x4000_0033)]
    + [read_of(0x4000_0047), read_of(0x4000_0047), write_to(0x4000_0034), read_of(0x4000_0047)]
}

test "two steps that recount on one range share it" {
  steps = board_reads_then_block_reads().map(step => step.recount_on(setup_writes()))
  settings = compile(sequence(steps))
  expect comparators_in(settings) <= 7
  expect fed(settings, interrupted_night()).fired_at == 9
}

test "two steps that recount on one range get their comparators in the order of their lists" {
  steps = board_reads_then_block_reads().map(step => step.recount_on(setup_writes()))
  settings = compile(sequence(steps))
  expect settings.writes().size == 34
  expect written_to_bank(settings, 0x040) == [1; 7]
  expect written_to_bank(settings, 0x080)
    == [0x4000_000c, 0x4000_000c, 0x4000_0010, 0x4000_0020, 0x4000_0030, 0x4000_0030, 0x4000_0040]
  expect written_to_bank(settings, 0x060)
    == [0xffff_fe3f, 0xffff_fffc, 0xffff_fff0, 0xffff_fff0, 0xffff_fffc, 0xffff_fff0, 0xffff_fff8]
}

test "two steps that reset on one range share it, wherever the reset is written" {
  steps = board_reads_then_block_reads()
  settings = compile(
    each(
      sequence(steps, [setup_writes()]),
      sequence(steps.map(step => step.reset_on(setup_writes()))),
    )
  )

  night = interrupted_night()
  expect comparators_in(settings) <= 7
  expect fed(settings, night).fired_at is none
  expect fed(settings, night.filter(access => access != write_to(0x4000_0033))).fired_at == 5
}

test "two steps that take five and three with the request's reset fit together" {
  reading = Pattern.reads().with_value_in(1, 14)
  request = Request.new(step_of(spaced(reading, 0x4000_0014, 0x40, 4)))
    .then(Step.on(Pattern.writes().in_range(0x4000_0044, 0x4000_0073)))
    .reset_on(Pattern.writes().in_range(0x4000_0040, 0x4000_005f))
  night = [
    read_of(0x4000_0054, 15),
    write_to(0x4000_0060),
    read_of(0x4000_0054, 14),
    write_to(0x4000_005f),
    write_to(0x4000_0060),
    read_of(0x4000_00d4, 1),
    write_to(0x4000_0073),
  ]
  expect fed(compile(request), night).fired_at == 6
}

test "an alternative that adds no hit can still take comparators" {
  block = Step.on(Pattern.accesses().in_range(0x4000_0000, 0x4000_ffff))
  redundant = Pattern.writes().in_range(0x4000_0554, 0x4000_aaa7).with_value(1)
  expect comparators_in(compile(Request.new(block))) == 1
  expect compile(Request.new(block.or_on(redundant))) fails refusal
    and "{refusal}" == "out of comparators: the best placement found takes 14, and the unit has 8"
}
