// Filters that share their trigger's comparators.

import tracetrigger { Pattern, Positions, Request, Step, compile }
import /src/requests { with_filter }
import /tests/mount {
  comparators_in, fed, on_writes_to, read_of, setup_writes, spaced, spread, write_to,
}

fn recording_reads(request: Request, addresses: [u32]) -> Request {
  with_filter(request, addresses.map(address => Pattern.reads().at(address)), [])
}

test "the filter shares the trigger's comparators, and a refusal gives the count without it" {
  trigger = on_writes_to(spread(1, 5))
  expect comparators_in(compile(recording_reads(trigger, spread(1, 5)))) == 5
  expect comparators_in(compile(recording_reads(trigger, spread(6, 8)))) == 8
  expect compile(recording_reads(trigger, spread(6, 9))) fails :comparators_with_filter(9, 5)
}

test "a filter on just what a step counts takes no comparator, though the step has a recount" {
  block = Pattern.reads().in_range(0x4000_0030, 0x4000_0053)
  status = Pattern.reads().in_range(0x4000_0054, 0x4000_005b)
  var first = Step.on(block).times(3)
  for recount in spaced(Pattern.writes(), 0x4000_000c, 0x10, 8) {
    first = first.recount_on(recount)
  }

  trigger = Request.new(first).then(Step.on(status).times(3).recount_on(block))
  (request, positions) = each(
    (trigger.record_only(status), Positions { before: [0, 4, 6], trigger: 7, after: [9] }),
    (trigger.leave_out(status), Positions { before: [1, 2, 3, 5], trigger: 7, after: [8] }),
  )

  settings = compile(request)
  offsets: List<u32> = [0x54, 0x53, 0x53, 0x53, 0x54, 0x5c, 0x5b, 0x5b, 0x53, 0x58]
  night = offsets.map(offset => read_of(0x4000_0000 + offset))
  expect comparators_in(settings) <= 7
  expect fed(settings, night).capture_positions() == positions
}

test "a filter on a flag takes no comparator if the values that are watched settle it" {
  var trigger = Request.new(Step.on(Pattern.writes().with_value(0x1111_1111)))
  for n in u32(2)..=8 {
    trigger = trigger.then(Step.on(Pattern.writes().with_value(0x1111_1111 * n)))
  }

  request = trigger.record_only(Pattern.reads().with_value(0x1111_1111).with_bits(1, mask: 1))
  expect comparators_in(compile(request)) == 8
}

test "a filter that the comparators can tell takes none, however many tests it has" {
  trigger = Request.new(Step.on(Pattern.writes().with_value(0)))
  any_flag =
    List.filled_by(32, bit => Pattern.reads().with_bits(u32(1) << bit, mask: u32(1) << bit))
  settings = compile(with_filter(trigger, any_flag, []))
  night = [read_of(0, 1), read_of(0, 0), read_of(0, 0x8000_0000), write_to(0, 1), write_to(0, 0)]
  expect comparators_in(settings) == 1
  expect fed(settings, night).capture_positions()?.before == [0, 2]

  // Without its lowest flag, it has to tell 0 from 1.
  expect compile(with_filter(trigger, any_flag[1..], [])) fails :comparators_with_filter(32, 1)
  expect compile(with_filter(trigger, any_flag, any_flag)) fails :records_nothing
}

test "a filter that comes down to kinds adds nothing to a trigger that's too large" {
  ragged = Pattern.writes().in_range(0, 0x5_5554)
  request = Request.new(Step.on(ragged)).record_only(Pattern.reads()).leave_out(setup_writes())
  expect compile(request) fails :comparators_with_filter(10, 10)
}
