// Requests that choose which accesses the buffer records.

import tracetrigger { Access, Pattern, Positions, Refusal, Request, Settings, Step, Unit, compile }
import ./mount {
  command, comparators_in, fed, fetch, from_to, on_command, on_writes_to, one_after_command,
  read_of, servo_night, spread, status, three_bad_readings, torque, write_to,
}

test "without its fetches, the buffer holds 128 ticks of a servo loop" {
  settings = compile(three_bad_readings().leave_out(Pattern.fetches()))
  expect comparators_in(settings) == 2

  night = servo_night([500])
  var unit = Unit.new(settings)
  for batch in night.chunks(each(1, 7, 1000)) { unit.feed(batch) }

  before = from_to(75_951, 101_403).filter(position => position % 202 >= 200)
  expect unit.fired_at == 101_604 and before.size == 253
  expect unit.capture_positions()
    == Positions { before, trigger: 101_604, after: [101_605, 101_806] }
  expect unit.capture()?.before == before.map(position => night[position])
  expect unit.capture()?.trigger == read_of(status, 4)
  expect unit.capture()?.after == [write_to(torque), read_of(status)]
}

test "with its fetches, it holds about one" {
  expect fed(compile(three_bad_readings()), servo_night([500])).capture_positions()
    == Positions { before: from_to(101_351, 101_603), trigger: 101_604, after: [101_605, 101_606] }
}

fn short_night() -> List<Access> {
  [read_of(status), fetch, write_to(command), write_to(command), read_of(status), read_of(status)]
}

test "what's kept after the trigger counts the accesses that are recorded" {
  night = short_night()
  var unit = fed(compile(one_after_command().record_only(Pattern.reads())), night[..4])
  expect not unit.has_stopped()
  unit.feed(night[4..5])
  expect unit.has_stopped()
  unit.feed(night[5..])
  expect unit.capture_positions() == Positions { before: [0], trigger: 2, after: [4] }
}

test "a filter can end at the trigger" {
  night = short_night()
  request = one_after_command().record_only(Pattern.reads()).end_filter_at_trigger()
  var unit = fed(compile(request), night[..4])
  expect unit.has_stopped()
  unit.feed(night[4..])
  expect unit.capture_positions() == Positions { before: [0], trigger: 2, after: [3] }
}

test "with no patterns, ending the filter changes no write" {
  expect compile(one_after_command().end_filter_at_trigger()) == compile(one_after_command())
}

test "a trigger that passes the filter is recorded once" {
  unit = fed(compile(one_after_command().record_only(Pattern.writes())), short_night())
  expect unit.capture_positions() == Positions { before: [], trigger: 2, after: [3] }
}

test "accesses that aren't recorded still hit and reset" {
  request = Request.new(on_command().times(2))
    .reset_on(Pattern.fetches().at(fetch.address))
    .record_only(Pattern.reads())
    .keep_after(0)
  (hit, reading) = (write_to(command), read_of(status))
  expect fed(compile(request), [hit, fetch, reading, hit, reading, hit]).capture_positions()
    == Positions { before: [2, 4], trigger: 5, after: [] }
}

test "a filter's range is exact, and what's left out beats what's recorded" {
  request = Request.new(on_command())
    .keep_after(0)
    .record_only(Pattern.writes().in_range(0x2000_0001, 0x2000_0fff))
    .record_only(Pattern.reads().at(status))
    .leave_out(Pattern.accesses().with_value(0))
  addresses: List<u32> = [0x2000_0000, 0x2000_0001, 0x2000_0fff, 0x2000_1000]
  night = addresses.map(address => write_to(address, 1))
    + [write_to(0x2000_0001), read_of(status), read_of(status, 7), write_to(command)]
  expect fed(compile(request), night).capture_positions()
    == Positions { before: [1, 2, 6], trigger: 7, after: [] }
}

test "what follows the trigger pushes older accesses out only as it's recorded" {
  settings = compile(Request.new(on_command()).leave_out(Pattern.fetches()))
  var unit = fed(settings, List.filled(300, read_of(status)) + [write_to(command)])
  unit.feed([fetch; 300])
  expect not unit.has_stopped()
  expect unit.capture_positions() == Positions { before: from_to(45, 299), trigger: 300, after: [] }

  unit.feed([read_of(status); 200])
  expect unit.has_stopped()
  expect unit.capture_positions()
    == Positions { before: from_to(173, 299), trigger: 300, after: from_to(601, 728) }
}

test "one long batch leaves the last accesses that pass, wherever the buffer was trimmed" {
  readings = each(1023, 1024, 1025, 1792, 5000)
  night = List.filled(readings, [read_of(status), fetch]).flat_map(tick => copy tick[..])
  settings = compile(one_after_command().leave_out(Pattern.fetches()))
  expect fed(settings, night + [write_to(command)]).capture_positions()?.before
    == from_to(readings - 255, readings - 1).map(tick => 2 * tick)
}

test "the later writes decide whether there's a filter" {
  filtered = compile(one_after_command().record_only(Pattern.reads())).writes()
  plain = compile(one_after_command()).writes()
  expect fed(Settings.from_writes(filtered + plain), short_night()).capture_positions()
    == Positions { before: [0, 1], trigger: 2, after: [3] }
  expect fed(Settings.from_writes(plain + filtered), short_night()).capture_positions()
    == Positions { before: [0], trigger: 2, after: [4] }
}

test "the listing names the filter's registers" {
  request = one_after_command().leave_out(Pattern.fetches()).end_filter_at_trigger()
  expect compile(request).listing() == """
    0x000  0x00000001  CLEAR
    0x004  0x00000001  AFTER
    0x008  0x00000001  FILTER
    0x040  0x00000001  SOURCE[0]
    0x060  0xffffffff  MASK[0]
    0x080  0x40000000  VALUE[0]
    0x140  0x00000003  SKIP[fetch][0]
    0x240  0x00000004  ACTION[0][write][0]
    0x020  0x00001000  STATE[0]

    """
}

expect "{Refusal.comparators_with_filter(9, 5)}"
  == "out of comparators: the best placement found takes 9 with the filter and 5 without, "
    + "and the unit has 8"

test "a trigger that's too large alone is given both counts just when it has a filter" {
  trigger = on_writes_to(spread(1, 9))
  expect compile(trigger.leave_out(Pattern.fetches())) fails :comparators_with_filter(9, 9)
  expect compile(trigger.end_filter_at_trigger()) fails :comparators(9)
}

test "a filter's range that takes too many comparators is refused, though a wider one would fit" {
  request = Request.new(Step.on(Pattern.fetches()))
  (ragged, wider) = (Pattern.writes().in_range(0, 0x5_5554), Pattern.writes().in_range(0, 0x5_5fff))
  expect compile(request.record_only(ragged)) fails :comparators_with_filter(10, 0)
  expect compile(request.leave_out(ragged)) fails :comparators_with_filter(10, 0)
  expect compile(request.record_only(wider)) succeeds
}

test "a filter that nothing passes is refused, after every other refusal" {
  block = Pattern.reads().in_range(0x4000_0100, 0x4000_01ff)
  readings = Request.new(on_command()).record_only(Pattern.reads().at(status))
  nothing = readings.leave_out(block)
  expect compile(nothing) fails :records_nothing
  expect compile(nothing.end_filter_at_trigger()) fails :records_nothing
  expect compile(nothing.keep_after(256)) fails :buffer(257)
  expect compile(nothing.reset_on(Pattern.writes().at(command))) fails :never_fires(1)
  expect compile(readings.leave_out(block.with_value(0))) succeeds

  too_wide = on_writes_to(spread(1, 9)).leave_out(Pattern.accesses())
  expect compile(too_wide) fails :comparators_with_filter(9, 9)
  expect compile(nothing.then(on_command().times(524_288))) fails :states(9)
}

expect "{Refusal.records_nothing}" == "records nothing: no access passes the filter"

test "one access that passes is enough, wherever it lies" {
  address = each(u32(0), status, 0xffff_ffff)
  value = each(u32(0), 0x8000_0000, 0xffff_ffff)
  request = Request.new(on_command())
    .record_only(Pattern.reads())
    .leave_out(Pattern.accesses().outside_range(address, address))
    .leave_out(Pattern.reads().without_value(value))
  night = [read_of(address, value), read_of(address, value ^ 1), write_to(command)]
  expect fed(compile(request), night).capture_positions()?.before == [0]
  expect compile(request.leave_out(Pattern.reads().with_value(value))) fails :records_nothing
}
