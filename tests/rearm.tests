// Units that are re-armed, and go on watching the same night.

import tracetrigger { Capture, Pattern, Positions, Request, Step, Unit, compile }
import ./mount {
  command, fed, fetch, from_to, on_command, one_after_command, read_of, servo_night, status,
  three_bad_readings, write_to,
}

const hit = write_to(command)
const reading = read_of(status)

fn expect_armed(unit: Unit) {
  expect unit.fired_at is none and not unit.has_stopped()
  expect unit.capture() is none and unit.capture_positions() is none
}

test "after a harmless run of bad readings, a re-armed unit catches the real fault" {
  night = servo_night([100, 500])
  var unit = Unit.new(compile(three_bad_readings().leave_out(Pattern.fetches())))
  for batch in night[..22_000].chunks(1000) { unit.feed(batch) }
  expect unit.fired_at == 20_804 and unit.has_stopped()

  unit.rearm()
  for batch in night[22_000..].chunks(1000) { unit.feed(batch) }
  before = from_to(75_951, 101_403).filter(position => position % 202 >= 200)
  expect unit.fired_at == 101_604 and before.size == 253
  expect unit.capture_positions()
    == Positions { before, trigger: 101_604, after: [101_605, 101_806] }
}

test "a unit forgets its trigger and keeps its buffer, even if re-armed when new or twice over" {
  var unit = Unit.new(compile(one_after_command()))
  if each(false, true) { unit.rearm() }
  unit.feed([reading, hit, reading])
  expect unit.fired_at == 1 and unit.has_stopped()

  for _ in 0..each(1, 2) { unit.rearm() }
  expect_armed(unit)

  unit.feed([fetch, hit, reading])
  expect unit.fired_at == 4 and unit.has_stopped()
  expect unit.capture_positions() == Positions { before: [0, 1, 2, 3], trigger: 4, after: [5] }
  expect unit.capture()
    == Capture { before: [reading, hit, reading, fetch], trigger: hit, after: [reading] }
}

test "re-arming before the trigger forgets the hits so far" {
  var unit = fed(compile(Request.new(on_command().times(2)).keep_after(0)), [hit])
  unit.rearm()
  unit.feed([hit, hit])
  expect unit.capture_positions() == Positions { before: [0, 1], trigger: 2, after: [] }
}

test "re-arming goes back to the first step, whether or not the unit has fired" {
  request = Request.new(Step.on(Pattern.fetches())).then(on_command())
  var unit = fed(compile(request), [fetch, each(reading, hit)])
  unit.rearm()
  unit.feed([hit])
  expect_armed(unit)
  unit.feed([fetch, hit])
  expect unit.fired_at == 4
}

test "what's kept after the trigger is counted afresh" {
  var unit = fed(compile(Request.new(on_command()).keep_after(3)), [hit, reading])
  unit.rearm()
  unit.feed([hit, reading])
  expect unit.fired_at == 2 and not unit.has_stopped()
  expect unit.capture_positions() == Positions { before: [0, 1], trigger: 2, after: [3] }

  unit.feed([reading, reading])
  expect unit.has_stopped() and unit.capture_positions()?.after == [3, 4, 5]
}

fn ending_filter() -> Request {
  one_after_command().leave_out(Pattern.fetches()).end_filter_at_trigger()
}

test "a filter that ended applies again, and ends at the new trigger" {
  var unit = fed(compile(ending_filter()), [hit, reading])
  unit.rearm()
  unit.feed([fetch, reading, hit, fetch])
  expect unit.capture_positions() == Positions { before: [0, 1, 3], trigger: 4, after: [5] }
}

test "a unit can be re-armed after every access" {
  var unit = Unit.new(compile(Request.new(on_command()).keep_after(0)))
  for position in 0..1000 {
    if position > 0 { unit.rearm() }
    unit.feed([hit])
    expect unit.fired_at == position
  }

  expect unit.capture_positions()?.before == from_to(744, 998)
}

test "accesses that came while it had stopped are counted and captured, but aren't hits" {
  request = Request.new(on_command().times(2)).keep_after(0)
  night = [hit, hit, reading, hit, hit, hit]
  var unit = Unit.new(compile(each(request, request.leave_out(Pattern.fetches()))))
  for batch in night[..4].chunks(each(1, 3, 4)) { unit.feed(batch) }
  unit.rearm()
  unit.feed(night[4..])
  expect unit.capture_positions() == Positions { before: from_to(0, 4), trigger: 5, after: [] }
  expect unit.capture()?.before == night[..5]
}

test "an old trigger that doesn't pass the filter takes no room in the next capture" {
  request = Request.new(on_command()).record_only(Pattern.reads()).keep_after(0)
  var unit = fed(compile(request), List.filled(300, reading) + [hit])
  for _ in 0..10 {
    unit.rearm()
    unit.feed([hit])
  }

  expect unit.capture_positions() == Positions { before: from_to(45, 299), trigger: 310, after: [] }
}

test "what was recorded only because the filter had ended isn't in the next capture" {
  var unit = fed(compile(ending_filter().keep_after(255)), [reading, hit])
  unit.feed([fetch; 255])
  expect unit.capture_positions() == Positions { before: [], trigger: 1, after: from_to(2, 256) }

  unit.rearm()
  unit.feed([hit])
  expect unit.capture_positions() == Positions { before: [0, 1], trigger: 257, after: [] }
}

test "a unit whose filter passes little doesn't stop, and misses a fault before its re-arm" {
  settings = compile(Request.new(on_command()).record_only(Pattern.writes().at(command)))
  var unit = fed(settings, [hit, reading, hit] + List.filled(1000, reading))
  expect unit.fired_at == 0 and not unit.has_stopped()
  expect unit.capture_positions() == Positions { before: [], trigger: 0, after: [2] }

  unit.rearm()
  expect_armed(unit)

  unit.feed([hit])
  expect unit.capture_positions() == Positions { before: [0, 2], trigger: 1003, after: [] }
}
