// The mount controller's accesses, and the requests on them, that several files of tests use.

import tracetrigger { Access, Pattern, Request, Settings, Step, Unit }
import /src/requests { step_of }

pub const command: u32 = 0x4000_0000
pub const status: u32 = 0x4000_0104
pub const torque: u32 = 0x4000_0210
pub const fetch = Access { kind: :fetch, address: 0x0800_2140, value: 0 }

pub fn read_of(address: u32, value: u32 = 0) -> Access { Access { kind: :read, address, value } }

pub fn write_to(address: u32, value: u32 = 0) -> Access { Access { kind: :write, address, value } }

pub fn on_command() -> Step { Step.on(Pattern.writes().at(command)) }

pub fn one_after_command() -> Request { Request.new(on_command()).keep_after(1) }

pub fn from_to(first: Int, last: Int) -> List<Int> {
  List.filled_by(last - first + 1, n => first + n)
}

// A register is only written if it isn't zero, so these are the comparators that are switched on.
pub fn comparators_in(settings: Settings) -> Int {
  settings.writes().count(write => 0x040 <= write.offset < 0x060)
}

pub fn fed(settings: Settings, night: [Access]) -> Unit {
  var unit = Unit.new(Settings.from_writes(settings.writes()))
  unit.feed(night)
  unit
}

// Each tick is 200 fetches, a reading and a write. Three readings in a row are bad, from each of
// these ticks.
pub fn servo_night(bad_runs: [Int]) -> List<Access> {
  var night = List<Access>()
  for tick in 0..1000 {
    is_bad = bad_runs.any(first => first <= tick <= first + 2)
    night.grow_by(200, fetch)
    night.extend([read_of(status, if is_bad { 4 } else { 0 }), write_to(torque)])
  }

  night
}

pub fn three_bad_readings() -> Request {
  reading = Pattern.reads().at(status)
  step = Step.on(reading.with_bits(4, mask: 4)).times(3).recount_on(reading.with_bits(0, mask: 4))
  Request.new(step).keep_after(2)
}

// The same register of several boards.
pub fn spaced(accesses: Pattern, first: u32, stride: u32, count: Int) -> List<Pattern> {
  List.filled_by(count, n => accesses.at(first + stride * u32(n)))
}

pub fn setup_writes() -> Pattern { Pattern.writes().in_range(0x4000_000c, 0x4000_0033) }

// Addresses that are too unlike to share a comparator.
pub fn spread(first: u32, last: u32) -> List<u32> {
  from_to(first, last).map(n => 0x1111_1111 * u32(n))
}

pub fn on_writes_to(addresses: [u32]) -> Request {
  Request.new(step_of(addresses.map(address => Pattern.writes().at(address))))
}
