// Chases a fault in a made-up mount controller. Now and then its encoder reports a bad checksum,
// which is harmless. Once a night that happens three times running during a slew, and the servo
// kicks the motor. The crew wants to see what the controller was doing just then, and leaves out
// its instruction fetches to make room for that.

import tracetrigger { Access, Pattern, Request, Settings, Step, Unit, compile }

const servo_loop: u32 = 0x0800_2140
const command: u32 = 0x4000_0000
const encoder_status: u32 = 0x4000_0104
const azimuth_torque: u32 = 0x4000_0210
const altitude_torque: u32 = 0x4000_0310

const slew: u32 = 2
const track: u32 = 3
const bad_checksum: u32 = 0x4

fn fault_request() -> Request {
  status = Pattern.reads().at(encoder_status)
  bad_reading = status.with_bits(bad_checksum, mask: bad_checksum)
  good_reading = status.with_bits(0, mask: bad_checksum)
  kick = Pattern.writes().with_value_in(0x8000, 0xffff)

  Request.new(Step.on(Pattern.writes().at(command).with_value(slew)))
    .then(Step.on(bad_reading).times(3).recount_on(good_reading))
    .then(Step.on(kick.at(azimuth_torque)).or_on(kick.at(altitude_torque)))
    .reset_on(Pattern.writes().at(command).with_value(track))
    .leave_out(Pattern.fetches())
    .keep_after(3)
}

// The controller slews for the first tenth of every 10,000 ticks, and tracks for the rest.
fn add_tick(edit bus: List<Access>, tick: Int) {
  if tick % 10_000 == 0 {
    bus.push(Access { kind: :write, address: command, value: slew })
  }

  if tick % 10_000 == 1000 {
    bus.push(Access { kind: :write, address: command, value: track })
  }

  is_bad = tick % 700 < 2 or 75_000 <= tick < 75_003 or 130_500 <= tick < 130_503
  torque = u32(if tick == 75_002 or tick == 130_502 { 0xe000 } else { 0x400 + tick % 16 })
  bus.extend([
    Access { kind: :fetch, address: servo_loop, value: 0xb580 },
    Access { kind: :read, address: encoder_status, value: if is_bad { bad_checksum } else { 0 } },
    Access { kind: :write, address: azimuth_torque, value: 0x200 },
    Access { kind: :write, address: altitude_torque, value: torque },
  ])
}

fn print_access(marker: Str, position: Int, access: Access) {
  kind = access.kind.name.pad_end(5)
  Console.print(
    "{marker} {position.with_commas()}  {kind}  0x{access.address.hex(8)}  0x{access.value.hex(8)}"
  )
}

fn watch(settings: Settings) {
  var unit = Unit.new(settings), bus = List<Access>()
  for tick in 0..200_000 {
    bus.clear()
    add_tick(edit bus, tick)
    unit.feed(bus)
    if unit.has_stopped() { break }
  }

  (some(positions), some(capture)) = (unit.capture_positions(), unit.capture()) else {
    Console.print("The night was quiet.")
    return
  }

  Console.print("Fired on access {positions.trigger.with_commas()}:")
  shown = positions.before.last_items(11)
  for index, access in capture.before.last_items(11) { print_access(" ", shown[index], access) }
  print_access(">", positions.trigger, capture.trigger)
  for index, access in capture.after { print_access(" ", positions.after[index], access) }
}

fn main() {
  settings = compile(fault_request())
  Console.print(settings.listing())
  watch(settings)

  stray_write = Pattern.writes().in_range(0x2000_0554, 0x2000_aaa7)
  _ = compile(fault_request().then(Step.on(stray_write))) catch refusal {
    Console.print("\nWith a ragged range as well, it's refused: {refusal}")
  }
}
