// Units that are loaded with only a start of a request's writes.

import tracetrigger { Access, Pattern, Request, Settings, Step, compile }
import ./mount { command, fed, on_command, torque, write_to }

test "only the whole of a request's writes fires, and then not across a reset" {
  restart = Access { kind: :fetch, address: 0x0800_0000, value: 0 }
  request = Request.new(on_command())
    .then(Step.on(Pattern.writes().at(torque)))
    .reset_on(Pattern.fetches().at(restart.address))
  writes = compile(request).writes()
  expect writes.size == 17

  count = each(0..=17)
  settings = Settings.from_writes(writes[..count])
  expect fed(settings, [write_to(command), restart, write_to(torque)]).fired_at is none
  expect fed(settings, [write_to(command), write_to(torque)]).fired_at
    == if count == 17 { some(1) } else { none }
}

test "last night's trigger stays until the first of tonight's writes" {
  last_night = compile(Request.new(on_command())).writes()
  tonight = compile(Request.new(Step.on(Pattern.writes().at(torque)).times(2))).writes()
  expect tonight.size == 8

  count = each(0..=8)
  settings = Settings.from_writes(last_night + tonight[..count])
  unit = fed(settings, [write_to(command), write_to(torque), write_to(torque)])
  expect unit.fired_at == match count {
    0 => some(0)
    8 => some(2)
    else => none
  }
}
