// Steps that may not do what a newcomer expects.

import tracetrigger { Pattern, Positions, Request, Step, compile }
import ./mount { command, comparators_in, fed, on_command, torque, write_to }

test "a reset on any other write misses a repeated command, unless it leaves out the command" {
  other_write = Pattern.writes().outside_range(torque, torque)
  (reset, after_two_commands) = each<(Pattern, Int?)>(
    (other_write, none),
    (other_write.outside_range(command, command), some(2)),
  )

  next_write = Step.on(Pattern.writes().at(torque)).reset_on(reset)
  settings = compile(Request.new(on_command()).then(next_write))
  expect comparators_in(settings) == 2
  expect fed(settings, [write_to(command), write_to(torque)]).fired_at == 1
  expect fed(settings, [write_to(command), write_to(command), write_to(torque)]).fired_at
    == after_two_commands
  expect fed(settings, [write_to(command), write_to(command + 4), write_to(torque)]).fired_at
    is none
}

test "a second count replaces the first" {
  settings = compile(Request.new(on_command().times(5).times(2)).keep_after(1))
  expect settings.writes() == compile(Request.new(on_command().times(2)).keep_after(1)).writes()

  unit = fed(settings, [write_to(command); 4])
  expect unit.capture_positions() == Positions { before: [0], trigger: 1, after: [2] }
  expect unit.has_stopped()
}
