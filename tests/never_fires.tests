// Requests that can never fire, each beside one that's nearly the same and can.

import tracetrigger { Access, Pattern, Refusal, Request, Step, compile }
import ./mount { command, on_command, read_of, status, write_to }

fn commands(values: [u32]) -> List<Access> { values.map(value => write_to(command, value)) }

test "a recount on every reading leaves no bad one to count" {
  reading = Pattern.reads().at(status)
  start = Request.new(on_command())
  three_bad = Step.on(reading.with_bits(4, mask: 4)).times(3)
  expect compile(start.then(three_bad.recount_on(reading))) fails :never_fires(2)

  settings = compile(start.then(three_bad.recount_on(reading.with_bits(0, mask: 4))))
  readings = [4, 4, 0, 4, 4, 4].map(value => read_of(status, u32(value)))
  expect settings.evaluate(commands([0]) + readings) == 6
}

expect "{Refusal.never_fires(2)}"
  == "never fires: step 2 matches no access, or only accesses that reset or recount"

fn commands_from_two_to(high: u32) -> Request {
  hit = Pattern.writes().at(command).with_value_in(2, high)
  Request.new(Step.on(hit).recount_on(Pattern.writes().with_value(2)))
    .reset_on(Pattern.writes().with_bits(1, mask: 1))
}

test "a recount and a reset can cover the hits between them" {
  expect compile(commands_from_two_to(3)) fails :never_fires(1)
  expect compile(commands_from_two_to(4)).evaluate(commands([2, 3, 4])) == 2
}

fn bit_four_in_values_to(high: u32) -> Request {
  Request.new(Step.on(Pattern.writes().with_value_in(0, high).with_bits(16, mask: 16)))
}

test "a range of values can rule out a bit" {
  expect compile(bit_four_in_values_to(15)) fails :never_fires(1)
  expect compile(bit_four_in_values_to(16)).evaluate(commands([15, 17, 16])) == 2
}

test "a request's reset covers every step, and a step's reset only that step" {
  (first, later) = (Step.on(Pattern.reads().at(status)), on_command())
  reset = Pattern.writes().in_range(0x4000_0000, 0x4000_00ff)
  stuck = Request.new(first).then(later).then(later).reset_on(reset)
  expect compile(stuck) fails :never_fires(2)
  expect compile(stuck.keep_after(256)) fails :buffer(257)

  settings = compile(Request.new(first.reset_on(reset)).then(later).then(later))
  expect settings.evaluate([read_of(status), write_to(command), write_to(command)]) == 2
}

test "one access is enough for a step, wherever it lies" {
  address = each(u32(0), status, 0xffff_ffff)
  value = each(u32(0), 0x8000_0000, 0xffff_ffff)
  step = Step.on(Pattern.reads_and_writes())
    .recount_on(Pattern.reads())
    .reset_on(Pattern.accesses().outside_range(address, address))
  request = Request.new(step).reset_on(Pattern.writes().without_value(value))
  expect compile(request).evaluate([read_of(address, value), write_to(address, value)]) == 1
  expect compile(request.reset_on(Pattern.writes().with_value(value))) fails :never_fires(1)
}

test "the refusal counts steps, however many states the earlier ones take" {
  hit = Pattern.writes().at(command)
  request = Request.new(Step.on(hit).times(3 * 65_536)).then(Step.on(hit).reset_on(hit))
  expect compile(request) fails :never_fires(2)
}

test "a request that never fires can still be built and evaluated" {
  request = Request.new(Step.on(Pattern.writes().at(command).at(status)))
  expect request.evaluate([write_to(command), write_to(status)]) is none
}
