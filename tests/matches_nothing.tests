// Patterns that no access matches. They keep their meaning, and take no comparator.

import tracetrigger { Access, Pattern, Positions, Request, Step, compile }
import /src/comparators { comparators_for }
import /src/drawn { Cells }
import /src/requests { sequence, step_of, with_filter }
import ./mount {
  command, comparators_in, fed, on_command, one_after_command, read_of, status, write_to,
}
import ./register_dice { RegisterDice }

test "one pattern can't be at two addresses, but alternatives can" {
  at_command = Pattern.writes().at(command)
  expect compile(Request.new(Step.on(at_command.at(status)))) fails :never_fires(1)

  either = Step.on(at_command).or_on(Pattern.writes().at(status))
  expect compile(Request.new(either)).evaluate([write_to(status)]) == 0
}

test "an alternative, a reset or a recount that matches nothing does no harm" {
  nothing = Pattern.fetches().at(command).at(status)
  step = Step.on(Pattern.writes().at(command).at(status)).or_on(Pattern.reads().at(status))
  request = each(
    Request.new(step).reset_on(nothing),
    Request.new(step.reset_on(nothing)),
    Request.new(step.recount_on(nothing)),
  )

  fetch = Access { kind: :fetch, address: command, value: 0 }
  expect compile(request).evaluate([write_to(command), fetch, read_of(status)]) == 2
}

test "a pattern that matches nothing still counts as one to record only" {
  nothing = Pattern.reads().at(command).at(status)
  expect compile(one_after_command().record_only(nothing)) fails :records_nothing
  expect compile(one_after_command().leave_out(nothing)) succeeds
}

fn ragged_writes() -> Pattern { Pattern.writes().in_range(0x2000_0554, 0x2000_aaa7) }

fn stray() -> Pattern { ragged_writes().with_value(1).with_value(2) }

// A write of a command, with the pattern in each place where it changes nothing if it never
// matches.
fn commands_with(pattern: Pattern) -> List<Request> {
  [
    Request.new(on_command().or_on(pattern)),
    Request.new(on_command().recount_on(pattern)),
    Request.new(on_command().reset_on(pattern)),
    Request.new(on_command()).reset_on(pattern),
    Request.new(on_command()).leave_out(pattern),
  ]
}

test "a pattern that matches nothing takes no comparator, wherever it is" {
  settings = compile(each(commands_with(stray())))
  expect comparators_in(settings) == 1
  expect fed(settings, [write_to(0x2000_0554, 1), write_to(command)]).capture_positions()
    == Positions { before: [0], trigger: 1, after: [] }
}

test "a step with no other hit never fires, and a filter with no other records nothing" {
  request = Request.new(on_command())
  expect compile(request.then(Step.on(stray()))) fails :never_fires(2)
  expect compile(request.record_only(stray())) fails :records_nothing
}

// Its 31 tests can come out in millions of ways.
fn without_neighboring_bits(take pattern: Pattern) -> Pattern {
  for bit in 0..31 {
    pattern = pattern.without_bits(u32(3) << bit, mask: u32(3) << bit)
  }

  pattern
}

test "a pattern that matches something still takes its comparators" {
  expect compile(Request.new(Step.on(ragged_writes()))) fails :comparators(12)
  expect compile(
    Request.new(Step.on(without_neighboring_bits(Pattern.writes())))
  ) fails :comparators(31)
}

test "a pattern that matches nothing takes no comparator, however many tests it has" {
  sparse = without_neighboring_bits(Pattern.writes())
  nothing = each(
    sparse.with_bits(3, mask: 3),
    sparse.with_value_in(0xaaaa_aaab, 0xffff_ffff),
    sparse.at(1).at(2),
  )

  expect comparators_in(compile(each(commands_with(nothing)))) == 1
}

// Its five addresses take three comparators, or two if address 2 is set apart from the others. Each
// flag, from bit 8 to the last, takes one more.
fn on_addresses_or_flags(last_bit: Int) -> Request {
  var step = Step.on(Pattern.writes().at(0))
  for address in [1, 2, 4, 5] { step = step.or_on(Pattern.writes().at(u32(address))) }
  for bit in 8..=last_bit {
    step = step.or_on(Pattern.reads().with_bits(0, mask: u32(1) << bit))
  }

  Request.new(step)
}

fn lucky_stray() -> Pattern { Pattern.writes().at(2).with_value(1).with_value(2) }

test "a request that only fits with a pattern that matches nothing still fits" {
  request = on_addresses_or_flags(13)
  expect compile(request) fails :comparators(9)

  settings = compile(request.reset_on(lucky_stray()))
  expect comparators_in(settings) == 8
  expect settings.evaluate([write_to(3), write_to(2, 1)]) == 1
}

test "a request that fits without that luck doesn't use it" {
  request = on_addresses_or_flags(12)
  expect comparators_in(compile(request)) == 8
  expect compile(request.reset_on(lucky_stray())).writes() == compile(request).writes()
}

test "patterns that match nothing change no comparator, wherever they are" (seed: u64) {
  var cells = Cells(seed), dice = RegisterDice(seed)
  accesses = cells.every_sort_of_access()
  strays = List
    .filled_by(20, _ => cells.pattern(2 + cells.rng.below(5)))
    .filter(pattern => not accesses.any(access => pattern.matches(access)))

  drawn = dice.lists()
  lists = drawn[..2] + List.filled_by(5, _ => dice.perhaps(drawn))
  var with_strays = copy lists
  for stray in strays { with_strays[dice.rng.below(lists.size)].push(stray) }
  (found, request) = (comparators_for(request_from(with_strays)), request_from(lists))

  // If they're all that's to be recorded, nothing passes, so the filter needs no comparator.
  if lists[5].is_empty() and not with_strays[5].is_empty() {
    expect found.size
      == min(comparators_for(request).size, comparators_for(trigger_from(lists)).size)
  } else {
    expect found == comparators_for(request)
  }
}

// Has one of these seven lists in each sort of place. The last two are its filter.
fn request_from(lists: [List<Pattern>]) -> Request {
  with_filter(trigger_from(lists), lists[5], lists[6])
}

fn trigger_from(lists: [List<Pattern>]) -> Request {
  sequence([step_of(lists[0]), step_of(lists[1], lists[2], lists[3])], lists[4])
}
