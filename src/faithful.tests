import ./action { Action }
import ./bus { all_bits }
import ./compiler { compile }
import ./letters { letter, on }
import ./pattern { Pattern }
import ./request { Step }
import ./settings { Comparator, State }

fn wanted() -> Request {
  block = Step.on(Pattern.writes().in_range(0x100, 0x1ff).with_bits(4, mask: 4))
  Request(on('a').times(3)).then(block.times(2).recount_on(letter('k')))
}

const entries: List<Progress> = [Progress {}, Progress { step: 1 }]

test "it accepts what the compiler makes" {
  expect is_faithful(wanted(), compile(wanted()), entries)
}

test "it rejects a comparator that's wrong in any one bit" {
  settings = compile(wanted())
  for id in 0..4 {
    right = settings.comparator(id) else panic("the request takes four comparators")
    for position in 0..32 {
      bit = u32(1) << position
      widened = Comparator { ..right, mask: right.mask ^ bit, value: right.value & ~bit }
      for wrong in [widened, Comparator { ..right, value: right.value ^ bit }] {
        var changed = copy settings
        changed.set_comparator(id, wrong)
        expect not is_faithful(wanted(), changed, entries)
      }
    }
  }
}

test "it rejects a count that's off by one" {
  var settings = compile(wanted())
  id = each(0, 1)
  settings.set_counter(id, settings.counter(id) + each(-1, 1))
  expect not is_faithful(wanted(), settings, entries)
}

test "it rejects a state that leads to the wrong place" {
  var settings = compile(wanted())
  (first, last) = (settings.state(0), settings.state(1))
  (id, wrong) = each(
    (0, State { ..first, fires: true }),
    (0, State { ..first, next: 0 }),
    (0, State { ..first, next: 2 }),
    (1, State { ..last, fires: false }),
    (1, State { ..last, recount: 0 }),
  )

  settings.set_state(id, wrong)
  expect not is_faithful(wanted(), settings, entries)
}

test "it rejects a table that acts on a stray access" {
  var settings = compile(wanted())
  settings.set_table_entry(each(0, 1), :fetch, 0, each(Action.count, Action.reset))
  expect not is_faithful(wanted(), settings, entries)
}

test "it rejects settings that miss one access in 2^64" {
  everything = Step.on(Pattern.reads())
  exception = Pattern.reads().at(0x1234_5678).with_value(all_bits - 5)
  settings = compile(Request(everything))
  expect not is_faithful(Request(everything.reset_on(exception)), settings, [Progress {}])
}

test "it rejects settings that record one access in 2^64 too many, or too few" {
  plain = Request(Step.on(Pattern.reads()))
  exception = Pattern.reads().at(0x1234_5678).with_value(all_bits - 5)
  (fewer, more) =
    (plain.leave_out(Pattern.fetches()).leave_out(exception), plain.leave_out(Pattern.fetches()))
  expect is_faithful(fewer, compile(fewer), [Progress {}])
  expect not is_faithful(fewer, compile(more), [Progress {}])
  expect not is_faithful(more, compile(fewer), [Progress {}])
}

test "it rejects settings whose filter ends when it shouldn't, or doesn't when it should" {
  lasting = wanted().leave_out(Pattern.fetches())
  ending = lasting.end_filter_at_trigger()
  expect not is_faithful(lasting, compile(ending), entries)
  expect not is_faithful(ending, compile(lasting), entries)
}
