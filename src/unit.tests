import ./compiler { compile }
import ./letters { activity, on }
import ./request { Request }

// Numbers the accesses, so that a capture shows which of them it has.
fn numbered(letters: Str) -> List<Access> {
  var accesses = activity(letters)
  for position in 0..accesses.size { accesses[position].value = u32(position) }
  accesses
}

test "it has no capture until it fires, and stops when it has kept enough" {
  var unit = Unit(compile(Request(on('a').times(2)).keep_after(2)))
  unit.feed(activity("xa"))
  expect unit.fired_at is none and unit.capture() is none and not unit.has_stopped()
  expect unit.capture_positions() is none
  unit.feed(activity("ay"))
  expect unit.fired_at == 2 and not unit.has_stopped()
  expect unit.capture_positions() == Positions { before: [0, 1], trigger: 2, after: [3] }
  unit.feed(activity("zaaa"))
  expect unit.fired_at == 2 and unit.has_stopped()
  expect unit.capture()
    == Capture { before: activity("xa"), trigger: activity("a")[0], after: activity("yz") }
}

test "half of the buffer is for what follows, unless the request says otherwise" {
  var unit = Unit(compile(Request(on('a'))))
  unit.feed(activity(".".repeat(300) + "a" + ".".repeat(300)))
  expect unit.capture()?.before.size == 127 and unit.capture()?.after.size == 128
}

test "the capture doesn't depend on the batches" (lead: u8, kept_after: u8, sizes: List<u8>) {
  night = numbered("a" + "..".repeat(lead) + "ba" + "ab".repeat(200))
  trigger = 2 * Int(lead) + 2
  var unit = Unit(compile(Request(on('a')).then(on('b')).then(on('a')).keep_after(kept_after)))

  var rest = night[..]
  for size in sizes {
    batch = rest.first_items(2 * Int(size))
    unit.feed(batch)
    rest = rest[batch.size..]
  }

  unit.feed(rest)
  expect unit.fired_at == trigger and unit.has_stopped()
  expect unit.capture() == Capture {
    before: night[..trigger].last_items(255 - Int(kept_after)),
    trigger: night[trigger],
    after: night[trigger + 1..].first_items(kept_after),
  }

  expect unit.capture_positions() == Positions {
    before: List.filled_by(trigger, position => position).last_items(255 - Int(kept_after)),
    trigger,
    after: List.filled_by(kept_after, n => trigger + 1 + n),
  }
}
