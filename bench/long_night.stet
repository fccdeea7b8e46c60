// Runs a night of more than 2^32 accesses through the unit as it's really built, with the vector
// instructions that ordinary tests don't use. The fault comes at the very end. One unit records
// everything, and another leaves out the fetches. Both are then re-armed, and catch it again.

import tracetrigger { Access, Capture, Pattern, Positions, Request, Settings, Step, Unit, compile }

const batch_size = 100_000
const quiet_batches = 43_000
const status: u32 = 0x4000_0104

fn reading(value: u32) -> Access { Access { kind: :read, address: status, value } }

// Each quiet batch has two bad readings and then a good one, which starts the count over.
fn quiet_batch() -> List<Access> {
  var batch = List.filled_by(batch_size, n => Access { kind: :fetch, address: u32(n), value: 4 })
  (batch[10], batch[20], batch[30]) = (reading(4), reading(5), reading(0))
  batch
}

fn loaded(request: Request) -> Unit { Unit.new(Settings.from_writes(compile(request).writes())) }

// The positions of the third bad reading, of the one after it, and of the last of these before it.
fn around_fault(earlier: [Int], start: Int = quiet_batches * batch_size) -> Positions {
  before = earlier.last_items(252) + [start, start + 1]
  Positions { before, trigger: start + 2, after: [start + 3] }
}

fn caught_again(take unit: Unit, while_stopped: [Access], fault: [Access]) -> Positions? {
  unit.feed(while_stopped)
  unit.rearm()
  unit.feed(fault)
  unit.capture_positions()
}

fn main() -> u8 {
  readings = Pattern.reads().at(status)
  step = Step.on(readings.with_bits(4, mask: 4)).times(3).recount_on(readings.with_bits(0, mask: 4))
  request = Request.new(step).keep_after(1)
  var unit = loaded(request), filtered = loaded(request.leave_out(Pattern.fetches()))

  quiet = quiet_batch()
  for _ in 0..quiet_batches {
    unit.feed(quiet)
    filtered.feed(quiet)
  }

  fault = [4, 5, 6, 7, 8].map(value => reading(u32(value)))
  unit.feed(fault)
  filtered.feed(fault)

  expected = Capture {
    before: quiet.last_items(252) + fault[..2],
    trigger: fault[2],
    after: fault[3..4],
  }

  if unit.fired_at != quiet_batches * batch_size + 2 or unit.capture() != expected {
    Log.line("the unit didn't capture the third bad reading")
    return 1
  }

  last_batch = List.filled_by(batch_size, n => (quiet_batches - 1) * batch_size + n)
  every_reading = List.filled_by(3 * quiet_batches, n => n / 3 * batch_size + 10 * (n % 3 + 1))
  if unit.capture_positions() != around_fault(last_batch)
      or filtered.capture_positions() != around_fault(every_reading) {
    Log.line("a capture doesn't have the right positions")
    return 1
  }

  // A quiet batch goes by while they're stopped.
  stopped_at = quiet_batches * batch_size + fault.size
  rearmed_at = stopped_at + batch_size
  missed = List.filled_by(batch_size, n => stopped_at + n)
  readings_since = List.filled_by(fault.size, n => quiet_batches * batch_size + n)
    + [missed[10], missed[20], missed[30]]
  if caught_again(unit, quiet, fault) != around_fault(missed, rearmed_at)
      or caught_again(filtered, quiet, fault)
        != around_fault(every_reading + readings_since, rearmed_at) {
    Log.line("a re-armed unit doesn't have the right positions")
    return 1
  }

  0
}
