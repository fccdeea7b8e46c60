// Times the simulated unit with all eight comparators in use, with no filter and with some. The
// argument is how many millions of accesses to run in each case.

import random
import tracetrigger { Access, Kind, Pattern, Request, Step, Unit, compile }

const batch_size = 100_000
const registers: u32 = 0x4000_0000

// It never fires, since the last step waits for a value that no access has.
fn request() -> Request {
  register = Pattern.accesses().at(registers)
  Request.new(Step.on(Pattern.accesses().in_range(registers + 1, registers + 0xd)).times(3))
    .then(
      Step.on(register.with_bits(1, mask: 1)).times(5).recount_on(register.with_bits(2, mask: 2))
    )
    .then(Step.on(register.with_value(0xdead_beef)))
    .reset_on(Pattern.writes().at(registers + 0xf).with_value_in(0, 0x3fff))
}

// One access in `rarity` is to a register that the request watches, at random.
fn batch(rarity: Int) -> List<Access> {
  var rng = random.new(1), accesses = List<Access>()
  for _ in 0..batch_size {
    address = if rng.below(rarity) == 0 {
      registers + u32(rng.below(16))
    } else {
      u32(rng.below(1 << 30))
    }

    accesses.push(Access { kind: Kind.all[rng.below(3)], address, value: u32(rng.below(1 << 16)) })
  }

  accesses
}

fn time_unit(name: Str, timed: Request, rarity: Int, millions: Int) {
  accesses = batch(rarity)
  var unit = Unit.new(compile(timed))
  start = Clock.monotonic()
  for _ in 0..millions * (1_000_000 / batch_size) { unit.feed(accesses) }
  elapsed = Clock.monotonic() - start

  if unit.fired_at is not none { panic("the request can't fire") }
  nanoseconds = elapsed.float_seconds() * 1000.0 / F64(millions)
  Console.print("{name}, 1 in {rarity} watched: {nanoseconds.to_fixed(2)} ns for each access")
}

fn main() -> u8 {
  millions = Env.args().first()?.to_int() else 0
  if not (1 <= millions <= 1_000_000) {
    Log.line("usage: bench MILLIONS, from 1 to 1000000")
    return 2
  }

  // Kinds come at random, so leaving out fetches is the hardest for a processor to predict.
  register = Pattern.accesses().at(registers)
  cases = [
    ("no filter", request()),
    ("few recorded", request().record_only(register)),
    ("most recorded", request().leave_out(register)),
    ("no fetches", request().leave_out(Pattern.fetches())),
  ]

  for (name, timed) in cases {
    for rarity in [1000, 10, 1] { time_unit(name, timed, rarity, millions) }
  }

  0
}
