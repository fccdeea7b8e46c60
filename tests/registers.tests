// Holds the package to REGISTERS.md, with writes that the compiler would never make.

import random { Rng }
import tracetrigger {
  Access, BadWrite, Kind, Pattern, Positions, Request, Settings, Step, Unit, Write, compile,
}
import ./chip { Chip, listed_bits }

test "every listed bit of every register is accepted and kept, and no other bit is" {
  for offset in u32(0)..0x840 {
    for bit in 0..32 {
      write = Write { offset, value: u32(1) << bit }
      bits = listed_bits(offset) else {
        expect Settings.from_writes([write]) fails :no_register(_)
        continue
      }

      if bits.has(bit) {
        expect Settings.from_writes([write]).writes().last() == write
      } else {
        expect Settings.from_writes([write]) fails :reserved_bits(_)
      }
    }
  }
}

test "a bad write says where it is" {
  write = Write { offset: 0x20, value: 0x88 }
  expect "{BadWrite.no_register(write)}" == "there's no register at offset 0x020"
  expect "{BadWrite.reserved_bits(write)}" == "0x00000088 sets reserved bits at offset 0x020"
}

// Two bits at the top of a word and two at the bottom, so that comparators often match.
fn any_word(edit rng: Rng) -> u32 { u32.wrap(rng.next()) & 0xc000_0003 }

fn any_write(edit rng: Rng, offset: u32) -> Write? {
  var value: u32 = 0
  for bit in try listed_bits(offset) {
    if rng.chance(0.5) { value |= u32(1) << bit }
  }

  // Short counts, sparse masks and few resets let the unit get somewhere.
  match offset {
    0x010..=0x014 => value %= 12
    0x020..=0x03c => if rng.chance(0.3) { value &= 0x0fff }
    0x060..=0x09c => value &= any_word(edit rng)
    0x200..=0x7fc => if rng.chance(0.8) { value &= 0x5555_5555 }
    else => {}
  }

  Write { offset, value }
}

// Fills every register, and then overwrites some. Now and then that's a CLEAR.
fn any_writes(edit rng: Rng) -> List<Write> {
  var writes = List<Write>()
  for index in 0..600 {
    offset = 4 * (if index < 512 { index } else { rng.below(512) })
    if any_write(edit rng, u32(offset)) is some(write) { writes.push(write) }
  }

  writes
}

fn is_skip(write: Write) -> Bool { 0x100 <= write.offset <= 0x15c }

// Returns whether it fired.
fn compare(seed: u64, has_filter: Bool, rearms: Bool = false) -> Bool {
  var rng = random.new(seed)
  writes = any_writes(edit rng).filter(write => has_filter or not is_skip(write))
  var chip = Chip.loaded(writes), unit = Unit.new(Settings.from_writes(writes))
  for _ in 0..12 {
    if rearms and rng.chance(0.4) {
      unit.rearm()
      chip.rearm()
    }

    batch = List.filled_by(rng.below(1 << rng.below(10)), _ => {
      Access {
        kind: Kind.all[rng.below(3)],
        address: any_word(edit rng),
        value: any_word(edit rng),
      }
    })

    unit.feed(batch)
    for access in batch { chip.clock(access) }
    expect unit.fired_at == chip.fired_at and unit.has_stopped() == chip.has_stopped()
    expect unit.capture() == chip.capture()
    expect unit.capture_positions() == chip.capture_positions()
  }

  unit.fired_at is not none
}

test "a unit does what REGISTERS.md says, whatever is written to it" (seed: u64) {
  _ = compare(seed, has_filter: false)
  _ = compare(seed, has_filter: true)
}

test "a unit that's re-armed does what REGISTERS.md says, whatever is written to it" (seed: u64) {
  _ = compare(seed, has_filter: false, rearms: true)
  _ = compare(seed, has_filter: true, rearms: true)
}

test "most of the generated writes make a unit that fires" {
  has_filter = each(false, true)
  endings = List.filled_by(100, seed => compare(u64(seed), has_filter))
  expect endings.count(has_fired => has_fired) > 50
}

test "any one SKIP register is enough to leave an access out" {
  (kind, n) = (each(Kind.all), u32(each(0..8)))

  // The top three comparators watch the data's low bits, and so choose the register.
  var writes = compile(Request.new(Step.on(Pattern.accesses()).times(3))).writes()
  for bit in u32(0)..3 {
    for (bank, value) in [(u32(0x054), u32(3)), (0x074, 1 << bit), (0x094, 1 << bit)] {
      writes.push(Write { offset: bank + 4 * bit, value })
    }
  }

  writes.push(Write { offset: 0x200 + 64 * u32(Int(kind)) + 8 * n, value: 1 })
  writes.push(Write { offset: 0x100 + 32 * u32(Int(kind)) + 4 * n, value: 1 })
  var unit = Unit.new(Settings.from_writes(writes))
  unit.feed([Access { kind, address: 0, value: n }; 4])
  expect unit.capture_positions() == Positions { before: [], trigger: 2, after: [] }
}

test "a count that takes all of a counter's bits, and a second state, fires on its last hit" {
  var chip = Chip.loaded(compile(Request.new(Step.on(Pattern.reads()).times(131_072))).writes())
  for _ in 0..131_080 { chip.clock(Access { kind: :read, address: 0, value: 0 }) }
  expect chip.fired_at == 131_071
}

fn listed_name(offset: u32) -> Text {
  if offset >= 0x200 {
    place = offset - 0x200
    kind = ["read", "write", "fetch"][place % 192 / 64]
    return "ACTION[{place / 192}][{kind}][{place % 64 / 4}]"
  }

  if offset >= 0x100 {
    place = offset - 0x100
    kind = ["read", "write", "fetch"][place / 32]
    return "SKIP[{kind}][{place % 32 / 4}]"
  }

  match offset {
    0x000 => "CLEAR"
    0x004 => "AFTER"
    0x008 => "FILTER"
    0x010..=0x014 => "COUNTER[{(offset - 0x010) / 4}]"
    0x020..=0x03c => "STATE[{(offset - 0x020) / 4}]"
    0x040..=0x05c => "SOURCE[{(offset - 0x040) / 4}]"
    0x060..=0x07c => "MASK[{(offset - 0x060) / 4}]"
    else => "VALUE[{(offset - 0x080) / 4}]"
  }
}

test "the listing has every write in order, under its register's name" (seed: u64) {
  var rng = random.new(seed)
  settings = Settings.from_writes(any_writes(edit rng))
  lines = settings.writes()
    .map(write => "0x{write.offset.hex(3)}  0x{write.value.hex(8)}  {listed_name(write.offset)}\n")
  expect settings.listing() == lines.join("")
}
