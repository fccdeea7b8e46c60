// The trace unit as REGISTERS.md describes it, one access at a time. It's written from that page's
// words and numbers, and shares only plain data types with the package.

import tracetrigger { Access, Capture, Positions, Write }

// The bits that REGISTERS.md lists for the register at an offset, or none if there isn't one.
pub fn listed_bits(offset: u32) -> List<Int>? {
  if offset % 4 != 0 { return none }
  match offset {
    0x000 | 0x008 => bits_below(1)
    0x004 => bits_below(8)
    0x010..=0x014 => bits_below(16)
    0x020..=0x03c => bits_below(3) + [4, 5, 6, 8, 9, 12]
    0x040..=0x05c => bits_below(2)
    0x060..=0x07c | 0x080..=0x09c | 0x100..=0x15c | 0x200..=0x7fc => bits_below(32)
    else => none
  }
}

fn bits_below(count: Int) -> List<Int> { List.filled_by(count, bit => bit) }

pub type Chip {
  registers: Map<Int, u32> = Map(),
  state: Int = 0,
  counted: Int = 0,
  night: List<Access> = [],

  // The position of every access that it has recorded.
  recorded: List<Int> = [],
  pub readonly fired_at: Int? = none,
}

pub fn Chip.loaded(writes: [Write]) -> Chip {
  var chip = Chip {}
  for write in writes {
    if listed_bits(write.offset) is none { panic("there's no such register") }
    if write.offset != 0x000 {
      chip.registers[Int(write.offset)] = write.value
    } else if write.value == 1 {
      chip.registers.clear()
    }
  }

  chip
}

pub fn Chip.clock(edit self, access: Access) {
  position = @night.size
  @night.push(access)
  if @has_stopped() { return }
  if @fired_at is none { @act_on(access) }

  has_ended = @fired_at is not none and @field(0x008, 0, 0) == 1
  if @fired_at == position or has_ended or not @is_skipped(access) { @recorded.push(position) }
}

pub fn Chip.rearm(edit self) {
  @fired_at = none
  @go_to(0)
  positions = List.filled_by(@night.size, position => position)
  @recorded = positions.filter(position => not @is_skipped(@night[position]))
}

fn Chip.act_on(edit self, access: Access) {
  state_register = 0x020 + 4 * @state
  match @action_code(access) {
    0 => {}
    1 => {
      counter = 0x010 + 4 * @field(state_register, 8, 8)
      if @field(state_register, 9, 9) == 1 and @counted < @field(counter, 15, 0) {
        @counted += 1
      } else if @field(state_register, 12, 12) == 1 {
        @fired_at = @night.size - 1
      } else {
        @go_to(@field(state_register, 2, 0))
      }
    }
    2 => @go_to(@field(state_register, 6, 4))
    else => @go_to(0)
  }
}

pub fn Chip.has_stopped(self) -> Bool {
  @fired_at is some(trigger)
    and @recorded.count(position => position > trigger) == @field(0x004, 7, 0)
}

pub fn Chip.capture(self) -> Capture? {
  Positions { before, trigger, after } = try @capture_positions()
  Capture {
    before: before.map(position => @night[position]),
    trigger: @night[trigger],
    after: after.map(position => @night[position]),
  }
}

pub fn Chip.capture_positions(self) -> Positions? {
  trigger = try @fired_at
  positions = @recorded.last_items(256)
  Positions {
    before: positions.filter(position => position < trigger),
    trigger,
    after: positions.filter(position => position > trigger),
  }
}

fn Chip.action_code(self, access: Access) -> Int {
  outputs = @outputs(access)
  low = 2 * (outputs % 16)
  @field(0x200 + 192 * @state + 64 * kind_number(access) + 4 * (outputs / 16), low + 1, low)
}

pub fn Chip.is_skipped(self, access: Access) -> Bool {
  outputs = @outputs(access)
  @field(0x100 + 32 * kind_number(access) + 4 * (outputs / 32), outputs % 32, outputs % 32) == 1
}

fn Chip.outputs(self, access: Access) -> Int {
  var outputs = 0
  for n in 0..8 {
    source = 0x040 + 4 * n
    word = if @field(source, 1, 1) == 1 { access.value } else { access.address }
    is_equal = (Int(word) & @field(0x060 + 4 * n, 31, 0)) == @field(0x080 + 4 * n, 31, 0)
    if @field(source, 0, 0) == 1 and is_equal { outputs += 1 << n }
  }

  outputs
}

fn kind_number(access: Access) -> Int {
  match access.kind {
    :read => 0
    :write => 1
    :fetch => 2
  }
}

fn Chip.go_to(edit self, state: Int) {
  @state = state
  @counted = 0
}

fn Chip.field(self, offset: Int, high: Int, low: Int) -> Int {
  Int(@registers.get(offset) else 0) % (2 << high) / (1 << low)
}
