// Runs the unit quickly, since a night has billions of accesses. The eight comparators are the
// eight lanes of one vector, and the tables are unpacked to a byte for each entry.

part proofs/scanner

import ./action { Action }
import ./bus { Access, Kind }
import ./settings {
  Comparator, ComparatorId, Settings, StateId, UnitProgress, comparator_count, state_count,
}

type Row = [u32; comparator_count]

// One state's actions, by kind and then by the comparators' outputs.
type Table = [[Action; 256]; 3]

// A lane matches if the masked address and the masked data together equal its value. One of its
// masks is zero, and if it's switched off then both are, and its value isn't.
data Lanes { address_masks: Row = [0; 8], data_masks: Row = [0; 8], values: Row = [1; 8] }

internal type Scanner {
  internal readonly settings: Settings,
  lanes: Lanes,
  tables: List<Table>,

  // The SKIP bits, by kind and then by the comparators' outputs.
  skips: [[Bool; 256]; 3],
}
  claim every id in 0..comparator_count { @lanes.holds(id, @settings.comparator(id)) }
  claim @tables.size == state_count
    and every state in 0..state_count { is_unpacked(@tables[state], @settings, state) }
  claim every kind: Kind {
    every outputs: u8 { @skips[Int(kind)][outputs] == @settings.skips(kind, outputs) }
  }

internal fn Scanner.new(settings: Settings) -> Scanner {
  claim result.settings == settings

  var lanes = Lanes {}
  for id in 0..comparator_count {
    comparator = settings.comparator(id) else continue
    lanes.values[id] = comparator.value
    match comparator.lines {
      :address => lanes.address_masks[id] = comparator.mask
      :data => lanes.data_masks[id] = comparator.mask
    }
  }

  var tables = List<Table>()
  for state in 0..state_count {
    invariant tables.size == state
      and every done in 0..state { is_unpacked(tables[done], settings, done) }

    tables.push([
      unpack(settings, state, :read),
      unpack(settings, state, :write),
      unpack(settings, state, :fetch),
    ])
  }

  skips = [
    unpack_skips(settings, :read),
    unpack_skips(settings, :write),
    unpack_skips(settings, :fetch),
  ]

  Scanner { settings, lanes, tables, skips }
}

fn unpack(settings: Settings, state: StateId, kind: Kind) -> [Action; 256] {
  claim every outputs: u8 {
    result[outputs] == settings.table_entry(state, kind, outputs)
  }

  var actions = [Action.ignore; 256]
  for outputs in 0..256 {
    actions[outputs] = settings.table_entry(state, kind, u8(outputs))
  }

  actions
}

fn unpack_skips(settings: Settings, kind: Kind) -> [Bool; 256] {
  claim every outputs: u8 { result[outputs] == settings.skips(kind, outputs) }

  var skips = [false; 256]
  for outputs in 0..256 { skips[outputs] = settings.skips(kind, u8(outputs)) }
  skips
}

// Does what Settings.passes does. It's only quick inside a `simd fn`.
internal inline fn Scanner.passes(self, access: Access) -> Bool {
  claim result == @settings.passes(access)

  proof compares_alike(self, access)
  not @skips[Int(access.kind)][@lanes.outputs(access)]
}

// Does what Settings.run does.
internal simd fn Scanner.run(self, edit progress: UnitProgress, activity: [Access]) -> Int? {
  claim result == @settings.fires_from(old progress, activity, 0)
  claim if result is none { @settings.progress_after(old progress, activity) == progress }

  lanes = @lanes
  var index: Size = 0
  while index < activity.size {
    invariant gets_to(@settings, old progress, activity, index, progress)

    // Most accesses are ignored, and the state can't change until one isn't.
    table = @tables[progress.state]
    var action = Action.ignore
    while index < activity.size {
      invariant gets_to(@settings, old progress, activity, index, progress) and action is :ignore

      access = activity[index]
      proof looks_up_action(self, progress.state, access)
      action = table[Int(access.kind)][lanes.outputs(access)]
      index += 1
      if action is not :ignore { break }
    }

    progress = @settings.next_progress(progress, action) else return index - 1
  }

  none
}

inline fn Lanes.outputs(self, access: Access) -> u8 {
  var outputs: u32 = 0
  for k in 0..comparator_count {
    word = (access.address & @address_masks[k]) | (access.value & @data_masks[k])
    outputs |= if word == @values[k] { u32(1) << k } else { 0 }
  }

  u8(outputs)
}

spec fn Lanes.holds(self, id: ComparatorId, comparator: Comparator?) -> Bool {
  lane = (@address_masks[id], @data_masks[id], @values[id])
  match comparator {
    some(Comparator { lines: :address, mask, value }) => lane == (mask, 0, value)
    some(Comparator { lines: :data, mask, value }) => lane == (0, mask, value)
    none => lane == (0, 0, 1)
  }
}

spec fn is_unpacked(table: Table, settings: Settings, state: StateId) -> Bool {
  every kind: Kind {
    every outputs: u8 {
      table[Int(kind)][outputs] == settings.table_entry(state, kind, outputs)
    }
  }
}
