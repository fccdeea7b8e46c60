// Runs the unit quickly, since a night has billions of accesses. The eight comparators are the
// eight lanes of one vector, and the tables are unpacked to a byte for each entry.

import ./action { Action }
import ./bus { Access, Kind }
import ./settings { Position, Settings, comparator_count, state_count }

type Row = [u32; comparator_count]

// One state's actions, by kind and then by the comparators' outputs.
type Table = [[Action; 256]; 3]

// A lane matches if the masked address and the masked data together equal its value. One of its
// masks is zero, and if it's switched off then both are, and its value isn't.
data Lanes { address_masks: Row = [0; 8], data_masks: Row = [0; 8], values: Row = [1; 8] }

internal type Scanner { settings: Settings, lanes: Lanes, tables: List<Table> }

internal fn Scanner.new(settings: Settings) -> Scanner {
  var lanes = Lanes {}
  for id in 0..comparator_count {
    comparator = settings.comparator(id) else continue
    lanes.values[id] = comparator.value
    match comparator.lines {
      :address => lanes.address_masks[id] = comparator.mask
      :data => lanes.data_masks[id] = comparator.mask
    }
  }

  var tables = List<Table>.filled(state_count, [[:ignore; 256]; 3])
  for state in 0..state_count {
    for kind in Kind.all {
      for outputs in 0..256 {
        tables[state][Int(kind)][outputs] = settings.table_entry(state, kind, u8(outputs))
      }
    }
  }

  Scanner { settings, lanes, tables }
}

// Does what Settings.run does.
internal simd fn Scanner.run(self, edit position: Position, activity: [Access]) -> Int? {
  lanes = @lanes
  var index: Size = 0
  while index < activity.size {
    // Most accesses are ignored, and the state can't change until one isn't.
    table = @tables[position.state]
    var action = Action.ignore
    while index < activity.size {
      access = activity[index]
      action = table[Int(access.kind)][lanes.outputs(access)]
      index += 1
      if action is not :ignore { break }
    }

    position = @settings.next_position(position, action) else return index - 1
  }

  none
}

inline fn Lanes.outputs(self, access: Access) -> u8 {
  var outputs: u32 = 0
  for k in 0..comparator_count {
    word = (access.address & @address_masks[k]) | (access.value & @data_masks[k])
    outputs |= if word == @values[k] { u32(1) << k } else { 0 }
  }

  u8(outputs)
}
