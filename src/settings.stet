// The trace unit's registers, and what the unit does with them. Every value of every register has
// a meaning, and a unit whose registers are all zero never fires, and records everything.

part writes, proofs/writes

import ./action { Action }
import ./bus { Access, Kind, Lines }
import ./datasheet {
  action_code, fires_on, fires_on_rest, has_ends, held, is_listed, is_output_set, is_skipped,
  listed_bits, output_bits,
}

internal const comparator_count = 8
internal const counter_count = 2
internal const state_count = 8

// How many accesses the trace buffer holds.
internal const buffer_size = 256

// A counter has 16 bits, which hold one less than the number of hits.
internal const max_counter_hits = 65_536

internal type ComparatorId = Int where 0 <= it < comparator_count
internal type CounterId = Int where 0 <= it < counter_count
internal type StateId = Int where 0 <= it < state_count
internal type CounterHits = Int where 1 <= it <= max_counter_hits

// Where each bank of registers starts, in words.
const after_register = 1
const filter_register = 2
const counter_bank = 4
const state_bank = 8
const source_bank = 16
const mask_bank = 24
const value_bank = 32
const skip_bank = 64
const action_bank = 128
const register_count = action_bank + state_count * 3 * words_per_table

// A table has an action of two bits for each of the 256 combinations of comparator outputs.
const words_per_table = 16

// A kind has one SKIP bit for each of those combinations.
const skip_words_per_kind = 8
const skip_words = 3 * skip_words_per_kind

// The field of the FILTER register.
const ends_bit: u32 = 0x1

// The fields of a SOURCE register.
const enable_bit: u32 = 0x1
const data_bit: u32 = 0x2

// The fields of a STATE register.
const next_shift = 0
const recount_shift = 4
const counter_shift = 8
const counted_bit: u32 = 0x200
const fire_bit: u32 = 0x1000

pub data Comparator { lines: Lines, mask: u32, value: u32 }

pub fn Comparator.matches(self, access: Access) -> Bool { (access.on(@lines) & @mask) == @value }

// A state is left on its last hit, which is its first if it has no counter. Then the unit fires,
// or else it goes to `next`.
internal data State { counter: CounterId?, next: StateId, recount: StateId, fires: Bool }

pub type Settings { registers: [u32; register_count] }
  // Nothing is held that a write couldn't put there.
  claim @registers[clear_register] == 0
  claim every index, value in @registers { (value & ~listed_bits(4 * index)) == 0 }

Settings is Equal

internal fn Settings.cleared() -> Settings { Settings { registers: [0; register_count] } }

// How many accesses are recorded after the one that fires the trigger.
internal fn Settings.kept_after(self) -> u8 { u8(@registers[after_register] & 0xff) }

internal fn Settings.set_kept_after(edit self, count: u8) { @registers[after_register] = count }

// Returns none if the comparator is switched off.
internal fn Settings.comparator(self, id: ComparatorId) -> Comparator? {
  source = @registers[source_bank + id]
  if (source & enable_bit) == 0 { return none }
  lines: Lines = if (source & data_bit) == 0 { :address } else { :data }
  Comparator { lines, mask: @registers[mask_bank + id], value: @registers[value_bank + id] }
}

// Those that are switched on.
internal fn Settings.comparators(self) -> List<Comparator> {
  claim every comparator in result {
    any id in 0..comparator_count { @comparator(id) == comparator }
  }

  claim every id in 0..comparator_count {
    if @comparator(id) is some(comparator) { result.has(comparator) }
  }

  var comparators = List<Comparator>()
  for id in 0..comparator_count {
    if @comparator(id) is some(comparator) { comparators.push(comparator) }
  }

  comparators
}

internal fn Settings.set_comparator(edit self, id: ComparatorId, comparator: Comparator) {
  @registers[source_bank + id] = enable_bit | (if comparator.lines is :data { data_bit } else { 0 })
  @registers[mask_bank + id] = comparator.mask
  @registers[value_bank + id] = comparator.value
}

internal fn Settings.counter(self, id: CounterId) -> CounterHits {
  Int(@registers[counter_bank + id] & 0xffff) + 1
}

internal fn Settings.set_counter(edit self, id: CounterId, hits: CounterHits) {
  @registers[counter_bank + id] = u32(hits - 1)
}

internal fn Settings.state(self, id: StateId) -> State {
  word = @registers[state_bank + id]
  State {
    counter: if (word & counted_bit) == 0 { none } else { Int((word >> counter_shift) & 1) },
    next: Int((word >> next_shift) & 7),
    recount: Int((word >> recount_shift) & 7),
    fires: (word & fire_bit) != 0,
  }
}

internal fn Settings.set_state(edit self, id: StateId, state: State) {
  var word = (u32(state.next) << next_shift) | (u32(state.recount) << recount_shift)
  if state.counter is some(counter) { word |= counted_bit | (u32(counter) << counter_shift) }
  if state.fires { word |= fire_bit }
  @registers[state_bank + id] = word
}

// How many hits it takes to leave a state.
internal fn Settings.hits_needed(self, id: StateId) -> CounterHits {
  if @state(id).counter is some(counter) { @counter(counter) } else { 1 }
}

// Bit n of `outputs` says whether comparator n matched.
internal fn Settings.table_entry(self, state: StateId, kind: Kind, outputs: u8) -> Action {
  (index, shift) = entry_place(state, kind, outputs)
  Action.all[Int((@registers[index] >> shift) & 3)]
}

internal fn Settings.set_table_entry(
  edit self,
  state: StateId,
  kind: Kind,
  outputs: u8,
  action: Action,
) {
  (index, shift) = entry_place(state, kind, outputs)
  @registers[index] = (@registers[index] & ~(u32(3) << shift)) | (u32(Int(action)) << shift)
}

fn entry_place(state: StateId, kind: Kind, outputs: u8) -> (Int, Int) {
  start = action_bank + (state * 3 + Int(kind)) * words_per_table
  (start + Int(outputs) / 16, Int(outputs) % 16 * 2)
}

internal fn Settings.is_matched(self, id: ComparatorId, access: Access) -> Bool {
  @comparator(id) is some(comparator) and comparator.matches(access)
}

internal fn Settings.outputs(self, access: Access) -> u8 {
  var outputs: u8 = 0
  for id in 0..comparator_count {
    if @is_matched(id, access) { outputs |= u8(1) << id }
  }

  outputs
}

internal fn Settings.action(self, state: StateId, access: Access) -> Action {
  @table_entry(state, access.kind, @outputs(access))
}

// Whether the buffer leaves out the accesses of this kind that give these outputs.
internal fn Settings.skips(self, kind: Kind, outputs: u8) -> Bool {
  (index, shift) = skip_place(kind, outputs)
  ((@registers[index] >> shift) & 1) == 1
}

internal fn Settings.set_skip(edit self, kind: Kind, outputs: u8) {
  (index, shift) = skip_place(kind, outputs)
  @registers[index] |= u32(1) << shift
}

fn skip_place(kind: Kind, outputs: u8) -> (Int, Int) {
  (skip_bank + Int(kind) * skip_words_per_kind + Int(outputs) / 32, Int(outputs) % 32)
}

internal fn Settings.passes(self, access: Access) -> Bool {
  not @skips(access.kind, @outputs(access))
}

// Whether any SKIP bit is set.
internal fn Settings.has_filter(self) -> Bool {
  claim result or every access: Access { @passes(access) }

  @registers[skip_bank..skip_bank + skip_words].any(word => word != 0)
}

// Whether every access after the trigger is recorded, whatever the SKIP bits say.
internal fn Settings.filter_ends(self) -> Bool { (@registers[filter_register] & ends_bit) != 0 }

internal fn Settings.set_filter_ends(edit self) { @registers[filter_register] = ends_bit }

// The state that the unit is in, and the hits that it has counted there.
internal data UnitProgress { state: StateId = 0, hits: u16 = 0 }

// Returns where an action takes the unit, or none if it fires. Every move to a state, even the same
// one, starts its counter again, which is why states can share a counter.
internal fn Settings.next_progress(self, progress: UnitProgress, action: Action) -> UnitProgress? {
  state = @state(progress.state)
  match action {
    :ignore => progress
    :reset => UnitProgress {}
    :recount => UnitProgress { state: state.recount }
    :count if Int(progress.hits) + 1 < @hits_needed(progress.state) => UnitProgress {
      ..progress,
      hits: progress.hits + 1,
    }
    :count => if state.fires { none } else { UnitProgress { state: state.next } }
  }
}

// Moves the unit on until it fires, and returns the index of the access that fired it. This is the
// unit's definition, so it's written to be plain.
internal fn Settings.run(self, edit progress: UnitProgress, activity: [Access]) -> Int? {
  claim result == @fires_from(old progress, activity, 0)

  for index, access in activity {
    progress = @next_progress(progress, @action(progress.state, access)) else return index
  }

  none
}

// Returns the position of the access on which a unit with these settings fires, if any.
pub fn Settings.evaluate(self, activity: [Access]) -> Int? {
  claim result == @fires_from(UnitProgress {}, activity, 0)

  var progress = UnitProgress {}
  @run(edit progress, activity)
}

// What `run` returns if it gets to an index with this progress.
internal spec fn Settings.fires_from(
  self,
  progress: UnitProgress,
  activity: [Access],
  index: Int,
) -> Int? {
  decreases activity.size - index
  claim if result is some(trigger) { 0 <= index <= trigger < activity.size }

  if not (0 <= index < activity.size) { return none }
  match @next_progress(progress, @action(progress.state, activity[index])) {
    some(next) => @fires_from(next, activity, index + 1)
    none => index
  }
}

// Where some activity takes the unit, or none if it fires on the way.
internal spec fn Settings.progress_after(
  self,
  start: UnitProgress,
  activity: [Access],
) -> UnitProgress? {
  last = activity.last() else return start
  progress = try @progress_after(start, activity[..activity.size - 1])
  @next_progress(progress, @action(progress.state, last))
}
