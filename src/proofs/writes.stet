// Why the writes carry the whole of the settings, and mean what REGISTERS.md says.

part of settings

// What came before a CLEAR doesn't matter.
pub proof fn clear_forgets(earlier: [Write], writes: [Write], offset: Int) {
  require writes.first() == (Write { offset: 0x000, value: 1 })
  claim held(earlier + writes, offset) == held(writes, offset)

  if writes.size > 1 { clear_forgets(earlier, writes[..writes.size - 1], offset) }
}

// Until STATE[0] is written, every action leaves the unit in state 0.
pub proof fn waits_for_first_state(writes: [Write], activity: [Access], index: Int) {
  require every write in writes { write.offset != 0x020 }
  decreases activity.size - index
  claim fires_on_rest(writes, 0, 0, activity, index) is none

  unwritten_is_zero(writes, 0x020)
  if 0 <= index < activity.size { waits_for_first_state(writes, activity, index + 1) }
}

proof fn unwritten_is_zero(writes: [Write], offset: Int) {
  require every write in writes { write.offset != offset }
  claim held(writes, offset) == 0

  if writes.size > 0 { unwritten_is_zero(writes[..writes.size - 1], offset) }
}

pub proof fn fires_as_listed(settings: Settings, writes: [Write], activity: [Access]) {
  require settings.is_held_after(writes)
  claim settings.evaluate(activity) == fires_on(writes, activity)

  moves_as_listed(settings, writes, UnitProgress {}, activity, 0)
}

pub proof fn filters_as_listed(settings: Settings, writes: [Write], access: Access) {
  require settings.is_held_after(writes)
  claim settings.passes(access) == not is_skipped(writes, access)
  claim settings.filter_ends() == has_ends(writes)

  outputs_as_listed(settings, writes, access)
}

proof fn moves_as_listed(
  settings: Settings,
  writes: [Write],
  progress: UnitProgress,
  activity: [Access],
  index: Int,
) {
  require settings.is_held_after(writes)
  decreases activity.size - index
  claim settings.fires_from(progress, activity, index)
    == fires_on_rest(writes, progress.state, progress.hits, activity, index)

  if 0 <= index < activity.size {
    acts_as_listed(settings, writes, progress.state, activity[index])
    word = held(writes, 0x020 + 4 * progress.state)
    prove word == settings.registers[state_bank + progress.state]
    prove ((word & counted_bit) == 0) == (((word >> 9) & 1) == 0) by bits
    prove ((word & fire_bit) == 0) == (((word >> 12) & 1) == 0) by bits
    prove held(writes, 0x010) == settings.registers[counter_bank]
    prove held(writes, 0x014) == settings.registers[counter_bank + 1]
    action = settings.action(progress.state, activity[index])
    if settings.next_progress(progress, action) is some(next) {
      moves_as_listed(settings, writes, next, activity, index + 1)
    }
  }
}

proof fn acts_as_listed(settings: Settings, writes: [Write], state: StateId, access: Access) {
  require settings.is_held_after(writes)
  claim Int(settings.action(state, access)) == action_code(writes, state, access)

  outputs_as_listed(settings, writes, access)
}

proof fn outputs_as_listed(settings: Settings, writes: [Write], access: Access) {
  require settings.is_held_after(writes)
  claim settings.outputs(access) == output_bits(writes, access, 8)

  prove every id in 0..comparator_count {
    settings.is_matched(id, access) == is_output_set(writes, access, id)
  } by {
    prove settings.registers[source_bank + id] == held(writes, 0x040 + 4 * id)
    prove settings.registers[mask_bank + id] == held(writes, 0x060 + 4 * id)
    prove settings.registers[value_bank + id] == held(writes, 0x080 + 4 * id)
  }
}
