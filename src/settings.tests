import ./letters { activity }

test "a unit that's been cleared never fires" (accesses: List<Access>) {
  expect Settings.cleared().evaluate(accesses) is none
}

test "a comparator reads back as it was set" (id: ComparatorId, comparator: Comparator) {
  var settings = Settings.cleared()
  settings.set_comparator(id, comparator)
  for other in 0..comparator_count {
    expect settings.comparator(other) == if other == id { some(comparator) } else { none }
  }
}

test "a state reads back as it was set" (id: StateId, state: State, hits: CounterHits) {
  var settings = Settings.cleared()
  settings.set_state(id, state)
  if state.counter is some(counter) { settings.set_counter(counter, hits) }
  expect settings.state(id) == state
  expect settings.hits_needed(id) == if state.counter is none { 1 } else { hits }
}

test "no two table entries share their bits" {
  var settings = Settings.cleared()
  for state in 0..state_count {
    for kind in Kind.all {
      for n in 0..256 {
        expect settings.table_entry(state, kind, u8(n)) == :ignore
        settings.set_table_entry(state, kind, u8(n), :reset)
        settings.set_table_entry(state, kind, u8(n), Action.all[1 + n % 3])
        expect settings.table_entry(state, kind, u8(n)) == Action.all[1 + n % 3]
      }
    }
  }
}

// Waits for a, and then for three of b or c. A k recounts, and an r resets.
fn set_by_hand() -> Settings {
  var settings = Settings.cleared()
  settings.set_comparator(0, Comparator { lines: :address, mask: 0xff, value: 'a' })
  settings.set_comparator(1, Comparator { lines: :address, mask: 0xfe, value: 'b' })
  settings.set_comparator(2, Comparator { lines: :address, mask: 0xff, value: 'k' })
  settings.set_comparator(7, Comparator { lines: :address, mask: 0xff, value: 'r' })
  settings.set_counter(1, 3)
  settings.set_state(0, State { counter: none, next: 5, recount: 0, fires: false })
  settings.set_state(5, State { counter: 1, next: 0, recount: 5, fires: true })
  settings.set_table_entry(0, :write, 0x01, :count)
  settings.set_table_entry(5, :write, 0x02, :count)
  settings.set_table_entry(5, :write, 0x04, :recount)
  settings.set_table_entry(5, :write, 0x80, :reset)
  settings
}

test "the unit follows its tables" {
  settings = set_by_hand()
  expect settings.evaluate(activity("bbbab.cb")) == 7
  expect settings.evaluate(activity("abbkbbb")) == 6
  expect settings.evaluate(activity("abbrbbb")) is none
  expect settings.evaluate(activity("abbrabbb")) == 7
}

test "the listing names each register that's written" {
  expect set_by_hand().listing() == """
    0x000  0x00000001  CLEAR
    0x014  0x00000002  COUNTER[1]
    0x034  0x00001350  STATE[5]
    0x040  0x00000001  SOURCE[0]
    0x044  0x00000001  SOURCE[1]
    0x048  0x00000001  SOURCE[2]
    0x05c  0x00000001  SOURCE[7]
    0x060  0x000000ff  MASK[0]
    0x064  0x000000fe  MASK[1]
    0x068  0x000000ff  MASK[2]
    0x07c  0x000000ff  MASK[7]
    0x080  0x00000061  VALUE[0]
    0x084  0x00000062  VALUE[1]
    0x088  0x0000006b  VALUE[2]
    0x09c  0x00000072  VALUE[7]
    0x240  0x00000004  ACTION[0][write][0]
    0x600  0x00000210  ACTION[5][write][0]
    0x620  0x00000003  ACTION[5][write][8]
    0x020  0x00000005  STATE[0]

    """
}

test "the writes replace whatever the unit held" (state: State, comparator: Comparator) {
  var earlier = Settings.cleared()
  earlier.set_state(7, state)
  earlier.set_comparator(6, comparator)
  earlier.set_counter(0, max_counter_hits)
  earlier.set_table_entry(7, :fetch, 255, :reset)
  expect Settings.from_writes(earlier.writes()) == earlier
  expect Settings.from_writes(earlier.writes() + set_by_hand().writes()) == set_by_hand()
}

test "a write to no register is rejected" {
  write = Write { offset: each(0x011, 0x018, 0x0a0, 0x1fc, 0x800, 0xffff_fffc), value: 0 }
  expect Settings.from_writes([write]) fails :no_register(_)
}

test "a write of reserved bits is rejected" {
  write = Write { offset: each(0x000, 0x004, 0x010, 0x020, 0x040), value: 0x1_0000 }
  expect Settings.from_writes([write]) fails :reserved_bits(_)
}
