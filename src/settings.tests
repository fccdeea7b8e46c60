import ./letters { activity }

test "a unit that's been cleared never fires" (accesses: List<Access>) {
  expect Settings.cleared().evaluate(accesses) is none
}

test "a comparator reads back as it was set" (id: ComparatorId, comparator: Comparator) {
  var settings = Settings.cleared()
  settings.set_comparator(id, comparator)
  for other in 0..comparator_count {
    expect settings.comparator(other) == if other == id { some(comparator) } else { none }
  }
}

test "a state reads back as it was set" (id: StateId, state: State, hits: CounterHits) {
  var settings = Settings.cleared()
  settings.set_state(id, state)
  if state.counter is some(counter) { settings.set_counter(counter, hits) }
  expect settings.state(id) == state
  expect settings.hits_needed(id) == if state.counter is none { 1 } else { hits }
}

test "no two table entries share their bits" {
  var settings = Settings.cleared()
  for state in 0..state_count {
    for kind in Kind.all {
      for n in 0..256 {
        expect settings.table_entry(state, kind, u8(n)) == :ignore
        settings.set_table_entry(state, kind, u8(n), :reset)
        settings.set_table_entry(state, kind, u8(n), Action.all[1 + n % 3])
        expect settings.table_entry(state, kind, u8(n)) == Action.all[1 + n % 3]
      }
    }
  }
}

// Waits for a, and then for three of b or c. A k recounts, and an r resets.
fn set_by_hand() -> Settings {
  var settings = Settings.cleared()
  settings.set_comparator(0, Comparator { lines: :address, mask: 0xff, value: 'a' })
  settings.set_comparator(1, Comparator { lines: :address, mask: 0xfe, value: 'b' })
  settings.set_comparator(2, Comparator { lines: :address, mask: 0xff, value: 'k' })
  settings.set_comparator(7, Comparator { lines: :address, mask: 0xff, value: 'r' })
  settings.set_counter(1, 3)
  settings.set_state(0, State { counter: none, next: 5, recount: 0, fires: false })
  settings.set_state(5, State { counter: 1, next: 0, recount: 5, fires: true })
  settings.set_table_entry(0, :write, 0x01, :count)
  settings.set_table_entry(5, :write, 0x02, :count)
  settings.set_table_entry(5, :write, 0x04, :recount)
  settings.set_table_entry(5, :write, 0x80, :reset)
  settings
}

test "the unit follows its tables" {
  settings = set_by_hand()
  expect settings.evaluate(activity("bbbab.cb")) == 7
  expect settings.evaluate(activity("abbkbbb")) == 6
  expect settings.evaluate(activity("abbrbbb")) is none
  expect settings.evaluate(activity("abbrabbb")) == 7
}
