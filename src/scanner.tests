import random
import ./bus { Lines }
import ./settings { Comparator, State }

// These are settings that the compiler would never make, with loops among the states and gaps among
// the comparators.
fn scrambled(edit rng: random.Rng) -> Settings {
  var settings = Settings.cleared()
  for id in 0..comparator_count {
    mask = u32.wrap(rng.next() & rng.next() & rng.next() & rng.next())
    value = u32.wrap(rng.next()) & (if rng.chance(0.9) { mask } else { 1 })
    lines = Lines.all[rng.below(2)]
    if rng.chance(0.8) {
      settings.set_comparator(id, Comparator { lines, mask, value })
    }
  }

  for id in 0..2 { settings.set_counter(id, 1 + rng.below(5)) }
  for id in 0..state_count {
    counter = if rng.chance(0.5) { some(rng.below(2)) } else { none }
    (next, recount, fires) = (rng.below(8), rng.below(8), rng.chance(0.2))
    settings.set_state(id, State { counter, next, recount, fires })
    for kind in Kind.all {
      for outputs in 0..256 {
        action = if rng.chance(0.6) { Action.all[rng.below(2)] } else { Action.all[rng.below(4)] }
        settings.set_table_entry(id, kind, u8(outputs), action)
      }
    }
  }

  settings
}

test "it moves as the unit's definition does, whatever the registers hold" (seed: u64) {
  var rng = random.new(seed)
  settings = scrambled(edit rng)
  scanner = Scanner(settings)

  var fast = UnitProgress {}, plain = UnitProgress {}
  for size in 0..30 {
    batch = List.filled_by(size, _ => {
      Access {
        kind: Kind.all[rng.below(3)],
        address: u32.wrap(rng.next()),
        value: u32.wrap(rng.next()),
      }
    })

    expect scanner.run(edit fast, batch) == settings.run(edit plain, batch)
    expect fast == plain
  }
}
