import sim

fn states_for(repeats: [Int]) -> Int? { plan_counters(repeats, 8, 65_536)?.states() }

test "steps that happen once need no counter" {
  expect plan_counters([1, 1], 8, 65_536)?.counters == Counters { first: 1, second: 1 }
}

test "equal counts share a counter" {
  expect plan_counters([3, 1, 3, 3], 8, 65_536)?.counters == Counters { first: 3, second: 1 }
  expect states_for([3, 50, 3, 50, 3, 50, 3, 50]) == 8
}

test "a third count is made from spare states" {
  expect states_for([100, 7, 2]) == 4
  expect states_for([100, 7, 107]) == 4
  expect states_for([100, 7, 1, 1, 1, 1, 1, 2]) is none
}

test "the counters needn't hold any of the counts" {
  // These are 2a, a + b, 2b and a + 1, where a is 500 and b is 31.
  expect states_for([1000, 531, 62, 501]) == 8
}

test "a count that's too large for a counter is spread over states" {
  expect states_for([65_536]) == 1
  expect states_for([65_537]) == 2
  expect states_for([8 * 65_536 - 3]) == 8
  expect states_for([8 * 65_536 + 1]) is none
}

// Tries every setting of both counters, and makes each count from them as change is made of coins.
fn fewest_states(repeats: [Int], max_hits: Int) -> Int {
  var fewest = repeats.sum()
  for first in 1..=max_hits {
    for second in 1..=first {
      var states_for_hits: List<Int> = [0]
      for hits in 1..=(repeats.max() else 0) {
        var states = states_for_hits[hits - 1] + 1
        if hits >= first { states = min(states, states_for_hits[hits - first] + 1) }
        if hits >= second { states = min(states, states_for_hits[hits - second] + 1) }
        states_for_hits.push(states)
      }

      fewest = min(fewest, repeats.sum(hits => states_for_hits[hits]))
    }
  }

  fewest
}

test "a plan adds up, and is as short as any that exists" (_run: u8) {
  max_hits = 1 + Sim.below(16)
  repeats = List.filled_by(1 + Sim.below(5), _ => 1 + Sim.below(3 * max_hits))
  fewest = fewest_states(repeats, max_hits)

  plan = plan_counters(repeats, 8, max_hits) else {
    expect fewest > 8
    return
  }

  Counters { first, second } = plan.counters
  expect plan.states() == fewest and fewest <= 8 and first <= max_hits and second <= max_hits
  expect plan.splits.map(s => s.singles + s.firsts * first + s.seconds * second) == repeats
}
