// Shares the two counters among a request's repeat counts.
//
// A step may be spread over several states, each of which takes one hit or one counter's worth. So
// counters of 100 and 7 also make 200, 101 and 107, if there's a state to spare for each.

// How many of a step's states take a single hit, and how many use each counter.
internal data Split { singles: Int, firsts: Int, seconds: Int }

fn Split.states(self) -> Int { @singles + @firsts + @seconds }

// The hits that each counter is set to. One that isn't needed is left at 1.
internal data Counters { first: Int, second: Int }

internal data Plan { counters: Counters, splits: List<Split> }

internal fn Plan.states(self) -> Int { @splits.sum(split => split.states()) }

// Returns a plan with the fewest states, or none if no setting of the counters fits.
internal fn plan_counters(repeats: [Int], states: Int, max_hits: Int) -> Plan? {
  // The most that one step can have, since every other step needs one.
  max_states = states - repeats.size + 1

  var best: Plan? = none
  for counters in candidates(repeats, max_states) {
    if not (1 <= counters.first <= max_hits and 1 <= counters.second <= max_hits) { continue }
    plan = plan_with(counters, repeats, max_states) else continue
    if plan.states() <= states and plan.states() < (best?.states() else states + 1) { best = plan }
  }

  best
}

// Lists enough settings that one of them is as good as any, with those for one counter first.
//
// Each step gives an equation: repeats = singles + firsts * first + seconds * second. If two steps
// use the counters in different ratios, their equations fix both counters. Otherwise a step's
// counted hits can be spread evenly over its counted states, which takes two counters that differ
// by one at most.
fn candidates(repeats: [Int], max_states: Int) -> Set<Counters> {
  splits = counted_splits(max_states)
  var alone = Set.of([Counters { first: 1, second: 1 }]), paired = Set<Counters>()
  for index, hits in repeats {
    for split in splits {
      share = (hits - split.singles) / (split.firsts + split.seconds)
      alone.add(Counters { first: share, second: 1 })
      paired.add(Counters { first: share + 1, second: share })

      for other_hits in repeats[..index] {
        for other_split in splits {
          if solve(hits, split, other_hits, other_split) is some(counters) { paired.add(counters) }
        }
      }
    }
  }

  alone.union(paired)
}

// Every split that uses a counter.
fn counted_splits(max_states: Int) -> List<Split> {
  var splits = List<Split>()
  for singles in 0..max_states {
    for firsts in 0..=max_states - singles {
      for seconds in 0..=max_states - singles - firsts {
        if firsts + seconds > 0 { splits.push(Split { singles, firsts, seconds }) }
      }
    }
  }

  splits
}

// Solves two steps' equations by Cramer's rule, if they have one solution in whole numbers.
fn solve(a_hits: Int, a: Split, b_hits: Int, b: Split) -> Counters? {
  determinant = a.firsts * b.seconds - a.seconds * b.firsts
  if determinant == 0 { return none }

  (a_counted, b_counted) = (a_hits - a.singles, b_hits - b.singles)
  first = a_counted * b.seconds - a.seconds * b_counted
  second = a.firsts * b_counted - a_counted * b.firsts
  if first % determinant != 0 or second % determinant != 0 { return none }
  Counters { first: first / determinant, second: second / determinant }
}

fn plan_with(counters: Counters, repeats: [Int], max_states: Int) -> Plan? {
  var splits = List<Split>()
  for hits in repeats { splits.push(try shortest_split(hits, counters, max_states)) }
  Plan { counters, splits }
}

fn shortest_split(hits: Int, counters: Counters, max_states: Int) -> Split? {
  var best: Split? = none
  for seconds in 0..=max_states {
    for firsts in 0..=max_states - seconds {
      singles = hits - firsts * counters.first - seconds * counters.second
      split = Split { singles, firsts, seconds }
      if singles >= 0 and split.states() < (best?.states() else max_states + 1) { best = split }
    }
  }

  best
}
