// Shares the two counters among a request's repeat counts.
//
// A step may be spread over several states, each of which takes one hit or one counter's worth. So
// counters of 100 and 7 also make 200, 101 and 107, if there's a state to spare for each.

part proofs/counters

// How many of a step's states take a single hit, and how many use each counter.
internal data Split { singles: Int, firsts: Int, seconds: Int }

fn Split.states(self) -> Int { @singles + @firsts + @seconds }

// The hits that each counter is set to. One that isn't needed is left at 1.
internal data Counters { first: Int, second: Int }

internal data Plan { counters: Counters, splits: List<Split> }

internal fn Plan.states(self) -> Int {
  claim result == @length()

  @splits.sum(split => split.states())
}

// The split's states take exactly this many hits.
spec fn Split.makes(self, hits: Int, counters: Counters) -> Bool {
  @singles >= 0
    and @firsts >= 0
    and @seconds >= 0
    and @singles + @firsts * counters.first + @seconds * counters.second == hits
}

spec fn Split.length(self) -> Int { @singles + @firsts + @seconds }

spec fn Plan.length(self) -> Int { @splits.sum(split => split.length()) }

// The plan makes every count exactly, on a unit with these limits.
internal spec fn Plan.fits(self, repeats: [Int], states: Int, max_hits: Int) -> Bool {
  1 <= @counters.first <= max_hits
    and 1 <= @counters.second <= max_hits
    and @length() <= states
    and @splits.size == repeats.size
    and every step, split in @splits { split.makes(repeats[step], @counters) }
}

// Returns a plan with the fewest states, or none if no setting of the counters fits.
internal fn plan_counters(repeats: [Int], states: Int, max_hits: Size) -> Plan? {
  proved require every hits in repeats { 1 <= hits < 1 << 32 }
  claim if result is some(plan) { plan.fits(repeats, states, max_hits) }
  claim every other: Plan {
    if other.fits(repeats, states, max_hits) {
      result is some(plan) and plan.length() <= other.length()
    }
  }

  // The most that one step can have, since every other step needs one.
  max_states = states - repeats.size + 1

  var best: Plan? = none
  splits = counted_splits(max_states)
  listed = candidates(repeats, splits)
  for counters in listed {
    invariant if best is some(plan) { plan.fits(repeats, states, max_hits) }
    invariant every tried in listed {
      _rest.has(tried)
        or take_at_least(tried, repeats, max_states, max_hits, best?.length() else states + 1)
    }

    if not (1 <= counters.first <= max_hits and 1 <= counters.second <= max_hits) { continue }
    plan = plan_with(counters, repeats, max_states) else continue
    proof shortest_splits_are_best(plan, repeats, max_states, max_hits)
    spec shorter = min(best?.length() else states + 1, plan.length())
    if plan.states() <= states and plan.states() < (best?.states() else states + 1) { best = plan }

    // The best only gets shorter, so what held for the earlier settings still does.
    prove (best?.length() else states + 1) == shorter
  }

  prove every other: Plan {
    if other.fits(repeats, states, max_hits) { (best?.length() else states + 1) <= other.length() }
  } by {
    candidates_are_enough(listed, splits, other, repeats, states, max_hits)
  }

  best
}

// Lists enough settings that one of them is as good as any, with those for one counter first.
//
// Each step gives an equation: repeats = singles + firsts * first + seconds * second. If two steps
// use the counters in different ratios, their equations fix both counters. Otherwise a step's
// counted hits can be spread evenly over its counted states, which takes two counters that differ
// by one at most.
fn candidates(repeats: [Int], splits: [Split]) -> Set<Counters> {
  claim has_enough(result, repeats, splits)

  var alone = Set.of([Counters { first: 1, second: 1 }]), paired = Set<Counters>()
  for step, hits in repeats {
    invariant has_enough_before(alone, paired, repeats, splits, step, 0)

    for at, split in splits {
      invariant has_enough_before(alone, paired, repeats, splits, step, at)

      share = (hits - split.singles) / (split.firsts + split.seconds)
      alone.add(Counters { first: share, second: 1 })
      paired.add(Counters { first: share + 1, second: share })
      paired.extend(solutions(repeats, step, split, splits))
    }
  }

  alone.union(paired)
}

// The settings that a step's equation fixes, together with an earlier step's.
fn solutions(repeats: [Int], step: Size, split: Split, splits: [Split]) -> List<Counters> {
  require step < repeats.size
  claim every counters: Counters {
    if is_solution(counters, repeats, step, split, splits) { result.has(counters) }
  }

  repeats[..step].flat_map(
    hits => splits.filter_map(other => solve(repeats[step], split, hits, other))
  )
}

// Every split that uses a counter.
fn counted_splits(max_states: Int) -> List<Split> {
  claim every split: Split { result.has(split) == split.is_counted(max_states) }

  var splits = List<Split>()
  for singles in 0..max_states {
    for firsts in 0..max_states - singles + 1 {
      for seconds in 0..max_states - singles - firsts + 1 {
        invariant has_splits_before(splits, max_states, singles, firsts, seconds)

        if firsts + seconds > 0 { splits.push(Split { singles, firsts, seconds }) }
      }
    }
  }

  splits
}

// Solves two steps' equations by Cramer's rule, if they have one solution in whole numbers.
fn solve(a_hits: Int, a: Split, b_hits: Int, b: Split) -> Counters? {
  claim every counters: Counters {
    if fix(a_hits, a, b_hits, b, counters) { result == counters }
  }

  determinant = a.firsts * b.seconds - a.seconds * b.firsts
  if determinant == 0 { return none }

  (a_counted, b_counted) = (a_hits - a.singles, b_hits - b.singles)
  first = a_counted * b.seconds - a.seconds * b_counted
  second = a.firsts * b_counted - a_counted * b.firsts
  prove every counters: Counters {
    if fix(a_hits, a, b_hits, b, counters) {
      first == determinant * counters.first
        and second == determinant * counters.second
        and first % determinant == 0
        and first / determinant == counters.first
        and second % determinant == 0
        and second / determinant == counters.second
    }
  }

  if first % determinant != 0 or second % determinant != 0 { return none }
  Counters { first: first / determinant, second: second / determinant }
}

fn plan_with(counters: Counters, repeats: [Int], max_states: Int) -> Plan? {
  claim match result {
    some(plan) => plan.counters == counters
      and plan.splits.size == repeats.size
      and every step, split in plan.splits { split.is_shortest(repeats[step], counters) }
    none => any hits in repeats { not can_make(hits, counters, max_states) }
  }

  var splits = List<Split>()
  for hits in repeats { splits.push(try shortest_split(hits, counters, max_states)) }
  Plan { counters, splits }
}

fn shortest_split(hits: Int, counters: Counters, max_states: Int) -> Split? {
  claim match result {
    some(split) => split.is_shortest(hits, counters)
    none => not can_make(hits, counters, max_states)
  }

  var best: Split? = none
  for seconds in 0..max_states + 1 {
    for firsts in 0..max_states - seconds + 1 {
      invariant is_best_so_far(best, hits, counters, max_states, seconds, firsts)

      singles = hits - firsts * counters.first - seconds * counters.second
      split = Split { singles, firsts, seconds }
      if singles >= 0 and split.states() < (best?.states() else max_states + 1) { best = split }
    }
  }

  best
}
