// Why the few settings that the search tries do as well as any of the 2^32 that there are.

part of counters

spec fn can_make(hits: Int, counters: Counters, states: Int) -> Bool {
  any split: Split { split.makes(hits, counters) and split.length() <= states }
}

spec fn Split.is_shortest(self, hits: Int, counters: Counters) -> Bool {
  @makes(hits, counters) and every other: Split {
    if other.makes(hits, counters) { @length() <= other.length() }
  }
}

// No split that's tried before this many seconds and firsts is shorter.
spec fn is_best_so_far(
  best: Split?,
  hits: Int,
  counters: Counters,
  max_states: Int,
  seconds: Int,
  firsts: Int,
) -> Bool {
  (if best is some(split) {
    split.makes(hits, counters) and split.length() <= max_states
  } else {
    true
  })
    and every other: Split {
      if other.makes(hits, counters)
          and other.length() <= max_states
          and (other.seconds < seconds or (other.seconds == seconds and other.firsts < firsts)) {
        best is some(split) and split.length() <= other.length()
      }
    }
}

spec fn Split.counted(self) -> Int { @firsts + @seconds }

spec fn Split.is_counted(self, max_states: Int) -> Bool {
  @singles >= 0 and @firsts >= 0 and @seconds >= 0 and @counted() > 0 and @length() <= max_states
}

spec fn has_splits_before(
  splits: [Split],
  max_states: Int,
  singles: Int,
  firsts: Int,
  seconds: Int,
) -> Bool {
  every split: Split {
    splits.has(split)
      == (split.is_counted(max_states)
        and (split.singles < singles
          or (split.singles == singles
            and (split.firsts < firsts or (split.firsts == firsts and split.seconds < seconds)))))
  }
}

spec fn Split.has_ratio_of(self, other: Split) -> Bool {
  @firsts * other.seconds == @seconds * other.firsts
}

// The two steps' equations have these counters as their only solution.
spec fn fix(a_hits: Int, a: Split, b_hits: Int, b: Split, counters: Counters) -> Bool {
  a.makes(a_hits, counters) and b.makes(b_hits, counters) and not a.has_ratio_of(b)
}

spec fn is_solution(
  counters: Counters,
  repeats: [Int],
  step: Int,
  split: Split,
  splits: [Split],
) -> Bool {
  opaque
  0 <= step < repeats.size and any hits in repeats[..step] {
    any other in splits { fix(repeats[step], split, hits, other, counters) }
  }
}

// The counters are the average of what the split's counted states take, or are on either side of
// it.
spec fn is_even(counters: Counters, hits: Int, split: Split) -> Bool {
  if split.counted() <= 0 { return false }
  share = (hits - split.singles) / split.counted()
  (counters.first == share and counters.second == 1)
    or (counters.first == share + 1 and counters.second == share)
}

spec fn is_proposed(
  counters: Counters,
  repeats: [Int],
  step: Int,
  split: Split,
  splits: [Split],
) -> Bool {
  0 <= step < repeats.size
    and (is_even(counters, repeats[step], split)
      or is_solution(counters, repeats, step, split, splits))
}

spec fn has_enough(listed: Set<Counters>, repeats: [Int], splits: [Split]) -> Bool {
  listed.has(Counters { first: 1, second: 1 }) and every counters: Counters {
    every step in 0..repeats.size {
      every split in splits {
        if is_proposed(counters, repeats, step, split, splits) { listed.has(counters) }
      }
    }
  }
}

// What the sets have when `candidates` gets to this split of this step.
spec fn has_enough_before(
  alone: Set<Counters>,
  paired: Set<Counters>,
  repeats: [Int],
  splits: [Split],
  step: Int,
  at: Int,
) -> Bool {
  alone.has(Counters { first: 1, second: 1 }) and every counters: Counters {
    every done in 0..repeats.size {
      every index, split in splits {
        if (done < step or (done == step and index < at))
            and is_proposed(counters, repeats, done, split, splits) {
          alone.has(counters) or paired.has(counters)
        }
      }
    }
  }
}

// The counters make each count in no more states than the plan gives it.
spec fn Plan.is_matched_by(
  self,
  counters: Counters,
  repeats: [Int],
  max_states: Int,
  max_hits: Int,
) -> Bool {
  1 <= counters.first <= max_hits
    and 1 <= counters.second <= max_hits
    and @splits.size == repeats.size
    and every step, split in @splits {
      split.length() <= max_states and can_make(repeats[step], counters, split.length())
    }
}

// No plan that these counters match is shorter than this.
spec fn take_at_least(
  counters: Counters,
  repeats: [Int],
  max_states: Int,
  max_hits: Int,
  length: Int,
) -> Bool {
  every plan: Plan {
    if plan.is_matched_by(counters, repeats, max_states, max_hits) { length <= plan.length() }
  }
}

proof fn shortest_splits_are_best(plan: Plan, repeats: [Int], max_states: Int, max_hits: Int) {
  require plan.splits.size == repeats.size
  require every step, split in plan.splits { split.is_shortest(repeats[step], plan.counters) }
  claim take_at_least(plan.counters, repeats, max_states, max_hits, plan.length())
}

proof fn candidates_are_enough(
  listed: Set<Counters>,
  splits: [Split],
  plan: Plan,
  repeats: [Int],
  states: Int,
  max_hits: Size,
) {
  spec max_states = states - repeats.size + 1

  require plan.fits(repeats, states, max_hits), every hits in repeats { 1 <= hits < 1 << 32 }
  require every split: Split { splits.has(split) == split.is_counted(max_states) }
  require has_enough(listed, repeats, splits)

  claim any counters in listed { plan.is_matched_by(counters, repeats, max_states, max_hits) }

  prove every step, split in plan.splits { split.length() <= max_states } by {
    others_take_one_each(plan.splits, step)
  }

  if plan.splits.find_where(split => split.counted() > 0) is some(first) {
    lead = plan.splits[first]
    prove splits.has(lead)
    if plan.splits.find_where(split => not split.has_ratio_of(lead)) is some(second) {
      // Two ratios fix both counters, so the plan's own are listed.
      other = plan.splits[second]
      prove is_solution(plan.counters, repeats, second, other, splits)
      prove listed.has(plan.counters)
    } else {
      // With one ratio, every step's counted states average the same number of hits.
      share = (repeats[first] - lead.singles) / lead.counted()
      share_is_in_range(lead, repeats[first], plan.counters, max_hits)
      even = if share == max_hits {
        Counters { first: share, second: 1 }
      } else {
        Counters { first: share + 1, second: share }
      }

      prove listed.has(even)
      prove every step, split in plan.splits { can_make(repeats[step], even, split.length()) } by {
        spreads_evenly(lead, repeats[first], split, repeats[step], plan.counters, max_hits, even)
      }
    }
  } else {
    // No step uses a counter, so any setting will do.
    prove plan.is_matched_by(Counters { first: 1, second: 1 }, repeats, max_states, max_hits)
  }
}

proof fn others_take_one_each(splits: [Split], step: Int) {
  require 0 <= step < splits.size, every split in splits { split.length() >= 1 }
  claim splits[step].length() + splits.size - 1 <= splits.sum(split => split.length())
}

proof fn share_is_in_range(split: Split, hits: Int, counters: Counters, max_hits: Int) {
  require split.makes(hits, counters), split.counted() > 0
  require 1 <= counters.first <= max_hits, 1 <= counters.second <= max_hits
  claim 1 <= (hits - split.singles) / split.counted() <= max_hits
}

proof fn spreads_evenly(
  lead: Split,
  lead_hits: Int,
  split: Split,
  hits: Size,
  counters: Counters,
  max_hits: Size,
  even: Counters,
) {
  spec share = (lead_hits - lead.singles) / lead.counted()

  require lead.counted() > 0,
    lead.makes(lead_hits, counters),
    split.makes(hits, counters),
    split.has_ratio_of(lead)
  require 1 <= counters.first <= max_hits, 1 <= counters.second <= max_hits
  require if share == max_hits {
    even.first == share
  } else {
    even.first == share + 1 and even.second == share
  }

  claim can_make(hits, even, split.length())

  counted_hits = hits - split.singles
  prove counted_hits * lead.counted() == (lead_hits - lead.singles) * split.counted()
  prove share * split.counted() <= counted_hits <= (share + 1) * split.counted()
  extra = counted_hits - share * split.counted()
  if share == max_hits {
    prove (Split { singles: split.singles, firsts: split.counted(), seconds: 0 }).makes(hits, even)
  } else {
    prove (Split { singles: split.singles, firsts: extra, seconds: split.counted() - extra }).makes(
      hits, even,
    )
  }
}

// No state takes more than a full counter's hits.
internal proof fn takes_enough_states(plan: Plan, repeats: [Int], states: Int) {
  require plan.fits(repeats, states, 65_536)
  claim repeats.sum(hits => (hits + 65_535) / 65_536) <= states
}

// Steps that count to the same number can use the same counter, and take one state each.
internal proof fn two_counts_fit(repeats: [Int], first: Int, second: Int) {
  require 1 <= first <= 65_536, 1 <= second <= 65_536, repeats.size <= 8
  require every hits in repeats { hits == 1 or hits == first or hits == second }
  claim any plan: Plan { plan.fits(repeats, repeats.size, 65_536) }

  splits = repeats.map(hits => Split {
    singles: Int(hits == 1),
    firsts: Int(hits != 1 and hits == first),
    seconds: Int(hits != 1 and hits != first),
  })

  prove (Plan { counters: Counters { first, second }, splits }).fits(repeats, repeats.size, 65_536)
}
