// Places a request on the trace unit.

part proofs/compiler

import ./comparators { comparators_for }
import ./counters { Plan, plan_counters, takes_enough_states, two_counts_fit }
import ./coverage { Coverage, checks_of, covering_stands_for }
import ./faithful { filter_alike, fire_together, is_faithful }
import ./filter { can_record, passes_nothing, tell_filter }
import ./refusal { Refusal }
import ./request { Progress, Request }
import ./settings { CounterId, Settings, State, comparator_count, max_counter_hits, state_count }
import ./stuck { can_finish, first_stuck_step, is_first_stuck, is_stuck }

// If several resources run out, the refusal names the first of states, counters, comparators and
// buffer. Only a request that fits is refused for a stuck step, and last of all for a filter that
// nothing passes.
pub fn compile(request: Request) -> Settings fails Refusal {
  claim if succeeds {
    fire_together(request, result) and filter_alike(request, result)
  }

  claim if succeeds { result.kept_after() == request.wanted_after() }
  claim if states_needed(request) > 8 {
    fails :states(needed) and needed == states_needed(request)
  } else if not counts_fit(request, 8) {
    fails :counters
  } else if comparators_for(request).size > 8 and request.is_filtered() {
    fails :comparators_with_filter(needed, without)
      and needed == comparators_for(request).size
      and without == comparators_for(request.trigger_alone()).size
  } else if comparators_for(request).size > 8 {
    fails :comparators(needed) and needed == comparators_for(request).size
  } else if request.wanted_after() + 1 > 256 {
    fails :buffer(needed) and needed == request.wanted_after() + 1
  } else if not can_finish(request, request.steps.size) {
    fails :never_fires(step) and is_stuck(request, step - 1) and can_finish(request, step - 1)
  } else if passes_nothing(request) {
    fails :records_nothing
  } else {
    succeeds
  }

  claim if succeeds { result == place(request).settings }

  // A refusal never overstates the states, so it never turns away counts that would have fit.
  claim if fails :states(needed) { not counts_fit(request, needed - 1) } by {
    states_are_needed(request)
  }

  Placement { settings, stuck_step } = place(request)
  if stuck_step is some(step) { fail :never_fires(step + 1) }
  if not can_record(request) { fail :records_nothing }
  settings
}

// A request's settings, and the index of its first stuck step if it has one.
pub data Placement { settings: Settings, stuck_step: Int? }

// Fits the request onto the unit, even if it can never fire or record. It's `pub` for the generated
// tests, which check sharing and firing on every request that they draw.
pub fn place(request: Request) -> Placement fails Refusal {
  claim if succeeds { fire_together(request, result.settings) }
  claim if succeeds { filter_alike(request, result.settings) }
  claim if succeeds { result.settings.kept_after() == request.wanted_after() }
  claim if succeeds { is_first_stuck(request, result.stuck_step) }

  plan = plan_for(request)
  comparators = comparators_for(request)
  if comparators.size > comparator_count {
    if not request.has_filter() { fail :comparators(comparators.size) }
    fail :comparators_with_filter(comparators.size, comparators_for(request.without_filter()).size)
  }

  kept_after = u8.of(request.kept_after) else fail :buffer(Int(request.kept_after) + 1)

  var settings = Settings.cleared()
  for id, comparator in comparators { settings.set_comparator(id, comparator) }
  entries = set_states(edit settings, plan)
  checks = checks_of(request, settings)
  coverage = Coverage(checks)
  proof covering_stands_for(coverage, checks, request, settings)
  fill_tables(edit settings, request, entries, coverage)
  settings.set_kept_after(kept_after)
  if request.filter_ends() { settings.set_filter_ends() }

  if not is_faithful(request, settings, entries) { panic("the settings don't match the request") }
  Placement { settings, stuck_step: first_stuck_step(request, coverage) }
}

// A state takes 65,536 hits at most, and never serves two steps.
pub spec fn states_needed(request: Request) -> Int {
  request.steps.sum(step => (step.repeats + 65_535) / 65_536)
}

// Some setting of the two counters makes every step's count, in this many states.
pub spec fn counts_fit(request: Request, states: Int) -> Bool {
  any plan: Plan {
    plan.fits(request.steps.map(step => Int(step.repeats)), states, 65_536)
  }
}

fn plan_for(request: Request) -> Plan {
  claim if states_needed(request) > 8 {
    fails :states(needed) and needed == states_needed(request)
  } else if not counts_fit(request, 8) {
    fails :counters
  } else {
    succeeds
  }

  repeats = request.steps.map(step => Int(step.repeats))

  // It would need this many states however many counters there were.
  fewest_states = repeats.sum(hits => hits.ceil_div(max_counter_hits))
  if fewest_states > state_count { fail Refusal.states(fewest_states) }

  plan_counters(repeats, state_count, max_counter_hits) else fail Refusal.counters
}

// Chains the states in order, and returns how far the request has got when each is entered.
fn set_states(edit settings: Settings, plan: Plan) -> List<Progress> {
  settings.set_counter(0, plan.counters.first)
  settings.set_counter(1, plan.counters.second)

  var entries = List<Progress>()
  for step, split in plan.splits {
    recount = entries.size
    counters = List<CounterId?>.filled(split.firsts, 0)
      + List<CounterId?>.filled(split.seconds, 1)
      + List<CounterId?>.filled(split.singles, none)

    var hits = 0
    for counter in counters {
      id = entries.size
      fires = id == plan.states() - 1
      settings.set_state(id, State {
        counter,
        next: if fires { 0 } else { id + 1 },
        recount,
        fires,
      })

      entries.push(Progress { step, hits })
      hits += settings.hits_needed(id)
    }
  }

  entries
}

// Shows the comparators every sort of access, and records what the request does with it.
fn fill_tables(edit settings: Settings, request: Request, entries: [Progress], coverage: Coverage) {
  for address in coverage.addresses {
    for access in coverage.accesses_at(address) {
      outputs = settings.outputs(access)
      if not request.passes(access) { settings.set_skip(access.kind, outputs) }
      for state, entry in entries {
        settings.set_table_entry(state, access.kind, outputs, request.action(entry.step, access))
      }
    }
  }
}
