// Places a request on the trace unit.

import ./comparators { comparators_for }
import ./counters { Plan, plan_counters }
import ./coverage { Coverage }
import ./faithful { fire_together, is_faithful }
import ./refusal { Refusal }
import ./request { Progress, Request }
import ./settings { CounterId, Settings, State, comparator_count, max_counter_hits, state_count }

// If several resources run out, the refusal names the first of states, counters, comparators and
// buffer.
pub fn compile(request: Request) -> Settings fails Refusal {
  claim if succeeds { fire_together(request, result) }
  claim if succeeds { result.kept_after() == request.wanted_after() }

  plan = plan_for(request)
  comparators = comparators_for(request)
  if comparators.size > comparator_count { fail :comparators(comparators.size) }
  kept_after = u8.of(request.kept_after) else fail :buffer(Int(request.kept_after) + 1)

  var settings = Settings.cleared()
  for id, comparator in comparators { settings.set_comparator(id, comparator) }
  entries = set_states(edit settings, plan)
  fill_tables(edit settings, request, entries)
  settings.set_kept_after(kept_after)

  if not is_faithful(request, settings, entries) { panic("the settings don't match the request") }
  settings
}

fn plan_for(request: Request) -> Plan {
  repeats = request.steps.map(step => Int(step.repeats))

  // It would need this many states however many counters there were.
  fewest_states = repeats.sum(hits => hits.ceil_div(max_counter_hits))
  if fewest_states > state_count { fail Refusal.states(fewest_states) }

  plan_counters(repeats, state_count, max_counter_hits) else fail Refusal.counters
}

// Chains the states in order, and returns how far the request has got when each is entered.
fn set_states(edit settings: Settings, plan: Plan) -> List<Progress> {
  settings.set_counter(0, plan.counters.first)
  settings.set_counter(1, plan.counters.second)

  var entries = List<Progress>()
  for step, split in plan.splits {
    recount = entries.size
    counters = List<CounterId?>.filled(split.firsts, 0)
      + List<CounterId?>.filled(split.seconds, 1)
      + List<CounterId?>.filled(split.singles, none)

    var hits = 0
    for counter in counters {
      id = entries.size
      fires = id == plan.states() - 1
      settings.set_state(id, State {
        counter,
        next: if fires { 0 } else { id + 1 },
        recount,
        fires,
      })

      entries.push(Progress { step, hits })
      hits += settings.hits_needed(id)
    }
  }

  entries
}

// Shows the comparators every sort of access, and records what the request does with it.
fn fill_tables(edit settings: Settings, request: Request, entries: [Progress]) {
  coverage = Coverage(request, settings)
  for address in coverage.addresses {
    for access in coverage.accesses_at(address) {
      outputs = settings.outputs(access)
      for state, entry in entries {
        settings.set_table_entry(state, access.kind, outputs, request.action(entry.step, access))
      }
    }
  }
}
