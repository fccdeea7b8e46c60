// Decides whether settings do just what a request says, on every possible night. The compiler's
// searches only propose settings, and nothing that fails here is handed out.

import ./bus { Access }
import ./coverage { Coverage }
import ./request { Progress, Request }
import ./settings { Settings, StateId, state_count }

// `entries` says how far the request has got when the unit enters each state that's in use.
internal fn is_faithful(request: Request, settings: Settings, entries: [Progress]) -> Bool {
  states_agree(request, settings, entries) and tables_agree(request, settings, entries)
}

fn states_agree(request: Request, settings: Settings, entries: [Progress]) -> Bool {
  if entries.size > state_count or entries.first() != (Progress {}) { return false }
  for id in 0..entries.size {
    if not state_agrees(request, settings, entries, id) { return false }
  }

  true
}

// The state's hits are all within one step, and each way out leads where the request would go.
fn state_agrees(request: Request, settings: Settings, entries: [Progress], id: StateId) -> Bool {
  Progress { step, hits } = entries[id]
  if step >= request.steps.size { return false }

  state = settings.state(id)
  if entries.get(state.recount) != (Progress { step }) { return false }

  last_hit = Progress { step, hits: hits + settings.hits_needed(id) - 1 }
  if last_hit.hits >= request.steps[step].repeats { return false }
  match request.next_progress(last_hit, :count) {
    some(next) => not state.fires and entries.get(state.next) == next
    none => state.fires
  }
}

fn tables_agree(request: Request, settings: Settings, entries: [Progress]) -> Bool {
  coverage = Coverage(request, settings)
  for address in coverage.addresses {
    for access in coverage.accesses_at(address) {
      if not actions_agree(request, settings, entries, access) { return false }
    }
  }

  true
}

fn actions_agree(
  request: Request,
  settings: Settings,
  entries: [Progress],
  access: Access,
) -> Bool {
  for id, entry in entries {
    if settings.action(id, access) != request.action(entry.step, access) { return false }
  }

  true
}
