// Decides whether settings do just what a request says, on every possible night. The compiler's
// searches only propose settings, and nothing that fails here is handed out.

part proofs/faithful

import ./bus { Access, Kind }
import ./coverage { Coverage, alike_act_alike, checks_of, has_checks_of }
import ./filter { can_tell_filter, give_same_outputs, tell_filter }
import ./pattern { Check }
import ./request { Progress, Request }
import ./settings { Comparator, Settings, StateId, UnitProgress, comparator_count, state_count }

// `entries` says how far the request has got when the unit enters each state that's in use.
internal fn is_faithful(request: Request, settings: Settings, entries: [Progress]) -> Bool {
  claim if result {
    fire_together(request, settings) and filter_alike(request, settings)
  }

  if settings.filter_ends() != request.filter_ends() { return false }
  if settings.has_filter() and not request.has_filter() { return false }
  if not (states_agree(request, settings, entries) and tables_agree(request, settings, entries)) {
    return false
  }

  prove every activity: List<Access> {
    settings.fires_from(UnitProgress {}, activity, 0) == request.ends_from(Progress {}, activity, 0)
  } by {
    stay_in_step(request, settings, entries, UnitProgress {}, activity, 0)
  }

  true
}

internal spec fn fire_together(request: Request, settings: Settings) -> Bool {
  every activity: List<Access> {
    settings.fires_from(UnitProgress {}, activity, 0) == request.ends_from(Progress {}, activity, 0)
  }
}

internal spec fn filter_alike(request: Request, settings: Settings) -> Bool {
  (every access: Access { settings.passes(access) == request.passes(access) })
    and settings.filter_ends() == request.wants_filter_to_end()
    and (request.is_filtered() or not settings.has_filter())
}

fn states_agree(request: Request, settings: Settings, entries: [Progress]) -> Bool {
  claim if result { all_states_agree(request, settings, entries) }

  if entries.size > state_count or entries.first() != (Progress {}) { return false }
  for id in 0..entries.size {
    if not state_agrees(request, settings, entries, id) { return false }
  }

  true
}

// The state's hits are all within one step, and each way out leads where the request would go.
fn state_agrees(request: Request, settings: Settings, entries: [Progress], id: StateId) -> Bool {
  require id < entries.size

  Progress { step, hits } = entries[id]
  if step >= request.steps.size { return false }

  state = settings.state(id)
  if entries.get(state.recount) != (Progress { step }) { return false }

  last_hit = hits + settings.hits_needed(id) - 1
  if last_hit >= request.steps[step].repeats { return false }
  match request.next_progress(Progress { step, hits: last_hit }, :count) {
    some(next) => not state.fires and entries.get(state.next) == next
    none => state.fires
  }
}

fn tables_agree(request: Request, settings: Settings, entries: [Progress]) -> Bool {
  proved require fits(request, entries)
  claim if result {
    every access: Access { acts_alike(request, settings, entries, access) }
  }

  // The samples only stand for every access in the filter if the comparators settle what passes.
  if not can_tell_filter(settings.comparators(), request) { return false }

  checks = checks_of(request, settings)
  coverage = Coverage(checks)
  for address in coverage.addresses {
    if not agrees_at(request, settings, entries, coverage, address) { return false }
  }

  prove every access: Access { acts_alike(request, settings, entries, access) } by {
    samples_are_enough(request, settings, entries, checks, coverage, access)
  }

  true
}

fn agrees_at(
  request: Request,
  settings: Settings,
  entries: [Progress],
  coverage: Coverage,
  address: u32,
) -> Bool {
  proved require fits(request, entries)
  claim if result {
    acts_alike_at(request, settings, entries, address, coverage.values)
  }

  accesses = coverage.accesses_at(address)
  for at, access in accesses {
    invariant every done in accesses[..at] { acts_alike(request, settings, entries, done) }

    if settings.passes(access) != request.passes(access) { return false }
    for id, entry in entries {
      if settings.action(id, access) != request.action(entry.step, access) { return false }
    }
  }

  true
}
