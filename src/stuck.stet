// Finds a step that nothing on the bus could ever finish.
//
// Patterns and filters are searched, since they may have too many bit tests to sample. But only a
// request that fits is asked about here, and its samples have already been made, to fill its
// tables. Going through them again is quicker than a search for each step.

part proofs/stuck

import ./bus { Access, Kind }
import ./coverage { Coverage }
import ./request { Progress, Request }

// No access is a hit of the step at this index without also resetting or recounting.
pub spec fn is_stuck(request: Request, index: Int) -> Bool {
  0 <= index < request.steps.size and every access: Access { not counts(request, index, access) }
}

spec fn counts(request: Request, index: Int, access: Access) -> Bool {
  step = request.steps.get(index) else return false
  (any hit in step.hits { hit.matches(access) })
    and (every recount in step.recounts { not recount.matches(access) })
    and (every reset in step.resets { not reset.matches(access) })
    and every reset in request.resets { not reset.matches(access) }
}

// None of the first so many steps is stuck.
pub spec fn can_finish(request: Request, steps: Int) -> Bool {
  every index in 0..steps { not is_stuck(request, index) }
}

// It's the index of the first stuck step, or none if no step is stuck.
pub spec fn is_first_stuck(request: Request, index: Int?) -> Bool {
  match index {
    some(step) => is_stuck(request, step) and can_finish(request, step)
    none => can_finish(request, request.steps.size)
  }
}

// `request.evaluate` finds a trigger in some activity.
pub spec fn can_fire(request: Request) -> Bool {
  any activity: List<Access> { request.ends_from(Progress {}, activity, 0) is not none }
}

// Returns the index of the first step that no access counts toward.
internal fn first_stuck_step(request: Request, coverage: Coverage) -> Int? {
  proved require coverage.stands_for(request)
  claim is_first_stuck(request, result)

  for step in 0..request.steps.size {
    if not can_count(request, step, coverage) { return step }
  }

  none
}

fn can_count(request: Request, step: Int, coverage: Coverage) -> Bool {
  require 0 <= step < request.steps.size
  proved require coverage.stands_for(request)
  claim result == not is_stuck(request, step)

  coverage.addresses.any(address => counts_at(request, step, coverage, address))
}

fn counts_at(request: Request, step: Int, coverage: Coverage, address: u32) -> Bool {
  require 0 <= step < request.steps.size
  claim if result {
    not is_stuck(request, step)
  } else {
    every value in coverage.values {
      every kind: Kind {
        request.action(step, Access { kind, address, value }) is not :count
      }
    }
  }

  // Few accesses are hits, so asking that first saves going through a long list of resets.
  hits = request.steps[step].hits
  coverage.accesses_at(address).any(access => {
    hits.any(hit => hit.matches(access)) and request.action(step, access) is :count
  })
}
