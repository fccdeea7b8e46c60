// Finds a step that nothing on the bus could ever finish.

import ./coverage { Coverage }
import ./request { Request }

// Returns the index of the first step that no access counts toward.
internal fn first_stuck_step(request: Request, coverage: Coverage) -> Int? {
  for step in 0..request.steps.size {
    if not can_count(request, step, coverage) { return step }
  }

  none
}

fn can_count(request: Request, step: Int, coverage: Coverage) -> Bool {
  require 0 <= step < request.steps.size

  coverage.addresses.any(address => {
    coverage.accesses_at(address).any(access => request.action(step, access) is :count)
  })
}
