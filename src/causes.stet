// Flattens a request into one list of all that the comparators have to tell.

import ./action { Action }
import ./pattern { Pattern }
import ./request { Request }

// In the stage, an access that matches the pattern leads to the action.
internal data Cause { stage: Stage, owner: Owner, action: Action, pattern: Pattern }

// Where a pattern applies. The request's resets come again in every step.
internal type Stage = step(Int) | filter

// The part of the request that named a pattern.
internal type Owner = step(Int) | request | filter

// Their order decides the order of the comparators, and so the register writes.
internal fn causes_of(request: Request) -> List<Cause> {
  var causes = List<Cause>()
  for index, step in request.steps {
    causes += causes_in(step.hits, :step(index), :step(index), :count)
    causes += causes_in(step.recounts, :step(index), :step(index), :recount)
    causes += causes_in(step.resets, :step(index), :step(index), :reset)
    causes += causes_in(request.resets, :step(index), :request, :reset)
  }

  // The filter asks of the comparators what a step would, since "leave out" beats "record only" as
  // a reset beats a hit.
  causes += causes_in(request.filter.record_only, :filter, :filter, :count)
  causes += causes_in(request.filter.leave_out, :filter, :filter, :reset)
  causes
}

fn causes_in(patterns: [Pattern], stage: Stage, owner: Owner, action: Action) -> List<Cause> {
  patterns.map(pattern => Cause { stage, owner, action, pattern })
}
