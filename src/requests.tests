// Builds steps and requests from lists, for any test.

import ./pattern { Pattern }
import ./request { Request, Step }

pub fn step_of(hits: [Pattern], recounts: [Pattern] = [], resets: [Pattern] = []) -> Step {
  var step = Step.on(hits[0])
  for pattern in hits[1..] { step = step.or_on(pattern) }
  for pattern in recounts { step = step.recount_on(pattern) }
  for pattern in resets { step = step.reset_on(pattern) }
  step
}

pub fn sequence(steps: [Step], resets: [Pattern] = []) -> Request {
  var request = Request.new(steps[0])
  for step in steps[1..] { request = request.then(step) }
  for reset in resets { request = request.reset_on(reset) }
  request
}

pub fn with_filter(take request: Request, record_only: [Pattern], leave_out: [Pattern]) -> Request {
  for pattern in record_only { request = request.record_only(pattern) }
  for pattern in leave_out { request = request.leave_out(pattern) }
  request
}
