// Why a request can fire just when none of its steps is stuck.

part of stuck

// The request that is cut down to its first steps can fire just when none of them is stuck. With
// so few steps, a list has room for all their hits.
pub proof fn fires_unless_stuck(request: Request, steps: Int) {
  require 1 <= steps <= request.steps.size <= 8
  claim can_fire(request.cut_to(steps)) == can_finish(request, steps)

  cut = request.cut_to(steps)
  if can_finish(cut, steps) { can_end_from(cut, Progress {}) }
  prove every index in 0..steps {
    if is_stuck(cut, index) { not can_fire(cut) }
  } by {
    stuck_never_fires(cut, index)
  }
}

pub proof fn stuck_never_fires(request: Request, stuck: Int) {
  require is_stuck(request, stuck)
  claim not can_fire(request)

  prove every activity: List<Access> { request.ends_from(Progress {}, activity, 0) is none } by {
    never_gets_past(request, stuck, Progress {}, activity, 0)
  }
}

proof fn never_gets_past(
  request: Request,
  stuck: Int,
  progress: Progress,
  activity: [Access],
  position: Int,
) {
  require is_stuck(request, stuck), progress.step <= stuck
  decreases activity.size - position
  claim request.ends_from(progress, activity, position) is none

  if 0 <= position < activity.size {
    if request.next_progress(progress, request.action(progress.step, activity[position]))
        is some(next) {
      never_gets_past(request, stuck, next, activity, position + 1)
    }
  }
}

// No step takes 2^32 hits.
spec fn most_hits_left(request: Request, progress: Progress) -> Int {
  (request.steps.size - progress.step) * (1 << 32) - progress.hits
}

spec fn is_ending(request: Request, progress: Progress, activity: [Access]) -> Bool {
  activity.size <= most_hits_left(request, progress)
    and request.ends_from(progress, activity, 0) is not none
}

spec fn can_end(request: Request, progress: Progress) -> Bool {
  any activity: List<Access> { is_ending(request, progress, activity) }
}

// The activity is an access that counts, and then whatever ends the request from there.
proof fn can_end_from(request: Request, progress: Progress) {
  require progress.step < request.steps.size <= 8, can_finish(request, request.steps.size)
  require progress.hits < request.steps[progress.step].repeats
  decreases most_hits_left(request, progress)
  claim can_end(request, progress)

  if request.next_progress(progress, :count) is some(next) { can_end_from(request, next) }
  prove every hit: Access {
    if counts(request, progress.step, hit) { can_end(request, progress) }
  } by {
    match request.next_progress(progress, :count) {
      none => ending_is_enough(request, progress, [hit])
      some(next) => {
        prove every rest: List<Access> {
          if is_ending(request, next, rest) { can_end(request, progress) }
        } by {
          ends_later(request, next, hit, rest, 0)

          // This is the activity.
          ending_is_enough(request, progress, [hit] + rest)
        }
      }
    }
  }
}

proof fn ending_is_enough(request: Request, progress: Progress, activity: List<Access>) {
  require request.steps.size <= 8, is_ending(request, progress, activity)
  claim can_end(request, progress)
}

// What came before a position matters only through the progress.
proof fn ends_later(
  request: Request,
  progress: Progress,
  first: Access,
  rest: [Access],
  position: Int,
) {
  require position >= 0
  decreases rest.size - position
  claim (request.ends_from(progress, [first] + rest, position + 1) is none)
    == (request.ends_from(progress, rest, position) is none)

  if position < rest.size
      and progress.step < request.steps.size
      and request.next_progress(progress, request.action(progress.step, rest[position]))
        is some(next) {
    ends_later(request, next, first, rest, position + 1)
  }
}
