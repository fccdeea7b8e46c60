// A request is a sequence of steps. This module says what one means, without any thought for the
// trace unit, so it's the reference that the compiled trigger has to agree with.
//
// The trigger is only proved to agree with the request as it's stored. So each call that builds one
// claims that it adds what it's given, and forgets nothing that an earlier call said.

part proofs/request

import ./action { Action }
import ./bus { Access }
import ./condition { can_match }
import ./invalid { Invalid }
import ./pattern { Check, Pattern }

// Waits for some number of hits. Other accesses may come between them.
pub type Step {
  internal readonly hits: List<Pattern>,
  internal readonly repeats: u32 = 1,
  internal readonly recounts: List<Pattern> = [],
  internal readonly resets: List<Pattern> = [],
} where repeats >= 1

pub fn Step.on(take hit: Pattern) -> Step {
  claim result == (Step { hits: [old hit], repeats: 1, recounts: [], resets: [] })

  Step { hits: [hit] }
}

// An access that matches several of a step's patterns is still one hit.
pub fn Step.or_on(take self, take hit: Pattern) -> Step {
  claim result == (Step { ..old self, hits: old @hits + [old hit] })

  @hits.push(hit)
  self
}

pub fn Step.times(take self, repeats: u32) -> Step fails Invalid {
  claim fails == (repeats == 0)
  claim if succeeds { result == (Step { ..old self, repeats }) }

  if repeats == 0 { fail :zero_repeats }
  @repeats = repeats
  self
}

// While this step is waited for, the pattern makes it forget its hits. Earlier steps stay done.
pub fn Step.recount_on(take self, take pattern: Pattern) -> Step {
  claim result == (Step { ..old self, recounts: old @recounts + [old pattern] })

  @recounts.push(pattern)
  self
}

// While this step is waited for, the pattern starts the whole request over.
pub fn Step.reset_on(take self, take pattern: Pattern) -> Step {
  claim result == (Step { ..old self, resets: old @resets + [old pattern] })

  @resets.push(pattern)
  self
}

// Which accesses the buffer records. It has no say in where the trigger fires.
internal data Filter {
  record_only: List<Pattern> = [],
  leave_out: List<Pattern> = [],
  ends_at_trigger: Bool = false,
}

pub type Request {
  internal readonly steps: List<Step>,
  internal readonly resets: List<Pattern> = [],
  internal readonly kept_after: u32 = 128,
  internal readonly filter: Filter = Filter {},
} where steps.size >= 1

pub fn Request.new(take first: Step) -> Request {
  claim result == (Request {
    steps: [old first],
    resets: [],
    kept_after: 128,
    filter: Filter { record_only: [], leave_out: [], ends_at_trigger: false },
  })

  Request { steps: [first] }
}

// The access that finishes one step is never also a hit of the next.
pub fn Request.then(take self, take next: Step) -> Request {
  claim result == (Request { ..old self, steps: old @steps + [old next] })

  @steps.push(next)
  self
}

// The pattern starts the request over during any step, including those that are added later.
pub fn Request.reset_on(take self, take pattern: Pattern) -> Request {
  claim result == (Request { ..old self, resets: old @resets + [old pattern] })

  @resets.push(pattern)
  self
}

// How many accesses to record after the trigger. The rest of the buffer has those before it.
pub fn Request.keep_after(take self, count: u32) -> Request {
  claim result.wanted_after() == count
  claim result.steps == old @steps and result.resets == old @resets and result.filter == old @filter

  @kept_after = count
  self
}

// Once there's such a pattern, an access has to match one of them to be recorded.
pub fn Request.record_only(take self, take pattern: Pattern) -> Request {
  claim result == (Request {
    ..old self,
    filter: Filter { ..old @filter, record_only: old @filter.record_only + [old pattern] },
  })

  @filter.record_only.push(pattern)
  self
}

// An access that matches isn't recorded, even if it matches a pattern of `record_only`.
pub fn Request.leave_out(take self, take pattern: Pattern) -> Request {
  claim result == (Request {
    ..old self,
    filter: Filter { ..old @filter, leave_out: old @filter.leave_out + [old pattern] },
  })

  @filter.leave_out.push(pattern)
  self
}

// Records every access after the trigger, to show what code ran next.
pub fn Request.end_filter_at_trigger(take self) -> Request {
  claim result == (Request { ..old self, filter: Filter { ..old @filter, ends_at_trigger: true } })

  @filter.ends_at_trigger = true
  self
}

// Whether the access passes the filter, so long as that hasn't ended.
pub fn Request.passes(self, access: Access) -> Bool {
  claim result
    == ((every pattern in @filter.leave_out { not pattern.matches(access) })
      and (@filter.record_only.size == 0
        or any pattern in @filter.record_only { pattern.matches(access) }))

  not any_matches(@filter.leave_out, access)
    and (@filter.record_only.is_empty() or any_matches(@filter.record_only, access))
}

internal fn Request.has_filter(self) -> Bool {
  not (@filter.record_only.is_empty() and @filter.leave_out.is_empty())
}

internal fn Request.without_filter(self) -> Request { Request { ..self, filter: Filter {} } }

// With no patterns, there's no filter to end.
internal fn Request.filter_ends(self) -> Bool { @has_filter() and @filter.ends_at_trigger }

pub spec fn Request.wanted_after(self) -> Int { @kept_after }

pub spec fn Request.is_filtered(self) -> Bool {
  @filter.record_only.size + @filter.leave_out.size > 0
}

// Whether every access after the trigger is wanted, even one that the filter's patterns rule out.
pub spec fn Request.wants_filter_to_end(self) -> Bool { @is_filtered() and @filter.ends_at_trigger }

// The same request, with no filter.
pub spec fn Request.trigger_alone(self) -> Request {
  Request { steps: @steps, resets: @resets, kept_after: @kept_after }
}

pub spec fn Request.step_count(self) -> Int { @steps.size }

// The same request, with only its first steps.
pub spec fn Request.cut_to(self, count: Int) -> Request {
  if 1 <= count <= @steps.size { Request { ..self, steps: @steps[..count] } } else { self }
}

// Returns the position of the access that finishes the last step, or none if no access does.
pub fn Request.evaluate(self, activity: [Access]) -> Int? {
  claim result == @ends_from(Progress {}, activity, 0)
  claim if result is some(position) { @may_end_at(activity, position) }

  var progress = Progress {}
  for position, access in activity {
    invariant @steps[..progress.step].sum(step => step.repeats) + progress.hits <= position
    invariant @ends_from(progress, activity, position) == @ends_from(Progress {}, activity, 0)

    progress = @next_progress(progress, @action(progress.step, access)) else return position
  }

  none
}

// What has to be true of a trigger, whatever came before it.
pub spec fn Request.may_end_at(self, activity: [Access], position: Int) -> Bool {
  last = @steps[@steps.size - 1]
  @steps.sum(step => step.repeats) - 1 <= position
    and 0 <= position < activity.size
    and (any hit in last.hits { hit.matches(activity[position]) })
    and every reset in @resets + last.resets + last.recounts {
      not reset.matches(activity[position])
    }
}

// What `evaluate` returns if it gets to a position with this progress.
internal spec fn Request.ends_from(
  self,
  progress: Progress,
  activity: [Access],
  position: Int,
) -> Int? {
  decreases activity.size - position

  if not (0 <= position < activity.size and progress.step < @steps.size) { return none }
  match @next_progress(progress, @action(progress.step, activity[position])) {
    some(next) => @ends_from(next, activity, position + 1)
    none => position
  }
}

// The step that's being waited for, and the hits that it has had.
internal data Progress { step: Size = 0, hits: Size = 0 }

// Returns none if the action finishes the request.
internal fn Request.next_progress(self, progress: Progress, action: Action) -> Progress? {
  require progress.step < @steps.size
  claim never panics

  Progress { step, hits } = progress
  match action {
    :ignore => progress
    :reset => Progress {}
    :recount => Progress { step }
    :count if hits + 1 < @steps[step].repeats => Progress { step, hits: hits + 1 }
    :count => if step + 1 < @steps.size { Progress { step: step + 1 } } else { none }
  }
}

internal fn Request.action(self, step: Int, access: Access) -> Action {
  require 0 <= step < @steps.size
  claim never panics

  current = @steps[step]
  if any_matches(@resets, access) or any_matches(current.resets, access) { return :reset }
  if any_matches(current.recounts, access) { return :recount }
  if any_matches(current.hits, access) { :count } else { :ignore }
}

// Every check that `action` can depend on. Those of a pattern that matches nothing have
// no comparators to limit their number, and may be too many to sample.
internal fn Request.checks(self) -> List<Check> {
  claim every check: Check {
    if @makes(check) { result.has(check) }
  }

  checks_in(@resets + @steps.flat_map(step => step.hits + step.recounts + step.resets))
}

fn checks_in(patterns: [Pattern]) -> List<Check> {
  claim every check: Check {
    if is_in(patterns, check) { result.has(check) }
  }

  patterns.filter(pattern => can_match(pattern)).flat_map(pattern => pattern.checks)
}

fn any_matches(patterns: [Pattern], access: Access) -> Bool {
  patterns.any(pattern => pattern.matches(access))
}

internal spec fn Request.makes(self, check: Check) -> Bool {
  is_in(@resets, check) or any step in @steps {
    is_in(step.hits, check) or is_in(step.recounts, check) or is_in(step.resets, check)
  }
}

spec fn is_in(patterns: [Pattern], check: Check) -> Bool {
  any pattern in patterns {
    pattern.checks.has(check) and any access: Access { pattern.matches(access) }
  }
}
