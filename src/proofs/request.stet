// Facts about direct evaluation that other proofs use.

part of request

spec fn passes_alike(check: Check, a: Access, b: Access) -> Bool {
  check.span.has(a.on(check.lines)) == check.span.has(b.on(check.lines))
}

// An access matters only through its kind and the checks.
internal proof fn checks_decide_action(request: Request, step: Int, a: Access, b: Access) {
  require 0 <= step < request.steps.size, a.kind == b.kind
  require every check: Check {
    if request.makes(check) { passes_alike(check, a, b) }
  }

  claim request.action(step, a) == request.action(step, b)

  // These are the four lists that `action` looks at.
  checks_decide_match(request.resets, a, b)
  checks_decide_match(request.steps[step].resets, a, b)
  checks_decide_match(request.steps[step].recounts, a, b)
  checks_decide_match(request.steps[step].hits, a, b)
}

proof fn checks_decide_match(patterns: [Pattern], a: Access, b: Access) {
  require a.kind == b.kind
  require every check: Check {
    if is_in(patterns, check) { passes_alike(check, a, b) }
  }

  claim any_matches(patterns, a) == any_matches(patterns, b)

  prove every pattern in patterns {
    if pattern.matches(a) or pattern.matches(b) {
      every check in pattern.checks { is_in(patterns, check) }
    }
  }
}

// A request for one hit ends on the first access that matches.
pub proof fn ends_on_first_match(hit: Pattern, activity: [Access]) {
  claim Request.new(Step.on(hit)).evaluate(activity)
    == activity.find_where(access => hit.matches(access))

  ends_on_next_match(Request.new(Step.on(hit)), hit, activity, 0)
}

proof fn ends_on_next_match(request: Request, hit: Pattern, activity: [Access], start: Int) {
  require request == Request.new(Step.on(hit)), 0 <= start <= activity.size
  require every position in 0..start { not hit.matches(activity[position]) }
  decreases activity.size - start
  claim request.ends_from(Progress {}, activity, start)
    == activity.find_where(access => hit.matches(access))

  if start < activity.size and not hit.matches(activity[start]) {
    ends_on_next_match(request, hit, activity, start + 1)
  }
}

// A request for some hits of one pattern ends on the last of them. So far it has seen `start`
// accesses.
pub proof fn ends_on_last_repeat(
  request: Request,
  hit: Pattern,
  repeats: u32,
  activity: [Access],
  start: Int,
) {
  spec hits = activity[..start].count(access => hit.matches(access))

  require repeats >= 1, 0 <= start <= activity.size, hits < repeats
  require request == Request.new(Step { hits: [hit], repeats })
  decreases activity.size - start

  claim match request.ends_from(Progress { hits }, activity, start) {
    some(position) => 0 <= position < activity.size
      and hit.matches(activity[position])
      and activity[..position].count(access => hit.matches(access)) == repeats - 1
    none => activity.count(access => hit.matches(access)) < repeats
  }

  if start < activity.size and not (hit.matches(activity[start]) and hits + 1 == repeats) {
    ends_on_last_repeat(request, hit, repeats, activity, start + 1)
  }
}
