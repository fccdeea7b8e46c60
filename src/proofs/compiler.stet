// Why a refusal for states or counters is true of the request.

part of compiler

// No setting of the counters gets by with fewer.
proof fn states_are_needed(request: Request) {
  claim not counts_fit(request, states_needed(request) - 1)

  repeats = request.steps.map(step => Int(step.repeats))
  prove every plan: Plan {
    if plan.fits(repeats, states_needed(request) - 1, 65_536) { false }
  } by {
    takes_enough_states(plan, repeats, states_needed(request) - 1)
  }
}

// Up to eight steps with two counts between them, apart from 1, are never short of states or
// counters.
pub proof fn shared_counts_fit(request: Request, first: Int, second: Int) {
  require request.steps.size <= 8, 1 <= first <= 65_536, 1 <= second <= 65_536
  require every step in request.steps {
    step.repeats == 1 or step.repeats == first or step.repeats == second
  }

  claim if compile(request) fails refusal {
    refusal is :comparators(_)
      | :comparators_with_filter(_, _)
      | :buffer(_)
      | :never_fires(_)
      | :records_nothing
  }

  two_counts_fit(request.steps.map(step => Int(step.repeats)), first, second)
}

// If a request fits with no filter, a filter that its comparators can already tell adds none.
pub proof fn told_filter_adds_none(request: Request) {
  require comparators_for(request.trigger_alone()).size <= 8
  require tell_filter(comparators_for(request.trigger_alone()), request)
  claim comparators_for(request).size <= comparators_for(request.trigger_alone()).size
}
