import ./settings { buffer_size, comparator_count, counter_count, state_count }

// The resource that ran out, and how many of it were wanted where that's known. A request that's
// restated may take fewer states, counters or comparators, since not every placement is searched.
//
// A request that has a filter gets `comparators_with_filter` in place of `comparators`, with what
// it takes with the filter and then without.
//
// `never_fires` is for a request that fits, and has the first step that can't be finished, counting
// from 1. `records_nothing` is for one that fits and can fire.
pub type Refusal =
  | comparators(Int)
  | counters
  | states(Int)
  | buffer(Int)
  | never_fires(Int)
  | comparators_with_filter(Int, Int)
  | records_nothing

Refusal is Shown {
  fn text(self) -> Text {
    match self {
      :comparators(needed) => "out of comparators: the best placement found takes {needed}, "
        + "and the unit has {comparator_count}"
      :comparators_with_filter(needed, without) => "out of comparators: the best placement found "
        + "takes {needed} with the filter and {without} without, and the unit has {comparator_count}"
      :counters =>
        "out of counters: the unit's {counter_count} and its spare states can't make these counts"
      :states(needed) =>
        "out of states: the steps as written take at least {needed}, and the unit has {state_count}"
      :buffer(needed) =>
        "out of buffer: the request keeps {needed} accesses, and the unit holds {buffer_size}"
      :never_fires(step) =>
        "never fires: step {step} matches no access, or only accesses that reset or recount"
      :records_nothing => "records nothing: no access passes the filter"
    }
  }
}
