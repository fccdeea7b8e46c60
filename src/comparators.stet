// Chooses comparators whose outputs are enough to tell what any access does in any step, and
// whether it passes the filter.
//
// Pooling all of a request's patterns lets its steps share whatever they can, but it can cost more
// than it saves. A list of registers merges into one mask, but not once another part's address has
// cut a hole in it. So the search also divides the request, and places the parts side by side.

import ./bus { Lines }
import ./causes { Cause, causes_of }
import ./condition { can_match }
import ./filter { can_tell_filter }
import ./pooling { other_checks, pooled_comparators }
import ./request { Request }
import ./settings { Comparator, comparator_count }

// The list may be longer than the unit has room for. A filter adds nothing to it if the trigger's
// own comparators can tell what passes. It's `pub` for the tests of sharing.
pub fn comparators_for(request: Request) -> List<Comparator> {
  together = search(request)
  if not request.has_filter() { return together }

  alone = search(request.without_filter())
  if together.size <= alone.size { return together }

  // A trigger that doesn't fit may have too many outputs to try, but kinds alone may be enough.
  shared = if alone.size <= comparator_count { alone[..] } else { [] }
  if can_tell_filter(shared, request) { alone } else { together }
}

// A pattern that matches nothing takes no comparator, so it's left out, unless the request only
// fits with it.
fn search(request: Request) -> List<Comparator> {
  written = causes_of(request)
  possible = written.filter(cause => can_match(cause.pattern))
  fewest = fewest_comparators(possible, Strategy.all)
  if fewest.size <= comparator_count or possible.size == written.size { return fewest }
  lucky_fit(written) else fewest
}

// By chance, a pattern that matches nothing can cut the others into blocks that merge better.
// Trying the other strategies here could change the writes of requests that fit by that luck.
fn lucky_fit(written: [Cause]) -> List<Comparator>? {
  comparators = fewest_comparators(written, [:coarse_to_fine])
  if comparators.size <= comparator_count { comparators } else { none }
}

fn fewest_comparators(causes: [Cause], strategies: [Strategy]) -> List<Comparator> {
  Lines.all.flat_map(lines => fewest_on(lines, causes, strategies).into_list())
}

// Tries the causes pooled, and then divided by each strategy. A tie goes to what was tried first.
// Parts that choose the same comparator share it.
fn fewest_on(lines: Lines, causes: [Cause], strategies: [Strategy]) -> Set<Comparator> {
  var fewest = pooled_comparators(causes, lines)
  for strategy in strategies {
    parts = strategy.divide(causes, lines) else continue
    var apart = Set<Comparator>()

    // allow(may-not-terminate): each part has fewer causes than the whole.
    for part in parts { apart.add_all(fewest_on(lines, part, strategy.for_parts)) }
    if apart.size < fewest.size { fewest = apart }
  }

  fewest
}

// No one way of dividing a request is best. A strategy makes the first of its divisions that gives
// several parts, and each part is then searched by the strategies in the last column.
//
// - `coarse_to_fine` pools whichever parts gain by it, at any level.
// - `by_list` keeps a request within what its different lists take alone. A step that pools its
//   lists may lose comparators that it had in common with another.
// - `by_stage` keeps a request within what its trigger and its filter take alone, and a trigger
//   within what its steps do. A step that's parted from the request's resets needs the edges that
//   those hide.
table Strategy   | divisions: [Division]               | for_parts: [Strategy] {
  coarse_to_fine | [:halves, :owners, :lists, :shapes] | [:coarse_to_fine]
  by_list        | [:lists]                            | [:coarse_to_fine]
  by_stage       | [:halves, :stages]                  | [:coarse_to_fine, :by_list, :by_stage]
}

// Returns none if none of its divisions gives several parts.
fn Strategy.divide(self, causes: [Cause], lines: Lines) -> List<List<Cause>>? {
  for division in @divisions {
    if division.divide(causes, lines) is some(parts) { return parts }
  }

  none
}

type Division =
  | halves  // The trigger, and the filter.
  | stages  // Each step, together with the request's resets.
  | owners  // Each step, and the request's resets apart from them.
  | lists   // Each list of patterns, such as one step's hits.
  | shapes  // The patterns that differ only in their ranges on these lines.

fn Division.divide(self, causes: [Cause], lines: Lines) -> List<List<Cause>>? {
  match self {
    :halves => divide_by(causes, cause => cause.stage is :filter)
    :stages if causes.all(cause => cause.owner is :request) => none  // They'd all be alike.
    :stages => divide_by(causes, cause => cause.stage)
    :owners => divide_by(causes, cause => cause.owner)
    :lists => divide_by(causes, cause => (cause.owner, cause.action))
    :shapes =>
      divide_by(causes, cause => (copy cause.pattern.kinds, other_checks(cause.pattern, lines)))
  }
}

// Grouping copies every pattern, so this first asks whether there would be several groups.
fn divide_by<K: Key + Copy>(causes: [Cause], key: pure fn(Cause) -> K) -> List<List<Cause>>? {
  first = key(try causes.first())
  if causes[1..].all(cause => key(cause) == first) { return none }
  causes.group_by(key).values()
}
