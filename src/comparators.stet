// Chooses comparators whose outputs are enough to tell what any access does in any step, and
// whether it passes the filter.
//
// The comparators aren't chosen for one pattern at a time. All of a request's ranges on one set of
// lines are considered together, so steps share whatever they can. Where its parts take fewer side
// by side, they're placed that way.

import ./bus { Lines }
import ./causes { Cause, causes_of }
import ./condition { can_match }
import ./filter { can_tell_filter }
import ./pooling { other_checks, pooled_comparators }
import ./request { Request }
import ./settings { Comparator, comparator_count }

// The list may be longer than the unit has room for. A filter adds nothing to it if the trigger's
// own comparators can tell what passes.
internal fn comparators_for(request: Request) -> List<Comparator> {
  together = search(request)
  if not request.has_filter() { return together }

  alone = search(request.without_filter())
  if together.size <= alone.size { return together }

  // A trigger that doesn't fit may have too many outputs to try, but kinds alone may be enough.
  shared = if alone.size <= comparator_count { alone[..] } else { [] }
  if can_tell_filter(shared, request) { alone } else { together }
}

fn search(request: Request) -> List<Comparator> {
  written = causes_of(request)
  causes = written.filter(cause => can_match(cause.pattern))
  fewest = Lines.all.flat_map(lines => fewest_comparators(causes, lines).into_list())
  if fewest.size <= comparator_count or causes.size == written.size { return fewest }

  // By chance, a pattern that matches nothing can cut the others into blocks that merge better.
  // Dropping it mustn't be what gets a request refused.
  as_written = Lines.all.flat_map(lines => pooled_or_divided(written, lines).into_list())
  if as_written.size <= comparator_count { as_written } else { fewest }
}

// No one way of dividing a request is best. A step that pools its lists may lose comparators that
// it had in common with another, and one that's parted from the request's resets needs the edges
// that those hide. So this also tries the lists side by side, and the steps, each just as it would
// be placed alone. A request then never takes more than they add up to.
fn fewest_comparators(causes: [Cause], lines: Lines) -> Set<Comparator> {
  var fewest = pooled_or_divided(causes, lines)
  lists = lists_of(causes)
  if lists.size <= 1 { return fewest }

  for parts in [lists, stages_of(causes)] {
    if parts.size == 1 { continue }
    var apart = Set<Comparator>()

    // allow(may-not-terminate): each part has fewer causes than the whole.
    for part in parts { apart.add_all(fewest_comparators(part, lines)) }
    if apart.size < fewest.size { fewest = apart }
  }

  fewest
}

fn lists_of(causes: [Cause]) -> List<List<Cause>> {
  causes.group_by(cause => (cause.owner, cause.action)).values()
}

// Divides a request into its trigger and its filter, and a trigger into its steps, each with the
// request's resets.
fn stages_of(causes: [Cause]) -> List<List<Cause>> {
  halves = causes.group_by(cause => cause.stage is :filter)
  if halves.size > 1 { halves.values() } else { causes.group_by(cause => cause.stage).values() }
}

// Pooling can cost more than it saves. A list of registers merges into one mask, but not once
// another part's address has cut a hole in it. So this also tries the parts side by side.
fn pooled_or_divided(causes: [Cause], lines: Lines) -> Set<Comparator> {
  pooled = pooled_comparators(causes, lines)
  parts = parts_of(causes, lines)
  if parts.size == 1 { return pooled }

  var apart = Set<Comparator>()

  // allow(may-not-terminate): each of the four ways to divide can only be used once.
  for part in parts { apart.add_all(pooled_or_divided(part, lines)) }
  if apart.size < pooled.size { apart } else { pooled }
}

// Divides a request into its trigger and its filter, a trigger into its steps and its resets, a
// step or a filter into its lists of patterns, and one of those into the patterns that differ only
// in their ranges on these lines.
fn parts_of(causes: [Cause], lines: Lines) -> List<List<Cause>> {
  if causes.any(cause => cause.stage is :filter)
      and causes.any(cause => cause.stage is not :filter) {
    return causes.group_by(cause => cause.stage is :filter).values()
  }

  by_owner = causes.group_by(cause => cause.owner)
  if by_owner.size > 1 { return by_owner.values() }

  by_action = causes.group_by(cause => cause.action)
  if by_action.size > 1 { return by_action.values() }

  causes.group_by(cause => (copy cause.pattern.kinds, other_checks(cause.pattern, lines))).values()
}
