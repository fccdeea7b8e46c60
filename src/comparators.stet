// Chooses comparators whose outputs are enough to tell what any access does in any step, and
// whether it passes the filter.
//
// The comparators aren't chosen for one pattern at a time. All of a request's ranges on one set of
// lines are considered together, so steps share whatever they can. Where its parts take fewer side
// by side, they're placed that way.

import ./action { Action }
import ./blocks { Run, separating_blocks }
import ./bus { Kind, Lines, all_bits }
import ./condition { can_match }
import ./filter { can_tell_filter }
import ./pattern { Check, Pattern }
import ./request { Filter, Request }
import ./settings { Comparator, comparator_count }

// The list may be longer than the unit has room for. A filter adds nothing to it if the trigger's
// own comparators can tell what passes.
internal fn comparators_for(request: Request) -> List<Comparator> {
  together = search(request)
  if not request.has_filter() { return together }

  alone = search(request.without_filter())
  if together.size <= alone.size { return together }

  // A trigger that doesn't fit may have too many outputs to try, but kinds alone may be enough.
  shared = if alone.size <= comparator_count { alone[..] } else { [] }
  if can_tell_filter(shared, request) { alone } else { together }
}

fn search(request: Request) -> List<Comparator> {
  written = causes_of(request) + filter_causes(request.filter)
  causes = written.filter(cause => can_match(cause.pattern))
  fewest = Lines.all.flat_map(lines => fewest_comparators(causes, lines).into_list())
  if fewest.size <= comparator_count or causes.size == written.size { return fewest }

  // By chance, a pattern that matches nothing can cut the others into blocks that merge better.
  // Dropping it mustn't be what gets a request refused.
  as_written = Lines.all.flat_map(lines => pooled_or_divided(written, lines).into_list())
  if as_written.size <= comparator_count { as_written } else { fewest }
}

// During the step, an access that matches the pattern leads to the action. `owner` is the step that
// named the pattern, or none if the request did. The filter's causes are of no step.
data Cause { step: Int?, owner: Int?, action: Action, pattern: Pattern }

fn causes_of(request: Request) -> List<Cause> {
  var causes = List<Cause>()
  for step, current in request.steps {
    causes += current.hits.map(pattern => Cause { step, owner: step, action: :count, pattern })
      + current.recounts.map(pattern => Cause { step, owner: step, action: :recount, pattern })
      + current.resets.map(pattern => Cause { step, owner: step, action: :reset, pattern })
      + request.resets.map(pattern => Cause { step, owner: none, action: :reset, pattern })
  }

  causes
}

// The filter asks of the comparators what a step would, since "leave out" beats "record only" as a
// reset beats a hit.
fn filter_causes(filter: Filter) -> List<Cause> {
  filter.record_only.map(pattern => Cause { step: none, owner: none, action: :count, pattern })
    + filter.leave_out.map(pattern => Cause { step: none, owner: none, action: :reset, pattern })
}

// No one way of dividing a request is best. A step that pools its lists may lose comparators that
// it had in common with another, and one that's parted from the request's resets needs the edges
// that those hide. So this also tries the lists side by side, and the steps, each just as it would
// be placed alone. A request then never takes more than they add up to.
fn fewest_comparators(causes: [Cause], lines: Lines) -> Set<Comparator> {
  var fewest = pooled_or_divided(causes, lines)
  lists = lists_of(causes)
  if lists.size <= 1 { return fewest }

  for parts in [lists, stages_of(causes)] {
    if parts.size == 1 { continue }
    var apart = Set<Comparator>()

    // allow(may-not-terminate): each part has fewer causes than the whole.
    for part in parts { apart.add_all(fewest_comparators(part, lines)) }
    if apart.size < fewest.size { fewest = apart }
  }

  fewest
}

fn lists_of(causes: [Cause]) -> List<List<Cause>> {
  causes.group_by(cause => (cause.step is none, cause.owner, cause.action)).values()
}

// Divides a request into its trigger and its filter, and a trigger into its steps, each with the
// request's resets.
fn stages_of(causes: [Cause]) -> List<List<Cause>> {
  halves = causes.group_by(cause => cause.step is none)
  if halves.size > 1 { halves.values() } else { causes.group_by(cause => cause.step).values() }
}

// Pooling can cost more than it saves. A list of registers merges into one mask, but not once
// another part's address has cut a hole in it. So this also tries the parts side by side.
fn pooled_or_divided(causes: [Cause], lines: Lines) -> Set<Comparator> {
  pooled = pooled_comparators(causes, lines)
  parts = parts_of(causes, lines)
  if parts.size == 1 { return pooled }

  var apart = Set<Comparator>()

  // allow(may-not-terminate): each of the four ways to divide can only be used once.
  for part in parts { apart.add_all(pooled_or_divided(part, lines)) }
  if apart.size < pooled.size { apart } else { pooled }
}

// Divides a request into its trigger and its filter, a trigger into its steps and its resets, a
// step or a filter into its lists of patterns, and one of those into the patterns that differ only
// in their ranges on these lines.
fn parts_of(causes: [Cause], lines: Lines) -> List<List<Cause>> {
  if causes.any(cause => cause.step is none) and causes.any(cause => cause.step is not none) {
    return causes.group_by(cause => cause.step is none).values()
  }

  by_owner = causes.group_by(cause => cause.owner)
  if by_owner.size > 1 { return by_owner.values() }

  by_action = causes.group_by(cause => cause.action)
  if by_action.size > 1 { return by_action.values() }

  causes.group_by(cause => (copy cause.pattern.kinds, other_checks(cause.pattern, lines))).values()
}

fn pooled_comparators(causes: [Cause], lines: Lines) -> Set<Comparator> {
  var chosen = Set<Comparator>()
  for block in separating_blocks(runs_of(rules_for(causes, lines))) {
    chosen.add(comparator(lines, block.mask, block.value))
  }

  for cause in causes {
    for check in cause.pattern.checks {
      if check.lines == lines and not check.span.is_range() and check.span.mask != 0 {
        chosen.add(comparator(lines, check.span.mask, check.span.low))
      }
    }
  }

  chosen
}

// A comparator that asks whether a bit is set also answers whether it's clear.
fn comparator(lines: Lines, mask: u32, value: u32) -> Comparator {
  Comparator { lines, mask, value: if mask.is_power_of_two() { mask } else { value } }
}

// All that has to hold for a pattern to match, apart from its ranges on the lines in question.
data Context { step: Int?, kind: Kind, checks: List<Check> }

// In the context with this number, a word that passes the ranges causes the action.
data Rule { context: Int, action: Action, ranges: List<Check> }

// The rules are in order of context, and each context's strongest action comes first.
fn rules_for(causes: [Cause], lines: Lines) -> List<Rule> {
  var contexts = Map<Context, Int>(), rules = List<Rule>()
  for cause in causes {
    Cause { step, action, pattern, .. } = cause
    ranges = pattern.checks.filter(check => is_range_on(check, lines))
    others = other_checks(pattern, lines)
    for kind in pattern.kinds {
      context = contexts.get_or_insert(Context { step, kind, checks: copy others }, contexts.size)
      rules.push(Rule { context, action, ranges })
    }
  }

  rules.sorted_by(rule => (rule.context, -Int(rule.action)))
}

// They're sorted, so that the order of the pattern's calls doesn't matter.
fn other_checks(pattern: Pattern, lines: Lines) -> List<Check> {
  pattern.checks.filter(check => not is_range_on(check, lines)).sorted_by(check_order)
}

fn is_range_on(check: Check, lines: Lines) -> Bool {
  check.lines == lines and check.span.is_range()
}

fn check_order(check: Check) -> (Int, Int, u32, u32, u32) {
  (Int(check.lines), Int(check.side), check.span.mask, check.span.low, check.span.high)
}

// Two words are of one class if they cause the same action in every context.
fn runs_of(rules: [Rule]) -> List<Run> {
  var starts = Set.of([u32(0)])
  for rule in rules {
    for range in rule.ranges {
      starts.add(range.span.low)
      if range.span.high < all_bits { starts.add(range.span.high + 1) }
    }
  }

  var classes = Map<List<(Int, Action)>, Int>(), runs = List<Run>()
  for start in starts.into_list().sorted() {
    runs.push(Run { start, class: classes.get_or_insert(actions_of(start, rules), classes.size) })
  }

  runs
}

// The action that wins in each context, where there is one.
fn actions_of(word: u32, rules: [Rule]) -> List<(Int, Action)> {
  var actions = List<(Int, Action)>()
  for rule in rules {
    if rule.ranges.all(range => range.passes(word)) { actions.push((rule.context, rule.action)) }
  }

  actions.dedup_by(((context, _)) => context)
  actions
}
