// Chooses comparators for some patterns all at once. Their ranges cut the words into runs that do
// the same thing, and blocks are found that tell those runs apart. Each bit test adds its own.

import ./action { Action }
import ./blocks { Run, separating_blocks }
import ./bus { Kind, Lines, all_bits }
import ./causes { Cause, Stage }
import ./pattern { Check, Pattern }
import ./settings { Comparator }

internal fn pooled_comparators(causes: [Cause], lines: Lines) -> Set<Comparator> {
  var chosen = Set<Comparator>()
  for block in separating_blocks(runs_of(rules_for(causes, lines))) {
    chosen.add(comparator(lines, block.mask, block.value))
  }

  for cause in causes {
    for check in cause.pattern.checks {
      if check.lines == lines and not check.span.is_range() and check.span.mask != 0 {
        chosen.add(comparator(lines, check.span.mask, check.span.low))
      }
    }
  }

  chosen
}

// A comparator that asks whether a bit is set also answers whether it's clear.
fn comparator(lines: Lines, mask: u32, value: u32) -> Comparator {
  Comparator { lines, mask, value: if mask.is_power_of_two() { mask } else { value } }
}

// All that has to hold for a pattern to match, apart from its ranges on the lines in question.
data Context { stage: Stage, kind: Kind, checks: List<Check> }

// In the context with this number, a word that passes the ranges causes the action.
data Rule { context: Int, action: Action, ranges: List<Check> }

// The rules are in order of context, and each context's strongest action comes first.
fn rules_for(causes: [Cause], lines: Lines) -> List<Rule> {
  var contexts = Map<Context, Int>(), rules = List<Rule>()
  for cause in causes {
    Cause { stage, action, pattern, .. } = cause
    ranges = pattern.checks.filter(check => is_range_on(check, lines))
    others = other_checks(pattern, lines)
    for kind in pattern.kinds {
      context = contexts.get_or_insert(Context { stage, kind, checks: copy others }, contexts.size)
      rules.push(Rule { context, action, ranges })
    }
  }

  rules.sorted_by(rule => (rule.context, -Int(rule.action)))
}

// All of the pattern's checks but its ranges on these lines. They're sorted, so that the order of
// its calls doesn't matter.
internal fn other_checks(pattern: Pattern, lines: Lines) -> List<Check> {
  pattern.checks.filter(check => not is_range_on(check, lines)).sorted_by(check_order)
}

fn is_range_on(check: Check, lines: Lines) -> Bool {
  check.lines == lines and check.span.is_range()
}

fn check_order(check: Check) -> (Int, Int, u32, u32, u32) {
  (Int(check.lines), Int(check.side), check.span.mask, check.span.low, check.span.high)
}

// Two words are of one class if they cause the same action in every context.
fn runs_of(rules: [Rule]) -> List<Run> {
  var starts = Set.of([u32(0)])
  for rule in rules {
    for range in rule.ranges {
      starts.add(range.span.low)
      if range.span.high < all_bits { starts.add(range.span.high + 1) }
    }
  }

  var classes = Map<List<(Int, Action)>, Int>(), runs = List<Run>()
  for start in starts.into_list().sorted() {
    runs.push(Run { start, class: classes.get_or_insert(actions_of(start, rules), classes.size) })
  }

  runs
}

// The action that wins in each context, where there is one.
fn actions_of(word: u32, rules: [Rule]) -> List<(Int, Action)> {
  var actions = List<(Int, Action)>()
  for rule in rules {
    if rule.ranges.all(range => range.passes(word)) { actions.push((rule.context, rule.action)) }
  }

  actions.dedup_by(((context, _)) => context)
  actions
}
