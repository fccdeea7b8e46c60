// The search for comparators isn't proved, and its check can't notice a request that's needlessly
// refused. So these tests hold generated requests to the bounds in NOTES.md.

import random
import tracetrigger { Access, Kind, Pattern, Request, Step }
import /src/comparators { comparators_for }
import /src/compiler { place }
import /src/drawn { Cells }
import /src/requests { sequence, step_of, with_filter }
import /src/settings { Comparator }
import /tests/chip { Chip }
import /tests/mount { comparators_in }
import /tests/register_dice { RegisterDice }
import ./things { Thing, any_list, any_pattern, any_patterns, any_step, any_thing, any_trigger }

test "eight steps take one comparator at most for each thing that they watch" (seed: u64) {
  var rng = random.new(seed)
  base = u32.wrap(rng.next())
  things = List.filled_by(1 + rng.below(8), _ => any_thing(edit rng, base))
  counts = [1, 1 + rng.below(65_536), 1 + rng.below(65_536)]
  steps = List.filled_by(8, _ => any_step(edit rng, things).times(u32(counts[rng.below(3)])))
  expect comparators_in(place(sequence(steps)).settings) <= things.size
}

// Counts them even if there are too many.
fn comparators_needed(request: Request) -> Int {
  placement = place(request) catch refusal {
    :comparators(needed) | :comparators_with_filter(needed, _) =
      refusal else panic("it has states to spare")
    return needed
  }

  comparators_in(placement.settings)
}

test "a step that comes again takes no more comparators, however ragged its ranges" (seed: u64) {
  var rng = random.new(seed)
  ends = List.filled_by(4, _ => u32(rng.below(64))).sorted()
  things: List<Thing> = [
    :addresses(ends[0], ends[2]),
    :addresses(ends[1], ends[3]),
    :values(ends[0], ends[3]),
    :bits(4, 6),
  ]
  (first, second) = (any_step(edit rng, things), any_step(edit rng, things))

  once = Request.new(first).then(second)
  expect comparators_needed(once.then(first).then(second)) == comparators_needed(once)
}

test "lists that take one comparator each take no more together, wherever they're used" (
  seed: u64,
) {
  var rng = random.new(seed)
  base = u32.wrap(rng.next())
  var steps = List<Step>(), resets = List<Pattern>(), lists = 0

  if rng.chance(0.3) {
    resets = any_list(edit rng, base, Pattern.writes())
    lists += 1
  }

  for _ in 0..1 + rng.below(8) {
    var step = step_of(any_list(edit rng, base, Pattern.writes()))
    lists += 1

    // A step may have a second list of hits, for other kinds, and lists that recount and reset.
    for use in 0..3 {
      if rng.chance(0.75) { continue }
      for pattern in any_list(edit rng, base, Pattern.accesses()) {
        step = match use {
          0 => step.or_on(pattern)
          1 => step.recount_on(pattern)
          else => step.reset_on(pattern)
        }
      }

      lists += 1
    }

    steps.push(step)
  }

  expect comparators_needed(sequence(steps, resets)) <= lists
}

test "a request takes no more comparators than its steps and its resets do alone" (seed: u64) {
  var rng = random.new(seed)
  base = u32.wrap(rng.next())
  var parts = List<List<Pattern>>()
  for _ in 0..2 + rng.below(4) {
    var patterns = any_list(edit rng, base, Pattern.writes())
    (a, b) = (base ^ u32(rng.below(64)), base ^ u32(rng.below(64)))
    things: List<Thing> = [:addresses(min(a, b), max(a, b)), any_thing(edit rng, base)]
    if rng.chance(0.4) { patterns.push(any_pattern(edit rng, things)) }
    parts.push(patterns)
  }

  together = sequence(parts[1..].map(part => step_of(part)), parts[0])
  expect comparators_needed(together)
    <= parts.sum(part => comparators_needed(Request.new(step_of(part))))
}

test "a trigger and a filter take no more comparators than they do alone, in any order" (
  seed: u64,
) {
  var rng = random.new(seed)
  base = u32.wrap(rng.next())
  trigger = any_trigger(edit rng, base)
  record_only = if rng.chance(0.7) { any_patterns(edit rng, base) } else { [] }
  leave_out = if rng.chance(0.7) { any_patterns(edit rng, base) } else { [] }

  filter_alone = with_filter(Request.new(Step.on(Pattern.accesses())), record_only, leave_out)
  together = comparators_needed(with_filter(trigger, record_only, leave_out))
  expect together <= comparators_needed(trigger) + comparators_needed(filter_alone)
  expect together
    == comparators_needed(with_filter(trigger, record_only.reversed(), leave_out.reversed()))
}

test "a filter on kinds, or on just what a step watches, takes no comparator" (seed: u64) {
  var rng = random.new(seed)
  base = u32.wrap(rng.next())
  hits = any_patterns(edit rng, base)
  trigger = any_trigger(edit rng, base).then(step_of(hits))
  for request in [
    with_filter(trigger, [Pattern.reads_and_writes()], [Pattern.reads()]),
    with_filter(trigger, hits, []),
    with_filter(trigger, [], hits),
  ] {
    expect comparators_needed(request) == comparators_needed(trigger)
  }
}

fn needed_alone(hits: [Pattern]) -> Int { comparators_for(Request.new(step_of(hits))).size }

test "a request takes no more than its different lists of patterns do alone" (seed: u64) {
  var dice = RegisterDice(seed)
  for _ in 0..10 {
    lists = dice.lists()
    trigger = dice.trigger(lists)
    alone = lists.sum(list => needed_alone(list))
    expect comparators_for(trigger).size <= alone
    expect comparators_for(with_filter(trigger, dice.perhaps(lists), dice.perhaps(lists))).size
      <= alone
  }
}

// A coarse reset often hides a ragged edge of one step, which then has to be pooled with it, while
// a list of registers does best alone.
test "a trigger takes no more than its steps do apart, each with the request's resets" (seed: u64) {
  var dice = RegisterDice(seed)
  for _ in 0..5 {
    resets = if dice.rng.chance(0.8) { [dice.range(64)] } else { dice.list() }
    var steps: List<Step> = [step_of(dice.spaced()), step_of([dice.range(1)])]
    for _ in 0..dice.rng.below(3) {
      lists = dice.lists()
      steps.push(step_of(dice.list(), dice.perhaps(lists), dice.perhaps(lists)))
    }

    trigger = sequence(steps, resets)
    apart = steps.sum(step => comparators_for(sequence([step], resets)).size)
    expect comparators_for(trigger).size <= apart

    // A filter doesn't undo that.
    recorded = dice.list()
    expect comparators_for(with_filter(trigger, recorded, [])).size
      <= comparators_for(trigger).size + needed_alone(recorded)
  }
}

// Whether, of these accesses, those with the same kind and outputs all pass or are all left out.
fn tell_among(accesses: [Access], comparators: [Comparator], request: Request) -> Bool {
  var passes_for = Map<(Kind, List<Bool>), Bool>()
  accesses.all(access => {
    outputs = comparators.map(comparator => comparator.matches(access))
    passes_for.get_or_insert((access.kind, outputs), request.passes(access))
      == request.passes(access)
  })
}

// Returns whether the trigger's comparators could tell the filter.
fn add_filter(seed: u64) -> Bool {
  var cells = Cells(seed)
  lists = List.filled_by(5, _ => List.filled_by(cells.rng.below(3), _ => cells.pattern(1)))
  steps = lists[..3].map(recounts => step_of([cells.pattern(2)], recounts))
  trigger = sequence(steps)
  comparators = comparators_for(trigger)
  if comparators.size > 8 { return false }

  request = with_filter(trigger, lists[3], lists[4])
  accesses = cells.every_sort_of_access()
  is_told = tell_among(accesses, comparators, request)
  if is_told { expect comparators_for(request).size <= comparators.size }
  if comparators_for(request).size <= 8 {
    chip = Chip.loaded(place(request).settings.writes())
    expect accesses.all(access => chip.is_skipped(access) != request.passes(access))
  }

  is_told
}

test "a filter that the trigger's comparators can tell adds none, and is still exact" (seed: u64) {
  _ = add_filter(seed)
}

test "the trigger's comparators can tell many of the drawn filters" {
  expect List.filled_by(200, seed => add_filter(u64(seed))).count(is_told => is_told) > 20
}
