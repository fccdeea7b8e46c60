import /tests/register_dice { RegisterDice }
import ./bus { Access, Kind, all_bits }
import ./compiler { place }
import ./drawn { Cells }
import ./letters { letter, on }
import ./pattern { Pattern }
import ./request { Step }
import ./requests { sequence, step_of, with_filter }

fn needed(step: Step) -> Int { comparators_for(Request(step)).size }

fn writes_in(low: u32, high: u32) -> Pattern { Pattern.writes().in_range(low, high) }

test "a kind, the whole bus and an empty mask need no comparator" {
  expect needed(Step.on(Pattern.fetches())) == 0
  expect needed(Step.on(writes_in(0, all_bits).with_bits(0, mask: 0))) == 0
}

test "steps and resets share a comparator for one address, whatever their kinds" {
  request = Request(on('a')).then(Step.on(Pattern.reads().at('a')).reset_on(letter('a')))
  expect comparators_for(request) == [Comparator { lines: :address, mask: all_bits, value: 'a' }]
}

test "addresses and values are shared separately" {
  var request = Request(Step.on(letter('a').with_value(1)))
  request = request.then(Step.on(letter('a').with_value(2)))
  request = request.then(Step.on(letter('z').with_value(2)))
  request = request.then(Step.on(letter('z').without_value(1)))
  expect comparators_for(request).size == 4
}

test "a bit that's set and the same bit clear share a comparator" {
  is_set = Pattern.reads().with_bits(4, mask: 4)
  expect needed(Step.on(is_set).recount_on(Pattern.reads().with_bits(0, mask: 4))) == 1
}

test "alternatives that add up to a block are one comparator" {
  expect needed(Step.on(writes_in(0x100, 0x132)).or_on(writes_in(0x120, 0x1ff))) == 1
}

test "the order of a pattern's calls doesn't matter" {
  first = Pattern.writes().at(0x10).with_value(7).with_bits(1, mask: 1)
  second = Pattern.writes().with_bits(1, mask: 1).with_value(7).at(0x11)
  expect needed(Step.on(first).or_on(second)) == 3
}

test "two ranges that meet share the comparators at their edge" {
  request = Request(Step.on(writes_in(0x100, 0x12a))).then(Step.on(writes_in(0x12b, 0x1ff)))
  expect comparators_for(request).size == 5
}

test "an edge that a reset hides needs no comparator" {
  expect needed(Step.on(writes_in(0x100, 0x1d5)).reset_on(writes_in(0x180, 0x1ff))) == 2
}

test "an alternative with a test of its own doesn't break up a list" {
  var step = Step.on(letter(0x10).with_bits(1, mask: 1)).or_on(letter(0))
  for address in u8(1)..16 { step = step.or_on(letter(4 * address)) }
  expect needed(step.or_on(letter(0x11).with_bits(1, mask: 1))) == 3
}

test "a request takes no more than its different lists of patterns do alone" (seed: u64) {
  var dice = RegisterDice(seed)
  for _ in 0..10 {
    lists = dice.lists()
    trigger = dice.trigger(lists)
    alone = lists.sum(list => needed(step_of(list)))
    expect comparators_for(trigger).size <= alone
    expect comparators_for(with_filter(trigger, dice.perhaps(lists), dice.perhaps(lists))).size
      <= alone
  }
}

// A coarse reset often hides a ragged edge of one step, which then has to be pooled with it, while
// a list of registers does best alone.
test "a trigger takes no more than its steps do apart, each with the request's resets" (seed: u64) {
  var dice = RegisterDice(seed)
  for _ in 0..5 {
    resets = if dice.rng.chance(0.8) { [dice.range(64)] } else { dice.list() }
    var steps: List<Step> = [step_of(dice.spaced()), step_of([dice.range(1)])]
    for _ in 0..dice.rng.below(3) {
      lists = dice.lists()
      steps.push(step_of(dice.list(), dice.perhaps(lists), dice.perhaps(lists)))
    }

    trigger = sequence(steps, resets)
    apart = steps.sum(step => comparators_for(sequence([step], resets)).size)
    expect comparators_for(trigger).size <= apart

    // A filter doesn't undo that.
    recorded = dice.list()
    expect comparators_for(with_filter(trigger, recorded, [])).size
      <= comparators_for(trigger).size + needed(step_of(recorded))
  }
}

// Whether, of these accesses, those with the same kind and outputs all pass or are all left out.
fn tell_among(accesses: [Access], comparators: [Comparator], request: Request) -> Bool {
  var passes_for = Map<(Kind, List<Bool>), Bool>()
  accesses.all(access => {
    outputs = comparators.map(comparator => comparator.matches(access))
    passes_for.get_or_insert((access.kind, outputs), request.passes(access))
      == request.passes(access)
  })
}

// Returns whether the trigger's comparators could tell the filter.
fn add_filter(seed: u64) -> Bool {
  var cells = Cells(seed)
  lists = List.filled_by(5, _ => List.filled_by(cells.rng.below(3), _ => cells.pattern(1)))
  steps = lists[..3].map(recounts => step_of([cells.pattern(2)], recounts))
  trigger = sequence(steps)
  comparators = comparators_for(trigger)
  if comparators.size > 8 { return false }

  request = with_filter(trigger, lists[3], lists[4])
  accesses = cells.every_sort_of_access()
  is_told = tell_among(accesses, comparators, request)
  if is_told { expect comparators_for(request).size <= comparators.size }
  if comparators_for(request).size <= 8 {
    settings = place(request).settings
    expect accesses.all(access => settings.passes(access) == request.passes(access))
  }

  is_told
}

test "a filter that the trigger's comparators can tell adds none, and is still exact" (seed: u64) {
  _ = add_filter(seed)
}

test "the trigger's comparators can tell many of the drawn filters" {
  expect List.filled_by(200, seed => add_filter(u64(seed))).count(is_told => is_told) > 20
}
