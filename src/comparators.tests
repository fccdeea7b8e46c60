import ./letters { letter, on }
import ./request { Step }

fn needed(step: Step) -> Int { comparators_for(Request(step)).size }

fn writes_in(low: u32, high: u32) -> Pattern { Pattern.writes().in_range(low, high) }

test "a kind, the whole bus and an empty mask need no comparator" {
  expect needed(Step.on(Pattern.fetches())) == 0
  expect needed(Step.on(writes_in(0, all_bits).with_bits(0, mask: 0))) == 0
}

test "steps and resets share a comparator for one address, whatever their kinds" {
  request = Request(on('a')).then(Step.on(Pattern.reads().at('a')).reset_on(letter('a')))
  expect comparators_for(request) == [Comparator { lines: :address, mask: all_bits, value: 'a' }]
}

test "addresses and values are shared separately" {
  var request = Request(Step.on(letter('a').with_value(1)))
  request = request.then(Step.on(letter('a').with_value(2)))
  request = request.then(Step.on(letter('z').with_value(2)))
  request = request.then(Step.on(letter('z').without_value(1)))
  expect comparators_for(request).size == 4
}

test "a bit that's set and the same bit clear share a comparator" {
  is_set = Pattern.reads().with_bits(4, mask: 4)
  expect needed(Step.on(is_set).recount_on(Pattern.reads().with_bits(0, mask: 4))) == 1
}

test "alternatives that add up to a block are one comparator" {
  expect needed(Step.on(writes_in(0x100, 0x132)).or_on(writes_in(0x120, 0x1ff))) == 1
}

test "the order of a pattern's calls doesn't matter" {
  first = Pattern.writes().at(0x10).with_value(7).with_bits(1, mask: 1)
  second = Pattern.writes().with_bits(1, mask: 1).with_value(7).at(0x11)
  expect needed(Step.on(first).or_on(second)) == 3
}

test "two ranges that meet share the comparators at their edge" {
  request = Request(Step.on(writes_in(0x100, 0x12a))).then(Step.on(writes_in(0x12b, 0x1ff)))
  expect comparators_for(request).size == 5
}

test "an edge that a reset hides needs no comparator" {
  expect needed(Step.on(writes_in(0x100, 0x1d5)).reset_on(writes_in(0x180, 0x1ff))) == 2
}

test "an alternative with a test of its own doesn't break up a list" {
  var step = Step.on(letter(0x10).with_bits(1, mask: 1)).or_on(letter(0))
  for address in u8(1)..16 { step = step.or_on(letter(4 * address)) }
  expect needed(step.or_on(letter(0x11).with_bits(1, mask: 1))) == 3
}
