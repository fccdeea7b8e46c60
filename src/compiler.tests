import ./bus { Access, all_bits }
import ./letters { activity, letter, on }
import ./pattern { Pattern }
import ./request { Step }
import ./requests { sequence }

test "capture after this happens three times" {
  expect compile(Request(on('a').times(3))).listing() == """
    0x000  0x00000001  CLEAR
    0x004  0x00000080  AFTER
    0x010  0x00000002  COUNTER[0]
    0x040  0x00000001  SOURCE[0]
    0x060  0xffffffff  MASK[0]
    0x080  0x00000061  VALUE[0]
    0x240  0x00000004  ACTION[0][write][0]
    0x020  0x00001200  STATE[0]

    """
}

test "a shared counter starts again for each step" {
  settings = compile(sequence([on('a').times(3), on('b').times(3)]).reset_on(letter('r')))
  expect settings.evaluate(activity("aaabbb")) == 5
  expect settings.evaluate(activity("aaabbraabbbabbb")) == 14
}

test "a recount goes back to the first of a step's states" {
  last = on('c').times(10).recount_on(letter('k'))
  settings = compile(sequence([on('a').times(4), on('b').times(9), last]))
  start = "a".repeat(4) + "b".repeat(9) + "c".repeat(9) + "k"
  expect settings.evaluate(activity(start + "c".repeat(9))) is none
  expect settings.evaluate(activity(start + "c".repeat(10))) == start.size + 9
}

test "a count that's larger than a counter fires on the exact hit" {
  settings = compile(Request(on('a').times(65_537)))
  expect settings.evaluate(activity("a".repeat(65_540))) == 65_536
}

test "no range in a small space is widened or narrowed" {
  base = each(0, 0x7fff_fff8, all_bits - 15)
  for low in base..=base + 15 {
    for high in low..=base + 15 {
      settings = compile(Request(Step.on(Pattern.writes().in_range(low, high))))
      for offset in u32(0)..24 {
        address = (base -% 4) +% offset
        fired_at = settings.evaluate([Access { kind: :write, address, value: 0 }])
        expect (fired_at is not none) == (low <= address <= high)
      }
    }
  }
}

test "a range that takes too many comparators is refused, though a wider one would fit" {
  expect compile(Request(Step.on(Pattern.writes().in_range(0, 0x5_5554)))) fails :comparators(10)
  _ = compile(Request(Step.on(Pattern.writes().in_range(0, 0x5_5fff))))
}

test "eight addresses fit in eight states, and a ninth of either doesn't" {
  eight = sequence("abcdefgh".bytes.map(address => on(address)))
  expect compile(eight).evaluate(activity("hgfedcbabcdefgh")) == 14
  expect compile(eight.then(on('a'))) fails :states(9)
  expect compile(eight.reset_on(letter('z'))) fails :comparators(9)
}

test "a flag for every bit is refused without trying their combinations" {
  var step = on('a')
  for bit in 0..32 {
    step = step.or_on(Pattern.reads().with_bits(0, mask: u32(1) << bit))
  }

  expect compile(Request(step)) fails :comparators(33)
}

test "counts that two counters can't make are refused" {
  counts: List<u32> = [1000, 10, 37_001, 333]
  expect compile(sequence(counts.map(count => on('a').times(count)))) fails :counters
}

test "a count that no number of counters would help is refused for states" {
  _ = compile(Request(on('a').times(524_288)))
  expect compile(Request(on('a').times(524_289))) fails :states(9)
  expect compile(Request(on('a').times(all_bits))) fails :states(65_536)
}

test "the buffer has to hold the trigger and all that's kept after it" {
  expect compile(Request(on('a')).keep_after(255)).kept_after() == 255
  expect compile(Request(on('a')).keep_after(256)) fails :buffer(257)
}

// A restated request may take fewer states or comparators, so those mustn't be given as its needs.
test "a refusal names its resource, and says what its number counts" {
  expect "{Refusal.comparators(9)}"
    == "out of comparators: the best placement found takes 9, and the unit has 8"
  expect "{Refusal.buffer(257)}".starts_with("out of buffer")
  expect "{Refusal.counters}".starts_with("out of counters")
  expect "{Refusal.states(9)}"
    == "out of states: the steps as written take at least 9, and the unit has 8"
}

// place panics if its own settings fail their check, so this tries it on far-flung numbers.
test "any request is either placed or refused" (request: Request, accesses: List<Access>) {
  placement = place(request.keep_after(0)) catch _ { return }
  expect placement.settings.evaluate(accesses) == request.evaluate(accesses)
}

test "a refusal names the first of states, counters, comparators, buffer and a stuck step" {
  (is_long, has_odd_counts) = (each(false, true), each(false, true))
  (is_ragged, keeps_much, is_stuck) = (each(false, true), each(false, true), each(false, true))

  counts: List<u32> = if has_odd_counts { [1000, 10, 37_001, 333] } else { [2, 2, 3, 3] }
  var request = sequence(counts.map(count => on('a').times(count)))
  if is_long { request = request.then(on('a').times(5 * 65_536)) }
  if is_ragged {
    request = request.reset_on(Pattern.reads().with_value_in(0, 0x5_5554))
  }

  if keeps_much { request = request.keep_after(300) }
  if is_stuck { request = request.reset_on(letter('a')) }

  if is_long {
    expect compile(request) fails :states(9)
  } else if has_odd_counts {
    expect compile(request) fails :counters
  } else if is_ragged {
    expect compile(request) fails :comparators(11)
  } else if keeps_much {
    expect compile(request) fails :buffer(301)
  } else if is_stuck {
    expect compile(request) fails :never_fires(1)
  } else {
    expect compile(request) succeeds
  }
}
