// Finds an access that meets a condition, or shows that there's none.
//
// Samples can't do this job, since each bit test may double their number, and these conditions may
// have any number of tests. This search settles one bit at a time, and drops whatever that decides.

part proofs/condition

import ./bus { Access, Bit, Kind, Lines }
import ./pattern { Check, Pattern }

// Something that's true or false of an access's address and value.
internal type Condition = known(Bool) | test(Test) | opposite(Condition) | all(List<Condition>)

// Asks that a word's masked bits lie from low to high. The mask has only the bits that are
// unsettled.
internal data Test { lines: Lines, mask: u32, low: u32, high: u32 }

internal spec fn Condition.holds(self, access: Access) -> Bool {
  match self {
    :known(answer) => answer
    :test(test) => test.low <= (access.on(test.lines) & test.mask) <= test.high
    :opposite(inner) => not inner.holds(access)
    :all(parts) => every part in parts { part.holds(access) }
  }
}

internal fn within(lines: Lines, mask: u32, low: Int, high: Int) -> Condition {
  claim every access: Access {
    result.holds(access) == (low <= (access.on(lines) & mask) <= high)
  }

  // The masked bits always lie from 0 to the mask.
  (least, most) = (max(low, 0), min(high, Int(mask)))
  if least > most or (least == most and (u32(least) & ~mask) != 0) { return :known(false) }
  if least == 0 and most == mask { return :known(true) }
  :test(Test { lines, mask, low: u32(least), high: u32(most) })
}

// The condition that this one has the wanted answer.
internal fn Condition.being(take self, wanted: Bool) -> Condition {
  claim every access: Access { result.holds(access) == ((old self).holds(access) == wanted) }

  if wanted { return self }
  if self is :known(answer) { :known(not answer) } else { :opposite(self) }
}

internal fn all_of(take parts: List<Condition>) -> Condition {
  claim every access: Access {
    result.holds(access) == every part in old parts { part.holds(access) }
  }

  if parts.any(part => part is :known(false)) { return :known(false) }
  parts.retain(part => part is not :known(true))
  if parts.is_empty() { :known(true) } else { :all(parts) }
}

// What it takes for an access of this kind to match the pattern.
internal fn matching(pattern: Pattern, kind: Kind) -> Condition {
  claim every access: Access {
    if access.kind == kind { result.holds(access) == pattern.matches(access) }
  }

  if not pattern.kinds.has(kind) { return :known(false) }
  all_of(pattern.checks.map(check => passing(check)))
}

fn passing(check: Check) -> Condition {
  claim every access: Access { result.holds(access) == check.passes(access.on(check.lines)) }

  within(check.lines, check.span.mask, check.span.low, check.span.high).being(check.side is :inside)
}

internal fn can_match(pattern: Pattern) -> Bool {
  claim result == any access: Access { pattern.matches(access) }

  // Its checks are the same for each of its kinds.
  pattern.kinds.first() is some(kind) and matching(pattern, kind).example(kind) is not none
}

internal fn Condition.example(self, kind: Kind) -> Access? {
  claim match result {
    some(access) => access.kind == kind and @holds(access)
    none => @is_impossible()
  }

  var dead_ends = Set<Condition>()
  search(self, kind, edit dead_ends)
}

internal spec fn Condition.is_impossible(self) -> Bool {
  every access: Access { not @holds(access) }
}

// Different bits often leave the same condition, so those that have failed are remembered.
fn search(take condition: Condition, kind: Kind, edit dead_ends: Set<Condition>) -> Access? {
  proved require every dead_end in dead_ends { dead_end.is_impossible() }
  claim every dead_end in dead_ends { dead_end.is_impossible() }
  claim match result {
    some(access) => access.kind == kind and (old condition).holds(access)
    none => (old condition).is_impossible()
  }

  if condition is :known(true) { return Access { kind, address: 0, value: 0 } }
  if condition is :known(false) or dead_ends.has(condition) { return none }

  test = condition.next_test() else panic("a condition with no test is known")
  clear = Choice { lines: test.lines, position: test.mask.bit_width() - 1, is_set: false }
  set = Choice { ..clear, is_set: true }

  // allow(may-not-terminate): each call settles another of the 64 bits.
  if search(condition.given(clear), kind, edit dead_ends) is some(rest) { return clear.made(rest) }
  if search(condition.given(set), kind, edit dead_ends) is some(rest) { return set.made(rest) }
  proof one_choice_is_right(condition, clear, set)
  dead_ends.put(condition)
  none
}

// Settles one bit of an access.
data Choice { lines: Lines, position: Bit, is_set: Bool }

fn Choice.bit(self) -> u32 { u32(1) << @position }

fn Choice.made(self, access: Access) -> Access {
  word = if @is_set { access.on(@lines) | @bit() } else { access.on(@lines) & ~@bit() }
  match @lines {
    :address => Access { ..access, address: word }
    :data => Access { ..access, value: word }
  }
}

// What's left to ask of the other bits.
fn Condition.given(self, choice: Choice) -> Condition {
  claim every access: Access { result.holds(access) == @holds(choice.made(access)) }

  match self {
    :known(answer) => :known(answer)
    :test(test) => test.given(choice)
    :opposite(inner) => inner.given(choice).being(false)
    :all(parts) => {
      rests = parts.map(part => part.given(choice))
      prove every access: Access {
        (every rest in rests { rest.holds(access) })
          == every part in parts { part.holds(choice.made(access)) }
      } by {
        prove every at in 0..parts.size {
          rests[at].holds(access) == parts[at].holds(choice.made(access))
        }
      }

      all_of(rests)
    }
  }
}

fn Test.given(self, choice: Choice) -> Condition {
  claim every access: Access {
    result.holds(access) == (@low <= (choice.made(access).on(@lines) & @mask) <= @high)
  }

  if @lines != choice.lines { return :test(self) }
  settled: Int = if choice.is_set { @mask & choice.bit() } else { 0 }
  prove every access: Access {
    (choice.made(access).on(@lines) & @mask)
      == (access.on(@lines) & (@mask & ~choice.bit())) + settled
  } by {
    // The masked word is the sum of its bits, so a bit that's set moves both ends down.
    bit_adds(access, choice, @mask)
  }

  within(@lines, @mask & ~choice.bit(), @low - settled, @high - settled)
}

fn Condition.next_test(self) -> Test? {
  match self {
    :known(_) => none
    :test(test) => test
    :opposite(inner) => inner.next_test()
    :all(parts) => parts.filter_map(part => part.next_test()).min_by(search_order)
  }
}

// Addresses and ranges come first, since from the top bit down they branch in few ways. Then comes
// the test with the fewest bits left, which is the soonest to show a contradiction.
fn search_order(test: Test) -> (Bool, Bool, Int) {
  (test.lines is :data, test.low == test.high, test.mask.count_ones())
}
