// Describes the bus accesses that a request cares about.

import ./bus { Access, Kind, Lines, all_bits }
import ./invalid { Invalid }

// The words whose masked bits lie from low to high. It's either a range of whole words, or one
// value under a mask.
internal data Span { mask: u32, low: u32, high: u32 } where mask == all_bits or low == high

internal fn Span.has(self, word: u32) -> Bool { @low <= (word & @mask) <= @high }

internal fn Span.is_range(self) -> Bool { @mask == all_bits }

internal type Side = inside | outside

// Asks that the word on some lines is inside a span, or that it's outside.
internal data Check { lines: Lines, side: Side, span: Span }

internal fn Check.passes(self, word: u32) -> Bool { @span.has(word) == (@side is :inside) }

// An access matches if it's one of the kinds and passes every check, so each call that adds a
// check narrows the pattern.
pub type Pattern { internal readonly kinds: List<Kind>, internal readonly checks: List<Check> = [] }

pub fn Pattern.reads() -> Pattern {
  claim every access: Access { result.matches(access) == (access.kind is :read) }

  Pattern { kinds: [:read] }
}

pub fn Pattern.writes() -> Pattern {
  claim every access: Access { result.matches(access) == (access.kind is :write) }

  Pattern { kinds: [:write] }
}

pub fn Pattern.reads_and_writes() -> Pattern {
  claim every access: Access { result.matches(access) == (access.kind is not :fetch) }

  Pattern { kinds: [:read, :write] }
}

pub fn Pattern.fetches() -> Pattern {
  claim every access: Access { result.matches(access) == (access.kind is :fetch) }

  Pattern { kinds: [:fetch] }
}

pub fn Pattern.accesses() -> Pattern {
  claim every access: Access { result.matches(access) }

  Pattern { kinds: [:read, :write, :fetch] }
}

pub fn Pattern.at(take self, address: u32) -> Pattern {
  claim every access: Access {
    result.matches(access) == ((old self).matches(access) and access.address == address)
  }

  @narrowed(:address, :inside, exactly(address))
}

// Both ends are in the range, here and in the other calls that take one.
pub fn Pattern.in_range(take self, low: u32, high: u32) -> Pattern fails Invalid {
  claim fails == (low > high)
  claim if succeeds {
    every access: Access {
      result.matches(access) == ((old self).matches(access) and low <= access.address <= high)
    }
  }

  @narrowed(:address, :inside, range(low, high))
}

pub fn Pattern.outside_range(take self, low: u32, high: u32) -> Pattern fails Invalid {
  claim fails == (low > high)
  claim if succeeds {
    every access: Access {
      result.matches(access) == ((old self).matches(access) and not (low <= access.address <= high))
    }
  }

  @narrowed(:address, :outside, range(low, high))
}

pub fn Pattern.with_value(take self, value: u32) -> Pattern {
  claim every access: Access {
    result.matches(access) == ((old self).matches(access) and access.value == value)
  }

  @narrowed(:data, :inside, exactly(value))
}

pub fn Pattern.without_value(take self, value: u32) -> Pattern {
  claim every access: Access {
    result.matches(access) == ((old self).matches(access) and access.value != value)
  }

  @narrowed(:data, :outside, exactly(value))
}

// Values are compared as unsigned numbers.
pub fn Pattern.with_value_in(take self, low: u32, high: u32) -> Pattern fails Invalid {
  claim fails == (low > high)
  claim if succeeds {
    every access: Access {
      result.matches(access) == ((old self).matches(access) and low <= access.value <= high)
    }
  }

  @narrowed(:data, :inside, range(low, high))
}

pub fn Pattern.with_value_outside(take self, low: u32, high: u32) -> Pattern fails Invalid {
  claim fails == (low > high)
  claim if succeeds {
    every access: Access {
      result.matches(access) == ((old self).matches(access) and not (low <= access.value <= high))
    }
  }

  @narrowed(:data, :outside, range(low, high))
}

// Matches if the data's bits under the mask equal the value.
pub fn Pattern.with_bits(take self, value: u32, mask: u32) -> Pattern fails Invalid {
  claim fails == ((value & mask) != value)
  claim if succeeds {
    every access: Access {
      result.matches(access) == ((old self).matches(access) and (access.value & mask) == value)
    }
  }

  @narrowed(:data, :inside, masked(value, mask))
}

// Matches if any of the data's bits under the mask differs from the value.
pub fn Pattern.without_bits(take self, value: u32, mask: u32) -> Pattern fails Invalid {
  claim fails == ((value & mask) != value)
  claim if succeeds {
    every access: Access {
      result.matches(access) == ((old self).matches(access) and (access.value & mask) != value)
    }
  }

  @narrowed(:data, :outside, masked(value, mask))
}

pub fn Pattern.matches(self, access: Access) -> Bool {
  @kinds.has(access.kind) and @checks.all(check => check.passes(access.on(check.lines)))
}

fn Pattern.narrowed(take self, lines: Lines, side: Side, span: Span) -> Pattern {
  @checks.push(Check { lines, side, span })
  self
}

fn exactly(word: u32) -> Span { Span { mask: all_bits, low: word, high: word } }

fn range(low: u32, high: u32) -> Span {
  if low > high { fail Invalid.backward_range(low, high) }
  Span { mask: all_bits, low, high }
}

// A value with a bit outside its mask would never match, and the night would be wasted.
fn masked(value: u32, mask: u32) -> Span {
  if (value & ~mask) != 0 { fail Invalid.bits_outside_mask(value, mask) }
  Span { mask, low: value, high: value }
}
