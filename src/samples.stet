// Reduces all 2^32 words to a few that stand for the rest.

import ./pattern { Span }

// Returns words such that any other word is in exactly the same spans as one of them.
//
// It decides a bit at a time, from the top, and keeps one prefix of each group that the spans can't
// tell apart. A range adds about two samples, and a value under a mask may double their number.
internal fn samples(spans: [Span]) -> List<u32> {
  var prefixes: List<u32> = [0]
  for bit in reverse 0..32 { prefixes = extended(prefixes, spans, bit) }
  prefixes
}

type Bit = Int where 0 <= it < 32

fn extended(prefixes: [u32], spans: [Span], bit: Bit) -> List<u32> {
  var groups = Map<List<Standing>, u32>()
  for prefix in prefixes {
    for word in [with_bit(prefix, bit, false), with_bit(prefix, bit, true)] {
      groups[spans.map(span => standing(span, word, bit))] = word
    }
  }

  groups.values()
}

fn with_bit(word: u32, bit: Bit, is_set: Bool) -> u32 {
  if is_set { word | (u32(1) << bit) } else { word & ~(u32(1) << bit) }
}

// What the top bits of a word say about it and a span. If they're the same as an end's, the lower
// bits still matter.
data Standing { is_outside: Bool, is_on_low: Bool, is_on_high: Bool }

// Looks at the word's bits from the top down to this one.
fn standing(span: Span, word: u32, bit: Bit) -> Standing {
  (top, low, high) = ((word & span.mask) >> bit, span.low >> bit, span.high >> bit)
  is_inside = low <= top <= high
  Standing {
    is_outside: not is_inside,
    is_on_low: is_inside and top == low,
    is_on_high: is_inside and top == high,
  }
}
