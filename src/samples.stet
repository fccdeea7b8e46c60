// Reduces all 2^32 words to a few that stand for the rest.

part proofs/samples

import ./bus { Bit }
import ./pattern { Span }

// Returns words such that any other word is in exactly the same spans as one of them.
//
// It decides a bit at a time, from the top, and keeps one prefix of each group that the spans can't
// tell apart. A range adds about two samples, and a value under a mask may double their number.
internal fn samples(spans: [Span]) -> List<u32> {
  claim every word: u32 {
    any sample in result { are_alike(spans, word, sample) }
  }

  var prefixes = extended([0], spans, 31)
  for bit in reverse 0..31 {
    // Every word stands as some prefix does, in the bits that have been decided.
    invariant covers(prefixes, spans, bit)

    prefixes = extended(prefixes, spans, bit)
  }

  prefixes
}

internal spec fn are_alike(spans: [Span], a: u32, b: u32) -> Bool {
  every span in spans { span.has(a) == span.has(b) }
}

fn extended(prefixes: [u32], spans: [Span], bit: Bit) -> List<u32> {
  proved require if bit == 31 { prefixes.size > 0 } else { covers(prefixes, spans, bit + 1) }
  claim covers(result, spans, bit)

  words = prefixes.map(prefix => with_bit(prefix, bit, false))
    + prefixes.map(prefix => with_bit(prefix, bit, true))
  kept = one_of_each(words, spans, bit)
  prove every word: u32 { is_covered(kept, spans, word, bit) } by {
    stays_covered(prefixes, words, kept, spans, word, bit)
  }

  kept
}

fn one_of_each(words: [u32], spans: [Span], bit: Bit) -> List<u32> {
  claim every word in words { is_covered(result, spans, word, bit) }

  var seen = Set<List<Standing>>(), kept = List<u32>()
  for at, word in words {
    invariant every key in seen {
      any other in kept { key == standings(spans, other, bit) }
    }

    invariant every done in words[..at] { seen.has(standings(spans, done, bit)) }

    if seen.put(standings(spans, word, bit)) { kept.push(word) }
  }

  kept
}

fn standings(spans: [Span], word: u32, bit: Bit) -> List<Standing> {
  spans.map(span => standing(span, word, bit))
}

fn with_bit(word: u32, bit: Bit, is_set: Bool) -> u32 {
  if is_set { word | (u32(1) << bit) } else { word & ~(u32(1) << bit) }
}

// What the top bits of a word say about it and a span. If they're the same as an end's, the lower
// bits still matter.
data Standing { is_outside: Bool, is_on_low: Bool, is_on_high: Bool }

// Looks at the word's bits from the top down to this one.
fn standing(span: Span, word: u32, bit: Bit) -> Standing {
  (top, low, high) = ((word & span.mask) >> bit, span.low >> bit, span.high >> bit)
  is_inside = low <= top <= high
  Standing {
    is_outside: not is_inside,
    is_on_low: is_inside and top == low,
    is_on_high: is_inside and top == high,
  }
}

spec fn stand_alike(spans: [Span], a: u32, b: u32, bit: Bit) -> Bool {
  every span in spans { standing(span, a, bit) == standing(span, b, bit) }
}

spec fn is_covered(prefixes: [u32], spans: [Span], word: u32, bit: Bit) -> Bool {
  any prefix in prefixes { stand_alike(spans, word, prefix, bit) }
}

spec fn covers(prefixes: [u32], spans: [Span], bit: Bit) -> Bool {
  every word: u32 { is_covered(prefixes, spans, word, bit) }
}
