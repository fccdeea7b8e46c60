// Why deciding a bit at a time loses no word.

part of samples

spec fn is_set(word: u32, bit: Bit) -> Bool { ((word >> bit) & 1) == 1 }

proof fn next_bit_decides(span: Span, word: u32, prefix: u32, bit: Bit) {
  require bit == 31 or standing(span, word, bit + 1) == standing(span, prefix, bit + 1)
  claim standing(span, word, bit) == standing(span, with_bit(prefix, bit, is_set(word, bit)), bit)

  next = with_bit(prefix, bit, is_set(word, bit))

  // The two words agree in the new bit, and the bits above it stand as they did.
  prove (((word & span.mask) >> bit) & 1) == (((next & span.mask) >> bit) & 1) by bits
  shift_splits(word & span.mask, bit)
  shift_splits(next & span.mask, bit)
  shift_splits(span.low, bit)
  shift_splits(span.high, bit)
  if bit < 31 {
    prove (next & span.mask) >> (bit + 1) == (prefix & span.mask) >> (bit + 1) by bits
  }
}

proof fn shift_splits(word: u32, bit: Bit) {
  claim word >> bit
    == 2 * (if bit == 31 { 0 } else { word >> (bit + 1) }) + ((word >> bit) & 1) by bits
}

proof fn stays_covered(
  prefixes: [u32],
  words: [u32],
  kept: [u32],
  spans: [Span],
  word: u32,
  bit: Bit,
) {
  require if bit == 31 { prefixes.size > 0 } else { is_covered(prefixes, spans, word, bit + 1) }
  require words
    == prefixes.map(prefix => with_bit(prefix, bit, false))
      + prefixes.map(prefix => with_bit(prefix, bit, true))
  require every other in words { is_covered(kept, spans, other, bit) }
  claim is_covered(kept, spans, word, bit)

  if prefixes.find_where(prefix => bit == 31 or stand_alike(spans, word, prefix, bit + 1))
      is some(at) {
    next = with_bit(prefixes[at], bit, is_set(word, bit))
    prove every span in spans { standing(span, word, bit) == standing(span, next, bit) } by {
      next_bit_decides(span, word, prefixes[at], bit)
    }

    prove is_covered(kept, spans, next, bit)
  }
}
