import ./bus { all_bits }

fn range(low: u32, high: u32) -> Span { Span { mask: all_bits, low, high } }

fn masked(value: u32, mask: u32) -> Span { Span { mask, low: value & mask, high: value & mask } }

fn memberships(spans: [Span], word: u32) -> List<Bool> { spans.map(span => span.has(word)) }

test "with no spans, one word stands for all" { expect samples([]).size == 1 }

test "a gap of one word between two ranges is sampled" {
  expect samples([range(0, 0x1234_5676), range(0x1234_5678, all_bits)]).has(0x1234_5677)
}

test "eight masks give one sample for each combination" {
  spans = List.filled_by(8, n => masked(0x5555_5555, u32(0x0101_0101) << n))
  expect samples(spans).size == 256
}

test "every word has a sample" (ends: [(u32, u32); 3], bits: [(u32, u32); 3], other: u32) {
  spans = ends.map(((a, b)) => range(min(a, b), max(a, b))) + bits.map(((v, m)) => masked(v, m))
  sampled = Set.of(samples(spans).map(sample => memberships(spans, sample)))
  for span in spans {
    for word in [other, span.low, span.high, span.low -% 1, span.high +% 1, span.low | other] {
      expect sampled.has(memberships(spans, word))
    }
  }
}
