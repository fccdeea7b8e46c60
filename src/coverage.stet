// A few accesses that stand for every access that the bus could carry.

import ./bus { Access, Kind, Lines }
import ./pattern { Span }
import ./request { Request }
import ./samples { samples }
import ./settings { Settings, comparator_count }

// For any access, there's one with an address and a value from these lists that neither the request
// nor the comparators can tell from it.
internal data Coverage { addresses: List<u32>, values: List<u32> }

internal fn Coverage.new(request: Request, settings: Settings) -> Coverage {
  Coverage {
    addresses: samples(spans_on(:address, request, settings)),
    values: samples(spans_on(:data, request, settings)),
  }
}

// There are too many to list for a large request, so this gives those at one address.
internal fn Coverage.accesses_at(self, address: u32) -> List<Access> {
  @values.flat_map(value => Kind.all.map(kind => Access { kind, address, value }))
}

fn spans_on(lines: Lines, request: Request, settings: Settings) -> List<Span> {
  var spans = Set<Span>()
  for check in request.checks() {
    if check.lines == lines { spans.add(check.span) }
  }

  for id in 0..comparator_count {
    if settings.comparator(id) is some(comparator) and comparator.lines == lines {
      spans.add(Span { mask: comparator.mask, low: comparator.value, high: comparator.value })
    }
  }

  spans.into_list()
}
