// A few accesses that stand for every access that the bus could carry.

import ./bus { Access, Kind, Lines }
import ./pattern { Check, Span }
import ./request { Request, checks_decide_action }
import ./samples { are_alike, samples }
import ./settings { Comparator, Settings, StateId, comparator_count }

// For any access, there's one with an address and a value from these lists that neither the trigger
// nor the comparators can tell from it.
internal data Coverage { addresses: List<u32>, values: List<u32> }

internal fn Coverage.new(request: Request, settings: Settings) -> Coverage {
  claim covers(result.addresses, :address, request, settings)
  claim covers(result.values, :data, request, settings)

  Coverage {
    addresses: samples_on(:address, request, settings),
    values: samples_on(:data, request, settings),
  }
}

fn samples_on(lines: Lines, request: Request, settings: Settings) -> List<u32> {
  claim covers(result, lines, request, settings)

  samples(spans_on(lines, request, settings))
}

// There are too many to list for a large request, so this gives those at one address.
internal fn Coverage.accesses_at(self, address: u32) -> List<Access> {
  claim every value in @values {
    every kind: Kind { result.has(Access { kind, address, value }) }
  }

  @values.flat_map(value => Kind.all.map(kind => Access { kind, address, value }))
}

fn spans_on(lines: Lines, request: Request, settings: Settings) -> List<Span> {
  claim every check: Check {
    if request.makes(check) and check.lines == lines { result.has(check.span) }
  }

  claim every id in 0..comparator_count {
    if settings.comparator(id) is some(comparator) and comparator.lines == lines {
      result.has(span_of(comparator))
    }
  }

  var spans = request.checks().filter(check => check.lines == lines).map(check => check.span)
  for id in 0..comparator_count {
    if settings.comparator(id) is some(comparator) and comparator.lines == lines {
      spans.push(span_of(comparator))
    }
  }

  spans
}

internal fn span_of(comparator: Comparator) -> Span {
  Span { mask: comparator.mask, low: comparator.value, high: comparator.value }
}

// No check and no comparator on these lines tells the two words apart.
internal spec fn look_alike(
  a: u32,
  b: u32,
  lines: Lines,
  request: Request,
  settings: Settings,
) -> Bool {
  (every check: Check {
    if request.makes(check) and check.lines == lines { check.span.has(a) == check.span.has(b) }
  })
    and every id in 0..comparator_count {
      if settings.comparator(id) is some(comparator) and comparator.lines == lines {
        span_of(comparator).has(a) == span_of(comparator).has(b)
      }
    }
}

internal spec fn covers(words: [u32], lines: Lines, request: Request, settings: Settings) -> Bool {
  every word: u32 {
    any sample in words { look_alike(word, sample, lines, request, settings) }
  }
}

// Whatever an access does to a step, one of these does too.
internal spec fn Coverage.stands_for(self, request: Request) -> Bool {
  every step in 0..request.steps.size {
    every access: Access { @has_one_like(access, request, step) }
  }
}

spec fn Coverage.has_one_like(self, access: Access, request: Request, step: Int) -> Bool {
  0 <= step < request.steps.size and any address in @addresses {
    any value in @values {
      request.action(step, Access { kind: access.kind, address, value })
        == request.action(step, access)
    }
  }
}

internal proof fn covering_stands_for(coverage: Coverage, request: Request, settings: Settings) {
  require covers(coverage.addresses, :address, request, settings),
    covers(coverage.values, :data, request, settings)
  claim coverage.stands_for(request)

  prove every step in 0..request.steps.size {
    every access: Access { coverage.has_one_like(access, request, step) }
  } by {
    if coverage.addresses.first_where(
      word => look_alike(access.address, word, :address, request, settings)
    ) is some(address)
        and coverage.values.first_where(
          word => look_alike(access.value, word, :data, request, settings)
        ) is some(value) {
      alike_act_alike(request, settings, step, 0, access, Access {
        kind: access.kind,
        address,
        value,
      })
    }
  }
}

internal proof fn alike_act_alike(
  request: Request,
  settings: Settings,
  step: Int,
  state: StateId,
  a: Access,
  b: Access,
) {
  require 0 <= step < request.steps.size, a.kind == b.kind
  require look_alike(a.address, b.address, :address, request, settings)
  require look_alike(a.value, b.value, :data, request, settings)
  claim request.action(step, a) == request.action(step, b)
  claim settings.action(state, a) == settings.action(state, b)
  claim settings.passes(a) == settings.passes(b)

  checks_decide_action(request, step, a, b)
  prove every id in 0..comparator_count { settings.is_matched(id, a) == settings.is_matched(id, b) }
}
