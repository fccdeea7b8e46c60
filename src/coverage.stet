// A few accesses that stand for every access that the bus could carry, as far as some checks can
// tell. Each bit test may double their number, so this is only for comparators, and for a trigger
// that's known to fit in them. Anything else is searched, by condition.stet.

part proofs/coverage

import ./bus { Access, Kind, Lines }
import ./pattern { Check, Span }
import ./request { Request, checks_decide_action }
import ./samples { samples }
import ./settings { Comparator, Settings, StateId, comparator_count }

// Its accesses are those of every kind, with each of these addresses and each of these values.
internal type Coverage {
  internal readonly addresses: List<u32>,
  internal readonly values: List<u32>,
}

internal fn Coverage.new(checks: [Check]) -> Coverage {
  claim result.covers(checks)

  Coverage { addresses: samples_on(:address, checks), values: samples_on(:data, checks) }
}

fn samples_on(lines: Lines, checks: [Check]) -> List<u32> {
  claim has_every_sort(result, lines, checks)

  samples(checks.filter(check => check.lines == lines).map(check => check.span))
}

// There are too many to list for a large request, so this gives those at one address.
internal fn Coverage.accesses_at(self, address: u32) -> List<Access> {
  claim every value in @values {
    every kind: Kind { result.has(Access { kind, address, value }) }
  }

  @values.flat_map(value => Kind.all.map(kind => Access { kind, address, value }))
}

// The check that an access passes if the comparator matches it.
internal fn check_of(comparator: Comparator) -> Check {
  Comparator { lines, mask, value } = comparator
  Check { lines, side: :inside, span: Span { mask, low: value, high: value } }
}

// All that the request's trigger and the settings' comparators ask of an access.
internal fn checks_of(request: Request, settings: Settings) -> List<Check> {
  claim has_checks_of(result, request, settings)

  request.checks() + settings.comparators().map(check_of)
}

internal spec fn has_checks_of(checks: [Check], request: Request, settings: Settings) -> Bool {
  (every check: Check {
    if request.makes(check) { checks.has(check) }
  })
    and every id in 0..comparator_count {
      if settings.comparator(id) is some(comparator) { checks.has(check_of(comparator)) }
    }
}

// They're of one kind, and none of the checks tells them apart.
internal spec fn look_alike(checks: [Check], a: Access, b: Access) -> Bool {
  a.kind == b.kind and every check in checks {
    check.span.has(a.on(check.lines)) == check.span.has(b.on(check.lines))
  }
}

// Any access looks like one of its own.
internal spec fn Coverage.covers(self, checks: [Check]) -> Bool {
  has_every_sort(@addresses, :address, checks) and has_every_sort(@values, :data, checks)
}

// Whatever an access does to a step, one of these does too.
internal spec fn Coverage.stands_for(self, request: Request) -> Bool {
  every step in 0..request.steps.size {
    every access: Access { @has_one_like(access, request, step) }
  }
}

spec fn Coverage.has_one_like(self, access: Access, request: Request, step: Int) -> Bool {
  0 <= step < request.steps.size and any address in @addresses {
    any value in @values {
      request.action(step, Access { kind: access.kind, address, value })
        == request.action(step, access)
    }
  }
}
