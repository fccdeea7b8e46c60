// Answers questions about a filter by searching. It can't be sampled as the steps are, since a
// filter that takes no comparator may have any number of bit tests.

part proofs/filter

import ./bus { Access, Kind, Lines }
import ./condition { Condition, all_of, matching, within }
import ./coverage { Coverage, span_of }
import ./pattern { Pattern }
import ./request { Request }
import ./samples { samples }
import ./settings { Comparator }

pub spec fn passes_nothing(request: Request) -> Bool {
  every access: Access { not request.passes(access) }
}

internal fn can_record(request: Request) -> Bool {
  claim result == not passes_nothing(request)

  Kind.all.any(kind => passing(request, kind).example(kind) is not none)
}

// An access's kind and the outputs of these comparators settle whether it passes.
internal spec fn tell_filter(comparators: [Comparator], request: Request) -> Bool {
  every access: Access { is_settled(comparators, request, access) }
}

spec fn is_settled(comparators: [Comparator], request: Request, access: Access) -> Bool {
  every other: Access {
    if look_the_same(comparators, access, other) { request.passes(other) == request.passes(access) }
  }
}

internal spec fn look_the_same(comparators: [Comparator], a: Access, b: Access) -> Bool {
  a.kind == b.kind
    and every comparator in comparators { comparator.matches(a) == comparator.matches(b) }
}

// Its time may double with each comparator, so give it no more than the unit has.
internal fn can_tell_filter(comparators: [Comparator], request: Request) -> Bool {
  claim result == tell_filter(comparators, request)

  one_of_each_sort(comparators).all(access => settles(comparators, request, access))
}

fn settles(comparators: [Comparator], request: Request, access: Access) -> Bool {
  claim result == is_settled(comparators, request, access)

  differing = passing(request, access.kind).being(not request.passes(access))
  all_of([looking_like(comparators, access), differing]).example(access.kind) is none
}

fn one_of_each_sort(comparators: [Comparator]) -> List<Access> {
  claim every access: Access {
    any sample in result { look_the_same(comparators, sample, access) }
  }

  coverage = Coverage {
    addresses: samples_on(:address, comparators),
    values: samples_on(:data, comparators),
  }

  accesses = coverage.addresses.flat_map(address => coverage.accesses_at(address))
  prove every access: Access {
    any sample in accesses { look_the_same(comparators, sample, access) }
  } by {
    has_a_sample(comparators, coverage, accesses, access)
  }

  accesses
}

fn samples_on(lines: Lines, comparators: [Comparator]) -> List<u32> {
  claim every word: u32 {
    any sample in result { match_alike(comparators, lines, sample, word) }
  }

  samples(comparators.filter(comparator => comparator.lines == lines).map(span_of))
}

spec fn match_alike(comparators: [Comparator], lines: Lines, a: u32, b: u32) -> Bool {
  every comparator in comparators {
    if comparator.lines == lines { span_of(comparator).has(a) == span_of(comparator).has(b) }
  }
}

fn looking_like(comparators: [Comparator], access: Access) -> Condition {
  claim every other: Access {
    if other.kind == access.kind {
      result.holds(other) == look_the_same(comparators, access, other)
    }
  }

  all_of(comparators.map(comparator => {
    Comparator { lines, mask, value } = comparator
    within(lines, mask, value, value).being(comparator.matches(access))
  }))
}

fn passing(request: Request, kind: Kind) -> Condition {
  claim every access: Access {
    if access.kind == kind { result.holds(access) == request.passes(access) }
  }

  not_left_out = matching_none(request.filter.leave_out, kind)
  if request.filter.record_only.is_empty() { return not_left_out }
  all_of([not_left_out, matching_none(request.filter.record_only, kind).being(false)])
}

fn matching_none(patterns: [Pattern], kind: Kind) -> Condition {
  claim every access: Access {
    if access.kind == kind {
      result.holds(access) == every pattern in patterns { not pattern.matches(access) }
    }
  }

  all_of(patterns.map(pattern => matching(pattern, kind).being(false)))
}
