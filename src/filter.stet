// Answers questions about a filter by searching. Only comparators are sampled here, and never the
// filter's own patterns, since a filter that takes no comparator may have any number of bit tests.

part proofs/filter

import ./bus { Access, Kind }
import ./condition { Condition, all_of, matching, within }
import ./coverage { Coverage, check_of }
import ./pattern { Pattern }
import ./request { Request }
import ./settings { Comparator }

pub spec fn passes_nothing(request: Request) -> Bool {
  every access: Access { not request.passes(access) }
}

internal fn can_record(request: Request) -> Bool {
  claim result == not passes_nothing(request)

  Kind.all.any(kind => passing(request, kind).example(kind) is not none)
}

// An access's kind and the outputs of these comparators settle whether it passes.
internal spec fn tell_filter(comparators: [Comparator], request: Request) -> Bool {
  every access: Access { is_settled(comparators, request, access) }
}

spec fn is_settled(comparators: [Comparator], request: Request, access: Access) -> Bool {
  every other: Access {
    if give_same_outputs(comparators, access, other) {
      request.passes(other) == request.passes(access)
    }
  }
}

internal spec fn give_same_outputs(comparators: [Comparator], a: Access, b: Access) -> Bool {
  a.kind == b.kind
    and every comparator in comparators { comparator.matches(a) == comparator.matches(b) }
}

// Its time may double with each comparator, so give it no more than the unit has.
internal fn can_tell_filter(comparators: [Comparator], request: Request) -> Bool {
  claim result == tell_filter(comparators, request)

  one_of_each_sort(comparators).all(access => settles(comparators, request, access))
}

fn settles(comparators: [Comparator], request: Request, access: Access) -> Bool {
  claim result == is_settled(comparators, request, access)

  differing = passing(request, access.kind).being(not request.passes(access))
  all_of([with_outputs_of(comparators, access), differing]).example(access.kind) is none
}

fn one_of_each_sort(comparators: [Comparator]) -> List<Access> {
  claim every access: Access {
    any sample in result { give_same_outputs(comparators, sample, access) }
  }

  coverage = Coverage(comparators.map(check_of))
  accesses = coverage.addresses.flat_map(address => coverage.accesses_at(address))
  prove every access: Access {
    any sample in accesses { give_same_outputs(comparators, sample, access) }
  } by {
    has_a_sample(comparators, coverage, accesses, access)
  }

  accesses
}

fn with_outputs_of(comparators: [Comparator], access: Access) -> Condition {
  claim every other: Access {
    if other.kind == access.kind {
      result.holds(other) == give_same_outputs(comparators, access, other)
    }
  }

  all_of(comparators.map(comparator => {
    Comparator { lines, mask, value } = comparator
    within(lines, mask, value, value).being(comparator.matches(access))
  }))
}

fn passing(request: Request, kind: Kind) -> Condition {
  claim every access: Access {
    if access.kind == kind { result.holds(access) == request.passes(access) }
  }

  not_left_out = matching_none(request.filter.leave_out, kind)
  if request.filter.record_only.is_empty() { return not_left_out }
  all_of([not_left_out, matching_none(request.filter.record_only, kind).being(false)])
}

fn matching_none(patterns: [Pattern], kind: Kind) -> Condition {
  claim every access: Access {
    if access.kind == kind {
      result.holds(access) == every pattern in patterns { not pattern.matches(access) }
    }
  }

  all_of(patterns.map(pattern => matching(pattern, kind).being(false)))
}
