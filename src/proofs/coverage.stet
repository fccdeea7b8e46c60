// Why samples of the addresses and of the values give an access of each sort, and why that access
// does what the others of its sort do.

part of coverage

spec fn words_look_alike(checks: [Check], lines: Lines, a: u32, b: u32) -> Bool {
  every check in checks {
    if check.lines == lines { check.span.has(a) == check.span.has(b) }
  }
}

spec fn has_every_sort(words: [u32], lines: Lines, checks: [Check]) -> Bool {
  every word: u32 {
    any sample in words { words_look_alike(checks, lines, word, sample) }
  }
}

// The one of its accesses that stands for this one.
internal spec fn Coverage.sample_for(self, access: Access, checks: [Check]) -> Access {
  claim if @covers(checks) {
    @addresses.has(result.address)
      and @values.has(result.value)
      and look_alike(checks, access, result)
  }

  address = @addresses.first_where(word => words_look_alike(checks, :address, access.address, word))
  value = @values.first_where(word => words_look_alike(checks, :data, access.value, word))
  Access { kind: access.kind, address: address else access.address, value: value else access.value }
}

internal proof fn alike_act_alike(
  request: Request,
  settings: Settings,
  checks: [Check],
  a: Access,
  b: Access,
) {
  require has_checks_of(checks, request, settings), look_alike(checks, a, b)
  claim every step in 0..request.steps.size { request.action(step, a) == request.action(step, b) }
  claim settings.outputs(a) == settings.outputs(b)

  prove every step in 0..request.steps.size {
    request.action(step, a) == request.action(step, b)
  } by {
    checks_decide_action(request, step, a, b)
  }

  prove every id in 0..comparator_count { settings.is_matched(id, a) == settings.is_matched(id, b) }
}

internal proof fn covering_stands_for(
  coverage: Coverage,
  checks: [Check],
  request: Request,
  settings: Settings,
) {
  require has_checks_of(checks, request, settings), coverage.covers(checks)
  claim coverage.stands_for(request)

  prove every step in 0..request.steps.size {
    every access: Access { coverage.has_one_like(access, request, step) }
  } by {
    alike_act_alike(request, settings, checks, access, coverage.sample_for(access, checks))
  }
}
