// Why a coverage of the comparators' checks has an access for each of their outputs.

part of filter

proof fn has_a_sample(
  comparators: [Comparator],
  coverage: Coverage,
  accesses: [Access],
  access: Access,
) {
  spec checks = comparators.map(check_of)

  require coverage.covers(checks)
  require every address in coverage.addresses {
    every value in coverage.values { accesses.has(Access { kind: access.kind, address, value }) }
  }

  claim any sample in accesses { give_same_outputs(comparators, sample, access) }

  prove give_same_outputs(comparators, coverage.sample_for(access, checks), access)
}
