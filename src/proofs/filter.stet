// Why samples of the addresses and of the values give an access of each sort.

part of filter

proof fn has_a_sample(
  comparators: [Comparator],
  coverage: Coverage,
  accesses: [Access],
  access: Access,
) {
  require any word in coverage.addresses {
    match_alike(comparators, :address, word, access.address)
  }

  require any word in coverage.values { match_alike(comparators, :data, word, access.value) }
  require every address in coverage.addresses {
    every value in coverage.values { accesses.has(Access { kind: access.kind, address, value }) }
  }

  claim any sample in accesses { look_the_same(comparators, sample, access) }
}
