import sim

// The words in the ranges are of class 1, and the rest of class 0.
fn cover(ranges: [(u32, u32)]) -> List<(u32, u32)> {
  var runs: List<Run> = [Run { start: 0, class: 0 }]
  for (low, high) in ranges {
    runs.push(Run { start: low, class: 1 })
    runs.push(Run { start: high + 1, class: 0 })
  }

  separating_blocks(runs).map(block => (block.value, block.mask))
}

test "one class needs no block" { expect cover([]).is_empty() }

test "an aligned range is one block" { expect cover([(0x1000, 0x1fff)]) == [(0x1000, 0xffff_f000)] }

test "a range that's nearly aligned is a block with holes" {
  expect cover([(0x1001, 0x1ffd)])
    == [(0x1000, 0xffff_f000), (0x1000, 0xffff_ffff), (0x1ffe, 0xffff_fffe)]
}

test "blocks that differ in one bit are merged, and no others" {
  expect cover([(0x140, 0x143), (0x340, 0x343)]) == [(0x140, 0xffff_fdfc)]
  expect cover([(0x140, 0x143), (0x240, 0x243)]).size == 2
  expect cover([(0x10, 0x10), (0x12, 0x12), (0x14, 0x14), (0x16, 0x16)]) == [(0x10, 0xffff_fff9)]
}

test "blocks are merged whichever of the 32 bits they differ in" {
  bit = u32(1) << each(0..32)
  low = Block { mask: 0xffff_ffff, value: 0x5a5a_5a5a & ~bit, span: 1, class: 1 }
  expect merged([low, Block { ..low, value: low.value | bit }]) == [Block { ..low, mask: ~bit }]
}

// Cuts the whole space into equal cells, and gives each the class in the list.
fn cell_runs(classes: [Int]) -> List<Run> {
  List.filled_by(classes.size, cell => {
    Run { start: u32(space / classes.size * cell), class: classes[cell] }
  })
}

fn separates(blocks: [Block], runs: [Run]) -> Bool {
  var class_of = Map<List<Bool>, Int>()
  for run in runs {
    outputs = blocks.map(block => (run.start & block.mask) == block.value)
    if class_of.get_or_insert(outputs, run.class) != run.class { return false }
  }

  true
}

test "words of different classes never get the same outputs" (_run: u8) {
  class_count = 1 + Sim.below(4)
  runs = cell_runs(List.filled_by(64, _ => Sim.below(class_count)))
  expect separates(separating_blocks(runs), runs)
}

test "no smaller set of aligned blocks tells the classes apart" (_run: u8) {
  runs = cell_runs(List.filled_by(8, _ => Sim.below(3)))
  count = aligned_blocks(runs).size

  var possible = List<Block>()
  for span in [space / 2, space / 4, space / 8] {
    for n in 0..space / span {
      possible.push(Block { mask: u32(space - span), value: u32(n * span), span, class: 0 })
    }
  }

  // Adding a block never hurts, so it's enough to try the sets that are smaller by one.
  for choice in 0..1 << possible.size {
    if choice.count_ones() != count - 1 { continue }
    var chosen = List<Block>()
    for index, block in possible {
      if ((choice >> index) & 1) == 1 { chosen.push(block) }
    }

    expect not separates(chosen, runs)
  }
}
