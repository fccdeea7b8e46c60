// Finds masked comparisons that tell apart the classes of a 32-bit word.
//
// The unit looks up its comparators' outputs in a table, so a small block can cut a hole in a large
// one, as a longer prefix does in a routing table. The fewest aligned blocks are found by the
// algorithm for those (Draves and others, "Constructing Optimal IP Routing Tables", 1999).

// The words from `start` up to the next run's start are all of one class.
internal data Run { start: u32, class: Int }

// The words whose bits under the mask equal the value. Where blocks overlap, the one with the
// smallest span gives the class. Merging two blocks doesn't change their span.
internal data Block { mask: u32, value: u32, span: Int, class: Int }

// An aligned part of the 32-bit space. `cheapest` has the classes that it could inherit from a
// larger block and need the fewest blocks of its own.
type Part { cheapest: Set<Int>, halves: Halves }
type Halves = uniform | mixed(Part, Part)

const space = 1 << 32

// The runs have to be in order, and start at 0. The words that are in no block are of one class.
internal fn separating_blocks(runs: [Run]) -> List<Block> { merged(aligned_blocks(runs)) }

fn aligned_blocks(runs: [Run]) -> List<Block> {
  whole = survey(runs, 0, space)
  var blocks = List<Block>()
  choose(whole, 0, space, whole.cheapest.key_at(0), edit blocks)
  blocks
}

// `runs` are those that overlap the part.
fn survey(runs: [Run], start: Int, span: Int) -> Part {
  require span >= 1
  decreases span

  if runs.size == 1 {
    return Part { cheapest: Set.of([runs[0].class]), halves: :uniform }
  }

  middle = start + span / 2
  low = survey(runs[..runs.partition_point(run => run.start < middle)], start, span / 2)
  high = survey(runs[runs.partition_point(run => run.start <= middle) - 1..], middle, span / 2)
  common = low.cheapest.intersection(high.cheapest)
  cheapest = if common.is_empty() { low.cheapest.union(high.cheapest) } else { common }
  Part { cheapest, halves: :mixed(low, high) }
}

fn choose(part: Part, start: Int, span: Int, inherited: Int, edit blocks: List<Block>) {
  class = if part.cheapest.has(inherited) { inherited } else { part.cheapest.key_at(0) }
  if class != inherited {
    blocks.push(Block { mask: u32(space - span), value: u32(start), span, class })
  }

  if part.halves is :mixed(low, high) {
    choose(low, start, span / 2, class, edit blocks)
    choose(high, start + span / 2, span / 2, class, edit blocks)
  }
}

// Two blocks that differ in just one bit become one that ignores it. That's how the same register
// of two axes comes to share a comparator.
fn merged(blocks: [Block]) -> List<Block> {
  var remaining = Set.of(blocks)
  for position in 0..32 {
    bit = u32(1) << position
    var next = Set<Block>()
    for block in remaining {
      if remaining.has(Block { ..block, value: block.value ^ bit }) {
        next.add(Block { ..block, mask: block.mask & ~bit, value: block.value & ~bit })
      } else {
        next.add(block)
      }
    }

    remaining = next
  }

  remaining.into_list()
}
