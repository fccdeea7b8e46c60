// Draws the model's stories and filters, and activity to try them on.

import random { Rng }
import tracetrigger { Access, Kind }
import ./story { Clause, Event, Filter, Kinds, Story, Wait }

// Draws words from eight neighboring cells, so that patterns overlap and accesses hit them. The
// cells are of any size, and may be at either end of the 32-bit space.
pub type StoryDice { pub rng: Rng, base: u32, cell: u32 }

pub fn StoryDice.new(seed: u64) -> StoryDice {
  var rng = random.new(seed)
  cell = u32(1) << (if rng.chance(0.5) { 0 } else { rng.below(29) })
  bases = [0, all_ones, u32.wrap(rng.next())]
  base = bases[rng.below(3)] & ~(cell * 8 - 1)
  StoryDice { rng, base, cell }
}

const all_ones: u32 = 0xffff_ffff

fn StoryDice.cell_start(edit self) -> u32 { @base + @cell * u32(@rng.below(8)) }

fn StoryDice.word(edit self) -> u32 {
  start = @cell_start()
  match @rng.below(8) {
    0 => start -% 1
    1 => start +% @cell
    2 => start ^ (u32(1) << @rng.below(32))
    else => start
  }
}

fn StoryDice.clause(edit self) -> Clause {
  (a, b) = (@cell_start(), @cell_start())
  (low, high) = (min(a, b), max(a, b) + (@cell - 1))
  mask = @cell * u32(@rng.below(8))
  clauses: List<Clause> = [
    :at(a),
    :in_range(low, high),
    :outside_range(low, high),
    :with_value(a),
    :without_value(a),
    :with_value_in(low, high),
    :with_value_outside(low, high),
    :with_bits(a & mask, mask),
    :without_bits(a & mask, mask),
  ]

  clauses[@rng.below(clauses.size)]
}

fn StoryDice.events(edit self, count: Int, clause_count: Int) -> List<Event> {
  var events = List<Event>()
  for _ in 0..count {
    var event = Event { kinds: Kinds.all[@rng.below(5)], clauses: [] }
    for _ in 0..clause_count { event.clauses.push(@clause()) }
    events.push(event)
  }

  events
}

// Most steps have none, or few stories would ever end.
fn StoryDice.interruptions(edit self) -> List<Event> {
  count = Int(@rng.chance(0.25))
  @events(count, 2)
}

pub fn StoryDice.story(edit self) -> Story {
  var story = Story { waits: [], resets: @interruptions() }
  for _ in 0..1 + @rng.below(4) {
    (count, clause_count, times) = (1 + @rng.below(2), @rng.below(3), u32(1 + @rng.below(6)))
    hits = @events(count, clause_count)
    story.waits.push(Wait { hits, times, recounts: @interruptions(), resets: @interruptions() })
  }

  story
}

// Broad resets and recounts often cover all of a step's hits, and sometimes only between them. The
// steps are drawn from a few events, so that most stories fit.
pub fn StoryDice.crowded_story(edit self) -> Story {
  pool = @events(2, 2) + @events(5, 1)
  var story = Story { waits: [], resets: @some_of(pool, 0, 1) }
  for _ in 0..1 + @rng.below(4) {
    story.waits.push(Wait {
      hits: @some_of(pool, 1, 2),
      times: u32(1 + @rng.below(3)),
      recounts: @some_of(pool, 0, 2),
      resets: @some_of(pool, 0, 1),
    })
  }

  story
}

fn StoryDice.some_of(edit self, pool: [Event], fewest: Int, most: Int) -> List<Event> {
  count = fewest + @rng.below(most - fewest + 1)
  List.filled_by(count, _ => pool[@rng.below(pool.size)])
}

pub fn StoryDice.filter(edit self) -> Filter {
  pool = @events(1, 0) + @events(2, 1) + @events(1, 2)
  Filter {
    record_only: @some_of(pool, 0, 2),
    leave_out: @some_of(pool, 0, 2),
    ends_at_trigger: @rng.chance(0.3),
  }
}

pub fn StoryDice.activity(edit self) -> List<Access> {
  var activity = List<Access>()
  for _ in 0..400 {
    activity.push(Access { kind: Kind.all[@rng.below(3)], address: @word(), value: @word() })
  }

  activity
}

// All that a clause can tell of a word is which cell its bits name, and whether it's that cell's
// start, elsewhere in the cell, or outside all eight. So these stand for every access.
pub fn StoryDice.every_sort_of_access(self) -> List<Access> {
  starts = List.filled_by(8, n => @base + @cell * u32(n))
  words = starts.flat_map(start => [start, start + (@cell - 1), start ^ 0x8000_0000])
  words.flat_map(address => {
    words.flat_map(value => Kind.all.map(kind => Access { kind, address, value }))
  })
}
