// Compares the package with a model that's written from the README's words. The model has its own
// description of a request, and calls nothing of the package's.

import random { Rng }
import tracetrigger {
  Access, Capture, Kind, Pattern, Positions, Request, Settings, Step, Unit, compile,
}
import /src/compiler { place }
import ./chip { Chip }

type Kinds = reads | writes | reads_and_writes | fetches | accesses

type Clause =
  | at(u32)
  | in_range(u32, u32)
  | outside_range(u32, u32)
  | with_value(u32)
  | without_value(u32)
  | with_value_in(u32, u32)
  | with_value_outside(u32, u32)
  | with_bits(u32, u32)
  | without_bits(u32, u32)

data Event { kinds: Kinds, clauses: List<Clause> }
data Wait { hits: List<Event>, times: u32, recounts: List<Event>, resets: List<Event> }
data Story { waits: List<Wait>, resets: List<Event> }

fn Event.happens(self, access: Access) -> Bool {
  Access { kind, address, value } = access
  is_of_kind = match @kinds {
    :reads => kind is :read
    :writes => kind is :write
    :reads_and_writes => kind is not :fetch
    :fetches => kind is :fetch
    :accesses => true
  }

  is_of_kind and @clauses.all(clause => match clause {
    :at(wanted) => address == wanted
    :in_range(low, high) => low <= address <= high
    :outside_range(low, high) => address < low or address > high
    :with_value(wanted) => value == wanted
    :without_value(unwanted) => value != unwanted
    :with_value_in(low, high) => low <= value <= high
    :with_value_outside(low, high) => value < low or value > high
    :with_bits(bits, mask) => ((value ^ bits) & mask) == 0
    :without_bits(bits, mask) => ((value ^ bits) & mask) != 0
  })
}

// Keeps no counts. It lists the hits so far by their step, and looks at that list each time.
fn Story.ends_at(self, activity: [Access]) -> Int? {
  var hits = List<Int>()
  for position, access in activity {
    var step = 0
    while hits.count(hit => hit == step) == @waits[step].times { step += 1 }
    wait = @waits[step]

    if (@resets + wait.resets).any(event => event.happens(access)) {
      hits.clear()
    } else if wait.recounts.any(event => event.happens(access)) {
      hits.retain(hit => hit != step)
    } else if wait.hits.any(event => event.happens(access)) {
      hits.push(step)
    }

    if hits.size == @waits.sum(each_wait => Int(each_wait.times)) { return position }
  }

  none
}

fn Story.counts(self, wait: Wait, access: Access) -> Bool {
  wait.hits.any(event => event.happens(access))
    and [wait.recounts, wait.resets, @resets].all(events => {
      events.all(event => not event.happens(access))
    })
}

// Finishes as many steps as it can with these accesses. Returns the activity that does so, and the
// number of the step that it stops at, if any.
fn Story.best_night(self, accesses: [Access]) -> (List<Access>, Int?) {
  var night = List<Access>()
  for index, wait in @waits {
    hit = accesses.first_where(access => @counts(wait, access)) else return (night, index + 1)
    night.grow_by(Int(wait.times), hit)
  }

  (night, none)
}

fn Event.pattern(self) -> Pattern {
  var pattern = match @kinds {
    :reads => Pattern.reads()
    :writes => Pattern.writes()
    :reads_and_writes => Pattern.reads_and_writes()
    :fetches => Pattern.fetches()
    :accesses => Pattern.accesses()
  }

  for clause in @clauses {
    pattern = match clause {
      :at(address) => pattern.at(address)
      :in_range(low, high) => pattern.in_range(low, high)
      :outside_range(low, high) => pattern.outside_range(low, high)
      :with_value(value) => pattern.with_value(value)
      :without_value(value) => pattern.without_value(value)
      :with_value_in(low, high) => pattern.with_value_in(low, high)
      :with_value_outside(low, high) => pattern.with_value_outside(low, high)
      :with_bits(bits, mask) => pattern.with_bits(bits, mask)
      :without_bits(bits, mask) => pattern.without_bits(bits, mask)
    }
  }

  pattern
}

fn Wait.step(self) -> Step {
  var step = Step.on(@hits[0].pattern()).times(@times)
  for event in @hits[1..] { step = step.or_on(event.pattern()) }
  for event in @recounts { step = step.recount_on(event.pattern()) }
  for event in @resets { step = step.reset_on(event.pattern()) }
  step
}

fn Story.request(self) -> Request {
  var request = Request.new(@waits[0].step())
  for event in @resets { request = request.reset_on(event.pattern()) }
  for wait in @waits[1..] { request = request.then(wait.step()) }
  request
}

// Draws words from eight neighboring cells, so that patterns overlap and accesses hit them. The
// cells are of any size, and may be at either end of the 32-bit space.
type StoryDice { rng: Rng, base: u32, cell: u32 }

fn StoryDice.new(seed: u64) -> StoryDice {
  var rng = random.new(seed)
  cell = u32(1) << (if rng.chance(0.5) { 0 } else { rng.below(29) })
  bases = [0, all_ones, u32.wrap(rng.next())]
  base = bases[rng.below(3)] & ~(cell * 8 - 1)
  StoryDice { rng, base, cell }
}

const all_ones: u32 = 0xffff_ffff

fn StoryDice.cell_start(edit self) -> u32 { @base + @cell * u32(@rng.below(8)) }

fn StoryDice.word(edit self) -> u32 {
  start = @cell_start()
  match @rng.below(8) {
    0 => start -% 1
    1 => start +% @cell
    2 => start ^ (u32(1) << @rng.below(32))
    else => start
  }
}

fn StoryDice.clause(edit self) -> Clause {
  (a, b) = (@cell_start(), @cell_start())
  (low, high) = (min(a, b), max(a, b) + (@cell - 1))
  mask = @cell * u32(@rng.below(8))
  clauses: List<Clause> = [
    :at(a),
    :in_range(low, high),
    :outside_range(low, high),
    :with_value(a),
    :without_value(a),
    :with_value_in(low, high),
    :with_value_outside(low, high),
    :with_bits(a & mask, mask),
    :without_bits(a & mask, mask),
  ]

  clauses[@rng.below(clauses.size)]
}

fn StoryDice.events(edit self, count: Int, clause_count: Int) -> List<Event> {
  var events = List<Event>()
  for _ in 0..count {
    var event = Event { kinds: Kinds.all[@rng.below(5)], clauses: [] }
    for _ in 0..clause_count { event.clauses.push(@clause()) }
    events.push(event)
  }

  events
}

// Most steps have none, or few stories would ever end.
fn StoryDice.interruptions(edit self) -> List<Event> {
  count = Int(@rng.chance(0.25))
  @events(count, 2)
}

fn StoryDice.story(edit self) -> Story {
  var story = Story { waits: [], resets: @interruptions() }
  for _ in 0..1 + @rng.below(4) {
    (count, clause_count, times) = (1 + @rng.below(2), @rng.below(3), u32(1 + @rng.below(6)))
    hits = @events(count, clause_count)
    story.waits.push(Wait { hits, times, recounts: @interruptions(), resets: @interruptions() })
  }

  story
}

fn StoryDice.activity(edit self) -> List<Access> {
  var activity = List<Access>()
  for _ in 0..400 {
    activity.push(Access { kind: Kind.all[@rng.below(3)], address: @word(), value: @word() })
  }

  activity
}

// All that a clause can tell of a word is which cell its bits name, and whether it's that cell's
// start, elsewhere in the cell, or outside all eight. So these stand for every access.
fn StoryDice.every_sort_of_access(self) -> List<Access> {
  starts = List.filled_by(8, n => @base + @cell * u32(n))
  words = starts.flat_map(start => [start, start + (@cell - 1), start ^ 0x8000_0000])
  words.flat_map(address => {
    words.flat_map(value => Kind.all.map(kind => Access { kind, address, value }))
  })
}

type Ending = refused | quiet | fired

fn compare(seed: u64) -> Ending {
  var dice = StoryDice(seed)
  story = dice.story()
  activity = dice.activity()
  kept_after = dice.rng.below(256)
  request = story.request().keep_after(u32(kept_after))
  expected = story.ends_at(activity)
  expect request.evaluate(activity) == expected

  settings = place(request).settings catch _ { return :refused }
  expect settings.evaluate(activity) == expected

  var unit = Unit.new(Settings.from_writes(settings.writes()))
  for batch in activity.chunks(1 + dice.rng.below(activity.size)) { unit.feed(batch) }
  expect unit.fired_at == expected

  var chip = Chip.loaded(settings.writes())
  for access in activity { chip.clock(access) }
  expect chip.fired_at == expected and chip.capture() == unit.capture()

  trigger = expected else return :quiet
  expect unit.capture()?.after == activity[trigger + 1..].first_items(kept_after)
  :fired
}

test "the request, its settings, a loaded unit and the chip all fire where the model does" (
  seed: u64,
) {
  _ = compare(seed)
}

test "most of the generated requests fit, and most of those fire" {
  endings = List.filled_by(300, seed => compare(u64(seed)))
  expect endings.count(ending => ending is :fired) > 150
  expect endings.count(ending => ending is :quiet) > 20
}

// Broad resets and recounts often cover all of a step's hits, and sometimes only between them. The
// steps are drawn from a few events, so that most stories fit.
fn StoryDice.crowded_story(edit self) -> Story {
  pool = @events(2, 2) + @events(5, 1)
  var story = Story { waits: [], resets: @some_of(pool, 0, 1) }
  for _ in 0..1 + @rng.below(4) {
    story.waits.push(Wait {
      hits: @some_of(pool, 1, 2),
      times: u32(1 + @rng.below(3)),
      recounts: @some_of(pool, 0, 2),
      resets: @some_of(pool, 0, 1),
    })
  }

  story
}

fn StoryDice.some_of(edit self, pool: [Event], fewest: Int, most: Int) -> List<Event> {
  count = fewest + @rng.below(most - fewest + 1)
  List.filled_by(count, _ => pool[@rng.below(pool.size)])
}

type Verdict = too_large | first_step_stuck | later_step_stuck | can_fire

fn judge(seed: u64) -> Verdict {
  var dice = StoryDice(seed)
  story = dice.crowded_story()
  request = story.request()
  placement = place(request) catch refusal {
    expect compile(request) fails same and same == refusal
    return :too_large
  }

  (night, stuck_step) = story.best_night(dice.every_sort_of_access())
  if stuck_step is some(step) {
    expect compile(request) fails :never_fires(named) and named == step
    return if step == 1 { :first_step_stuck } else { :later_step_stuck }
  }

  settings = compile(request)
  expect settings == placement.settings and settings.evaluate(night) == night.size - 1
  :can_fire
}

test "a request is refused at the step where the model sticks, or else it can be made to fire" (
  seed: u64,
) {
  _ = judge(seed)
}

test "many of the crowded requests stick at the first step, many later, and many can fire" {
  verdicts = List.filled_by(300, seed => judge(u64(seed)))
  expect verdicts.count(verdict => verdict is :first_step_stuck) > 40
  expect verdicts.count(verdict => verdict is :later_step_stuck) > 40
  expect verdicts.count(verdict => verdict is :can_fire) > 100
}

data Filter { record_only: List<Event>, leave_out: List<Event>, ends_at_trigger: Bool }

fn Filter.passes(self, access: Access) -> Bool {
  if @leave_out.any(event => event.happens(access)) { return false }
  @record_only.size == 0 or @record_only.any(event => event.happens(access))
}

// Keeps no buffer. It lists all that pass on each side of the trigger, and takes the nearest.
fn Filter.nearest(self, night: [Access], trigger: Int, kept_after: Int) -> Positions {
  positions = List.filled_by(night.size, position => position)
  earlier = positions[..trigger].filter(position => @passes(night[position]))
  later = positions[trigger + 1..].filter(position => @ends_at_trigger or @passes(night[position]))
  after = later.first_items(kept_after)
  Positions { before: earlier.last_items(255 - after.size), trigger, after }
}

fn Filter.added_to(self, take request: Request) -> Request {
  for event in @leave_out { request = request.leave_out(event.pattern()) }
  if @ends_at_trigger { request = request.end_filter_at_trigger() }
  for event in @record_only { request = request.record_only(event.pattern()) }
  request
}

fn StoryDice.filter(edit self) -> Filter {
  pool = @events(1, 0) + @events(2, 1) + @events(1, 2)
  Filter {
    record_only: @some_of(pool, 0, 2),
    leave_out: @some_of(pool, 0, 2),
    ends_at_trigger: @rng.chance(0.3),
  }
}

type Recording = no_settings | records_nothing | no_trigger | has_room | overflows

fn compare_filtered(seed: u64) -> Recording {
  var dice = StoryDice(seed)
  (story, filter, kept_after) = (dice.story(), dice.filter(), dice.rng.below(256))
  request = filter.added_to(story.request().keep_after(u32(kept_after)))
  can_pass = dice.every_sort_of_access().any(access => filter.passes(access))
  settings = compile(request) catch refusal {
    if refusal is not :records_nothing { return :no_settings }
    expect not can_pass
    return :records_nothing
  }

  expect can_pass

  // The night begins with accesses that the first step doesn't count, so that the buffer can fill.
  lead = (dice.activity() + dice.activity()).filter(access => {
    not story.counts(story.waits[0], access)
  })

  night = lead + dice.activity()
  expect night.all(access => request.passes(access) == filter.passes(access))

  var unit = Unit.new(Settings.from_writes(settings.writes())), fed = 0
  trigger = story.ends_at(night)
  while fed < night.size {
    batch = night[fed..].first_items(dice.rng.below(2 << dice.rng.below(10)))
    unit.feed(batch)
    fed += batch.size
    if trigger is some(position) and position < fed {
      expect_capture(unit, night, filter.nearest(night[..fed], position, kept_after), kept_after)
    } else {
      expect unit.capture() is none and unit.capture_positions() is none and not unit.has_stopped()
    }
  }

  var chip = Chip.loaded(settings.writes())
  for access in night { chip.clock(access) }
  expect chip.capture_positions() == unit.capture_positions()

  positions = unit.capture_positions() else return :no_trigger
  if positions.before.size + positions.after.size == 255 { :overflows } else { :has_room }
}

fn expect_capture(unit: Unit, night: [Access], expected: Positions, kept_after: Int) {
  expect unit.fired_at == expected.trigger and unit.capture_positions() == expected
  expect unit.has_stopped() == (expected.after.size == kept_after)
  expect unit.capture() == Capture {
    before: expected.before.map(position => night[position]),
    trigger: night[expected.trigger],
    after: expected.after.map(position => night[position]),
  }
}

test "after every batch, a filtered capture has the accesses that the model does" (seed: u64) {
  _ = compare_filtered(seed)
}

test "many of the filtered nights fill the buffer, many don't, and some filters record nothing" {
  recordings = List.filled_by(300, seed => compare_filtered(u64(seed)))
  expect recordings.count(recording => recording is :overflows) > 40
  expect recordings.count(recording => recording is :has_room) > 20
  expect recordings.count(recording => recording is :records_nothing) > 10
}

// What a unit was doing when it was re-armed.
type Phase = watching | recording | stopped

// Returns the phase at each re-arm that was followed by a trigger.
fn compare_rearmed(seed: u64) -> List<Phase> {
  var dice = StoryDice(seed)
  (story, kept_after) = (dice.story(), dice.rng.below(if dice.rng.chance(0.3) { 3 } else { 256 }))
  no_filter = Filter { record_only: [], leave_out: [], ends_at_trigger: false }
  filter = if dice.rng.chance(0.3) { no_filter } else { dice.filter() }
  request = filter.added_to(story.request().keep_after(u32(kept_after)))
  settings = compile(request) catch _ { return [] }
  night = dice.activity() + dice.activity() + dice.activity()

  var unit = Unit.new(Settings.from_writes(settings.writes())), fed = 0, armed_at = 0
  var last_phase: Phase? = none, phases = List<Phase>()
  while fed < night.size {
    if dice.rng.chance(0.4) {
      last_phase = phase_of(unit)
      unit.rearm()
      armed_at = fed
    } else {
      batch = night[fed..].first_items(dice.rng.below(2 << dice.rng.below(10)))
      unit.feed(batch)
      fed += batch.size
    }

    if story.ends_at(night[armed_at..fed]) is some(index) {
      expected = filter.nearest(night[..fed], armed_at + index, kept_after)
      expect_capture(unit, night, expected, kept_after)
      if last_phase.take() is some(phase) { phases.push(phase) }
    } else {
      expect unit.fired_at is none and not unit.has_stopped()
      expect unit.capture() is none and unit.capture_positions() is none
    }
  }

  phases
}

fn phase_of(unit: Unit) -> Phase {
  if unit.fired_at is none { :watching } else if unit.has_stopped() { :stopped } else { :recording }
}

test "however it's re-armed, a unit has the trigger and the capture that the model does" (
  seed: u64,
) {
  _ = compare_rearmed(seed)
}

test "many units fire after a re-arm while watching, while recording, and once stopped" {
  phases = List.filled_by(100, seed => seed).flat_map(seed => compare_rearmed(u64(seed)))
  for wanted in Phase.all { expect phases.count(phase => phase == wanted) > 20 }
}
