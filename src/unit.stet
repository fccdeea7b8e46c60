// A simulated trace unit, which watches the bus one batch of accesses at a time.

part proofs/unit

import ./buffer { Buffer, are_rising, recordings_agree }
import ./bus { Access }
import ./scanner { Scanner }
import ./settings { Settings, UnitProgress, buffer_size }

// What the trace buffer holds around the trigger, oldest first.
pub data Capture { before: List<Access>, trigger: Access, after: List<Access> }

// Where each of a capture's accesses came in the night, counting from 0. They aren't fields of
// Capture, since a new field would break the programs that take one apart or compare it.
pub data Positions { before: List<Int>, trigger: Int, after: List<Int> }

// Besides the trigger, these are just the accesses nearest to it that pass: as many as are wanted
// of those that have followed it, and as many of those before it as make 256 in all.
pub spec fn Positions.are_nearest(
  self,
  night: [Access],
  wanted_after: Int,
  filter_ends: Bool,
  passes: fn(Access) -> Bool,
) -> Bool {
  size = @before.size + 1 + @after.size
  start = if size < 256 { 0 } else { @before.first() else @trigger }
  end = if @after.size < wanted_after { night.size } else { (@after.last() else @trigger) + 1 }
  size <= 256
    and @after.size <= wanted_after
    and are_all_that_pass(@before, night, start, @trigger, passes)
    and are_all_that_pass(@after, night, @trigger + 1, end, access => filter_ends or passes(access))
}

// They're in order, and none is missing from this part of the night.
spec fn are_all_that_pass(
  positions: [Int],
  night: [Access],
  start: Int,
  end: Int,
  passes: fn(Access) -> Bool,
) -> Bool {
  0 <= start <= end <= night.size
    and are_rising(positions)
    and (every position in positions { start <= position < end and passes(night[position]) })
    and every position in start..end {
      if passes(night[position]) { positions.has(position) }
    }
}

// Each of its accesses is the one that the night has at that position.
pub spec fn Capture.is_at(self, positions: Positions, night: [Access]) -> Bool {
  are_at(@before, positions.before, night)
    and night.get(positions.trigger) == @trigger
    and are_at(@after, positions.after, night)
}

spec fn are_at(accesses: [Access], positions: [Int], night: [Access]) -> Bool {
  accesses.size == positions.size
    and every i in 0..positions.size { night.get(positions[i]) == accesses[i] }
}

// With no filter, it has the trigger, as many as are wanted of the accesses that have followed it,
// and as many of those before it as make 256 in all.
pub spec fn Capture.is_around(self, night: [Access], position: Int, wanted_after: Int) -> Bool {
  0 <= position < night.size
    and 0 <= wanted_after < 256
    and @trigger == night[position]
    and @after == night[position + 1..min(position + 1 + wanted_after, night.size)]
    and @before == night[max(0, position + 1 + @after.size - 256)..position]
}

// `is_around` adds nothing to `are_nearest` and `is_at`. It's what they come to if every access
// passes, and the capture is then full just when the night has gone on long enough.
pub proof fn unfiltered_is_around(
  capture: Capture,
  positions: Positions,
  night: [Access],
  wanted_after: u8,
  filter_ends: Bool,
) {
  require positions.are_nearest(night, wanted_after, filter_ends, _ => true)
  require capture.is_at(positions, night)
  claim capture.is_around(night, positions.trigger, wanted_after)
  claim (positions.after.size == wanted_after) == (positions.trigger + wanted_after < night.size)

  (before, trigger, after) = (positions.before, positions.trigger, positions.after)
  have_no_gaps(before, before.first() else trigger, trigger)
  have_no_gaps(after, trigger + 1, (after.last() else trigger) + 1)
}

pub type Unit {
  scanner: Scanner,
  progress: UnitProgress = UnitProgress {},
  buffer: Buffer,

  // Once it has fired, this is the buffer as it would be with no trigger. It never stops, and its
  // filter never ends, so a capture that reaches back past a re-arm has nothing missing or extra.
  history: Buffer? = none,

  // The position of the access that fired the trigger since it was last armed, counting from 0
  // across all the batches that it was ever fed.
  pub readonly fired_at: Int? = none,

  // Every access that it has been fed.
  fed: ProofOnly<List<Access>> = proof_only([]),

  // How many of those it had been fed when it was last armed.
  fed_before: ProofOnly<Int> = proof_only(0),
}
  // It's where the unit's definition would be, after the rest of them in one batch.
  claim 0 <= @fed_before <= @fed.size
  claim are_apart(
    @fired_at,
    @scanner.settings.fires_from(UnitProgress {}, @fed[@fed_before..], 0),
    @fed_before,
  )
  claim if @fired_at is none {
    @scanner.settings.progress_after(UnitProgress {}, @fed[@fed_before..]) == @progress
  }

  // The buffer has recorded them with the trigger, and the history as if there were none.
  claim @buffer.has_recorded(@fed, @fired_at, @scanner.settings)
  claim (@history is none) == (@fired_at is none)
  claim if @history is some(history) { history.has_recorded(@fed, none, @scanner.settings) }

pub spec fn Unit.settings(self) -> Settings { @scanner.settings }

// The batches that it has been fed, joined together.
pub spec fn Unit.night(self) -> [Access] { @fed }

// The position of the first access that it's fed after it was last armed.
pub spec fn Unit.armed_at(self) -> Int { @fed_before }

// Returns a unit that's armed, with an empty buffer.
pub fn Unit.new(settings: Settings) -> Unit {
  claim result.settings() == settings and result.night() == [] and result.armed_at() == 0

  Unit { scanner: Scanner(settings), buffer: Buffer(settings) }
}

// A unit fires once each time that it's armed, and its capture doesn't change after it has stopped.
pub fn Unit.feed(edit self, activity: [Access]) {
  claim @settings() == (old self).settings() and @night() == (old self).night() + activity
  claim @armed_at() == (old self).armed_at()

  proof carries_on(@scanner.settings, @fed[@fed_before..], activity)
  @fed = proof_only(@fed + activity)
  if @fired_at is none and @scanner.run(edit @progress, activity) is some(index) {
    @fired_at = @buffer.watched + index
    @history = @buffer
  }

  @buffer.record(activity, @fired_at, @scanner, @fed)
  if edit @history is some(history) { history.record(activity, none, @scanner, @fed) }
}

// Forgets any trigger and capture, and starts the request over with the next access that's fed.
// Positions go on through the night, and the next capture can reach back past this call.
pub fn Unit.rearm(edit self) {
  claim @settings() == (old self).settings() and @night() == (old self).night()
  claim @armed_at() == @night().size
  claim @fired_at is none and not @has_stopped()

  if @history.take() is some(history) { @buffer = history }
  @progress = UnitProgress {}
  @fired_at = none
  @fed_before = proof_only(@buffer.watched)
}

// Whether it has fired, and recorded all that it was asked to keep after that.
pub fn Unit.has_stopped(self) -> Bool {
  claim result
    == (@capture_positions() is some(positions)
      and positions.after.size == @settings().kept_after())

  @fired_at is not none and @buffer.followed == @scanner.settings.kept_after()
}

// Returns none until the unit fires. Between then and when it stops, `after` is still growing.
pub fn Unit.capture(self) -> Capture? {
  claim never panics
  claim (result is none) == (@fired_at is none)
  claim if result is some(capture) {
    @capture_positions() is some(positions) and capture.is_at(positions, @night())
  }

  if @fired_at is none { return none }
  accesses = @buffer.accesses
  index = @buffer.trigger_index()
  Capture { before: accesses[..index], trigger: accesses[index], after: accesses[index + 1..] }
}

// Returns the position of each access in `capture()`, or none until the unit fires.
pub fn Unit.capture_positions(self) -> Positions? {
  spec settings = @settings()

  claim never panics
  claim result?.trigger == @fired_at
  claim if result is some(positions) {
    positions.are_nearest(
      @night(),
      settings.kept_after(),
      settings.filter_ends(),
      access => settings.passes(access),
    )
  }

  trigger = try @fired_at
  positions = @buffer.all_positions()
  index = @buffer.trigger_index()
  proof recordings_agree(@buffer, positions, @fed, trigger, settings)
  split = Positions { before: positions[..index], trigger, after: positions[index + 1..] }
  proof splits_at_trigger(Buffer { ..@buffer, positions }, split, @fed, settings)
  split
}
