// A simulated trace unit, which watches the bus one batch of accesses at a time.

part proofs/unit

import ./bus { Access }
import ./scanner { Scanner }
import ./settings { Position, Settings, buffer_size }

// What the trace buffer holds around the trigger, oldest first.
pub data Capture { before: List<Access>, trigger: Access, after: List<Access> }

// Where each of a capture's accesses came in the night, counting from 0. They aren't fields of
// Capture, since a new field would break the programs that take one apart or compare it.
pub data Positions { before: List<Int>, trigger: Int, after: List<Int> }

// It has the trigger, as many as are wanted of the accesses that have followed it, and as many of
// those before it as make 256 in all.
pub spec fn Capture.is_around(self, night: [Access], position: Int, wanted_after: Int) -> Bool {
  0 <= position < night.size
    and 0 <= wanted_after < 256
    and @trigger == night[position]
    and @after == night[position + 1..min(position + 1 + wanted_after, night.size)]
    and @before == night[max(0, position + 1 + @after.size - 256)..position]
}

pub type Unit {
  scanner: Scanner,
  kept_after: u8,
  position: Position = Position {},
  buffer: List<Access> = [],

  // How many accesses have gone into the buffer, including those that were pushed out again.
  recorded: Int = 0,

  // The position of the access that fired the trigger, counting from 0 across all batches.
  pub readonly fired_at: Int? = none,

  // Every access that it has been fed.
  fed: ProofOnly<List<Access>> = proof_only([]),
}
  // It's where the unit's definition would be, after all of those in one batch.
  claim @kept_after == @scanner.settings.kept_after()
  claim @fired_at == @scanner.settings.fires_from(Position {}, @fed, 0)
  claim if @fired_at is none {
    @scanner.settings.position_after(Position {}, @fed) == @position
  }

  // The buffer has the last of them that came before it stopped.
  claim @recorded == min((@fired_at else @fed.size) + 1 + @kept_after, @fed.size)
  claim 0 <= @recorded <= @fed.size and @buffer == @fed[max(0, @recorded - buffer_size)..@recorded]

pub spec fn Unit.settings(self) -> Settings { @scanner.settings }

// The batches that it has been fed, joined together.
pub spec fn Unit.night(self) -> [Access] { @fed }

// Returns a unit that's armed, with an empty buffer.
pub fn Unit.new(settings: Settings) -> Unit {
  claim result.settings() == settings and result.night() == []

  Unit { scanner: Scanner(settings), kept_after: settings.kept_after() }
}

// A unit fires once, and ignores whatever comes after it has stopped.
pub fn Unit.feed(edit self, activity: [Access]) {
  claim @settings() == (old self).settings() and @night() == (old self).night() + activity

  proof carries_on(@scanner.settings, @fed, activity)
  @fed = proof_only(@fed + activity)
  if @fired_at is none and @scanner.run(edit @position, activity) is some(index) {
    @fired_at = @recorded + index
  }

  kept = if stop(@fired_at, @kept_after) is some(end) {
    activity.first_items(end - @recorded)
  } else {
    activity
  }

  @recorded += kept.size
  @buffer.extend(kept.last_items(buffer_size))
  if @buffer.size > buffer_size { @buffer.remove_range(0, @buffer.size - buffer_size) }
}

// Whether it has fired, and recorded all that it was asked to keep after that.
pub fn Unit.has_stopped(self) -> Bool {
  claim result
    == (@fired_at is some(trigger) and trigger + @settings().kept_after() < @night().size)

  stop(@fired_at, @kept_after) == @recorded
}

// Returns none until the unit fires. Between then and when it stops, `after` is still growing.
pub fn Unit.capture(self) -> Capture? {
  claim never panics
  claim match @fired_at {
    some(trigger) =>
      result is some(capture) and capture.is_around(@night(), trigger, @settings().kept_after())
    none => result is none
  }

  index = @buffer.size - (@recorded - try @fired_at)
  Capture { before: @buffer[..index], trigger: @buffer[index], after: @buffer[index + 1..] }
}

// Returns the position of each access in `capture()`, or none until the unit fires.
pub fn Unit.capture_positions(self) -> Positions? {
  trigger = try @fired_at
  positions = List.filled_by(@buffer.size, index => @recorded - @buffer.size + index)
  index = @buffer.size - (@recorded - trigger)
  Positions { before: positions[..index], trigger, after: positions[index + 1..] }
}

// The position of the first access that won't be recorded.
fn stop(fired_at: Int?, kept_after: u8) -> Int? { (try fired_at) + 1 + kept_after }
