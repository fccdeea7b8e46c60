// A simulated trace unit, which watches the bus one batch of accesses at a time.

import ./bus { Access }
import ./scanner { Scanner }
import ./settings { Position, Settings, buffer_size }

// What the trace buffer holds around the trigger, oldest first.
pub data Capture { before: List<Access>, trigger: Access, after: List<Access> }

pub type Unit {
  scanner: Scanner,
  kept_after: u8,
  position: Position = Position {},
  buffer: List<Access> = [],

  // How many accesses have gone into the buffer, including those that were pushed out again.
  recorded: Int = 0,

  // The position of the access that fired the trigger, counting from 0 across all batches.
  pub readonly fired_at: Int? = none,
}

// Returns a unit that's armed, with an empty buffer.
pub fn Unit.new(settings: Settings) -> Unit {
  Unit { scanner: Scanner(settings), kept_after: settings.kept_after() }
}

// A unit fires once, and ignores whatever comes after it has stopped.
pub fn Unit.feed(edit self, activity: [Access]) {
  if @fired_at is none and @scanner.run(edit @position, activity) is some(index) {
    @fired_at = @recorded + index
  }

  kept = if @stop() is some(stop) { activity.first_items(stop - @recorded) } else { activity }
  @recorded += kept.size
  @buffer.extend(kept.last_items(buffer_size))
  if @buffer.size > buffer_size { @buffer.remove_range(0, @buffer.size - buffer_size) }
}

// Whether it has fired, and recorded all that it was asked to keep after that.
pub fn Unit.has_stopped(self) -> Bool { @stop() == @recorded }

// Returns none until the unit fires. Between then and when it stops, `after` is still growing.
pub fn Unit.capture(self) -> Capture? {
  index = @buffer.size - (@recorded - try @fired_at)
  Capture { before: @buffer[..index], trigger: @buffer[index], after: @buffer[index + 1..] }
}

// The position of the first access that won't be recorded.
fn Unit.stop(self) -> Int? { (try @fired_at) + 1 + @kept_after }
