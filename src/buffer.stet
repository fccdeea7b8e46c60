// The trace buffer, which keeps the last accesses that it has recorded until it's time to stop.

import ./bus { Access }
import ./scanner { Scanner }
import ./settings { buffer_size }

internal data Buffer {
  accesses: List<Access> = [],

  // Where each of those came in the night. With no filter there are no gaps, so this stays empty.
  positions: List<Int> = [],

  // How many of the night's accesses have gone by, recorded or not. It stops when the buffer does.
  watched: Int = 0,

  // How many accesses have been recorded after the trigger.
  followed: Int = 0,
}

// Records a batch with no filter. `fired_at` may be in this batch.
internal fn Buffer.record_all(edit self, activity: [Access], fired_at: Int?, kept_after: u8) {
  kept = if fired_at is some(trigger) {
    activity.first_items(trigger + 1 + kept_after - @watched)
  } else {
    activity
  }

  @watched += kept.size
  if fired_at is some(trigger) { @followed = @watched - trigger - 1 }
  @accesses.extend(kept.last_items(buffer_size))
  drop_oldest(edit @accesses)
}

// Records the trigger, and the batch's accesses that pass the filter.
internal simd fn Buffer.record_passing(
  edit self,
  activity: [Access],
  fired_at: Int?,
  scanner: Scanner,
) {
  (kept_after, filter_ends) = (scanner.settings.kept_after(), scanner.settings.filter_ends())
  for access in activity {
    is_after = fired_at is some(trigger) and trigger < @watched
    if is_after and @followed == kept_after { break }

    if scanner.passes(access) or fired_at == @watched or (is_after and filter_ends) {
      @push(access)
      if is_after { @followed += 1 }
    }

    @watched += 1
  }

  @trim()
}

// Trimming moves all that's kept, so within a batch the buffer may grow to a few times its size.
fn Buffer.push(edit self, access: Access) {
  if @accesses.size >= 4 * buffer_size { @trim() }
  @accesses.push(access)
  @positions.push(@watched)
}

fn Buffer.trim(edit self) {
  drop_oldest(edit @accesses)
  drop_oldest(edit @positions)
}

fn drop_oldest<T>(edit items: List<T>) {
  if items.size > buffer_size { items.remove_range(0, items.size - buffer_size) }
}

internal fn Buffer.position_of(self, index: Int) -> Int {
  if @positions.is_empty() { @watched - @accesses.size + index } else { @positions[index] }
}

// Where the trigger is among the accesses, once there has been one.
internal fn Buffer.trigger_index(self) -> Int { @accesses.size - 1 - @followed }

// What it holds after a night with no filter.
internal spec fn Buffer.has_last_of(self, night: [Access], fired_at: Int?, kept_after: u8) -> Bool {
  @watched == min((fired_at else night.size) + 1 + kept_after, night.size)
    and 0 <= @watched <= night.size
    and @accesses == night[max(0, @watched - buffer_size)..@watched]
    and @positions.size == 0
    and @followed == if fired_at is some(trigger) { @watched - trigger - 1 } else { 0 }
}
