// The trace buffer, which keeps the last accesses that it has recorded until it's time to stop.

part proofs/buffer

import ./bus { Access }
import ./scanner { Scanner }
import ./settings { Settings, buffer_size }

internal data Buffer {
  accesses: List<Access> = [],

  // Where each of those came in the night. With no filter there are no gaps, so this stays empty.
  positions: List<Int> = [],

  // How many of the night's accesses have gone by, recorded or not. It stops when the buffer does.
  watched: Int = 0,

  // How many accesses have been recorded after the trigger.
  followed: Int = 0,
}

// Records a batch with no filter. `fired_at` may be in this batch.
internal fn Buffer.record_all(edit self, activity: [Access], fired_at: Int?, kept_after: u8) {
  kept = if fired_at is some(trigger) {
    activity.first_items(trigger + 1 + kept_after - @watched)
  } else {
    activity
  }

  @watched += kept.size
  if fired_at is some(trigger) { @followed = @watched - trigger - 1 }
  @accesses.extend(kept.last_items(buffer_size))
  drop_oldest(edit @accesses)
}

// Records the trigger, and the batch's accesses that pass the filter.
internal simd fn Buffer.record_passing(
  edit self,
  activity: [Access],
  fired_at: Int?,
  scanner: Scanner,
  night: ProofOnly<List<Access>>,
) {
  spec settings = scanner.settings
  spec start = night.size - activity.size

  proved require start >= 0 and night[start..] == activity
  proved require @has_passing(night, fired_at, settings) and @has_reached(start, fired_at, settings)
  claim @has_passing(night, fired_at, settings) and @has_reached(night.size, fired_at, settings)
  claim @accesses.size <= buffer_size

  (kept_after, filter_ends) = (scanner.settings.kept_after(), scanner.settings.filter_ends())
  for at, access in activity {
    invariant @has_passing(night, fired_at, settings)
      and @has_reached(start + at, fired_at, settings)

    position = @watched
    is_after = fired_at is some(trigger) and trigger < position
    if is_after and @followed == kept_after { break }

    // Trimming moves all that's kept, so within a batch it's only done now and then.
    if @accesses.size >= 4 * buffer_size {
      spec untrimmed = self
      @trim()
      proof trimming_keeps(untrimmed, self, night, fired_at, settings)
    }

    spec before = self
    @watched += 1
    if scanner.passes(access) or fired_at == position or (is_after and filter_ends) {
      @accesses.push(access)
      @positions.push(position)
      if is_after { @followed += 1 }
      proof recording_keeps(before, self, night, fired_at, settings)
    }
  }

  @trim()
}

fn Buffer.trim(edit self) {
  drop_oldest(edit @accesses)
  drop_oldest(edit @positions)
}

fn drop_oldest<T>(edit items: List<T>) {
  if items.size > buffer_size { items.remove_range(0, items.size - buffer_size) }
}

// Where each of the accesses came in the night, with a filter or without.
internal fn Buffer.all_positions(self) -> List<Int> {
  if not @positions.is_empty() { return @positions }
  List.filled_by(@accesses.size, index => @watched - @accesses.size + index)
}

// Where the trigger is among the accesses, once there has been one.
internal fn Buffer.trigger_index(self) -> Int { @accesses.size - 1 - @followed }
