// The trace buffer, which keeps the last accesses that it has recorded until it's time to stop.

part proofs/buffer

import ./bus { Access }
import ./scanner { Scanner }
import ./settings { Settings, buffer_size }

// There are two ways to record, for speed. With no filter, the buffer copies the end of each batch
// without looking at the rest. With one, it has to test every access, and note its position.
internal type Recording = all | passing

internal data Buffer {
  // It's worked out from the settings just once, since that reads every SKIP register.
  recording: Recording,
  accesses: List<Access> = [],

  // Where each of those came in the night. This stays empty if it records them all.
  positions: List<Int> = [],

  // How many of the night's accesses have gone by, recorded or not. It stops when the buffer does.
  watched: Int = 0,

  // How many accesses have been recorded after the trigger.
  followed: Int = 0,
}

internal fn Buffer.new(settings: Settings) -> Buffer {
  claim result.has_recorded([], none, settings)

  Buffer { recording: if settings.has_filter() { :passing } else { :all } }
}

// Records a batch, which is the end of the night so far. `fired_at` may be in this batch.
internal inline fn Buffer.record(
  edit self,
  activity: [Access],
  fired_at: Int?,
  scanner: Scanner,
  night: ProofOnly<List<Access>>,
) {
  spec start = night.size - activity.size
  spec fired_before = if fired_at is some(trigger) and trigger < start { fired_at } else { none }

  proved require start >= 0 and night[start..] == activity
  proved require if fired_at is some(trigger) { 0 <= trigger < night.size }
  proved require @has_recorded(night[..start], fired_before, scanner.settings)
  claim @has_recorded(night, fired_at, scanner.settings)

  match @recording {
    :all => @record_all(activity, fired_at, scanner.settings.kept_after())
    :passing => @record_passing(activity, fired_at, scanner, night)
  }
}

fn Buffer.record_all(edit self, activity: [Access], fired_at: Int?, kept_after: u8) {
  kept = if fired_at is some(trigger) {
    activity.first_items(trigger + 1 + kept_after - @watched)
  } else {
    activity
  }

  @watched += kept.size
  if fired_at is some(trigger) { @followed = @watched - trigger - 1 }
  @accesses.extend(kept.last_items(buffer_size))
  drop_oldest(edit @accesses)
}

// Records the trigger, and the batch's accesses that pass the filter.
simd fn Buffer.record_passing(
  edit self,
  activity: [Access],
  fired_at: Int?,
  scanner: Scanner,
  night: ProofOnly<List<Access>>,
) {
  spec settings = scanner.settings
  spec start = night.size - activity.size

  proved require start >= 0 and night[start..] == activity
  proved require @has_passing(night, fired_at, settings) and @has_reached(start, fired_at, settings)
  claim @has_passing(night, fired_at, settings) and @has_reached(night.size, fired_at, settings)
  claim @accesses.size <= buffer_size

  (kept_after, filter_ends) = (scanner.settings.kept_after(), scanner.settings.filter_ends())
  for at, access in activity {
    invariant @has_passing(night, fired_at, settings)
      and @has_reached(start + at, fired_at, settings)

    position = @watched
    is_after = fired_at is some(trigger) and trigger < position
    if is_after and @followed == kept_after { break }

    // Trimming moves all that's kept, so within a batch it's only done now and then.
    if @accesses.size >= 4 * buffer_size {
      spec untrimmed = self
      @trim()
      proof trimming_keeps(untrimmed, self, night, fired_at, settings)
    }

    spec before = self
    @watched += 1
    if scanner.passes(access) or fired_at == position or (is_after and filter_ends) {
      @accesses.push(access)
      @positions.push(position)
      if is_after { @followed += 1 }
      proof recording_keeps(before, self, night, fired_at, settings)
    }
  }

  @trim()
}

fn Buffer.trim(edit self) {
  drop_oldest(edit @accesses)
  drop_oldest(edit @positions)
}

fn drop_oldest<T>(edit items: List<T>) {
  if items.size > buffer_size { items.remove_range(0, items.size - buffer_size) }
}

// Where each of the accesses came in the night, with a filter or without.
internal fn Buffer.all_positions(self) -> List<Int> {
  match @recording {
    :all => List.filled_by(@accesses.size, index => @watched - @accesses.size + index)
    :passing => @positions
  }
}

// Where the trigger is among the accesses, once there has been one.
internal fn Buffer.trigger_index(self) -> Int { @accesses.size - 1 - @followed }
