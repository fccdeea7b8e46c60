// Why it doesn't matter where the night is cut into batches, and why the buffer holds the capture.

part of unit

// A unit that has fired stays so, and one that hasn't takes up the next batch where it left off.
proof fn carries_on(settings: Settings, earlier: [Access], batch: [Access]) {
  spec whole = settings.fires_from(UnitProgress {}, earlier + batch, 0)

  claim if settings.fires_from(UnitProgress {}, earlier, 0) is some(trigger) { whole == trigger }
  claim if settings.progress_after(UnitProgress {}, earlier) is some(progress) {
    settings.progress_after(UnitProgress {}, earlier + batch)
        == settings.progress_after(progress, batch)
      and are_apart(whole, settings.fires_from(progress, batch, 0), earlier.size)
  }

  stays_fired(settings, UnitProgress {}, earlier, batch, 0)
  if settings.progress_after(UnitProgress {}, earlier) is some(progress) {
    skips_ahead(settings, earlier, batch)
    fires_later(settings, progress, earlier, batch, 0)
  }
}

spec fn are_apart(later: Int?, sooner: Int?, gap: Int) -> Bool {
  match sooner {
    some(index) => later is some(trigger) and trigger == index + gap
    none => later is none
  }
}

proof fn stays_fired(
  settings: Settings,
  progress: UnitProgress,
  earlier: [Access],
  batch: [Access],
  index: Int,
) {
  decreases earlier.size - index
  claim if settings.fires_from(progress, earlier, index) is some(trigger) {
    settings.fires_from(progress, earlier + batch, index) == trigger
  }

  if 0 <= index < earlier.size
      and settings.next_progress(progress, settings.action(progress.state, earlier[index]))
        is some(next) {
    stays_fired(settings, next, earlier, batch, index + 1)
  }
}

proof fn skips_ahead(settings: Settings, earlier: [Access], batch: [Access]) {
  claim if settings.progress_after(UnitProgress {}, earlier) is some(progress) {
    settings.fires_from(UnitProgress {}, earlier + batch, 0)
      == settings.fires_from(progress, earlier + batch, earlier.size)
  }

  if earlier.last() is some(last) {
    skips_ahead(settings, earlier[..earlier.size - 1], [last] + batch)
  }
}

proof fn fires_later(
  settings: Settings,
  progress: UnitProgress,
  earlier: [Access],
  batch: [Access],
  index: Int,
) {
  require index >= 0
  decreases batch.size - index
  claim are_apart(
    settings.fires_from(progress, earlier + batch, earlier.size + index),
    settings.fires_from(progress, batch, index),
    earlier.size,
  )

  if index < batch.size
      and settings.next_progress(progress, settings.action(progress.state, batch[index]))
        is some(next) {
    fires_later(settings, next, earlier, batch, index + 1)
  }
}

proof fn splits_at_trigger(buffer: Buffer, split: Positions, night: [Access], settings: Settings) {
  spec trigger = split.trigger
  spec index = buffer.positions.size - 1 - buffer.followed

  require buffer.has_passing(night, trigger, settings),
    buffer.has_reached(night.size, trigger, settings)
  require 0 <= trigger < night.size, 0 <= index < buffer.positions.size <= buffer_size
  require split.before == buffer.positions[..index], split.after == buffer.positions[index + 1..]

  claim split.are_nearest(
    night,
    settings.kept_after(),
    settings.filter_ends(),
    access => settings.passes(access),
  )
}

// Rising positions that miss none of a range go up by one.
proof fn have_no_gaps(positions: [Int], start: Int, end: Int) {
  require start <= end, are_rising(positions)
  require every position in positions { start <= position < end }
  require every position in start..end { positions.has(position) }
  decreases positions.size
  claim positions.size == end - start
  claim every i in 0..positions.size { positions[i] == start + i }

  if start < end {
    have_no_gaps(positions[..positions.size - 1], start, end - 1)
  }
}
