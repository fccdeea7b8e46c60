// What the buffer holds, and why each thing that's done to it keeps that so.

part of buffer

// It holds the last that are wanted of the night's accesses, up to where it stopped.
internal spec fn Buffer.has_recorded(
  self,
  night: [Access],
  fired_at: Int?,
  settings: Settings,
) -> Bool {
  match @recording {
    :all => not settings.has_filter() and @has_last_of(night, fired_at, settings.kept_after())
    :passing => settings.has_filter()
      and @has_passing(night, fired_at, settings)
      and @has_reached(night.size, fired_at, settings)
      and @accesses.size <= buffer_size
  }
}

// What it holds after a night with no filter.
spec fn Buffer.has_last_of(self, night: [Access], fired_at: Int?, kept_after: u8) -> Bool {
  @watched == min((fired_at else night.size) + 1 + kept_after, night.size)
    and 0 <= @watched <= night.size
    and @accesses == night[max(0, @watched - buffer_size)..@watched]
    and @positions.size == 0
    and @followed == if fired_at is some(trigger) { @watched - trigger - 1 } else { 0 }
}

// Whether the access at this position is recorded, if the buffer hasn't stopped by then.
spec fn is_wanted(position: Int, night: [Access], fired_at: Int?, settings: Settings) -> Bool {
  0 <= position < night.size
    and (settings.passes(night[position])
      or (fired_at is some(trigger)
        and (position == trigger or (position > trigger and settings.filter_ends()))))
}

// With a filter, it has the last that are wanted of the accesses that it has watched.
internal spec fn Buffer.has_passing(
  self,
  night: [Access],
  fired_at: Int?,
  settings: Settings,
) -> Bool {
  size = @positions.size
  @accesses.size == size
    and 0 <= @watched <= night.size
    and are_rising(@positions)
    and (every i in 0..size {
      0 <= @positions[i] < @watched
        and is_wanted(@positions[i], night, fired_at, settings)
        and @accesses[i] == night[@positions[i]]
    })
    and (every position in (if size < buffer_size { 0 } else { @positions[0] })..@watched {
      if is_wanted(position, night, fired_at, settings) { @positions.has(position) }
    })
    and if fired_at is some(trigger) and trigger < @watched {
      0 <= @followed <= settings.kept_after()
        and @followed < size
        and @positions[size - 1 - @followed] == trigger
        and (@followed < settings.kept_after() or @positions[size - 1] == @watched - 1)
    } else {
      @followed == 0 and (fired_at else 0) >= 0
    }
}

internal spec fn are_rising(positions: [Int]) -> Bool {
  every j in 0..positions.size {
    every i in 0..j { positions[i] < positions[j] }
  }
}

// It has watched this many accesses, or else it stopped first.
internal spec fn Buffer.has_reached(self, count: Int, fired_at: Int?, settings: Settings) -> Bool {
  @watched == count or (@watched < count and @has_stopped(fired_at, settings))
}

spec fn Buffer.has_stopped(self, fired_at: Int?, settings: Settings) -> Bool {
  fired_at is some(trigger) and trigger < @watched and @followed == settings.kept_after()
}

proof fn trimming_keeps(
  before: Buffer,
  after: Buffer,
  night: [Access],
  fired_at: Int?,
  settings: Settings,
) {
  spec dropped = max(0, before.positions.size - buffer_size)

  require before.has_passing(night, fired_at, settings)
  require after.accesses == before.accesses[dropped..],
    after.positions == before.positions[dropped..]
  require after.watched == before.watched, after.followed == before.followed

  claim after.has_passing(night, fired_at, settings)
}

proof fn recording_keeps(
  before: Buffer,
  after: Buffer,
  night: [Access],
  fired_at: Int?,
  settings: Settings,
) {
  require before.has_passing(night, fired_at, settings), before.watched < night.size
  require not before.has_stopped(fired_at, settings)
  require is_wanted(before.watched, night, fired_at, settings)
  require after.accesses == before.accesses + [night[before.watched]]
  require after.positions == before.positions + [before.watched]
  require after.watched == before.watched + 1
  require after.followed
    == before.followed + if fired_at is some(trigger) and trigger < before.watched { 1 } else { 0 }
  claim after.has_passing(night, fired_at, settings)
}

// With no filter every access is wanted, so the last of them are the last that are wanted. Once
// it's given its positions, a buffer that records all is then just like one that records what
// passes.
internal proof fn recordings_agree(
  buffer: Buffer,
  positions: List<Int>,
  night: [Access],
  trigger: Int,
  settings: Settings,
) {
  spec numbered = Buffer { ..buffer, positions }

  require buffer.has_recorded(night, trigger, settings), 0 <= trigger < night.size
  require positions == buffer.all_positions()

  claim numbered.has_passing(night, trigger, settings)
  claim numbered.has_reached(night.size, trigger, settings)
}
