// Compares a filtered unit's capture with the model's.

import tracetrigger { Access, Capture, Positions, Settings, Unit, compile }
import /tests/chip { Chip }
import ./story_dice { StoryDice }

type Fullness = no_settings | records_nothing | no_trigger | has_room | overflows

fn compare_filtered(seed: u64) -> Fullness {
  var dice = StoryDice(seed)
  (story, filter, kept_after) = (dice.story(), dice.filter(), dice.rng.below(256))
  request = filter.added_to(story.request().keep_after(u32(kept_after)))
  can_pass = dice.every_sort_of_access().any(access => filter.passes(access))
  settings = compile(request) catch refusal {
    if refusal is not :records_nothing { return :no_settings }
    expect not can_pass
    return :records_nothing
  }

  expect can_pass

  // The night begins with accesses that the first step doesn't count, so that the buffer can fill.
  lead = (dice.activity() + dice.activity()).filter(access => {
    not story.counts(story.waits[0], access)
  })

  night = lead + dice.activity()
  expect night.all(access => request.passes(access) == filter.passes(access))

  var unit = Unit.new(Settings.from_writes(settings.writes())), fed = 0
  trigger = story.ends_at(night)
  while fed < night.size {
    batch = night[fed..].first_items(dice.rng.below(2 << dice.rng.below(10)))
    unit.feed(batch)
    fed += batch.size
    if trigger is some(position) and position < fed {
      expect_capture(unit, night, filter.nearest(night[..fed], position, kept_after), kept_after)
    } else {
      expect unit.capture() is none and unit.capture_positions() is none and not unit.has_stopped()
    }
  }

  var chip = Chip.loaded(settings.writes())
  for access in night { chip.clock(access) }
  expect chip.capture_positions() == unit.capture_positions()

  positions = unit.capture_positions() else return :no_trigger
  if positions.before.size + positions.after.size == 255 { :overflows } else { :has_room }
}

pub fn expect_capture(unit: Unit, night: [Access], expected: Positions, kept_after: Int) {
  expect unit.fired_at == expected.trigger and unit.capture_positions() == expected
  expect unit.has_stopped() == (expected.after.size == kept_after)
  expect unit.capture() == Capture {
    before: expected.before.map(position => night[position]),
    trigger: night[expected.trigger],
    after: expected.after.map(position => night[position]),
  }
}

test "after every batch, a filtered capture has the accesses that the model does" (seed: u64) {
  _ = compare_filtered(seed)
}

test "many of the filtered nights fill the buffer, many don't, and some filters record nothing" {
  recordings = List.filled_by(300, seed => compare_filtered(u64(seed)))
  expect recordings.count(recording => recording is :overflows) > 40
  expect recordings.count(recording => recording is :has_room) > 20
  expect recordings.count(recording => recording is :records_nothing) > 10
}
