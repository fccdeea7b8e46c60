// Compares a unit that's re-armed with the model.

import tracetrigger { Settings, Unit, compile }
import ./capturing { expect_capture }
import ./story { Filter }
import ./story_dice { StoryDice }

// What a unit was doing when it was re-armed.
type Phase = watching | recording | stopped

// Returns the phase at each re-arm that was followed by a trigger.
fn compare_rearmed(seed: u64) -> List<Phase> {
  var dice = StoryDice(seed)
  (story, kept_after) = (dice.story(), dice.rng.below(if dice.rng.chance(0.3) { 3 } else { 256 }))
  no_filter = Filter { record_only: [], leave_out: [], ends_at_trigger: false }
  filter = if dice.rng.chance(0.3) { no_filter } else { dice.filter() }
  request = filter.added_to(story.request().keep_after(u32(kept_after)))
  settings = compile(request) catch _ { return [] }
  night = dice.activity() + dice.activity() + dice.activity()

  var unit = Unit.new(Settings.from_writes(settings.writes())), fed = 0, armed_at = 0
  var last_phase: Phase? = none, phases = List<Phase>()
  while fed < night.size {
    if dice.rng.chance(0.4) {
      last_phase = phase_of(unit)
      unit.rearm()
      armed_at = fed
    } else {
      batch = night[fed..].first_items(dice.rng.below(2 << dice.rng.below(10)))
      unit.feed(batch)
      fed += batch.size
    }

    if story.ends_at(night[armed_at..fed]) is some(index) {
      expected = filter.nearest(night[..fed], armed_at + index, kept_after)
      expect_capture(unit, night, expected, kept_after)
      if last_phase.take() is some(phase) { phases.push(phase) }
    } else {
      expect unit.fired_at is none and not unit.has_stopped()
      expect unit.capture() is none and unit.capture_positions() is none
    }
  }

  phases
}

fn phase_of(unit: Unit) -> Phase {
  if unit.fired_at is none { :watching } else if unit.has_stopped() { :stopped } else { :recording }
}

test "however it's re-armed, a unit has the trigger and the capture that the model does" (
  seed: u64,
) {
  _ = compare_rearmed(seed)
}

test "many units fire after a re-arm while watching, while recording, and once stopped" {
  phases = List.filled_by(100, seed => seed).flat_map(seed => compare_rearmed(u64(seed)))
  for wanted in Phase.all { expect phases.count(phase => phase == wanted) > 20 }
}
