// Compares where the package fires with where the model does.

import tracetrigger { Settings, Unit }
import /src/compiler { place }
import /tests/chip { Chip }
import ./story_dice { StoryDice }

type Ending = refused | quiet | fired

fn compare(seed: u64) -> Ending {
  var dice = StoryDice(seed)
  story = dice.story()
  activity = dice.activity()
  kept_after = dice.rng.below(256)
  request = story.request().keep_after(u32(kept_after))
  expected = story.ends_at(activity)
  expect request.evaluate(activity) == expected

  settings = place(request).settings catch _ { return :refused }
  expect settings.evaluate(activity) == expected

  var unit = Unit.new(Settings.from_writes(settings.writes()))
  for batch in activity.chunks(1 + dice.rng.below(activity.size)) { unit.feed(batch) }
  expect unit.fired_at == expected

  var chip = Chip.loaded(settings.writes())
  for access in activity { chip.clock(access) }
  expect chip.fired_at == expected and chip.capture() == unit.capture()

  trigger = expected else return :quiet
  expect unit.capture()?.after == activity[trigger + 1..].first_items(kept_after)
  :fired
}

test "the request, its settings, a loaded unit and the chip all fire where the model does" (
  seed: u64,
) {
  _ = compare(seed)
}

test "most of the generated requests fit, and most of those fire" {
  endings = List.filled_by(300, seed => compare(u64(seed)))
  expect endings.count(ending => ending is :fired) > 150
  expect endings.count(ending => ending is :quiet) > 20
}
