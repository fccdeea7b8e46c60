// Compares the step that's said to be stuck with the one where the model sticks.

import tracetrigger { compile }
import /src/compiler { place }
import ./story_dice { StoryDice }

type Verdict = too_large | first_step_stuck | later_step_stuck | can_fire

fn judge(seed: u64) -> Verdict {
  var dice = StoryDice(seed)
  story = dice.crowded_story()
  request = story.request()
  placement = place(request) catch refusal {
    expect compile(request) fails same and same == refusal
    return :too_large
  }

  (night, stuck_step) = story.best_night(dice.every_sort_of_access())
  if stuck_step is some(step) {
    expect compile(request) fails :never_fires(named) and named == step
    return if step == 1 { :first_step_stuck } else { :later_step_stuck }
  }

  settings = compile(request)
  expect settings == placement.settings and settings.evaluate(night) == night.size - 1
  :can_fire
}

test "a request is refused at the step where the model sticks, or else it can be made to fire" (
  seed: u64,
) {
  _ = judge(seed)
}

test "many of the crowded requests stick at the first step, many later, and many can fire" {
  verdicts = List.filled_by(300, seed => judge(u64(seed)))
  expect verdicts.count(verdict => verdict is :first_step_stuck) > 40
  expect verdicts.count(verdict => verdict is :later_step_stuck) > 40
  expect verdicts.count(verdict => verdict is :can_fire) > 100
}
