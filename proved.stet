// Laws about several calls, in the crew's terms. This file is only here for its proofs.

import ./src/request { ends_on_first_match, ends_on_last_repeat }
import ./src/datasheet { fires_on, has_ends, held, is_listed, is_skipped, records_after }
import ./src/settings { clear_forgets, filters_as_listed, fires_as_listed, waits_for_first_state }
import ./src/stuck { fires_unless_stuck, stuck_never_fires }
import ./tracetrigger {
  Access, BadWrite, Capture, Pattern, Positions, Request, Settings, Step, Unit, Write, compile,
}

// A trigger on an address range fires on the first access inside it, and on none outside it.
pub fn trigger_on_range(low: u32, high: u32, activity: List<Access>) -> Int? {
  claim if succeeds {
    result == activity.find_where(access => low <= access.address <= high)
  }

  pattern = Pattern.accesses().in_range(low, high)
  proof ends_on_first_match(pattern, activity)
  compile(Request.new(Step.on(pattern))).evaluate(activity)
}

// "Capture after this happens three times" fires on the third time, and not if there's no third.
pub fn trigger_on_repeats(pattern: Pattern, times: u32, activity: List<Access>) -> Int? {
  claim if succeeds {
    match result {
      some(position) => 0 <= position < activity.size
        and pattern.matches(activity[position])
        and activity[..position].count(access => pattern.matches(access)) == times - 1
      none => activity.count(access => pattern.matches(access)) < times
    }
  }

  request = Request.new(Step.on(pattern).times(times))
  proof ends_on_last_repeat(request, pattern, times, activity, 0)
  compile(request).evaluate(activity)
}

// Whatever the request, the unit never fires on an access that its last step doesn't name, on one
// that should have reset it, or before there's been time for every repeat.
pub fn trigger_on(request: Request, activity: List<Access>) -> Int? {
  claim if succeeds and result is some(position) { request.may_end_at(activity, position) }

  compile(request).evaluate(activity)
}

// A filter never changes which access the trigger fires on.
pub fn filtered_trigger(request: Request, activity: List<Access>) -> Int? {
  claim if succeeds { result == request.trigger_alone().evaluate(activity) }

  compile(request).evaluate(activity)
}

// Settings that the crew is given can always be made to fire, and their filter passes something.
pub fn settings_for(request: Request) -> Settings {
  claim if succeeds {
    any activity: List<Access> { result.evaluate(activity) is not none }
  }

  claim if succeeds {
    any access: Access { request.passes(access) }
  }

  settings = compile(request)
  proof fires_unless_stuck(request, request.step_count())
  settings
}

// A request that's said never to fire really can't. The steps before the one that's named can all
// be finished, and that one can't.
pub fn step_to_blame(request: Request) -> Int? {
  claim if result is some(step) {
    1 <= step <= request.step_count()
      and (every activity: List<Access> { request.evaluate(activity) is none })
      and (every activity: List<Access> { request.cut_to(step).evaluate(activity) is none })
      and (step == 1
        or any activity: List<Access> { request.cut_to(step - 1).evaluate(activity) is not none })
  }

  _ = compile(request) catch refusal {
    :never_fires(step) = refusal else return none
    proof stuck_never_fires(request, step - 1)

    // Cut off at the stuck step, the request can't fire. Cut off just before it, it can.
    proof fires_unless_stuck(request, step)
    proof if step > 1 { fires_unless_stuck(request, step - 1) }
    return step
  }

  none
}

// The writes are the whole of the settings, whatever the unit was given the night before.
pub fn reload(earlier: List<Write>, settings: Settings) -> Settings {
  claim succeeds == every write in earlier { is_listed(write) }
  claim if succeeds { result == settings }

  writes = settings.writes()
  prove every offset in 0..0x800 { held(earlier + writes, offset) == held(writes, offset) } by {
    clear_forgets(earlier, writes, offset)
  }

  Settings.from_writes(earlier + writes)
}

// A unit that's built as REGISTERS.md says, and given a request's writes, does what was requested.
pub fn writes_for(request: Request) -> List<Write> {
  claim if succeeds {
    (every write in result { is_listed(write) })
      and records_after(result) == request.wanted_after()
      and every activity: List<Access> { fires_on(result, activity) == request.evaluate(activity) }
  }

  claim if succeeds {
    has_ends(result) == request.wants_filter_to_end()
      and every access: Access { is_skipped(result, access) == not request.passes(access) }
  }

  settings = compile(request)
  writes = settings.writes()
  prove every access: Access {
    is_skipped(writes, access) == not request.passes(access)
      and has_ends(writes) == request.wants_filter_to_end()
  } by {
    filters_as_listed(settings, writes, access)
  }

  prove every activity: List<Access> {
    fires_on(writes, activity) == settings.evaluate(activity)
  } by {
    fires_as_listed(settings, writes, activity)
  }

  writes
}

// A unit that's given only a shorter start of the writes loads them, and never fires.
pub fn load_cut_short(settings: Settings, count: Size) -> Settings {
  require count < settings.writes().size
  claim succeeds and every activity: List<Access> {
    result.evaluate(activity) is none and fires_on(settings.writes()[..count], activity) is none
  }

  writes = settings.writes()
  loaded = Settings.from_writes(writes[..count])
  prove every activity: List<Access> {
    loaded.evaluate(activity) is none and fires_on(writes[..count], activity) is none
  } by {
    waits_for_first_state(writes[..count], activity, 0)
    fires_as_listed(loaded, writes[..count], activity)
  }

  loaded
}

// Where a unit fired, what it captured, and the capture's positions.
pub type Outcome = (Int?, Capture?, Positions?)

// There's a capture just when there's a trigger, and it has the accesses nearest to that which pass
// the request's filter. `unfiltered_is_around` in src/unit.stet says what that means with no
// filter.
pub spec fn has_right_capture(outcome: Outcome, request: Request, night: [Access]) -> Bool {
  match outcome {
    (some(trigger), some(capture), some(positions)) => positions.trigger == trigger
      and capture.is_at(positions, night)
      and positions.are_nearest(
        night,
        request.wanted_after(),
        request.wants_filter_to_end(),
        access => request.passes(access),
      )
    (none, none, none) => true
    else => false
  }
}

// The crew's whole night: they compile a request, load a unit from its writes, and feed it batches
// of these sizes and then the rest.
pub fn watch(request: Request, night: List<Access>, sizes: List<Size>) -> Outcome {
  claim never fails BadWrite(_)
  claim if succeeds { result.0 == request.evaluate(night) }
  claim if succeeds { has_right_capture(result, request, night) }

  run_loaded(compile(request), night, sizes)
}

// Once there are settings, nothing can crash or hang, and so lose the night.
pub fn run_loaded(settings: Settings, night: List<Access>, sizes: List<Size>) -> Outcome {
  claim never panics
  claim terminates

  var unit = Unit.new(reload([], settings))
  feed_rest(edit unit, night, 0, sizes)
  (unit.fired_at, unit.capture(), unit.capture_positions())
}

// What the crew can do with a unit: feed it so many more accesses, or re-arm it.
pub type Call = feed(Size) | rearm

// A night on which the crew makes any calls at all, re-arms for the last time when they've fed
// `armed_at` accesses, and feeds the rest in batches of these sizes.
pub fn watch_again(
  request: Request,
  night: List<Access>,
  earlier: List<Call>,
  armed_at: Size,
  sizes: List<Size>,
) -> Outcome {
  require armed_at <= night.size
  claim never fails BadWrite(_)

  // It fires where the request does in the rest of the night, and counts from the night's start.
  claim if succeeds {
    match request.evaluate(night[armed_at..]) {
      some(index) => result.0 is some(trigger) and trigger == armed_at + index
      none => result.0 is none
    }
  }

  // So it's never an old trigger, nor one that's made up with hits from before the re-arm.
  claim if succeeds and result.0 is some(trigger) {
    armed_at <= trigger and request.may_end_at(night[armed_at..], trigger - armed_at)
  }

  // The capture is drawn from the whole night, just as if the unit had never fired before.
  claim if succeeds { has_right_capture(result, request, night) }

  run_rearmed(compile(request), night, earlier, armed_at, sizes)
}

// Nor can re-arming crash or hang.
pub fn run_rearmed(
  settings: Settings,
  night: List<Access>,
  earlier: List<Call>,
  armed_at: Size,
  sizes: List<Size>,
) -> Outcome {
  require armed_at <= night.size
  claim never panics
  claim terminates

  var unit = Unit.new(reload([], settings)), start: Size = 0
  for call in earlier {
    invariant unit.settings() == settings and start <= armed_at and unit.night() == night[..start]

    match call {
      :feed(size) => {
        end = min(start + size, armed_at)
        feed_part(edit unit, night, start, end)
        start = end
      }
      :rearm => unit.rearm()
    }
  }

  feed_part(edit unit, night, start, armed_at)
  unit.rearm()
  feed_rest(edit unit, night, armed_at, sizes)
  (unit.fired_at, unit.capture(), unit.capture_positions())
}

// Feeds the night from `first` on, in batches of these sizes and then all that's left.
fn feed_rest(edit unit: Unit, night: List<Access>, first: Size, sizes: List<Size>) {
  proved require first <= night.size and unit.night() == night[..first]
  claim never panics
  claim terminates
  claim unit.night() == night
  claim unit.settings() == (old unit).settings() and unit.armed_at() == (old unit).armed_at()

  var start = first
  for size in sizes {
    end = min(start + size, night.size)
    feed_part(edit unit, night, start, end)
    start = end
  }

  feed_part(edit unit, night, start, night.size)
}

// No position overflows, since the night fits in a list.
fn feed_part(edit unit: Unit, night: List<Access>, start: Size, end: Size) {
  proved require start <= end <= night.size and unit.night() == night[..start]
  claim never panics
  claim terminates
  claim unit.night() == night[..end]
  claim unit.settings() == (old unit).settings() and unit.armed_at() == (old unit).armed_at()

  unit.feed(night[start..end])
}
