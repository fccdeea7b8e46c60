# tracetrigger

This package helps a maintenance crew to catch a fault that appears on a controller's bus once a night, when the trace buffer holds only 256 accesses. You describe what leads up to the fault, such as "a slew command, and then three bad readings". The package compiles that request into register settings for an invented trace unit, which has 8 masked comparators, 2 counters and 8 states. It can then run a simulated unit on the night's activity, and give you the accesses around the fault.

A request is never approximated. If it doesn't fit the unit, or could never fire, it's refused with the reason.

## From a request to a capture

In your own project, run `stet add DIR observatory/tracetrigger`, where DIR is this folder. Save this program as src/main.stet, and run it with `stet run src/main.stet`.

```stet
import observatory/tracetrigger { Access, Pattern, Request, Step, Unit, compile }

fn show(marker: Str, position: Int, access: Access) {
  Access { kind, address, value } = access
  Console.print("{marker} {position}: {kind.name} 0x{address.hex(8)} = {value}")
}

fn main() {
  // Wait for a slew command, and then for three readings with their error bit set.
  slew = Pattern.writes().at(0x4000_0000).with_value(2)
  bad_reading = Pattern.reads().at(0x4000_0104).with_bits(4, mask: 4)
  request = Request.new(Step.on(slew))
    .then(Step.on(bad_reading).times(3))
    .leave_out(Pattern.fetches())
    .keep_after(1)

  settings = compile(request)  // A refusal reads like "out of comparators: …".

  // A real night would come in many batches.
  var unit = Unit.new(settings)
  unit.feed([
    Access { kind: :write, address: 0x4000_0000, value: 2 },
    Access { kind: :read, address: 0x4000_0104, value: 4 },
    Access { kind: :fetch, address: 0x0800_2140, value: 0 },
    Access { kind: :read, address: 0x4000_0104, value: 5 },
    Access { kind: :read, address: 0x4000_0104, value: 6 },
    Access { kind: :write, address: 0x4000_0210, value: 900 },
    Access { kind: :read, address: 0x4000_0104, value: 0 },
  ])

  (some(capture), some(positions)) = (unit.capture(), unit.capture_positions()) else {
    Console.print("The night was quiet.")
    return
  }

  for index, access in capture.before { show(" ", positions.before[index], access) }
  show(">", positions.trigger, capture.trigger)
  for index, access in capture.after { show(" ", positions.after[index], access) }
}
```

It prints each captured access with its position in the night, and marks the trigger. The fetch at 2 was left out.

```text
  0: write 0x40000000 = 2
  1: read 0x40000104 = 4
  3: read 0x40000104 = 5
> 4: read 0x40000104 = 6
  5: write 0x40000210 = 900
```

For a longer example, which also prints its register writes, run `stet run demo/main.stet` in this folder.

## Mistakes that can cost a night

- **"C, and the next write is T" misses C, C, T.** Suppose that step 1 waits for a write to C, and step 2 waits for a write to T and resets on any other write. The second C resets, and an access that resets isn't counted, even by the first step. So have the reset leave out C too: `Pattern.writes().outside_range(t, t).outside_range(c, c)`.
- **A fault between a trigger and the re-arm is missed,** even if it's in the same batch as the trigger. With a filter that few accesses pass, a unit may not stop all night, so waiting for `has_stopped()` can lose the next fault. Look at `fired_at` after each batch, and limit how long you wait before you read the capture and re-arm.
- **`.at(a).at(b)` matches nothing,** since each call narrows the pattern. As a reset it's accepted in silence, and never resets. To say "a or b", give two patterns, by `or_on` or a second `reset_on`.
- **Register writes that are cut short never fire.** Make them all, in the order that they're given. `from_writes` can't tell a short list from a whole one, so the night just looks quiet. A unit that gets none of them keeps what it held before.

## Describing a request

An `Access` is a `kind` (`:read`, `:write` or `:fetch`), a 32-bit `address` and a 32-bit `value`. Ranges are unsigned, and include both ends.

| Call | What it means |
|-|-|
| `Pattern.reads()`, `writes()`, `reads_and_writes()`, `fetches()`, `accesses()` | Any access of those kinds. Each call after that narrows it. |
| `.at(a)`, `.in_range(low, high)`, `.outside_range(low, high)` | Its address |
| `.with_value(v)`, `.without_value(v)`, `.with_value_in(low, high)`, `.with_value_outside(low, high)` | Its value |
| `.with_bits(v, mask)`, `.without_bits(v, mask)` | Its value's bits under the mask equal v, or don't. |
| `Step.on(pattern)`, `.or_on(pattern)` | Wait for a hit, which is an access that matches any of these. |
| `.times(n)` | Wait for n hits. Other accesses may come between them. A second call replaces the first. |
| `.recount_on(pattern)` | During this step, forget its hits. |
| `.reset_on(pattern)` | During this step, start the request over. |
| `Request.new(step)`, `.then(step)` | The steps, in order. The last hit of the last step is the trigger. |
| `.reset_on(pattern)` | During any step, start over. |
| `.keep_after(n)` | Record n accesses after the trigger, in place of 128 or an earlier n. |
| `.record_only(pattern)`, `.leave_out(pattern)` | The filter, with any number of each, in any order. |
| `.end_filter_at_trigger()` | Record every access after the trigger. With no patterns, it does nothing. |

An access does one thing at most, so the one that finishes a step is never also a hit of the next. A reset beats a recount, which beats a hit. A backward range, a value with bits outside its mask and `times(0)` fail with `Invalid`.

An access *passes* the filter if it matches no `leave_out` pattern, and matches a `record_only` pattern or there are none. The buffer records only those that pass, and the trigger, once. The others still hit, recount and reset, and still count toward positions.

## Compiling and running it

| Call | What it does |
|-|-|
| `compile(request)` | Returns `Settings`, or fails with a `Refusal`. |
| `settings.writes()`, `settings.listing()` | The register writes, as `Write { offset, value }` or as text. REGISTERS.md describes the unit. |
| `Settings.from_writes(writes)` | Reads them back, or fails with `BadWrite`. |
| `Unit.new(settings)`, `unit.feed(batch)` | Runs the simulated unit on activity that comes in batches of any size. |
| `unit.fired_at`, `unit.has_stopped()`, `unit.capture()` | The trigger's position from 0, whether recording has ended, and the buffer's 256 accesses as `before`, `trigger` and `after`. |
| `unit.capture_positions()` | The position in the night of each of the capture's accesses, as `before`, `trigger` and `after`. |
| `unit.rearm()` | Forgets any trigger and capture, and starts the request over with the next access that's fed. |
| `request.evaluate(activity)`, `settings.evaluate(activity)` | The trigger's position, worked out directly from the request, or plainly from the registers. |
| `request.passes(access)` | Whether the access passes the filter's patterns. |

A unit fires once each time that it's armed. You can re-arm it at any time, and as often as you like, but read the capture first. Until it fires again, it has no trigger or capture, and hasn't stopped.

Positions go on through the night, and the next capture is just what it would be had the unit never fired before. It reaches back past the re-arm to the accesses that pass the filter, including those that were fed while the unit had stopped. The number to keep is counted from the new trigger, and a filter that ended at the old one applies again until then.

## What fits

If several of these refusals apply, you get the first.

| Refusal | What it means |
|-|-|
| `:states(needed)` | The steps take more than 8 states. Every step takes at least one. |
| `:counters` | No setting of the two counters makes the counts. Each counts up to 65,536, and steps with the same count share one. A third count, or a larger one, is made from spare states, as 107 is from 100 and 7. |
| `:comparators(needed)` | The best placement that was found takes more than 8. A request with a filter gets `:comparators_with_filter(needed, without)` instead, which also says what it takes with no filter, even if that's too many as well. |
| `:buffer(needed)` | The trigger and the accesses to keep after it are more than 256. |
| `:never_fires(step)` | The step is *stuck*: no access is a hit of it without also matching its recounts, its resets or the request's resets. This names the first such step, counting from 1. |
| `:records_nothing` | No access could pass the filter. It's refused even if it ends at the trigger. |

The whole request shares the comparators, within the bounds that NOTES.md gives. Its addresses and values take the fewest aligned blocks that tell them apart, and a block may be a hole in another, so 0x1001 to 0x1fff takes two. Blocks that differ in one bit are then merged. Each different `with_bits` test takes a comparator, though one bit's set and clear share.

Other masks aren't searched, so a refused request may fit if you restate it. A pattern that another makes redundant may still take comparators, and two lists that have only some patterns in common may not share those. `reads()` and `writes()` as alternatives may take more than `reads_and_writes()`. A filter that the trigger's comparators only partly tell may take all that it would alone.

## Speed

On one core, the unit takes 2 to 4 ns for each access with no filter, and 4 to 14 ns with one. So a ten-hour night at a million accesses a second takes one to nine minutes, and memory doesn't grow with its length. Each call of `feed` adds about 40 ns, so give it batches of a hundred or more. Feeding a unit that has stopped can take just as long, since it follows the night in case it's re-armed.

A request of ordinary size compiles in a few milliseconds, but time and memory grow with the square of a list's length. Listing 4,096 addresses singly takes about a second, or several beside other steps and a filter, and 32,768 take 45 seconds and 3 GB. Listing 1,000 addresses and 1,000 values takes half a minute, and that grows with the cube. There's no time limit on bit tests either, and 750 that contradict each other take about a second.

## What's proved, and what's only tested

**These are proved for all inputs,** though what's said of `compile` covers only the calls that return. proved.stet has the main laws, and `stet prove --list-claims` lists every claim.

- A pattern matches just what its calls name. A step or a request keeps all that its calls said, except that a second `times` or `keep_after` replaces the first.
- A unit that's loaded from a request's writes fires on exactly the access that `request.evaluate` finds, however the night is cut into batches. After a re-arm, that holds of what it's fed from then on. A filter never changes where it fires, and there's always some activity on which it does.
- A request for one range fires on the first access inside it, and on none outside it. A request for n hits of one pattern fires on the nth.
- The capture has the trigger and the accesses nearest to it that pass the filter: in order, at their true positions, and with none missing between them. The unit stops just when it has all that were asked for after the trigger.
- The writes read back as the same settings, whatever valid writes came before them. They do what the request says by the rules of REGISTERS.md, as src/datasheet.stet restates them. A unit that's loaded with nothing but a shorter start of them never fires.
- Loading, feeding, re-arming and reading a capture never panic or hang, for any night that would fit in a list.
- A request is refused just when the table above says. That doesn't prove that no settings could do what it asks, since each step is taken to have states of its own, and the number of comparators is only what the search found.
- If a request fits with no filter, a filter that its comparators can already tell adds none.

**One thing is checked on every call.** The search for comparators, and the code that fills in the registers, aren't proved. `compile` checks their answer, and it's proved that settings which pass that check agree with the request. Settings that failed it would be a panic.

**These are only tested.**

- `compile` doesn't panic or hang on generated requests.
- Comparators are shared within the other bounds in NOTES.md, and a pattern that matches nothing takes none.
- `request.evaluate` means what this page says for several steps, alternatives, resets and recounts. It's compared with a separate model, in tests/model.
- src/datasheet.stet says what REGISTERS.md does. tests/chip.tests is a second reading of that page, and the only one that covers re-arming. It's compared with `Unit` on compiled and on arbitrary writes.
- The listing and the messages have the right text, and a bad write gets the right kind of `BadWrite`.
- The example above prints what's shown, and the optimized build gets one night of 4.3 billion accesses right. Speed and memory were measured by hand.

To check all of this, run `stet prove --thorough` and then `stet test --thorough --scripts`. AGENTS.md says where the code and the tests are.
