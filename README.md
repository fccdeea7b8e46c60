# tracetrigger

Fits a request such as "capture after this happens three times" onto an invented trace unit with 8 masked comparators, 2 counters and 8 states. It returns register settings, and can run them against a controller's bus activity. A request that doesn't fit is refused, with the resource that ran out. It's never approximated. A request that could never fire is refused too. A request may also have a filter, which chooses the accesses that the buffer records. A unit that fires on the wrong thing can be re-armed, and goes on watching the same night.

Add the package with `stet add DIR observatory/tracetrigger`, where DIR is this folder.

```stet
import observatory/tracetrigger { Access, Pattern, Request, Step, Unit, compile }

fn main() {
  slew = Pattern.writes().at(0x4000_0000).with_value(2)
  bad_reading = Pattern.reads().in_range(0x4000_0104, 0x4000_010f).with_bits(4, mask: 4)
  request = Request.new(Step.on(slew))
    .then(Step.on(bad_reading).times(3))
    .reset_on(Pattern.fetches().at(0x0800_0000))
    .leave_out(Pattern.fetches())  // They still reset, but don't fill the buffer.

  settings = compile(request)  // A refusal reads like "out of comparators: …".
  Console.print(settings.listing())

  var unit = Unit.new(settings)
  unit.feed([Access { kind: :write, address: 0x4000_0000, value: 2 }])
  unit.feed([Access { kind: :read, address: 0x4000_0108, value: 5 }; 4])
  if unit.fired_at is some(position) { Console.print("fired on access {position}") }  // 3
}
```

demo/main.stet chases a fault in a made-up mount controller. Build it with `stet build demo/main.stet -o tmp/demo`, and run `tmp/demo`.

## Describing a request

An `Access` is a `kind` (`:read`, `:write` or `:fetch`), a 32-bit `address` and a 32-bit `value`. Ranges are unsigned, and include both ends.

| Call | What it means |
|-|-|
| `Pattern.reads()`, `writes()`, `reads_and_writes()`, `fetches()`, `accesses()` | Any access of those kinds. Each call after that narrows it. |
| `.at(a)`, `.in_range(low, high)`, `.outside_range(low, high)` | Its address |
| `.with_value(v)`, `.without_value(v)`, `.with_value_in(low, high)`, `.with_value_outside(low, high)` | Its value |
| `.with_bits(v, mask)`, `.without_bits(v, mask)` | Its value's bits under the mask equal v, or don't. |
| `Step.on(pattern)`, `.or_on(pattern)` | Wait for a hit, which is an access that matches any of these. |
| `.times(n)` | Wait for n hits. Other accesses may come between them. |
| `.recount_on(pattern)` | During this step, forget its hits. |
| `.reset_on(pattern)` | During this step, start the request over. |
| `Request.new(step)`, `.then(step)` | The steps, in order. The last hit of the last step is the trigger. |
| `.reset_on(pattern)` | During any step, start over. |
| `.keep_after(n)` | Record n accesses after the trigger, in place of 128. |
| `.record_only(pattern)`, `.leave_out(pattern)` | The filter, with any number of each, in any order. |
| `.end_filter_at_trigger()` | Record every access after the trigger. With no patterns, it does nothing. |

An access does one thing at most. A reset beats a recount, which beats a hit. A backward range, a value with bits outside its mask and `times(0)` fail with `Invalid`.

An access *passes* the filter if it matches no `leave_out` pattern, and matches a `record_only` pattern or there are none. The buffer records only those that pass, and the trigger, once. The others still hit, recount and reset, and still count toward positions.

## Compiling and running it

| Call | What it does |
|-|-|
| `compile(request)` | Returns `Settings`, or fails with a `Refusal`: `:states(needed)`, `:counters`, `:comparators(needed)`, `:buffer(needed)` or `:never_fires(step)`. A request with a filter gets `:comparators_with_filter(needed, without)` in place of `:comparators`, and `:records_nothing` if no access could pass. |
| `settings.writes()`, `settings.listing()` | The register writes, as `Write { offset, value }` or as text. REGISTERS.md describes the unit. |
| `Settings.from_writes(writes)` | Reads them back, or fails with `BadWrite`. |
| `Unit.new(settings)`, `unit.feed(batch)` | Runs the simulated unit on activity that comes in batches of any size. |
| `unit.fired_at`, `unit.has_stopped()`, `unit.capture()` | The trigger's position from 0, whether recording has ended, and the buffer's 256 accesses as `before`, `trigger` and `after`. |
| `unit.capture_positions()` | The position in the night of each of the capture's accesses, as `before`, `trigger` and `after`. |
| `unit.rearm()` | Forgets any trigger and capture, and starts the request over with the next access that's fed. |
| `request.evaluate(activity)`, `settings.evaluate(activity)` | The trigger's position, worked out directly from the request, or plainly from the registers. |
| `request.passes(access)` | Whether the access passes the filter's patterns. |

Make the writes in the order that they're given. They begin with CLEAR and end with STATE[0], and a unit that's loaded with only a shorter start of them never fires. A short list can't be told from a whole one, so `from_writes` accepts it without a word, and the night then looks quiet. A unit that gets none of them keeps what it held before.

You can re-arm at any time, and as often as you like, so read the capture first. Positions go on, counting every access that the unit was ever fed. The next capture reaches back past the re-arm, and is just what it would be had the unit never fired before. So it includes accesses that were fed while the unit had stopped, though those aren't hits. It has an old trigger, or what followed one, only where that passes the filter. The number to keep is counted from the new trigger, and a filter that ended at the old one applies again.

A step is *stuck* if no access at all is a hit of it without also matching one of its recounts, its resets or the request's resets. A step on `.at(a).at(b)` is stuck, and so is one that counts bad readings and recounts on every reading. If a request fits but has a stuck step, `:never_fires(step)` names the first, counting from 1.

## What fits

- **Comparators** are shared by the whole request. Its addresses and values take the fewest aligned blocks that tell them apart, and a block may be a hole in another, so 0x1001 to 0x1fff takes two. Blocks that differ in one bit are then merged. Each different `with_bits` test takes a comparator, though one bit's set and clear share.
  - A request never takes more than its lists of patterns add up to, each compiled alone as the hits of one step. The lists are each step's hits, recounts and resets, the request's resets, `record_only` and `leave_out`, and one that comes again is counted once.
  - A trigger never takes more than its steps add up to, each compiled alone with the request's resets.
  - The filter shares them too, and its ranges are just as exact. If a request fits with no filter, and those comparators and an access's kind already tell whether it passes, the filter adds none. A trigger and a filter never take more than they would side by side.
  - A pattern that no access matches takes none. Very rarely, one happens to help the others merge, and a request that only fits that way gets its settings. The sums above don't count on that luck.
  - Sharing ends there. Other masks aren't searched, two lists that have only some patterns in common may not share those, and a pattern that another makes redundant may still take comparators. `reads()` and `writes()` as alternatives may take more than `reads_and_writes()`, and a filter that the comparators only partly tell may take all that it would alone. So a refused request may still fit if you restate it.
- **Counters** count up to 65,536, and steps with the same count share one. A third count, or a larger one, is made from spare states, as 107 is from 100 and 7. It's refused only if no setting of the counters fits.
- **States:** every step takes at least one. The filter takes no state or counter.

With no filter, the unit takes 2 to 4 ns for each access on one core, so a ten-hour night at a million accesses a second takes one or two minutes (bench/main.stet). Each call of `feed` adds about 40 ns, so give it batches of a hundred or more.

With a filter it takes 4 to 8 ns, or 14 ns if accesses pass at random, so that night takes two to nine minutes. Ten hours of a servo loop with its fetches left out, 36 billion accesses, took 154 seconds, in no more memory than ten seconds of it.

A unit that has stopped still follows the night, in case it's re-armed. Feeding it takes up to as long as feeding one that's watching.

A request of ordinary size compiles in a few milliseconds, but time and memory grow with the square of a list's length. Listing 4,096 addresses singly takes about a second, and 32,768 take 45 seconds and 3 GB. Listing 1,000 addresses and 1,000 values takes half a minute, and that grows with the cube. A long list takes a few times as long beside other steps, resets and a filter. Deciding whether a pattern matches anything, or whether the comparators tell a filter, is a search over bits with no limit on its time. The 31 tests of "no two neighboring bits" take under a millisecond, and 750 random tests that contradict each other take about a second.

## What's proved

These hold for all inputs, but what's said of `compile` covers only the calls that return. That its settings agree with the request is checked on every call, and a mismatch would be a panic (see "What's checked on every call"). proved.stet has the laws that span several calls.

**The trigger**
- If `compile` returns settings, a unit that's loaded from their writes, and isn't re-armed, fires on exactly the access that `request.evaluate` finds, however the activity is cut into batches. So does `settings.evaluate`.
- If `compile` returns settings, there's some activity on which they fire.
- Settings for a request with a filter fire where the same request with no filter does.
- Each `Pattern` call matches exactly the kinds, addresses, values or bits that it names, and fails only for a backward range or bits outside its mask.
- Each `Step` and `Request` call stores what it's given, and keeps all that earlier calls said, except that a second `times` or `keep_after` replaces the first. Only `times(0)` fails.
- Settings for one range fire on the first access inside it, and on none outside it. Settings for n hits of one pattern fire on the nth.
- Compiled settings never fire on an access that isn't a hit of the last step, on one that should reset or recount, or after fewer accesses than the repeats add up to.

**Comparators**
- If a request with no filter takes at most 8, and those and an access's kind tell whether it passes a filter, it takes no more with that filter.

**The registers**
- The writes read back as the same settings, whatever valid writes came before them. `from_writes` accepts just the registers and bits that REGISTERS.md lists.
- Any shorter start of the writes loads, and its settings fire on no activity.
- Read by the rules of REGISTERS.md, a request's writes fire where the request does, and set AFTER to what it asked for. Their SKIP bits leave out just the accesses that don't pass its filter, and they set ENDS just when it has a filter that's to end at the trigger. src/datasheet.stet restates those rules for the proof.

**The capture**
- However the night is cut into batches, a unit has a capture just when it has fired since it was last armed.
- The capture has the trigger, and the accesses nearest to it that pass the filter. Those after it are kept up to the number asked for, and those before it fill the rest of the 256 places. They're in order, and none that passes is missing between them. With no filter, every access passes, and so does every one after the trigger if the filter ends there.
- `capture_positions` gives the true position of each. `has_stopped` is true just when the capture has all that were asked for after the trigger.
- Loading settings from their writes, feeding a night in batches and reading the capture never panics or hangs, for any night that would fit in a list.

**Re-arming**
- Whatever batches and re-arms came before, a re-armed unit fires on exactly the access that `request.evaluate` finds in what it's fed from then on, and gives that access's position in the whole night. Until then it has no trigger position or capture, and hasn't stopped.
- All that's said above of the capture holds for the new trigger, over the whole night. Re-arming changes no settings, and never panics or hangs.

**Refusals**
- A request is refused only for the reasons below, and the refusal names the first of states, counters, comparators, buffer, a stuck step and a filter that nothing passes. That doesn't prove that no settings of the unit could do what it asks.
- `:states(n)` means that the steps take at least n states, and `:counters` that no setting of the two counters makes the counts in 8. Both take each step to have a chain of states of its own. `:buffer(n)` counts the trigger and the accesses that are wanted after it.
- Up to eight steps whose counts are 1 or either of two numbers up to 65,536 are never refused for states or counters.
- `:comparators(n)` means only that the search came back with n, which is more than 8. It isn't proved that fewer wouldn't do, and sometimes they would (see "What fits"). A request with a filter gets `:comparators_with_filter(n, m)` instead, where m is what the search comes back with for the same request with no filter.
- A request that fits is refused with `:never_fires(n)` just when it has a stuck step, and step n is the first. No activity makes that request fire. Some activity finishes the steps before n, and none finishes step n.
- A request that fits and has no stuck step is refused with `:records_nothing` just when no access passes its filter.

## What's checked on every call

The search for comparators, and the code that fills in the states, tables and filter registers, aren't proved. `compile` checks their answer, and it's proved that settings which pass that check agree with the request. Settings that failed would be a panic.

## What's only tested

- That `compile` never panics or hangs, on generated requests.
- That steps share comparators. Generated requests take at most one for each word, aligned block or bit test that they watch, and no more than their parts do alone. A step that comes again takes no more. These tests include requests with a stuck step. Merging two blocks, and sharing a bit's set and clear, are tried on each of the 32 bits. The search for blocks is compared with brute force on small cases.
- That a request takes no more comparators than its different lists do alone, nor a trigger more than its steps do apart.
- That a pattern which matches nothing takes none. Finding just those patterns is proved.
- That the filter shares them in other ways. Generated filters take no more with a trigger than the two do alone, whatever the order of their patterns, and none if they're on kinds, or on just the hits of a step that has no recount or reset.
- That `request.evaluate` means what this page says for several steps, alternatives, resets and recounts. It's compared with a separate model on generated requests.
- That src/datasheet.stet says what REGISTERS.md does. tests/chip.tests is a second reading of that page, and is compared with `Unit` on compiled and on arbitrary writes. What that page says of re-arming is only in the second reading.
- The text of the listing and of the messages, and which kind of `BadWrite` is given.
- The optimized build, on one night of 4.3 billion accesses, with a filter and without, and re-armed at its end (test/long_night.sh). Speed and memory were measured by hand.
