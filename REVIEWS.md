# Reviews

## 2027-01-07, at 227529d

I added the package to a separate project as README.md says, and called it from an optimized build.

- I compiled 40,000 generated requests, with words at 0, 2^31 and 2^32 - 1, odd masks and every kind of refusal. None panicked, or took over 2 ms.
- I ran 3,000 of them against a model of my own, with filters, re-arms, batches of 0 to 2,500 and 0 to 255 kept after. All 42,000 readings of the trigger, the capture and its positions agreed.
- I tried counts at the edges (65,537, 524,288, 524,289 and 2^32 - 1), bad register writes, lists of up to 4,096 addresses, README.md's example, the demonstration and the benchmark. Nothing was wrong or slower than README.md says.
- I compared the comparators of 135,000 requests with what their ranges and lists take alone, and with a filter on one step's hits. That found both bugs.

I found no wrong trigger, capture or position. Both bugs refuse a request that fits.

### Bugs

**1. Two steps that watch the same range don't share its comparators, and the request is refused.**

```stet
setup = Pattern.writes().in_range(0x4000_000c, 0x4000_0033)
var first = Step.on(Pattern.reads().at(0x4000_000c))
for n in 1..8 { first = first.or_on(Pattern.reads().at(0x4000_000c + 0x40 * u32(n))) }
second = Step.on(Pattern.reads().in_range(0x4000_0030, 0x4000_0047))
compile(Request.new(first.times(3).recount_on(setup)).then(second.times(3).recount_on(setup)))
```

- Right answer: settings. Compiled alone, `first` takes 1 comparator, `second` 2 and `setup` 4. Rule 4 in NOTES.md says that steps that watch the same thing share the hardware for it, which makes 7. I made writes with those 7 by hand. They load, and gave the right action for every access that I tried in and around the ranges.
- What it did: "out of comparators: the best placement found takes 9, and the unit has 8". It says the same with `.reset_on(setup)` on both steps, though one `.reset_on(setup)` on the request means the same and takes 7.
- README.md's exceptions don't cover it, since no pattern is redundant and no other mask is needed. It's rare: 53 of 120,000 generated requests with patterns that don't overlap were refused though their ranges and lists add up to 8 or fewer.

**2. A filter on just what a step watches takes more comparators, and the request is refused.**

```stet
block = Pattern.reads().in_range(0x4000_0030, 0x4000_0053)
status = Pattern.reads().in_range(0x4000_0054, 0x4000_005b)
var first = Step.on(block).times(3)
for n in 0..8 { first = first.recount_on(Pattern.writes().at(0x4000_000c + 0x10 * u32(n))) }
request = Request.new(first).then(Step.on(status).times(3).recount_on(block))
compile(request.record_only(status))
```

- Right answer: settings, with the 7 comparators that `request` takes. README.md says that the filter shares the trigger's comparators, and it passes exactly the accesses that step 2 counts. I added SKIP bits to `request`'s own writes by hand, and they made this filter.
- What it did: "out of comparators: the best placement found takes 9 with the filter and 7 without, and the unit has 8". Of the same 120,000 requests, 12 fitted and were refused with such a filter.

### For the owner to decide

These are as the documents say, but could cost the crew a night.

- **A fault between a trigger and the re-arm is missed, with no sign of it.** With a trigger on a write at C, I fed one batch of a write to C, a read and a write to C, and re-armed at once. It fired at 0 only. The crew can't re-arm inside a batch, and feeding its tail again would shift the positions. So the larger the batches, the more of the night goes unwatched.
- **A reset that matches nothing is accepted in silence.** `.reset_on(Pattern.fetches().at(1).at(2))`, which is easily meant as "either", compiles and never resets.
- **A redundant pattern can get a request refused.** Any access from 0x4000_0000 to 0x4000_ffff is one aligned block. With an `or_on` for writes of 1 from 0x4000_0554 to 0x4000_aaa7, which adds no hit, it's refused as taking 14 comparators. Likewise nine steps on one address are refused for states, though `times(9)` fits. Neither message suggests restating the request.

## 2027-01-07, a second review, at a7e47fd

The code is as it was for the review above, so I looked where that didn't, again from a separate project.

- I loaded 1,500 sets of arbitrary, shuffled writes into an optimized build, and compared it with my own reading of REGISTERS.md. All 18,000 readings agreed, with re-arms, batches around the buffer's size, and a copy of the unit fed something else. The listing named all 445 registers rightly.
- I restated 60,000 generated requests. Reordering or repeating their patterns and steps never changed their comparators, nor did a step or a filter on kinds alone.
- I compared 97,554 two-step requests that have a reset with their steps compiled apart, which found bug 3.
- I timed units that had fired, stopped or were re-armed after every batch, and requests that cross up to 512 addresses with seven flags. The units were as fast as README.md says. The slowest request, with 3,584 patterns in eight states, compiled in 13 seconds.
- In the caller's project, `stet run` works and `stet prove deps` passes.

I found no wrong trigger, capture or position, and no panic. Both bugs refuse a request that fits. Their numbers go on from those above.

### Bugs

**3. With a reset on the request, two steps take more comparators together than apart, and are refused.**

```stet
reading = Pattern.reads().with_value_in(1, 14)
var first = Step.on(reading.at(0x4000_0014))
for n in 1..4 { first = first.or_on(reading.at(0x4000_0014 + 0x40 * u32(n))) }
second = Step.on(Pattern.writes().in_range(0x4000_0044, 0x4000_0073))
setup = Pattern.writes().in_range(0x4000_0040, 0x4000_005f)
compile(Request.new(first).then(second).reset_on(setup))
```

- Right answer: settings. Each with the reset, `first` alone takes 5 comparators and `second` 3. Rule 4 in NOTES.md says that sharing never takes more than keeping the steps apart would. With `.reset_on(setup)` on both steps, which means the same, it takes 7, and those settings agreed with this request on all 9.4 million short nights that I tried.
- What it did: "out of comparators: the best placement found takes 9, and the unit has 8".
- It's the reverse of bug 1, where moving the reset from the steps to the request made it fit. So the crew can't rely on either way of writing it. It's rare: 2 of the 97,554 took more than their steps apart, and I added the values to one of those to take it past 8.

**4. A reset, alternative or recount that matches nothing gets a request refused.**

```stet
stray = Pattern.writes().in_range(0x2000_0554, 0x2000_aaa7).with_value(1).with_value(2)
compile(Request.new(Step.on(Pattern.writes().at(0x4000_0000))).reset_on(stray))
```

- Right answer: settings, with the 1 comparator that it takes without `stray`. No value is both 1 and 2, and NOTES.md says that "an alternative, reset or recount that matches nothing is no reason to refuse a request". README.md excepts only a pattern that another makes redundant.
- What it did: "out of comparators: the best placement found takes 13, and the unit has 8". It says the same with `or_on(stray)` or `recount_on(stray)`.
- It's minor, since such a pattern is a slip. The line in NOTES.md may have been meant only for "never fires", as the ticket that brought it left the other refusals as they were.

### For the owner to decide

These are as the documents say, but could cost the crew a night.

- **"C, and the next write is T" misses C, C, T.** I asked for a write at C, then a write at T with a reset on any other write. It fires after one or three writes to C and then T, but not after two or four. The second C resets, and by the settled rule isn't counted by the first step. README.md doesn't warn that such a reset has to leave out the first step's hits.
- **Writes that are cut short load without a word, and can fire on the wrong night.** C then T, with a reset on a fetch, has 17 writes. `from_writes` accepts every shorter start of them, even none. With 16 it fired though the reset came between C and T, and with fewer it didn't fire on C then T. Nothing marks the last write.
- **With a filter that few accesses pass, a unit may not stop all night.** I recorded only writes at C, and left the number to keep at 128. A million accesses after the trigger it had 100, and hadn't stopped. A crew that waits for `has_stopped()` before re-arming then misses the next fault.
- **A read and a write given separately can take more comparators than `reads_and_writes()`.** A step on reads of the 4-byte registers at 0x4000_0048, 58, 68 and 78, and on reads and writes of those at 5c, 6c and 7c, takes 3. With `reads()` and `writes()` as alternatives it takes 5. That change alone got 3 of the 60,000 requests refused.
