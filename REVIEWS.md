# Reviews

## 2027-01-07, at 227529d

I added the package to a separate project as README.md says, and called it from an optimized build.

- I compiled 40,000 generated requests, with words at 0, 2^31 and 2^32 - 1, odd masks and every kind of refusal. None panicked, or took over 2 ms.
- I ran 3,000 of them against a model of my own, with filters, re-arms, batches of 0 to 2,500 and 0 to 255 kept after. All 42,000 readings of the trigger, the capture and its positions agreed.
- I tried counts at the edges (65,537, 524,288, 524,289 and 2^32 - 1), bad register writes, lists of up to 4,096 addresses, README.md's example, the demonstration and the benchmark. Nothing was wrong or slower than README.md says.
- I compared the comparators of 135,000 requests with what their ranges and lists take alone, and with a filter on one step's hits. That found both bugs.

I found no wrong trigger, capture or position. Both bugs refuse a request that fits.

### Bugs

**1. Two steps that watch the same range don't share its comparators, and the request is refused.**

```stet
setup = Pattern.writes().in_range(0x4000_000c, 0x4000_0033)
var first = Step.on(Pattern.reads().at(0x4000_000c))
for n in 1..8 { first = first.or_on(Pattern.reads().at(0x4000_000c + 0x40 * u32(n))) }
second = Step.on(Pattern.reads().in_range(0x4000_0030, 0x4000_0047))
compile(Request.new(first.times(3).recount_on(setup)).then(second.times(3).recount_on(setup)))
```

- Right answer: settings. Compiled alone, `first` takes 1 comparator, `second` 2 and `setup` 4. Rule 4 in NOTES.md says that steps that watch the same thing share the hardware for it, which makes 7. I made writes with those 7 by hand. They load, and gave the right action for every access that I tried in and around the ranges.
- What it did: "out of comparators: the best placement found takes 9, and the unit has 8". It says the same with `.reset_on(setup)` on both steps, though one `.reset_on(setup)` on the request means the same and takes 7.
- README.md's exceptions don't cover it, since no pattern is redundant and no other mask is needed. It's rare: 53 of 120,000 generated requests with patterns that don't overlap were refused though their ranges and lists add up to 8 or fewer.

**2. A filter on just what a step watches takes more comparators, and the request is refused.**

```stet
block = Pattern.reads().in_range(0x4000_0030, 0x4000_0053)
status = Pattern.reads().in_range(0x4000_0054, 0x4000_005b)
var first = Step.on(block).times(3)
for n in 0..8 { first = first.recount_on(Pattern.writes().at(0x4000_000c + 0x10 * u32(n))) }
request = Request.new(first).then(Step.on(status).times(3).recount_on(block))
compile(request.record_only(status))
```

- Right answer: settings, with the 7 comparators that `request` takes. README.md says that the filter shares the trigger's comparators, and it passes exactly the accesses that step 2 counts. I added SKIP bits to `request`'s own writes by hand, and they made this filter.
- What it did: "out of comparators: the best placement found takes 9 with the filter and 7 without, and the unit has 8". Of the same 120,000 requests, 12 fitted and were refused with such a filter.

### For the owner to decide

These are as the documents say, but could cost the crew a night.

- **A fault between a trigger and the re-arm is missed, with no sign of it.** With a trigger on a write at C, I fed one batch of a write to C, a read and a write to C, and re-armed at once. It fired at 0 only. The crew can't re-arm inside a batch, and feeding its tail again would shift the positions. So the larger the batches, the more of the night goes unwatched.
- **A reset that matches nothing is accepted in silence.** `.reset_on(Pattern.fetches().at(1).at(2))`, which is easily meant as "either", compiles and never resets.
- **A redundant pattern can get a request refused.** Any access from 0x4000_0000 to 0x4000_ffff is one aligned block. With an `or_on` for writes of 1 from 0x4000_0554 to 0x4000_aaa7, which adds no hit, it's refused as taking 14 comparators. Likewise nine steps on one address are refused for states, though `times(9)` fits. Neither message suggests restating the request.
