# Notes

## Rules that must always hold
1. The trigger fires on exactly the access that my request describes: never earlier, never later, and never on a night when it didn't happen. A filter never changes which access that is.
2. My ranges are never widened, or narrowed, to make them fit, in the trigger or in the filter.
3. If my request can't be placed, I get no settings, and I'm told which resource ran out.
4. Parts of my request that watch the same thing, or count to the same number, share the hardware for it. Sharing never takes more comparators than keeping them apart would:
   - My request takes no more than its different lists of patterns do, each alone as the hits of one step. The lists are each step's hits, recounts and resets, the request's resets, "record only" and "leave out".
   - My trigger takes no more than its steps do, each alone with the request's resets.
   - My trigger and my filter take no more together than they do side by side.
5. My filter takes no counter or state. It adds no comparator if it's on kinds alone, or if my request fits with no filter, and those comparators and an access's kind already tell whether it passes.
6. A pattern that no access matches keeps its meaning, and takes no comparator, in a step, a reset or the filter. If by luck it cuts the others into blocks that merge better, and my request only fits that way, I still get those settings. Rule 4 counts each part as it would be without such a pattern.
7. If I get settings, there's some activity on which they fire. If I'm told that my request never fires, no activity makes it fire, and the step that's named is the first that can't be finished.
8. The register writes that I'm given are the whole trigger and the whole filter. A unit that's loaded from them alone does the same thing, whatever was written to it before. If they're begun and cut short, it never fires.
9. Besides the trigger, my capture has exactly the accesses nearest to it that pass my filter: in order, at their true positions, and with none missing between them, however the night was cut into batches.
10. A re-armed unit fires on exactly the access that my request describes, in the activity that it's fed from then on. I'm given that access's position in the whole night, however often I've re-armed.

## Other rules
- A reset is a bus access that the crew names. For the controller's reset line, they can name the fetch of its reset vector.
- A pattern that matches nothing gets a request refused only if it leaves a step with no hit, or "record only" with nothing to record.
- A request that would fit only if restated may be refused, so long as the refusal says what its number counts. Nine steps on one address are refused for states, though `times(9)` fits.
- A refusal names counters only if more counters would make the counts fit. Otherwise it names states.
- A request has a filter if it has a "record only" or a "leave out" pattern, even one that leaves out nothing. Asking for the filter to end at the trigger doesn't give it one.
- If the night ends before the unit stops, the capture has what was recorded so far.
- The crew won't list thousands of addresses, so there's no call for an address mask, and no limit on a list's length.
