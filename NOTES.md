# Notes

## Open questions
- Should a request still fit if it only does so because of a pattern that matches nothing? Such a pattern can happen to cut the others into blocks that merge better, so that they take 8 comparators and not 9. Whatever has fitted is to go on fitting, so that placement is kept. The price is that rules 12 and 13 have to count such a list or step as it would be without the pattern.

## Rules that must always hold
1. The trigger fires on exactly the access that my request describes: never earlier, never later, and never on a night when it didn't happen.
2. My address range is never widened, or narrowed, to make it fit.
3. If my request can't be placed, I get no settings, and I'm told which resource ran out.
4. Steps that watch the same thing, or count to the same number, share the hardware for it. Sharing never takes more comparators than keeping the steps apart would.
5. The register writes that I'm given are the whole trigger and the whole filter. A unit that's loaded from them alone does the same thing, whatever was written to it before.
6. Besides the trigger, my capture has exactly the accesses nearest to it that pass my filter: in order, at their true positions, and with none missing between them, however the night was cut into batches.
7. If I get settings, there's some activity on which they fire.
8. If I'm told that my request never fires, no activity makes it fire, and the step that's named is the first that can't be finished.
9. A filter never changes which access the trigger fires on.
10. A re-armed unit fires on exactly the access that my request describes, in the activity that it's fed from then on.
11. I'm given that access's position in the whole night, however often I've re-armed.
12. My request never takes more comparators than its different lists of patterns do, each alone as the hits of one step. The lists are each step's hits, recounts and resets, the request's resets, "record only" and "leave out".
13. My trigger never takes more comparators than its steps do, each alone with the request's resets.
14. If my request's writes are cut short, the unit never fires.
15. A pattern that no access matches takes no comparator, in a step, a reset or the filter.
16. If my request fits with no filter, and those comparators and an access's kind already tell whether it passes, my filter adds no comparator.

## Other rules
- A reset is a bus access that the crew names. For the controller's reset line, they can name the fetch of its reset vector.
- The access that resets isn't counted, even by the first step.
- If several resources run out, the refusal names the first of states, counters, comparators and buffer.
- A request that fits is still refused if a step is stuck, which means that no access at all is a hit of it without also matching one of its recounts, its resets or the request's resets. The refusal names the first stuck step, counting from 1.
- A pattern that matches nothing keeps its meaning, so a step with no other hit never fires, and a filter with no other "record only" pattern records nothing. Otherwise it's no reason to refuse a request.
- A request that would fit only if restated may be refused, so long as the refusal says what its number counts. Nine steps on one address are refused for states, though `times(9)` fits.
- A refusal names counters only if more counters would make the counts fit. Otherwise it names states.
- A request has a filter if it has a "record only" or a "leave out" pattern, even one that leaves out nothing. Asking for the filter to end at the trigger doesn't give it one.
- A filter's ranges are never widened or narrowed either. It takes no counter or state, and no comparator if it's on kinds alone. Trigger and filter never take more comparators together than they would side by side.
- A request with a filter that's refused for comparators is also told what it takes with no filter, even if that's too many as well.
- A filter that no access at all could pass is refused, even if it ends at the trigger. Every other refusal comes first.
- The access that finishes one step is never also a hit of the next.
- A unit fires once each time that it's armed. The crew may re-arm it at any time, as often as they like. The request then starts over with the next access that's fed, at its first step and with no hits.
- Until a re-armed unit fires again, it has no trigger position and no capture, and hasn't stopped.
- Re-arming doesn't empty the buffer, so a capture reaches back past it, and rule 6 stands. Accesses that were fed while the unit had stopped are in the next capture if they pass the filter. An old trigger, or what followed it, is left out if it doesn't.
- After a re-arm, the number to keep is counted from the new trigger. A filter that ended at the old trigger applies again, and ends at the new one.
- A capture's positions come from a call of their own, and aren't fields of `Capture`.
- If the night ends before the unit stops, the capture has what was recorded so far.
- The crew won't list thousands of addresses, so there's no call for an address mask, and no limit on a list's length.
