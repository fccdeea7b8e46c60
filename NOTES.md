# Notes

## Open questions
- SPEC.md doesn't say what a "reset" is. Here it's a bus access that the crew names, which either starts the whole sequence over or starts one step's count over. If they mean the controller's reset line, they can name the fetch of its reset vector.
- SPEC.md doesn't say what happens when one access is both a hit and a reset. Here the reset wins, and the access isn't counted, not even by the first step.
- SPEC.md doesn't say how hard to try before a request "can't be placed". README.md says which placements are searched. Is that enough? Some requests that the unit could hold are refused:
  - Nine steps on one address take nine states, though `times(9)` takes one. Equal steps in a row could be joined.
  - One list of 256 registers and an address that lies between two of them takes nine comparators, though two would do. A search of all masks would find those, and be slower.
  - Steps are either all pooled or all kept apart, though pooling only some of them may take fewer comparators.
- SPEC.md doesn't say what to do with a request that can never fire, such as `.at(a).at(b)`, or a step whose every hit is also a reset. Here it compiles, and the crew waits all night for nothing. It could be rejected instead.
- SPEC.md doesn't say how large a request can be. There's no call for an address mask, so "every fourth address" has to be listed, and long lists are slow to compile (README.md has figures). If the crew lists thousands, such a call would be the cure.

## Rules that must always hold
1. The trigger fires on exactly the access that my request describes: never earlier, never later, and never on a night when it didn't happen.
2. My address range is never widened, or narrowed, to make it fit.
3. If my request can't be placed, I get no settings, and I'm told which resource ran out.
4. Steps that watch the same thing, or count to the same number, share the hardware for it. Sharing never takes more comparators than keeping the steps apart would.
5. The register writes that I'm given are the whole trigger. A unit that's loaded from them alone does the same thing.
6. The capture is the accesses around the trigger, however the night's activity was cut into batches.

## Other rules
- If several resources run out, the refusal names the first of states, counters, comparators and buffer.
- A refusal names counters only if more counters would make the counts fit. Otherwise it names states.
- The access that finishes one step is never also a hit of the next.
- A unit fires once. To watch again, make a new one.
- If the night ends before the unit stops, the capture has what was recorded so far.
