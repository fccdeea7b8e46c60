# Notes

## Open questions
- SPEC.md doesn't say what a "reset" is. Here it's a bus access that the crew names, which either starts the whole sequence over or starts one step's count over. If they mean the controller's reset line, they can name the fetch of its reset vector.
- SPEC.md doesn't say what happens when one access is both a hit and a reset. Here the reset wins, and the access isn't counted, not even by the first step.
- SPEC.md doesn't say how hard to try before a request "can't be placed". README.md says which placements are searched. A refusal's number is for those placements: nine steps on one address are refused for states, though `times(9)` fits, and cleverer masks may take fewer comparators.

## Rules that must always hold
1. The trigger fires on exactly the access that my request describes: never earlier, never later, and never on a night when it didn't happen.
2. My address range is never widened, or narrowed, to make it fit.
3. If my request can't be placed, I get no settings, and I'm told which resource ran out.
4. Steps that watch the same thing, or count to the same number, share the hardware for it. Sharing never takes more comparators than keeping the steps apart would.
5. The register writes that I'm given are the whole trigger. A unit that's loaded from them alone does the same thing.
6. The capture is the accesses around the trigger, however the night's activity was cut into batches.

## Other rules
- If several resources run out, the refusal names the first of states, counters, comparators and buffer.
- A refusal names counters only if more counters would make the counts fit. Otherwise it names states.
- The access that finishes one step is never also a hit of the next.
- A unit fires once. To watch again, make a new one.
- If the night ends before the unit stops, the capture has what was recorded so far.
