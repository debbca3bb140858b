# Notes

## Open questions
SPEC.md leaves these open. Each has the answer that the program gives today.

1. **Can a rerun rescue a point that zero drift invalidated?** Yes. Drift invalidates what was
   measured between those two zeros, and the point is doubtful until it's measured between good
   ones. Otherwise the list of repeats could never be cleared.
2. **Does drift add up over several zeros?** No. Each zero is compared with the next one only. Slow
   creep is taken out when repeats are compared, since each has its own zeros subtracted.
3. **Are the samples raw, on the same scale as the zeros?** We assume so. If the logger has already
   subtracted the zeros, comparing repeats subtracts them a second time.
4. **What is "in tolerance" for a channel with no planned value, such as lift?** All its readings
   in the stretch are within the tolerance of one level, so they span at most twice the tolerance.
5. **Is a sample exactly at the end of an instrument's range usable?** No. A saturated instrument
   reads just that, and looks perfectly steady. A zero may be at the end, as a speed of 0 often is.
6. **Do two repeats that agree outvote a third?** No. The point stays doubtful until an engineer
   names the run to ignore.
7. **If the plan lists a condition twice, does one measurement do for both?** No. The second
   listing is a planned repeat, and needs a visit of its own.

## Rules that must always hold
1. A point is never accepted without an unbroken stretch of at least the required number of
   samples, with every channel in tolerance together.
2. Nothing measured between two zeros that drifted too far is accepted, and nor is anything that
   lacks a zero before or after it.
3. Samples from different configurations are never combined.
4. A point whose valid repeats disagree is never accepted.
5. A steady stretch is never overlooked, so no tunnel time goes on a point that we already have.
6. Every point that isn't accepted is on the list of repeats once, under its own configuration, and
   no accepted point is.
