# Notes

## Open questions
- Should a rank be 1 only if no reading was higher, and 0 only if none was as low? As built, it's the share of the stored weight. So with 40 spikes of 100 among 55,556 small readings, the rank of 50 is exactly 1 about half of the time, while the largest reading is 100. The spec leaves such rare extremes unresolved, and README.md warns of it. The alternative is to keep a rank between the extremes at least one reading away from 0 and 1.
- Does a monitor need `must not panic`? As built, it can't be released with that line, but it can with `claim never panics` on its `main`. The alternative is to rework the sketch until its thirty or so guards are proved without its claims, which may cost speed.
- Does a sketch have to be saved, or sent to another machine? As built, it can't be, so blades roll up only within one program, and a restart loses their history. The spec doesn't ask for it. The alternative is a format, whose reader would have to check all that the proofs assume of a sketch.

## Rules that must always hold
1. No reading goes uncounted or is counted twice: the stored weights add up to the number of readings, through any compaction or merge.
2. The smallest and largest readings come back exactly. A reading is a 32-bit float, and "exactly" means the very value that was added.
3. A rank is usually within a percent or two of what a full sort gives, in whatever order the readings arrive and however the sketches are merged, even if they share a seed.
4. A percentile is always a reading that really arrived, and a higher percentile is never a lower reading.
5. A sketch stays at a few kilobytes, and never allocates as readings arrive.
6. A reading or a merge that's refused leaves the sketch as it was.
7. A program that uses the package as README.md shows passes its proofs and can be released, whether it makes one of the calls or all of them. It needs nothing left from an earlier proof on that machine.

## Other rules
- Negative and infinite readings are accepted, since they have a rank. Whether a sensor is faulty is for the caller to judge.
- 0.0 and -0.0 have the same rank, and each is stored as it came. For the extremes and the quantiles, -0.0 is the lower.
- A quantile is never interpolated. It's the smallest stored reading whose rank reaches the fraction, so the median of 1 to 100 is 50.
- Merging the same sketch twice counts its readings twice.
- The demo calls a blade suspect if its 95th percentile is over 1.5 times the farm's.
