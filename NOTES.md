# Notes

## Open questions
None.

## Rules that must always hold
1. Every reading is counted exactly once, and one that's added n times in one call is counted exactly n times. The stored weights add up to that count, through any compaction or merge.
2. The smallest and largest readings come back exactly. A reading is a 32-bit float, and "exactly" means the very value that was added.
3. A rank is usually within a percent or two of what a full sort gives, in whatever order the readings arrive and however the sketches are merged, even if they share a seed.
4. No answer denies a reading or another answer, at any count. A percentile is always a reading that really arrived, and its own rank reaches its fraction. A higher reading never has a lower rank, and a higher percentile is never a lower reading. A rank is 1 only if no reading was higher, and 0 only if none was as low.
5. A sketch stays at a few kilobytes, and never allocates as readings arrive, or when it's saved or loaded. No number of repeats makes a call slow.
6. A reading or a merge that's refused leaves the sketch as it was. A save that's refused leaves the buffer as it was.
7. README.md's examples print what it says. A program that uses the package as README.md shows passes its proofs and can be released, whether it makes one of the calls or all of them. It needs nothing left from an earlier proof on that machine.
8. The same seed and calls save as the same bytes on every processor, and every later release loads them. The loaded sketch can't be told from the original, to the bit, at once or after any further adds and merges.
9. No bytes make loading panic or hang, or give a sketch whose weights, extremes, ranks and percentiles disagree. Whether its readings were really measured is taken on the saver's word.
10. A whole saved sketch with one byte changed is refused, and never as cut short. Any proper beginning of a saved sketch is refused as cut short.

## Other rules
- Negative and infinite readings are accepted, since they have a rank. Whether a sensor is faulty is for the caller to judge.
- 0.0 and -0.0 have the same rank, and each is stored as it came. For the extremes and the quantiles, -0.0 is the lower.
- The fractions 1/n and (n - 1)/n, where a quantile becomes an exact extreme, are rounded as a rank is.
- Bytes whose coins are all zero are damaged, since no seed leads there, and every toss would fall the same way.
- A monitor in README.md that has the wrong number of blades logs the two numbers on standard error, and its exit code is 1.
- The demo calls a blade suspect if its 95th percentile is over 1.5 times the farm's.
