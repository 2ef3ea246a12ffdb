# Notes

## Open questions
None.

## Rules that must always hold
1. No reading goes uncounted or is counted twice: the stored weights add up to the number of readings, through any compaction or merge.
2. The smallest and largest readings come back exactly. A reading is a 32-bit float, and "exactly" means the very value that was added.
3. A rank is usually within a percent or two of what a full sort gives, in whatever order the readings arrive and however the sketches are merged, even if they share a seed.
4. A percentile is always a reading that really arrived. A higher reading never has a lower rank, a higher percentile is never a lower reading, and a percentile's own rank reaches its fraction.
5. A sketch stays at a few kilobytes, and never allocates as readings arrive, or when it's saved or loaded.
6. A reading or a merge that's refused leaves the sketch as it was. A save that's refused leaves the buffer as it was.
7. README.md's examples print what it says. A program that uses the package as README.md shows passes its proofs and can be released, whether it makes one of the calls or all of them. It needs nothing left from an earlier proof on that machine.
8. A rank is 1 only if no reading was higher, and 0 only if none was as low, at any count.
9. A sketch that's saved and loaded can't be told from the original, to the bit, at once or after any further adds and merges.
10. No bytes make loading panic or hang, or give a sketch whose weights, extremes, ranks and percentiles disagree. Whether its readings were really measured is taken on the saver's word.
11. A whole saved sketch with one byte changed is refused, and never as cut short. Any proper beginning of a saved sketch is refused as cut short.
12. The same seed and calls save as the same bytes on every processor, and every later release loads them.
13. A reading that's added n times in one call is counted exactly n times, and no n makes that call slow.

## Other rules
- Negative and infinite readings are accepted, since they have a rank. Whether a sensor is faulty is for the caller to judge.
- 0.0 and -0.0 have the same rank, and each is stored as it came. For the extremes and the quantiles, -0.0 is the lower.
- Among n readings, a rank is 0 below the smallest, and 1 from the largest on. In between, it's the stored weight at or below the reading, kept from 1 to n - 1, divided by n. Where that would round to 1, it's the greatest 64-bit float below 1.
- A fraction of at most 1/n gives exactly the smallest reading. A fraction of 1, or one above (n - 1)/n, gives exactly the largest. These quotients are rounded as a rank's is.
- A quantile is never interpolated. For any other fraction, it's the smallest stored reading whose rank reaches the fraction, so the median of 1 to 100 is 50.
- A percentile of ordinary vibration readings is usually found in a scan or two of the stored readings.
- Adding a reading 1 time in one call is a single add, to the bit. Adding it 0 times changes nothing, and is accepted even by a sketch that can count no more.
- A NaN is refused as not a number however many times it's added, even 0, or too many to count. Any other reading that would take the count past 2^63 - 1 is refused whole. A negative number of times panics in the caller.
- While the count is at most 1,024, a reading that's added many times in one call is stored once for each. So the answers are still exact, and the saved form is still version 1's.
- A saved sketch takes at most 200 bytes, plus 4 for each stored reading. Saving a sketch that was just loaded gives the bytes that it came from.
- Bytes whose coins are all zero are damaged, since no seed leads there, and every toss would fall the same way.
- A monitor in README.md that has the wrong number of blades fails, so it logs the two numbers on standard error, and its exit code is 1.
- The demo calls a blade suspect if its 95th percentile is over 1.5 times the farm's.
