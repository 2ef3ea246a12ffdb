# Notes

## Open questions
- SPEC.md doesn't say what a reading is. Here it's an F32, which has more digits than a vibration sensor and lets twice as many readings fit as an F64 would. So "kept exactly" means exactly the F32 that was added.

## Rules that must always hold
1. No reading goes uncounted or is counted twice: the stored weights add up to the number of readings, through any compaction or merge.
2. The smallest and largest readings come back exactly.
3. A rank is usually within a percent or two of what a full sort gives, in whatever order the readings arrive and however the sketches are merged.
4. A percentile is always a reading that really arrived, and a higher percentile is never a lower reading.
5. A sketch stays at a few kilobytes, and never allocates as readings arrive.
6. A reading or a merge that's refused leaves the sketch as it was.

## Other rules
- Negative and infinite readings are accepted, since they have a rank. Whether a sensor is faulty is for the caller to judge.
- 0.0 and -0.0 have the same rank, and each is stored as it came. For the extremes and the quantiles, -0.0 is the lower.
- A quantile is never interpolated. It's the smallest stored reading whose rank reaches the fraction, so the median of 1 to 100 is 50.
- Merging the same sketch twice counts its readings twice.
- The demo calls a blade suspect if its 95th percentile is over 1.5 times the farm's.
