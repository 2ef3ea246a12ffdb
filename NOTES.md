# Notes

## Open questions
- SPEC.md doesn't say what a reading is. Here it's an F32, which has more digits than a vibration sensor and lets twice as many readings fit as an F64 would. So "kept exactly" means exactly the F32 that was added.

## Rules that must always hold
1. No reading goes uncounted or is counted twice: the stored weights add up to the number of readings, through any compaction or merge.
2. The smallest and largest readings come back exactly.
3. A rank is usually within a percent or two of what a full sort gives, in whatever order the readings arrive and however the sketches are merged.
4. A percentile is always a reading that really arrived, and a higher percentile is never a lower reading.
5. A sketch stays at a few kilobytes, and never allocates as readings arrive.
6. A reading or a merge that's refused leaves the sketch as it was.
