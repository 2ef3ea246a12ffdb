# bladesketch
A mergeable quantile sketch, which estimates the percentiles of a stream of readings in a few kilobytes. SPEC.md says what it's for, and NOTES.md has its rules.
