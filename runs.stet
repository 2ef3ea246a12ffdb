// Finds runs of readings that are in order already, from the largest down. A level above the first
// is a few of those end to end, since each compaction's survivors are sorted.

import masks
import ./rows { Readings, slots, width }

// Merging a shorter run takes as long as sorting it with the rest.
pub const min_long = 64

// Returns a mask of the sixteen readings from `at` that the next one doesn't follow in order.
// Floats can't tell the two zeros apart, so a zero never follows.
inline fn breaks_at(readings: Readings, at: Size) -> u16 {
  require at + width < slots

  masks.bitmask_x16(k => (readings[at + k] < readings[at + k + 1]) | (readings[at + k + 1] == 0.0))
}

// Returns whether the readings from `start` up to `end` are known to be one run.
pub inline fn is_one(readings: Readings, start: Size, end: Size) -> Bool {
  require start + width < end <= slots

  for at in start..end - 1 - width by width {
    if breaks_at(readings, at) != 0 { return false }
  }

  breaks_at(readings, end - 1 - width) == 0
}

// Returns the start and end of the first long run in a range. Both are the range's end if it has
// none.
pub inline fn next_long(readings: Readings, start: Size, end: Size) -> (Size, Size) {
  require start <= end <= slots
  claim start <= result.0 <= result.1 <= end
  claim result.0 == end or result.1 - result.0 >= min_long

  if end - start < min_long { return (end, end) }
  var run_start = start
  for row in start..end - 1 by width {
    // The last row begins early, and only finds again what's been seen.
    at = min(row, end - 1 - width)
    breaks = breaks_at(readings, at)
    if breaks == 0 { continue }
    run_end = at + breaks.trailing_zeros() + 1
    if run_end - run_start >= min_long { return (run_start, run_end) }
    run_start = at + breaks.bit_width()
  }

  if end - run_start >= min_long { (run_start, end) } else { (end, end) }
}
