// Finds runs of readings that are in order already, from the largest down. A level above the first
// is a few of those end to end, since each compaction's survivors are sorted.

import masks
import ./keys { Key, key_of }
import ./rows { Readings, is_at_place, slots, tally, width }

// Merging a shorter run takes as long as sorting it with the rest.
pub const min_long = 64

// Returns a mask of the sixteen readings from `at` that the next one doesn't follow in order.
// Floats can't tell the two zeros apart, so a zero never follows, and nor would a NaN.
inline fn breaks_at(readings: Readings, at: Size) -> u16 {
  require at + width < slots
  claim every k in 0..width { has_bit(result, k) or follows(readings, at + k + 1) }
  claim if result == 0 { is_run(readings, at, at + width + 1) }

  // The floats are compared once in a lemma, and not again for each lane.
  prove every k in 0..width {
    if readings[at + k] >= readings[at + k + 1] and not (readings[at + k + 1] == 0.0) {
      follows(readings, at + k + 1)
    }
  } by {
    keys_follow_floats(readings[at + k], readings[at + k + 1])
  }

  masks.bitmask_x16(
    k => (not (readings[at + k] >= readings[at + k + 1])) | (readings[at + k + 1] == 0.0)
  )
}

// Returns whether the readings from `start` up to `end` are known to be one run.
pub inline fn is_one(readings: Readings, start: Size, end: Size) -> Bool {
  require start + width < end <= slots
  claim if result { is_run(readings, start, end) }

  for at in start..end - 1 - width by width {
    // The rows so far make one run, which reaches this row's first reading.
    invariant is_run(readings, start, min(at + 1, end))

    if breaks_at(readings, at) != 0 { return false }
  }

  breaks_at(readings, end - 1 - width) == 0
}

// Returns the start and end of the first long run in a range. Both are the range's end if it has
// none.
pub inline fn next_long(readings: Readings, start: Size, end: Size) -> (Size, Size) {
  require start <= end <= slots
  claim start <= result.0 <= result.1 <= end
  claim result.0 == end or result.1 - result.0 >= min_long
  claim is_run(readings, result.0, result.1)

  if end - start < min_long { return (end, end) }
  var run_start = start
  for row in start..end - 1 by width {
    invariant start <= run_start and is_run(readings, run_start, min(row + 1, end))

    // The last row begins early, and only finds again what's been seen.
    at = min(row, end - 1 - width)
    breaks = breaks_at(readings, at)
    proof breaks_lie_between(breaks)
    if breaks == 0 { continue }
    run_end = at + breaks.trailing_zeros() + 1
    if run_end - run_start >= min_long { return (run_start, run_end) }
    run_start = at + breaks.bit_width()
  }

  if end - run_start >= min_long { (run_start, end) } else { (end, end) }
}

// The rest of this file is for claims, and is never compiled.

spec fn follows(readings: Readings, at: Int) -> Bool {
  0 < at < slots and key_of(readings[at - 1]) >= key_of(readings[at])
}

pub spec fn is_run(readings: Readings, start: Int, end: Int) -> Bool {
  0 <= start <= end <= slots and every at in start + 1..end { follows(readings, at) }
}

// Those of a run's keys that reach a limit come first.
pub proof fn run_has_tally(readings: Readings, start: Int, end: Int, limit: Key) {
  require is_run(readings, start, end)
  decreases end - start
  claim every at in start..end {
    (key_of(readings[at]) >= limit) == (at - start < tally(readings[start..end], limit))
  }

  if start < end { run_has_tally(readings, start, end - 1, limit) }
}

proof fn keys_follow_floats(a: F32, b: F32) {
  claim if a >= b and not (b == 0.0) { key_of(a) >= key_of(b) }
}

proof fn breaks_lie_between(breaks: u16) {
  claim every k in 0..width {
    if has_bit(breaks, k) { breaks.trailing_zeros() <= k < breaks.bit_width() }
  } by bits
}
