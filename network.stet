// Sorts a short slice of keys with a bitonic network, eight keys to a vector.
//
// Sorting is most of a sketch's work. The library's vector sort may allocate, and its in-place
// sort takes about six times as long as this one at a level's usual size.

import ./keys { Extremes, key_of, reading_of }

pub const max_keys = 1024

const lanes = 8

type Row = [i32; lanes]

// Sorts `size` readings, and gathers one of each pair at the end of their slots. If the size is
// odd, the smallest has no partner, and is left in the first slot. It returns their extremes.
pub fn halve(
  edit readings: [F32; max_keys],
  start: Size,
  size: Size,
  keeps_larger: Bool,
) -> Extremes {
  require size >= 2, start + size <= max_keys

  // Filling the largest scratch space would take longer than sorting a few keys.
  edit level = readings[start..start + size]
  if size <= 64 {
    sort_in<8>(edit level)
  } else if size <= 256 {
    sort_in<32>(edit level)
  } else {
    sort_in<128>(edit level)
  }

  extremes = Extremes { smallest: key_of(level[0]), largest: key_of(level[size - 1]) }
  for pair in 0..size / 2 {
    level[size - 1 - pair] = level[size - 2 - 2 * pair + Int(keeps_larger)]
  }

  extremes
}

// Sorts the readings in a scratch space of n rows.
simd fn sort_in<n>(edit level: [F32]) {
  require level.size <= n * lanes

  // The last row is padded with the largest key, which sorts to the end and isn't copied back.
  var rows = [[i32.max_value(); lanes]; n]
  whole_rows = level.size / lanes
  for at in 0..whole_rows {
    for k in 0..lanes { rows[at][k] = key_of(level[at * lanes + k]) }
  }

  for k, reading in level[whole_rows * lanes..] { rows[whole_rows][k] = key_of(reading) }

  sort_rows(edit rows[..level.size.ceil_div(lanes)])

  for at in 0..whole_rows {
    for k in 0..lanes { level[at * lanes + k] = reading_of(rows[at][k]) }
  }

  for k in 0..level.size % lanes {
    level[whole_rows * lanes + k] = reading_of(rows[whole_rows][k])
  }
}

// Sorts each row, and then merges sorted runs of 1, 2, 4… rows. Every comparison puts the larger
// key later, so a number of rows that isn't a power of two just skips those that reach past the
// end.
inline fn sort_rows(edit rows: [Row]) {
  for edit row in rows { row = sorted_row(row) }

  var run = 1
  while run < rows.size {
    fold_runs(edit rows, run)
    var gap = run / 2
    while gap > 0 {
      compare_across(edit rows, gap)
      gap /= 2
    }

    for edit row in rows { row = compared(compared(compared(row, 4), 2), 1) }
    run *= 2
  }
}

// Compares each run with the mirror image of the next, which leaves the lower keys in the first.
inline fn fold_runs(edit rows: [Row], run: Int) {
  var fold = run
  while fold < rows.size {
    for step in 0..min(run, rows.size - fold) {
      (low, high) = ordered(rows[fold - 1 - step], shuffled(rows[fold + step], lanes - 1))
      rows[fold - 1 - step] = low
      rows[fold + step] = shuffled(high, lanes - 1)
    }

    fold += 2 * run
  }
}

// Compares each row whose index has the bit `gap` with the row whose index lacks it.
inline fn compare_across(edit rows: [Row], gap: Int) {
  var at = gap
  while at < rows.size {
    (rows[at - gap], rows[at]) = ordered(rows[at - gap], rows[at])
    at = (at + 1) | gap
  }
}

inline fn sorted_row(row: Row) -> Row {
  twos = compared(row, 1)
  fours = compared(compared(twos, 3), 1)
  compared(compared(compared(fours, 7), 2), 1)
}

// Compares each lane k with lane k ^ flip, and puts the smaller key in the earlier of the two.
inline fn compared(row: Row, flip: Int) -> Row {
  (low, high) = ordered(row, shuffled(row, flip))
  var out = [i32(0); lanes]
  for k in 0..lanes {
    out[k] = if k < (k ^ flip) { low[k] } else { high[k] }
  }

  out
}

inline fn shuffled(row: Row, flip: Int) -> Row {
  require 0 <= flip < lanes

  var out = [i32(0); lanes]
  for k in 0..lanes { out[k] = row[k ^ flip] }
  out
}

// Returns the smaller key of each lane, and the larger.
inline fn ordered(a: Row, b: Row) -> (Row, Row) {
  var low = [i32(0); lanes], high = [i32(0); lanes]
  for k in 0..lanes { low[k] = min(a[k], b[k]) }
  for k in 0..lanes { high[k] = max(a[k], b[k]) }
  (low, high)
}
