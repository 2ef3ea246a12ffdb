// Sorts up to 256 readings, largest first, with a network that stays in vector registers.
//
// The keys are sorted down the columns: key i ends up in row i % n and lane i / n. That way most
// comparisons are between whole rows, and need no shuffle.

import cpu/simd512
import ./rows {
  Readings, Row, load, load_unordered, ordered, ordered_across, row_of, slots, width, zipped,
}

// Returns the keys of `size` readings, sorted down the columns and followed by padding. The number
// of rows is even, and has no prime factor over 5. The first `whole` rows have to be full.
pub simd fn sorted<n, whole>(readings: Readings, start: Size, size: Size) -> [Row; n] {
  require whole * width <= size <= n * width, start + size <= slots

  simd512.enable()
  var rows = [[i32(0); width]; n]
  for r in 0..whole { rows[r] = load(readings, start + r * width) }

  for r in whole..n {
    rows[r] = load_unordered(readings, start + r * width, start + size)
  }

  sort(edit rows)
  rows
}

// Sorts the keys down the columns.
pub inline fn sort<n>(edit rows: [Row; n]) {
  sort_each_column(edit rows, n)
  merge_columns(edit rows, 2)
  merge_columns(edit rows, 4)
  merge_columns(edit rows, 8)
  merge_columns(edit rows, 16)
}

// Sorts each stretch of `height` rows down its columns, by Batcher's odd-even merge sort. The steps
// are written out, so that every row's index is a constant.
inline fn sort_each_column<n>(edit rows: [Row; n], height: Int) {
  odd_even_step(edit rows, height, run: 1, gap: 1)
  odd_even_step(edit rows, height, run: 2, gap: 2)
  odd_even_step(edit rows, height, run: 2, gap: 1)
  odd_even_step(edit rows, height, run: 4, gap: 4)
  odd_even_step(edit rows, height, run: 4, gap: 2)
  odd_even_step(edit rows, height, run: 4, gap: 1)
  odd_even_step(edit rows, height, run: 8, gap: 8)
  odd_even_step(edit rows, height, run: 8, gap: 4)
  odd_even_step(edit rows, height, run: 8, gap: 2)
  odd_even_step(edit rows, height, run: 8, gap: 1)
}

inline fn odd_even_step<n>(edit rows: [Row; n], height: Int, run: Int, gap: Int) {
  for r in 0..n {
    at = r % height
    is_in_one_merge = run < height and at / (2 * run) == (at + gap) / (2 * run)
    if is_in_one_merge and at + gap < height and at / gap % 2 == Int(gap < run) {
      order_rows(edit rows, r, r + gap)
    }
  }
}

// Merges the two sorted halves of each group of columns, by a bitonic network.
inline fn merge_columns<n>(edit rows: [Row; n], group: Int) {
  // Each key meets its mirror image in the group, and then the keys in its row and its half. That
  // leaves every key in the right column.
  half = group / 2
  for r in 0..n / 2 {
    (high, low) = ordered(rows[r], row_of(k => rows[n - 1 - r][k ^ (group - 1)]))
    var a = unmirrored(high, half), b = unmirrored(low, half)
    if half > 4 { (a, b) = ordered_across(a, b, 4) }
    if half > 2 { (a, b) = ordered_across(a, b, 2) }
    if half > 1 { (a, b) = ordered_across(a, b, 1) }
    (first, last) = zipped(a, b, group)
    rows[r] = first
    rows[n - 1 - r] = last
  }

  // Each column is now bitonic, so it's halved for as long as its height is even.
  split_columns(edit rows, n / 2)
  if n % 4 == 0 { split_columns(edit rows, n / 4) }
  if n % 8 == 0 { split_columns(edit rows, n / 8) }
  if n % 16 == 0 { split_columns(edit rows, n / 16) }
  if n % 3 == 0 { sort_each_column(edit rows, 3) }
  if n % 5 == 0 { sort_each_column(edit rows, 5) }
}

// Reverses the upper half of each group of lanes.
inline fn unmirrored(row: Row, half: Int) -> Row {
  row_of(k => row[if (k & half) == 0 { k } else { k ^ (half - 1) }])
}

inline fn split_columns<n>(edit rows: [Row; n], gap: Int) {
  for r in 0..n {
    if r / gap % 2 == 0 { order_rows(edit rows, r, r + gap) }
  }
}

// Intel's cores have one port for a wide min or max, and two for xor, which finds the other key.
inline fn order_rows<n>(edit rows: [Row; n], first: Int, second: Int) {
  (a, b) = (rows[first], rows[second])
  high = row_of(k => max(a[k], b[k]))
  rows[second] = row_of(k => a[k] ^ b[k] ^ high[k])
  rows[first] = high
}

// Takes keys that run down the columns, and returns them running along the rows.
pub inline fn along_rows<n>(columns: [Row; n]) -> [Row; n] {
  var rows = columns
  if n % 2 == 0 { zip_halves(edit rows) }
  if n % 4 == 0 { zip_halves(edit rows) }
  if n % 8 == 0 { zip_halves(edit rows) }
  if n % 16 == 0 { zip_halves(edit rows) }
  if n % 3 == 0 { interleave(edit rows, 3) }
  if n % 5 == 0 { interleave(edit rows, 5) }
  rows
}

inline fn zip_halves<n>(edit rows: [Row; n]) {
  before = rows
  for r in 0..n / 2 {
    (first, second) = zipped(before[r], before[r + n / 2], width)
    rows[2 * r] = first
    rows[2 * r + 1] = second
  }
}

// Cuts the rows into equal parts, and takes a key from each in turn.
inline fn interleave<n>(edit rows: [Row; n], parts: Int) {
  before = rows
  for r in 0..n {
    at = r % parts * width
    for part in 0..parts {
      moved = row_of(k => before[part * (n / parts) + r / parts][(at + k) / parts])
      rows[r] = row_of(k => if (at + k) % parts == part { moved[k] } else { rows[r][k] })
    }
  }
}
