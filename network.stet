// Halves a level: sorts it, and keeps one reading of each pair. That's most of a sketch's work.

import lanes
import cpu/simd512
import ./columns
import ./keys { Extremes, reading_of }
import ./rows { Readings, Row, ordered, ordered_across, padding, row_of, slots, width, zipped }

// The most readings that can be sorted in registers.
const block_size = 256

// Sorts `size` readings, largest first, and gathers one of each pair at the start of their slots.
// The smallest comes after those, since it has no partner if the size is odd. It returns their
// extremes.
pub simd fn halve(
  edit readings: Readings,
  start: Size,
  size: Size,
  keeps_larger: Bool,
) -> Extremes {
  require size >= 2, start + size <= slots

  simd512.enable()
  if size <= 32 {
    return halve_block<2, 0>(edit readings, start, size, keeps_larger)
  }

  if size <= 64 {
    return halve_block<4, 2>(edit readings, start, size, keeps_larger)
  }

  if size <= 96 {
    return halve_block<6, 4>(edit readings, start, size, keeps_larger)
  }

  if size <= 128 {
    return halve_block<8, 6>(edit readings, start, size, keeps_larger)
  }

  if size <= 160 {
    return halve_block<10, 8>(edit readings, start, size, keeps_larger)
  }

  if size <= 192 {
    return halve_block<12, 10>(edit readings, start, size, keeps_larger)
  }

  if size <= 256 {
    return halve_block<16, 12>(edit readings, start, size, keeps_larger)
  }

  // Filling the largest scratch space takes a while, and is seldom needed.
  if size <= 512 {
    return halve_blocks<34>(edit readings, start, size, keeps_larger)
  }

  halve_blocks<66>(edit readings, start, size, keeps_larger)
}

inline fn halve_block<n, whole>(
  edit readings: Readings,
  start: Size,
  size: Size,
  keeps_larger: Bool,
) -> Extremes {
  sorted = columns.sorted<n, whole>(readings, start, size)

  // The number of rows is even, so alternate keys are on alternate rows.
  var kept = [[i32(0); width]; n / 2]
  for r in 0..n / 2 { kept[r] = sorted[2 * r + Int(not keeps_larger)] }
  survivors = columns.along_rows(kept)

  // What follows the last survivor lands in slots that are being freed, unless the level is tiny.
  if size >= width {
    for r in 0..n / 2 { store(edit readings, start + r * width, survivors[r]) }
  } else {
    lanes.store_partial(edit readings, start, size, readings_of(survivors[0]), 0.0)
  }

  smallest = sorted[(size - 1) % n][(size - 1) / n]
  readings[start + size / 2] = reading_of(smallest)
  Extremes { smallest, largest: sorted[0][0] }
}

inline fn readings_of(row: Row) -> [F32; width] {
  var numbers = [F32(0); width]
  for k in 0..width { numbers[k] = reading_of(row[k]) }
  numbers
}

inline fn store(edit readings: Readings, at: Size, row: Row) {
  for k in 0..width { readings[at + k] = reading_of(row[k]) }
}

// Sorts the level a block at a time, and merges each into those before it, in n rows of scratch.
simd fn halve_blocks<n>(
  edit readings: Readings,
  start: Size,
  size: Size,
  keeps_larger: Bool,
) -> Extremes {
  simd512.enable()
  var rows = [[padding; width]; n]
  height = size.ceil_div(width)
  var at = (size - 1) / block_size * block_size
  sort_block(readings, start + at, size - at, edit rows[at / width..], is_reversed: false)
  while at > 0 {
    at -= block_size
    sort_block(readings, start + at, block_size, edit rows[at / width..], is_reversed: true)
    split_rows(edit rows[at / width..height])
    if at > 0 {
      for r in at / width / 2..height.ceil_div(2) {
        (even, odd) = sorted_pair(rows[2 * r], rows[2 * r + 1])
        (first, second) = zipped(even, odd, width)
        rows[2 * r] = first
        rows[2 * r + 1] = second
      }
    }
  }

  for r in 0..height.ceil_div(2) {
    (even, odd) = sorted_pair(rows[2 * r], rows[2 * r + 1])
    rows[2 * r] = even
    rows[2 * r + 1] = odd
    store(edit readings, start + r * width, rows[2 * r + Int(not keeps_larger)])
  }

  last = size - 1
  smallest = rows[last / 32 * 2 + last % 2][last % 32 / 2]
  readings[start + size / 2] = reading_of(smallest)
  Extremes { smallest, largest: rows[0][0] }
}

// Puts the keys at the start of the rows, in order along them.
simd fn sort_block(
  readings: Readings,
  start: Size,
  size: Size,
  edit rows: [Row],
  is_reversed: Bool,
) {
  simd512.enable()
  if size <= 32 {
    return put_rows(columns.sorted<2, 0>(readings, start, size), edit rows, is_reversed)
  }

  if size <= 64 {
    return put_rows(columns.sorted<4, 2>(readings, start, size), edit rows, is_reversed)
  }

  if size <= 96 {
    return put_rows(columns.sorted<6, 4>(readings, start, size), edit rows, is_reversed)
  }

  if size <= 128 {
    return put_rows(columns.sorted<8, 6>(readings, start, size), edit rows, is_reversed)
  }

  if size <= 160 {
    return put_rows(columns.sorted<10, 8>(readings, start, size), edit rows, is_reversed)
  }

  if size <= 192 {
    return put_rows(columns.sorted<12, 10>(readings, start, size), edit rows, is_reversed)
  }

  put_rows(columns.sorted<16, 12>(readings, start, size), edit rows, is_reversed)
}

inline fn put_rows<n>(sorted: [Row; n], edit rows: [Row], is_reversed: Bool) {
  in_order = columns.along_rows(sorted)
  if is_reversed {
    for r in 0..n { rows[n - 1 - r] = row_of(k => in_order[r][width - 1 - k]) }
  } else {
    for r in 0..n { rows[r] = in_order[r] }
  }
}

// Takes keys that rise and then fall, and moves each to the right pair of rows. Every comparison
// puts the smaller key later, so it can skip those that reach past the end.
inline fn split_rows(edit rows: [Row]) {
  var gap = 1 << ((rows.size - 1).bit_width() - 1)
  while gap > 1 {
    var at = gap
    while at < rows.size {
      (rows[at - gap], rows[at]) = ordered(rows[at - gap], rows[at])
      at = (at + 1) | gap
    }

    gap /= 2
  }
}

// Sorts a pair of rows from `split_rows`, and returns the even keys and the odd ones.
inline fn sorted_pair(first: Row, second: Row) -> (Row, Row) {
  var (a, b) = ordered(first, second)
  (a, b) = ordered_across(a, b, 8)
  (a, b) = ordered_across(a, b, 4)
  (a, b) = ordered_across(a, b, 2)
  ordered_across(a, b, 1)
}
