// Sorts up to 256 readings, largest first, with a network that stays in vector registers.
//
// The keys are sorted down the columns: key i ends up in row i % n and lane i / n. That way most
// comparisons are between whole rows, and need no shuffle.

part proofs/columns

import cpu/simd512
import ./keys { Key }
import ./rows {
  Readings, Row, has_keys, is_at_place, key_at, load, load_unordered, ordered, ordered_across,
  padding, row_of, slots, tally, whole_row_has_keys, width, zipped,
}

// Returns the keys of `size` readings, sorted down the columns and followed by padding. The first
// `whole` rows have to be full.
pub simd fn sorted<n, whole>(readings: Readings, start: Size, size: Size) -> [Row; n] {
  require whole * width <= size <= n * width, start + size <= slots
  proved require is_height(n)
  claim every r in 0..n {
    every k in 0..width {
      is_at_place(result[r][k], readings[start..start + size], k * n + r)
    }
  }

  simd512.enable()
  var rows = [[i32(0); width]; n]
  for r in 0..whole {
    invariant every j in 0..r { has_keys(rows[j], readings, start + j * width, start + size) }

    rows[r] = load(readings, start + r * width)
    proof whole_row_has_keys(rows[r], readings, start + r * width, start + size)
  }

  for r in whole..n {
    rows[r] = load_unordered(readings, start + r * width, start + size)
  }

  spec unsorted = rows
  sort(edit rows)
  proof loaded_rows_are_placed(unsorted, rows, readings, start, start + size)
  rows
}

// Sorts the keys down the columns.
pub inline fn sort<n>(edit rows: [Row; n]) {
  proved require is_height(n)
  claim every limit: Key { is_sorted_down(rows, limit, tally_in(old rows, limit)) }

  sort_each_column(edit rows, n)
  prove every limit: Key { is_grouped(rows, old rows, 1, limit) } by {
    columns_are_groups(old rows, rows, limit)
  }

  merge_columns(edit rows, 2)
  merge_columns(edit rows, 4)
  merge_columns(edit rows, 8)
  merge_columns(edit rows, 16)
  prove every limit: Key { is_sorted_down(rows, limit, tally_in(old rows, limit)) } by {
    one_group_is_sorted(old rows, rows, limit)
  }
}

// Sorts each stretch of `height` rows down its columns, by Batcher's odd-even merge sort. The steps
// are written out, so that every row's index is a constant.
inline fn sort_each_column<n>(edit rows: [Row; n], height: Int) {
  proved require height > 0 and n % height == 0
  claim every k in 0..width {
    every limit: Key {
      marks(rows, k, limit) == after_batcher(marks(old rows, k, limit), n, height)
    }
  }

  odd_even_step(edit rows, height, run: 1, gap: 1)
  odd_even_step(edit rows, height, run: 2, gap: 2)
  odd_even_step(edit rows, height, run: 2, gap: 1)
  odd_even_step(edit rows, height, run: 4, gap: 4)
  odd_even_step(edit rows, height, run: 4, gap: 2)
  odd_even_step(edit rows, height, run: 4, gap: 1)
  odd_even_step(edit rows, height, run: 8, gap: 8)
  odd_even_step(edit rows, height, run: 8, gap: 4)
  odd_even_step(edit rows, height, run: 8, gap: 2)
  odd_even_step(edit rows, height, run: 8, gap: 1)
}

inline fn odd_even_step<n>(edit rows: [Row; n], height: Int, run: Int, gap: Int) {
  proved require height > 0 and n % height == 0, run > 0, gap > 0
  claim every k in 0..width {
    every limit: Key {
      marks(rows, k, limit) == after_step(marks(old rows, k, limit), n, height, run, gap)
    }
  }

  for r in 0..n {
    invariant every k in 0..width {
      every limit: Key {
        marks(rows, k, limit) == after_step(marks(old rows, k, limit), r, height, run, gap)
      }
    }

    at = r % height
    is_in_one_merge = run < height and at / (2 * run) == (at + gap) / (2 * run)
    if is_in_one_merge and at + gap < height and at / gap % 2 == Int(gap < run) {
      order_rows(edit rows, r, r + gap)
    }
  }
}

// Merges the two sorted halves of each group of columns, by a bitonic network.
inline fn merge_columns<n>(edit rows: [Row; n], group: Int) {
  proved require is_height(n), is_group(group)
  claim every unsorted: [Row; n] {
    every limit: Key {
      if is_grouped(old rows, unsorted, group / 2, limit) {
        is_grouped(rows, unsorted, group, limit)
      }
    }
  }

  // This leaves every key in the right column.
  for r in 0..n / 2 {
    invariant every j in 0..n {
      if r <= j < n - r {
        rows[j] == (old rows)[j]
      } else {
        is_merged(rows[j], (old rows)[j], (old rows)[n - 1 - j], group)
      }
    }

    (first, last) = merge_lanes(rows[r], rows[n - 1 - r], group)
    proof lanes_are_merged(rows[r], rows[n - 1 - r], group, first, last)
    rows[r] = first
    rows[n - 1 - r] = last
  }

  spec merged = rows
  sort_bitonic_columns(edit rows)
  prove every unsorted: [Row; n] {
    every limit: Key {
      if is_grouped(old rows, unsorted, group / 2, limit) {
        is_grouped(rows, unsorted, group, limit)
      }
    }
  } by {
    groups_double(unsorted, old rows, merged, rows, group, limit)
  }
}

// In each group of lanes, merges each row's first half with the other row's second half.
inline fn merge_lanes(upper: Row, lower: Row, group: Int) -> (Row, Row) {
  // Each key meets its mirror image in the group, and then the keys in its row and its half.
  half = group / 2
  (high, low) = ordered(upper, row_of(k => lower[k ^ (group - 1)]))
  var a = unmirrored(high, half), b = unmirrored(low, half)
  if half > 4 { (a, b) = ordered_across(a, b, 4) }
  if half > 2 { (a, b) = ordered_across(a, b, 2) }
  if half > 1 { (a, b) = ordered_across(a, b, 1) }
  zipped(a, b, group)
}

// Sorts columns that fall and then rise, or rise and then fall. Each is halved for as long as its
// height is even.
inline fn sort_bitonic_columns<n>(edit rows: [Row; n]) {
  proved require is_height(n)
  claim every k in 0..width {
    every limit: Key {
      marks(rows, k, limit) == after_bitonic(marks(old rows, k, limit), n)
    }
  }

  split_columns(edit rows, n / 2)
  if n % 4 == 0 { split_columns(edit rows, n / 4) }
  if n % 8 == 0 { split_columns(edit rows, n / 8) }
  if n % 16 == 0 { split_columns(edit rows, n / 16) }
  if n % 3 == 0 { sort_each_column(edit rows, 3) }
  if n % 5 == 0 { sort_each_column(edit rows, 5) }
}

// Reverses the upper half of each group of lanes.
inline fn unmirrored(row: Row, half: Int) -> Row {
  row_of(k => row[if (k & half) == 0 { k } else { k ^ (half - 1) }])
}

inline fn split_columns<n>(edit rows: [Row; n], gap: Int) {
  proved require gap > 0 and n % (2 * gap) == 0
  claim every k in 0..width {
    every limit: Key {
      marks(rows, k, limit) == after_split(marks(old rows, k, limit), n, gap)
    }
  }

  for r in 0..n {
    invariant every k in 0..width {
      every limit: Key {
        marks(rows, k, limit) == after_split(marks(old rows, k, limit), r, gap)
      }
    }

    if r / gap % 2 == 0 { order_rows(edit rows, r, r + gap) }
  }
}

// Intel's cores have one port for a wide min or max, and two for xor, which finds the other key.
inline fn order_rows<n>(edit rows: [Row; n], first: Int, second: Int) {
  proved require 0 <= first < second < n
  claim every k in 0..width {
    every limit: Key {
      marks(rows, k, limit) == after_ordering(marks(old rows, k, limit), first, second)
    }
  }

  (a, b) = (rows[first], rows[second])
  high = row_of(k => max(a[k], b[k]))
  rows[second] = row_of(k => a[k] ^ b[k] ^ high[k])
  rows[first] = high
  proof ordering_moves_marks(old rows, rows, first, second)
}

// Takes keys that run down the columns, and returns them running along the rows.
pub inline fn along_rows<n>(columns: [Row; n]) -> [Row; n] {
  proved require is_height(n) or is_height(2 * n)
  claim every i in 0..n * width { key_at(result, i) == columns[i % n][i / n] }

  var rows = columns
  if n % 2 == 0 { zip_halves(edit rows) }
  if n % 4 == 0 { zip_halves(edit rows) }
  if n % 8 == 0 { zip_halves(edit rows) }
  if n % 16 == 0 { zip_halves(edit rows) }
  if n % 3 == 0 { interleave(edit rows, 3) }
  if n % 5 == 0 { interleave(edit rows, 5) }

  // The proof is much quicker if it takes one of the columns' rows at a time.
  prove every i in 0..n * width { key_at(rows, i) == columns[i % n][i / n] } by { cases i % n }
  rows
}

inline fn zip_halves<n>(edit rows: [Row; n]) {
  proved require n % 2 == 0
  claim every i in 0..n * width {
    key_at(rows, i) == key_at(old rows, i % 2 * (n * width / 2) + i / 2)
  }

  before = rows
  for r in 0..n / 2 {
    (first, second) = zipped(before[r], before[r + n / 2], width)
    rows[2 * r] = first
    rows[2 * r + 1] = second
  }
}

// Cuts the rows into equal parts, and takes a key from each in turn.
inline fn interleave<n>(edit rows: [Row; n], parts: Int) {
  proved require parts == 3 or parts == 5, n % parts == 0
  claim every i in 0..n * width { key_at(rows, i) == interleaved(old rows, parts, i) }

  before = rows
  for r in 0..n {
    invariant every j in 0..r {
      every k in 0..width { rows[j][k] == interleaved(before, parts, j * width + k) }
    }

    at = r % parts * width
    spec so_far = rows
    for part in 0..parts {
      // The rows that are done stay as they are.
      invariant every j in 0..r { rows[j] == so_far[j] }
      invariant every k in 0..width {
        (at + k) % parts >= part or rows[r][k] == interleaved(before, parts, r * width + k)
      }

      moved = row_of(k => before[part * (n / parts) + r / parts][(at + k) / parts])
      prove every k in 0..width {
        (at + k) % parts != part or moved[k] == interleaved(before, parts, r * width + k)
      } by {
        // Each case divides by a constant.
        cases parts
      }

      rows[r] = row_of(k => if (at + k) % parts == part { moved[k] } else { rows[r][k] })
    }
  }
}

// The rest of this file is for claims, and is never compiled.

// The numbers of rows that the network can sort.
pub spec fn is_height(n: Int) -> Bool { n % 2 == 0 and 2 <= n <= 16 and n != 14 }

// Whether the first `count` keys down the columns reach the limit, and no others do.
pub spec fn is_sorted_down<n>(rows: [Row; n], limit: Key, count: Int) -> Bool {
  opaque

  0 <= count <= n * width and every r in 0..n {
    every k in 0..width { (rows[r][k] >= limit) == (k * n + r < count) }
  }
}

// The number of keys that reach the limit.
pub spec fn tally_in<n>(rows: [Row; n], limit: Key) -> Int { tally_across(rows, n, limit) }

spec fn tally_across<n>(rows: [Row; n], end: Int, limit: Key) -> Int {
  if end <= 0 or end > n { return 0 }
  tally_across(rows, end - 1, limit) + rows[end - 1].count(key => key >= limit)
}

pub proof fn sorting_keeps_bounds<n>(before: [Row; n], after: [Row; n], low: Key, high: Key) {
  require every limit: Key { is_sorted_down(after, limit, tally_in(before, limit)) }
  require high < Key.max_value(), is_within(before, low, high)
  claim is_within(after, low, high)

  prove every end in 0..=n {
    tally_across(before, end, low) == end * width and tally_across(before, end, high + 1) == 0
  }
}

pub spec fn is_within<n>(rows: [Row; n], low: Key, high: Key) -> Bool {
  every r in 0..n {
    every k in 0..width { low <= rows[r][k] <= high }
  }
}
