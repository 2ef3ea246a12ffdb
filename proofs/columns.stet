// The proof that the network sorts. It picks any limit, and follows just which keys reach it. Those
// are the marked keys. If they come first whatever the limit is, the keys are sorted.

part of columns

// Returns a mask of the rows whose key in lane k reaches the limit.
spec fn marks<n>(rows: [Row; n], k: Int, limit: Key) -> u16 {
  opaque

  require 0 <= k < width
  claim every r in 0..16 { has_bit(result, r) == (r < n and rows[r][k] >= limit) }

  marks_above(rows, n, k, limit)
}

spec fn marks_above<n>(rows: [Row; n], end: Int, k: Int, limit: Key) -> u16 {
  require 0 <= end <= n, 0 <= k < width
  claim every r in 0..16 { has_bit(result, r) == (r < end and rows[r][k] >= limit) }

  if end == 0 { return 0 }
  above = marks_above(rows, end - 1, k, limit)
  if rows[end - 1][k] >= limit { above | (u16(1) << (end - 1)) } else { above }
}

spec fn first_marks(count: Int) -> u16 {
  require 0 <= count <= 16

  u16((1 << count) - 1)
}

proof fn same_marks(a: u16, b: u16) {
  require every r in 0..16 { has_bit(a, r) == has_bit(b, r) }
  claim a == b by bits
}

// What each function does to the marks of one column.

spec fn after_ordering(mask: u16, first: Int, second: Int) -> u16 {
  is_out_of_order = 0 <= first < second < 16 and has_bit(mask, second) and not has_bit(mask, first)
  if is_out_of_order { mask ^ (u16(1) << first) ^ (u16(1) << second) } else { mask }
}

spec fn after_step(mask: u16, end: Int, height: Int, run: Int, gap: Int) -> u16 {
  require height > 0, run > 0, gap > 0

  if end <= 0 { return mask }
  so_far = after_step(mask, end - 1, height, run, gap)
  at = (end - 1) % height
  is_in_one_merge = run < height and at / (2 * run) == (at + gap) / (2 * run)
  is_ordered = is_in_one_merge and at + gap < height and at / gap % 2 == Int(gap < run)
  if is_ordered { after_ordering(so_far, end - 1, end - 1 + gap) } else { so_far }
}

spec fn after_batcher(mask: u16, n: Int, height: Int) -> u16 {
  require height > 0

  twos = after_step(mask, n, height, 1, 1)
  fours = after_step(after_step(twos, n, height, 2, 2), n, height, 2, 1)
  crossed_fours = after_step(after_step(fours, n, height, 4, 4), n, height, 4, 2)
  eights = after_step(crossed_fours, n, height, 4, 1)
  crossed_eights = after_step(after_step(eights, n, height, 8, 8), n, height, 8, 4)
  after_step(after_step(crossed_eights, n, height, 8, 2), n, height, 8, 1)
}

spec fn after_split(mask: u16, end: Int, gap: Int) -> u16 {
  require gap > 0

  if end <= 0 { return mask }
  so_far = after_split(mask, end - 1, gap)
  if (end - 1) / gap % 2 == 0 { after_ordering(so_far, end - 1, end - 1 + gap) } else { so_far }
}

spec fn after_bitonic(mask: u16, n: Int) -> u16 {
  require n >= 2

  halves = after_split(mask, n, n / 2)
  quarters = if n % 4 == 0 { after_split(halves, n, n / 4) } else { halves }
  eighths = if n % 8 == 0 { after_split(quarters, n, n / 8) } else { quarters }
  sixteenths = if n % 16 == 0 { after_split(eighths, n, n / 16) } else { eighths }
  threes = if n % 3 == 0 { after_batcher(sixteenths, n, 3) } else { sixteenths }
  if n % 5 == 0 { after_batcher(threes, n, 5) } else { threes }
}

proof fn ordering_moves_marks<n>(before: [Row; n], after: [Row; n], first: Int, second: Int) {
  require 0 <= first < second < n <= 16
  require every r in 0..n { r == first or r == second or after[r] == before[r] }
  require every k in 0..width {
    after[first][k] == max(before[first][k], before[second][k])
      and after[second][k] == min(before[first][k], before[second][k])
  }

  claim every k in 0..width {
    every limit: Key {
      marks(after, k, limit) == after_ordering(marks(before, k, limit), first, second)
    }
  } by {
    same_marks(marks(after, k, limit), after_ordering(marks(before, k, limit), first, second))
  }
}

// The prover tries every column that there can be.
proof fn batcher_sorts<n>(mask: u16) {
  require every r in 0..16 { r < n or not has_bit(mask, r) }
  claim mask.count_ones() <= n by bits
  claim after_batcher(mask, n, n) == first_marks(mask.count_ones()) by bits
}

proof fn bitonic_sorts<n>(mask: u16, top: Int, bottom: Int, is_either: Bool) {
  require 0 <= top <= n, 0 <= bottom <= n
  require every r in 0..16 {
    has_bit(mask, r)
      == (r < n
        and if is_either { r < top or r >= n - bottom } else { r < top and r >= n - bottom })
  }

  claim after_bitonic(mask, n)
    == first_marks(if is_either { min(top + bottom, n) } else { max(top + bottom - n, 0) }) by bits
}

// The stages of the sort.

spec fn is_group(group: Int) -> Bool { group == 2 or group == 4 or group == 8 or group == 16 }

// The number of marks in the lanes before `lane`, on the rows above `end`.
spec fn marks_before<n>(rows: [Row; n], end: Int, lane: Int, limit: Key) -> Int {
  require 0 <= end <= n, 0 <= lane <= width

  if lane == 0 { return 0 }
  marks_before(rows, end, lane - 1, limit) + marks_above(rows, end, lane - 1, limit).count_ones()
}

// Whether some columns have `count` marks, which all come first.
spec fn is_block<n>(rows: [Row; n], start: Int, size: Int, limit: Key, count: Int) -> Bool {
  opaque

  0 <= start and start + size <= width and 0 <= count <= size * n and every r in 0..n {
    every k in start..start + size { (rows[r][k] >= limit) == ((k - start) * n + r < count) }
  }
}

spec fn marks_in<n>(rows: [Row; n], start: Int, size: Int, limit: Key) -> Int {
  require 0 <= start <= start + size <= width

  marks_before(rows, n, start + size, limit) - marks_before(rows, n, start, limit)
}

spec fn starts_group(start: Int, group: Int) -> Bool {
  group > 0 and 0 <= start and start + group <= width and start & (group - 1) == 0
}

// Whether each group of columns is a block, with as many marks as it had at first.
spec fn is_grouped<n>(rows: [Row; n], unsorted: [Row; n], group: Int, limit: Key) -> Bool {
  opaque

  every start in 0..width {
    if starts_group(start, group) {
      is_block(rows, start, group, limit, marks_in(unsorted, start, group, limit))
    }
  }
}

// Whether some lanes have `count` marks, which all come first.
spec fn is_stretch(row: Row, start: Int, size: Int, limit: Key, count: Int) -> Bool {
  0 <= start
    and start + size <= width
    and 0 <= count <= size
    and every k in start..start + size { (row[k] >= limit) == (k - start < count) }
}

// Whether each group of lanes merges the first half of `left`'s with the second half of `right`'s.
spec fn is_merged(row: Row, left: Row, right: Row, group: Int) -> Bool {
  opaque

  every limit: Key {
    every start in 0..width {
      every a in 0..=width {
        every b in 0..=width { merges(row, left, right, start, group, limit, a, b) }
      }
    }
  }
}

spec fn merges(
  row: Row,
  left: Row,
  right: Row,
  start: Int,
  group: Int,
  limit: Key,
  a: Int,
  b: Int,
) -> Bool {
  opaque

  half = group / 2
  if starts_group(start, group)
      and is_stretch(left, start, half, limit, a)
      and is_stretch(right, start + half, half, limit, b) {
    is_stretch(row, start, group, limit, a + b)
  } else {
    true
  }
}

proof fn lanes_are_merged(upper: Row, lower: Row, group: Int, first: Row, last: Row) {
  require is_group(group), merge_lanes(upper, lower, group) == (first, last)
  claim is_merged(first, upper, lower, group) and is_merged(last, lower, upper, group)

  prove every limit: Key {
    every start in 0..width {
      every a in 0..=width {
        every b in 0..=width {
          merges(first, upper, lower, start, group, limit, a, b)
            and merges(last, lower, upper, start, group, limit, a, b)
        }
      }
    }
  } by {
    if group == 2 { one_group_merges<2>(upper, lower, start, limit, a, b) }
    if group == 4 { one_group_merges<4>(upper, lower, start, limit, a, b) }
    if group == 8 { one_group_merges<8>(upper, lower, start, limit, a, b) }
    if group == 16 { one_group_merges<16>(upper, lower, start, limit, a, b) }
  }
}

proof fn one_group_merges<group>(upper: Row, lower: Row, start: Int, limit: Key, a: Int, b: Int) {
  require is_group(group)

  spec merged = merge_lanes(upper, lower, group)
  claim merges(merged.0, upper, lower, start, group, limit, a, b)
  claim merges(merged.1, lower, upper, start, group, limit, a, b)

  if starts_group(start, group) { cases start }
}

proof fn column_is_sorted<n>(rows: [Row; n], k: Int, limit: Key, count: Int) {
  require 0 <= k < width, 0 <= count <= n, marks(rows, k, limit) == first_marks(count)
  claim every r in 0..n { (rows[r][k] >= limit) == (r < count) }
}

proof fn columns_are_groups<n>(unsorted: [Row; n], rows: [Row; n], limit: Key) {
  require every k in 0..width {
    marks(rows, k, limit) == after_batcher(marks(unsorted, k, limit), n, n)
  }

  claim is_grouped(rows, unsorted, 1, limit)

  prove every k in 0..width { is_block(rows, k, 1, limit, marks_in(unsorted, k, 1, limit)) } by {
    spec mask = marks(unsorted, k, limit)
    batcher_sorts<n>(mask)
    prove marks_in(unsorted, k, 1, limit) == mask.count_ones()
    column_is_sorted(rows, k, limit, mask.count_ones())
  }
}

// The number of marks on row r of a block.
spec fn share_of<n>(count: Int, r: Int) -> Int { count / n + Int(r < count % n) }

// A column whose rows have those marks is bitonic, and sorting it makes it part of a block.
proof fn merged_column<n>(
  merged: [Row; n],
  rows: [Row; n],
  k: Int,
  offset: Int,
  limit: Key,
  a: Int,
  b: Int,
) {
  require 0 <= k < width, a >= 0, b >= 0, offset >= 0
  require marks(rows, k, limit) == after_bitonic(marks(merged, k, limit), n)
  require every r in 0..n {
    (merged[r][k] >= limit) == (offset < share_of<n>(a, r) + share_of<n>(b, n - 1 - r))
  }

  claim every r in 0..n { (rows[r][k] >= limit) == (offset * n + r < a + b) }

  spec needed = offset - a / n - b / n
  spec top = if needed < 0 { n } else if needed > 1 { 0 } else { a % n }
  spec bottom = b % n
  spec mask = marks(merged, k, limit)

  bitonic_sorts<n>(mask, top, bottom, needed <= 0)
}

proof fn blocks_merge<n>(
  before: [Row; n],
  merged: [Row; n],
  rows: [Row; n],
  start: Int,
  group: Int,
  limit: Key,
  a: Int,
  b: Int,
) {
  require is_group(group), starts_group(start, group)
  require is_block(before, start, group / 2, limit, a),
    is_block(before, start + group / 2, group / 2, limit, b)
  require every r in 0..n { is_merged(merged[r], before[r], before[n - 1 - r], group) }
  require every k in 0..width {
    marks(rows, k, limit) == after_bitonic(marks(merged, k, limit), n)
  }

  claim is_block(rows, start, group, limit, a + b)

  prove every r in 0..n {
    is_stretch(merged[r], start, group, limit, share_of<n>(a, r) + share_of<n>(b, n - 1 - r))
  } by {
    prove merges(
      merged[r],
      before[r],
      before[n - 1 - r],
      start,
      group,
      limit,
      share_of<n>(a, r),
      share_of<n>(b, n - 1 - r),
    )
  }

  prove every k in start..start + group {
    every r in 0..n { (rows[r][k] >= limit) == ((k - start) * n + r < a + b) }
  } by {
    merged_column(merged, rows, k, k - start, limit, a, b)
  }
}

proof fn groups_double<n>(
  unsorted: [Row; n],
  before: [Row; n],
  merged: [Row; n],
  rows: [Row; n],
  group: Int,
  limit: Key,
) {
  require is_group(group), is_grouped(before, unsorted, group / 2, limit)
  require every r in 0..n { is_merged(merged[r], before[r], before[n - 1 - r], group) }
  require every k in 0..width {
    marks(rows, k, limit) == after_bitonic(marks(merged, k, limit), n)
  }

  claim is_grouped(rows, unsorted, group, limit)

  spec half = group / 2
  prove every start in 0..width {
    if starts_group(start, group) {
      is_block(rows, start, group, limit, marks_in(unsorted, start, group, limit))
    }
  } by {
    blocks_merge(
      before,
      merged,
      rows,
      start,
      group,
      limit,
      marks_in(unsorted, start, half, limit),
      marks_in(unsorted, start + half, half, limit),
    )
  }
}

// Counting down the columns gives what counting along the rows does.
proof fn one_more_row<n>(rows: [Row; n], r: Int, lane: Int, limit: Key) {
  require 0 <= r < n, 0 <= lane <= width
  claim marks_before(rows, r + 1, lane, limit)
    == marks_before(rows, r, lane, limit) + rows[r][..lane].count(key => key >= limit)

  if lane > 0 {
    one_more_row(rows, r, lane - 1, limit)
    one_more_mark(marks_above(rows, r, lane - 1, limit), r)
  }
}

proof fn one_more_mark(mask: u16, r: Int) {
  require 0 <= r < 16, not has_bit(mask, r)
  claim (mask | (u16(1) << r)).count_ones() == mask.count_ones() + 1 by bits
}

proof fn counts_agree<n>(rows: [Row; n], end: Int, limit: Key) {
  require 0 <= end <= n
  claim marks_before(rows, end, width, limit) == tally_across(rows, end, limit)

  if end > 0 {
    counts_agree(rows, end - 1, limit)
    one_more_row(rows, end - 1, width, limit)
  }
}

proof fn one_group_is_sorted<n>(unsorted: [Row; n], rows: [Row; n], limit: Key) {
  require is_grouped(rows, unsorted, width, limit)
  claim is_sorted_down(rows, limit, tally_in(unsorted, limit))

  counts_agree(unsorted, n, limit)
  prove is_block(rows, 0, width, limit, marks_in(unsorted, 0, width, limit))
}

proof fn loaded_rows_add_up<n>(
  rows: [Row; n],
  height: Int,
  readings: Readings,
  start: Int,
  end: Int,
  limit: Key,
) {
  require 0 <= height <= n, 0 <= start <= end <= slots, limit > padding
  require every r in 0..n { has_keys(rows[r], readings, start + r * width, end) }
  claim tally_across(rows, height, limit)
    == tally(readings[start..min(start + height * width, end)], limit)

  if height > 0 {
    loaded_rows_add_up(rows, height - 1, readings, start, end, limit)
    prove has_keys(rows[height - 1], readings, start + (height - 1) * width, end)
  }
}

proof fn loaded_rows_are_placed<n>(
  unsorted: [Row; n],
  rows: [Row; n],
  readings: Readings,
  start: Int,
  end: Int,
) {
  require 0 <= start <= end <= slots, end - start <= n * width
  require every r in 0..n { has_keys(unsorted[r], readings, start + r * width, end) }
  require every limit: Key { is_sorted_down(rows, limit, tally_in(unsorted, limit)) }
  claim every r in 0..n {
    every k in 0..width { is_at_place(rows[r][k], readings[start..end], k * n + r) }
  }

  prove every limit: Key {
    if limit > padding {
      is_sorted_down(rows, limit, tally(readings[start..end], limit))
    }
  } by {
    loaded_rows_add_up(unsorted, n, readings, start, end, limit)
  }
}

// Returns the key that interleaving the parts puts at a place.
spec fn interleaved<n>(rows: [Row; n], parts: Int, place: Int) -> Key {
  require parts == 3 or parts == 5, n % parts == 0, 0 <= place < n * width

  key_at(
    rows,
    if parts == 3 {
      place % 3 * (n * width / 3) + place / 3
    } else {
      place % 5 * (n * width / 5) + place / 5
    },
  )
}
