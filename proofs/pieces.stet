// The proof that merging the pieces sorts them. As in the proof for columns, it picks any limit,
// and marks the keys that reach it. Where keys rise and then fall, the marks are side by side.

part of pieces

// The readings of a piece that takes `height` rows in reverse, and those that follow it.
spec data Peak { rising: List<F32>, height: Int, falling: List<F32> }

spec fn Peak.readings(self) -> [F32] { @rising + @falling }

spec fn Peak.first_mark(self, limit: Key) -> Int { @height * width - tally(@rising, limit) }

spec fn Peak.marks(self, limit: Key) -> Int { tally(@rising, limit) + tally(@falling, limit) }

// Whether the rows from `top` up to `end` have the readings' keys in reverse, after padding.
spec fn is_rising(rows: [Row], top: Int, end: Int, readings: [F32]) -> Bool {
  0 <= top <= end <= rows.size and readings.size <= (end - top) * width and every r in top..end {
    every k in 0..width { is_at_place(rows[r][k], readings, (end - r) * width - 1 - k) }
  }
}

// The place in the order of lane k of row r, after a merge.
spec fn place_of(r: Int, k: Int, is_last: Bool) -> Int {
  if is_last { r / 2 * 2 * width + 2 * k + r % 2 } else { r * width + k }
}

// Whether the rows from `top` on have the readings' keys, and then padding.
spec fn is_merged(rows: [Row], top: Int, readings: [F32], is_last: Bool) -> Bool {
  0 <= top and every r in top..rows.size {
    every k in 0..width {
      is_at_place(rows[r][k], readings, place_of(r - top, k, is_last))
    }
  }
}

spec fn has_peak(rows: [Row], top: Int, bottom: Int, peak: Peak) -> Bool {
  opaque

  middle = top + peak.height
  is_rising(rows, top, middle, peak.rising)
    and is_merged(rows, middle, peak.falling, is_last: false)
    and peak.falling.size <= (bottom - middle) * width
}

spec fn is_gap(gap: Int) -> Bool {
  gap == 1 or gap == 2 or gap == 4 or gap == 8 or gap == 16 or gap == 32 or gap == 64
}

spec fn first_gap(height: Int) -> Int {
  claim is_gap(result) and (not 2 <= height <= max_scratch_rows or result < height <= 2 * result)

  if height > 64 {
    64
  } else if height > 32 {
    32
  } else if height > 16 {
    16
  } else if height > 8 {
    8
  } else if height > 4 {
    4
  } else if height > 2 {
    2
  } else {
    1
  }
}

// Whether a place is marked, when `count` marks fill as many blocks as they can. The rest are in
// the next block, where they go round from the place that `first` has in its own block.
spec fn is_in_cycle(place: Int, block: Int, first: Int, count: Int) -> Bool {
  opaque

  require 0 <= place < 4096, 1 <= block <= 2048, 0 <= first <= 2048, 0 <= count <= 2048

  rest = count & (block - 1)
  place < count - rest
    or (place < count - rest + block and (place + 2048 - first) & (block - 1) < rest)
}

// There are no marks past the last row.
spec fn is_marked(rows: [Row], r: Int, k: Int, limit: Key) -> Bool {
  0 <= r < rows.size and 0 <= k < width and rows[r][k] >= limit
}

spec fn Peak.fits(self) -> Bool {
  @rising.size <= @height * width and @height * width + @falling.size <= max_scratch_rows * width
}

// Whether the marks are in cycles, in blocks of twice `gap` rows.
spec fn has_cycles(rows: [Row], gap: Int, peak: Peak) -> Bool {
  opaque

  is_gap(gap) and peak.fits() and every limit: Key {
    every r in 0..max_scratch_rows {
      every k in 0..width {
        limit == padding
          or is_marked(rows, r, k, limit) == is_in_cycle(
            r * width + k,
            2 * gap * width,
            peak.first_mark(limit),
            peak.marks(limit),
          )
      }
    }
  }
}

proof fn one_block_is_a_cycle(place: Int, gap: Int, first: Int, count: Int) {
  require 0 <= place < 2048, is_gap(gap), 0 <= first, 0 <= count, first + count <= 2 * gap * width
  claim is_in_cycle(place, 2 * gap * width, first, count)
    == (first <= place < first + count) by bits
}

proof fn peak_is_a_cycle(rows: [Row], top: Int, bottom: Int, peak: Peak) {
  require 0 <= top,
    top + 2 <= bottom <= rows.size <= max_scratch_rows,
    has_peak(rows, top, bottom, peak)
  claim has_cycles(rows[top..bottom], first_gap(bottom - top), peak)

  spec gap = first_gap(bottom - top)
  prove every limit: Key {
    every r in 0..max_scratch_rows {
      every k in 0..width {
        limit == padding
          or is_marked(rows[top..bottom], r, k, limit) == is_in_cycle(
            r * width + k,
            2 * gap * width,
            peak.first_mark(limit),
            peak.marks(limit),
          )
      }
    }
  } by {
    one_block_is_a_cycle(r * width + k, gap, peak.first_mark(limit), peak.marks(limit))
  }
}

// Whether row r is as it should be, once the rows before `at` have met their partners.
spec fn is_ordered_up_to(before: [Row], rows: [Row], gap: Int, at: Int, r: Int) -> Bool {
  0 <= r < before.size
    and before.size == rows.size
    and rows.size <= max_scratch_rows
    and is_gap(gap)
    and every k in 0..width {
      rows[r][k]
        == if r & gap == 0 {
          if r + gap < min(at, rows.size) {
            max(before[r][k], before[r + gap][k])
          } else {
            before[r][k]
          }
        } else {
          if gap <= r < at { min(before[r][k], before[r - gap][k]) } else { before[r][k] }
        }
    }
}

proof fn next_row_is_next(at: Int, gap: Int) {
  require is_gap(gap), 0 <= at < max_scratch_rows, at & gap != 0

  spec next = (at + 1) | gap
  claim at < next <= 2 * max_scratch_rows and next & gap != 0 and (at - gap) & gap == 0 by bits
  claim every r in 0..256 {
    if at < r < next { r & gap == 0 }
  } by bits

  claim every r in 0..128 {
    if r & gap == 0 { (r + gap) & gap != 0 }
  } by bits
}

proof fn one_cycle_is_halved(r: Int, k: Int, gap: Int, first: Int, count: Int) {
  require 0 <= r < max_scratch_rows,
    0 <= k < width,
    is_gap(gap),
    0 <= first <= 2048,
    0 <= count <= 2048

  spec place = r * width + k
  spec half = gap * width
  claim if r & gap == 0 {
    r + gap < max_scratch_rows
      and is_in_cycle(place, half, first, count)
        == (is_in_cycle(place, 2 * half, first, count)
          or is_in_cycle(place + half, 2 * half, first, count))
  } else {
    r >= gap
      and is_in_cycle(place, half, first, count)
        == (is_in_cycle(place, 2 * half, first, count)
          and is_in_cycle(place - half, 2 * half, first, count))
  } by bits
}

proof fn cycles_are_halved(before: [Row], rows: [Row], gap: Int, at: Int, peak: Peak) {
  require gap > 1, has_cycles(before, gap, peak), at >= rows.size, rows.size == before.size
  require every r in 0..rows.size { is_ordered_up_to(before, rows, gap, at, r) }
  claim has_cycles(rows, gap / 2, peak)

  prove every limit: Key {
    every r in 0..max_scratch_rows {
      every k in 0..width {
        limit == padding
          or is_marked(rows, r, k, limit)
            == is_in_cycle(r * width + k, gap * width, peak.first_mark(limit), peak.marks(limit))
      }
    }
  } by {
    one_cycle_is_halved(r, k, gap, peak.first_mark(limit), peak.marks(limit))
  }
}

// Whether two rows have `count` marks side by side, which go round from place `first`.
spec fn is_cycle(a: Row, b: Row, limit: Key, first: Int, count: Int) -> Bool {
  opaque

  0 <= first < 32 and 0 <= count <= 32 and every k in 0..width {
    (a[k] >= limit) == ((k + 32 - first) % 32 < count)
      and (b[k] >= limit) == ((k + 48 - first) % 32 < count)
  }
}

// Whether `first` and `second` are the result of sorting a and b, if those rise and then fall.
spec fn is_pair_of(a: Row, b: Row, first: Row, second: Row, is_last: Bool) -> Bool {
  opaque

  every limit: Key {
    every start in 0..32 {
      every count in 0..=32 {
        if is_cycle(a, b, limit, start, count) { leads_pair(first, second, limit, count, is_last) }
      }
    }
  }
}

spec fn leads_pair(first: Row, second: Row, limit: Key, count: Int, is_last: Bool) -> Bool {
  every k in 0..width {
    (first[k] >= limit) == (place_of(0, k, is_last) < count)
      and (second[k] >= limit) == (place_of(1, k, is_last) < count)
  }
}

proof fn cycle_is_sorted(a: Row, b: Row, limit: Key, start: Int, count: Int) {
  require is_cycle(a, b, limit, start, count)

  spec pair = sorted_pair(a, b)
  claim leads_pair(pair.0, pair.1, limit, count, is_last: true)

  prove 0 <= start < 32
  cases start
}

proof fn pair_is_sorted(a: Row, b: Row, first: Row, second: Row, is_last: Bool) {
  spec pair = sorted_pair(a, b)

  require (first, second) == if is_last { pair } else { zipped(pair.0, pair.1, width) }

  claim is_pair_of(a, b, first, second, is_last)

  prove every limit: Key {
    every start in 0..32 {
      every count in 0..=32 {
        if is_cycle(a, b, limit, start, count) { leads_pair(first, second, limit, count, is_last) }
      }
    }
  } by {
    cycle_is_sorted(a, b, limit, start, count)
    if not is_last { zipping_keeps_order(pair.0, pair.1, limit, count) }
  }
}

proof fn zipping_keeps_order(even: Row, odd: Row, limit: Key, count: Int) {
  require leads_pair(even, odd, limit, count, is_last: true)

  spec pair = zipped(even, odd, width)
  claim leads_pair(pair.0, pair.1, limit, count, is_last: false)
}

proof fn one_pair_is_merged(
  cycles: [Row],
  a: Row,
  b: Row,
  first: Row,
  second: Row,
  r: Int,
  peak: Peak,
  is_last: Bool,
  limit: Key,
) {
  require has_cycles(cycles, 1, peak),
    0 <= r < cycles.size <= max_scratch_rows,
    r % 2 == 0,
    limit > padding
  require a == cycles[r],
    if r + 1 < cycles.size {
      b == cycles[r + 1]
    } else {
      every key in b { key == padding }
    }

  require is_pair_of(a, b, first, second, is_last)

  spec count = min(max(peak.marks(limit) - r * width, 0), 32)
  claim leads_pair(first, second, limit, count, is_last)

  spec start = peak.first_mark(limit)

  prove is_cycle(a, b, limit, start % 32, count)
}

proof fn padding_is_placed(key: Key, readings: [F32], place: Int) {
  require place >= readings.size
  claim is_at_place(key, readings, place) == (key == padding)
}

proof fn pairs_are_merged(
  before: [Row],
  cycles: [Row],
  rows: [Row],
  top: Int,
  bottom: Int,
  peak: Peak,
  is_last: Bool,
) {
  require 0 <= top < bottom < rows.size <= max_scratch_rows,
    before.size == rows.size,
    cycles.size == rows.size
  require has_peak(before, top, bottom, peak), has_cycles(cycles[top..bottom], 1, peak)
  require every r in bottom..rows.size { cycles[r] == before[r] }
  require every r in bottom + (bottom - top) % 2..rows.size { rows[r] == cycles[r] }
  require every r in top..bottom {
    (r - top) % 2 == 1 or is_pair_of(cycles[r], cycles[r + 1], rows[r], rows[r + 1], is_last)
  }

  claim is_merged(rows, top, peak.readings(), is_last)

  spec middle = top + peak.height
  prove every r in bottom..rows.size {
    every k in 0..width { cycles[r][k] == padding }
  } by {
    padding_is_placed(before[r][k], peak.falling, (r - middle) * width + k)
  }

  prove every r in top..rows.size {
    every k in 0..width {
      is_at_place(rows[r][k], peak.readings(), place_of(r - top, k, is_last))
    }
  } by {
    spec even = r - (r - top) % 2
    if even < bottom {
      prove every limit: Key {
        if limit > padding {
          (rows[r][k] >= limit) == (place_of(r - top, k, is_last) < tally(peak.readings(), limit))
        }
      } by {
        one_pair_is_merged(
          cycles[top..bottom],
          cycles[even],
          cycles[even + 1],
          rows[even],
          rows[even + 1],
          even - top,
          peak,
          is_last,
          limit,
        )
      }
    }
  }
}

// The stack of pieces.

spec fn joined(sources: [List<F32>]) -> [F32] { sources.flat_map(source => source) }

// The first row of a piece, or of what follows the last one.
spec fn Pieces.top_of<n>(self, piece: Int) -> Int {
  if 0 <= piece < @count { @starts[piece] } else { @height }
}

// Whether this has the pieces that `before` has, and then one for these readings.
spec fn Pieces.follows<n>(self, before: Pieces<n>, source: [F32]) -> Bool {
  @count == before.count + 1
    and identical(@sources, before.sources + [source])
    and every piece in 0..@count { @starts[piece] == before.top_of(piece) }
}

proof fn stack_grows<n>(before: Pieces<n>, after: Pieces<n>, source: [F32]) {
  require before.is_stacked(), after.follows(before, source)
  require is_rising(after.rows, before.height, after.height, source)
  require every r in 0..n {
    before.height <= r < after.height or after.rows[r] == before.rows[r]
  }

  claim after.is_stacked() and identical(after.readings(), before.readings() + source)
}

proof fn run_is_rising(
  rows: [Row],
  top: Int,
  bottom: Int,
  readings: Readings,
  start: Int,
  end: Int,
) {
  require runs.is_run(readings, start, end),
    0 <= top <= bottom <= rows.size,
    end - start <= (bottom - top) * width
  require every r in top..bottom {
    every k in 0..width {
      rows[r][k]
        == if (bottom - r) * width - 1 - k < end - start {
          key_of(readings[start + (bottom - r) * width - 1 - k])
        } else {
          padding
        }
    }
  }

  claim is_rising(rows, top, bottom, readings[start..end])

  prove every r in top..bottom {
    every k in 0..width {
      is_at_place(rows[r][k], readings[start..end], (bottom - r) * width - 1 - k)
    }
  } by {
    spec place = (bottom - r) * width - 1 - k
    if place < end - start {
      prove every limit: Key {
        (rows[r][k] >= limit) == (place < tally(readings[start..end], limit))
      } by {
        runs.run_has_tally(readings, start, end, limit)
      }
    }
  }
}

// Returns a key by its place down the columns.
spec fn key_down<n>(rows: [Row; n], place: Int) -> Key {
  require 0 <= place < n * width

  rows[place % n][place / n]
}

// Whether the rows now start with the readings' keys. Some padding may follow.
spec fn is_put(before: [Row], after: [Row], readings: [F32], in_reverse: Bool) -> Bool {
  before.size == after.size
    and if in_reverse {
      is_rising(after, 0, block_size / width, readings)
        and every r in block_size / width..after.size { after[r] == before[r] }
    } else {
      every r in 0..after.size {
        every k in 0..width {
          is_at_place(after[r][k], readings, r * width + k)
            or (r * width >= readings.size and after[r][k] == before[r][k])
        }
      }
    }
}

// Whether the pieces from this one on have been merged, and the others are as they were.
spec fn Pieces.is_merged_from<n>(
  self,
  piece: Int,
  rows: [Row; n],
  bottom: Int,
  merged: [F32],
) -> Bool {
  top = @top_of(piece)
  top <= n
    and merged.size <= (bottom - top) * width
    and is_merged(rows, top, merged, is_last: piece == 0)
    and every r in 0..top { rows[r] == @rows[r] }
}

proof fn one_more_is_merged<n>(
  stack: Pieces<n>,
  piece: Int,
  before: [Row; n],
  rows: [Row; n],
  bottom: Int,
  merged: [F32],
) {
  require stack.is_stacked(),
    0 <= piece < stack.count,
    stack.is_merged_from(piece + 1, before, bottom, merged)

  spec top = stack.top_of(piece)

  require every r in 0..top { r < n and rows[r] == before[r] }
  require every peak: Peak {
    if has_peak(before, top, bottom, peak) { is_merged(rows, top, peak.readings(), piece == 0) }
  }

  claim stack.sources.size == stack.count
  claim stack.is_merged_from(piece, rows, bottom, stack.sources[piece] + merged)

  spec middle = stack.top_of(piece + 1)
  prove has_peak(before, top, bottom, Peak {
    rising: stack.sources[piece],
    height: middle - top,
    falling: merged,
  })
}
