// Sorts a large level in scratch space, by merging sorted pieces of it with a bitonic network.
//
// That takes keys that rise and then fall. So each piece but the last is stored in reverse, and
// they're merged from the last to the first, each into the falling keys that follow it.

part proofs/pieces

import cpu/simd512
import ./columns
import ./keys { Key, key_of }
import ./rows {
  Readings, Row, is_at_place, key_at, load, tally, ordered, ordered_across, padding, reversed,
  row_of, slots, width, zipped,
}
import ./runs

// The most readings that can be sorted in registers.
pub const block_size = 256

const max_pieces = slots / runs.min_long

// The proofs go up to this many rows of scratch space.
const max_scratch_rows = 128

// A block can be stored with this many rows of padding after its keys.
pub const spare_rows = 3

// Each piece takes a whole number of rows, so a run may need a quarter more room than its keys do.
pub type Pieces<n> {
  rows: [Row; n],
  pub readonly height: Size,
  // The first row of each piece that's in reverse.
  starts: [u8; max_pieces],
  pub readonly count: Size,
  // The readings that each of those pieces was made from.
  sources: ProofOnly<List<List<F32>>>,
}
  claim @count <= max_pieces and every piece in 0..@count { @starts[piece] + 2 <= @height }

pub inline fn Pieces.new<n>() -> Pieces<n> {
  claim result.height == 0 and result.count == 0
  claim result.is_stacked() and result.readings().is_empty()

  Pieces {
    rows: [[padding; width]; n],
    height: 0,
    starts: [0; max_pieces],
    count: 0,
    sources: proof_only([]),
  }
}

// Adds readings that are in order already.
pub inline fn Pieces.add_run<n>(edit self, readings: Readings, start: Size, end: Size) {
  require start + runs.min_long <= end <= slots
  proved require @count < max_pieces,
    @height + (end - start).ceil_div(width) <= n <= max_scratch_rows
  proved require @is_stacked(), runs.is_run(readings, start, end)
  claim @count == old @count + 1 and @height == old @height + (end - start).ceil_div(width)
  claim @is_stacked() and identical(@readings(), (old self).readings() + readings[start..end])

  height = (end - start).ceil_div(width)
  top = @reserve(height, proof_only(readings[start..end]))
  for r in 1..height {
    invariant every j in top + 1..top + r {
      every k in 0..width {
        @rows[j][k] == key_of(readings[start + (top + height - j) * width - 1 - k])
      }
    }

    @rows[top + r] = reversed(load(readings, start + (height - 1 - r) * width))
  }

  // The run's last few keys come first, after enough padding to fill their row.
  keys = load(readings, end - width)
  spare = i32(height * width - (end - start))
  moved = row_of(k => keys[Int((i32(width - 1 - k) + spare) & (width - 1))])
  @rows[top] = row_of(k => if i32(k) < spare { padding } else { moved[k] })
  proof run_is_rising(@rows, top, top + height, readings, start, end)
  proof stack_grows(old self, self, readings[start..end])
}

// Returns the first row for a new piece that's in reverse.
inline fn Pieces.reserve<n>(edit self, height: Size, source: ProofOnly<List<F32>>) -> Size {
  proved require @count < max_pieces, height >= 2, @height + height <= n <= max_scratch_rows
  claim result == old @height and @height == old @height + height and @count == old @count + 1
  claim @follows(old self, source) and @rows == old @rows

  top = @height
  @starts[@count] = u8(top)
  @count += 1
  @height += height
  @sources = proof_only(@sources + [source])
  top
}

// Adds readings that are in no order, and merges all the pieces. Afterwards each pair of rows has
// the right 32 keys, with the even ones in its first row and the odd ones in its second.
pub inline fn Pieces.merge_with<n>(edit self, readings: Readings, start: Size, end: Size) {
  require start <= end <= slots
  proved require @count + (end - start) / block_size <= max_pieces
  proved require @height + (end - start).ceil_div(width) + spare_rows <= n <= max_scratch_rows
  proved require @is_stacked(), @count > 0 or end - start > block_size
  claim @is_sorted((old self).readings() + readings[start..end])

  var at = start
  while end - at > block_size {
    invariant @is_stacked() and (@count > 0 or end - at > block_size)
    invariant identical(@readings(), (old self).readings() + readings[start..at])

    top = @reserve(block_size / width, proof_only(readings[at..at + block_size]))
    sort_block(readings, at, block_size, edit @rows[top..], in_reverse: true)
    at += block_size
  }

  spec stack = self
  if at < end {
    sort_block(readings, at, end - at, edit @rows[@height..], in_reverse: false)
  }

  bottom = @height + (end - at).ceil_div(width)
  spec var merged: List<F32> = readings[at..end]
  for piece in reverse 0..@count {
    // The later pieces have become one, and the earlier ones haven't been touched.
    invariant stack.is_merged_from(piece, @rows, bottom, merged)
    invariant identical(
      joined(stack.sources[..piece]) + merged,
      stack.readings() + readings[at..end],
    )

    spec before = @rows
    merge_piece(edit @rows, Int(@starts[piece]), bottom, is_last: piece == 0)
    proof one_more_is_merged(stack, piece, before, @rows, bottom, merged)
    spec merged = stack.sources[piece] + merged
  }
}

// Returns the even or the odd keys of one pair of rows, once they're merged.
pub inline fn Pieces.alternate_keys<n>(self, pair: Size, is_odd: Bool) -> Row {
  proved require 2 * pair + 1 < n
  claim every k in 0..width {
    result[k] == @key_in_order(2 * (pair * width + k) + Int(is_odd))
  }

  @rows[2 * pair + Int(is_odd)]
}

// Returns the key at a place in the merged order.
pub inline fn Pieces.key<n>(self, place: Size) -> Key {
  proved require place < n / 2 * 2 * width
  claim result == @key_in_order(place)

  @rows[place / (2 * width) * 2 + place % 2][place % (2 * width) / 2]
}

// Puts the readings' keys at the start of the rows, in order along them. `halve` in network.stet
// has the same ladder of sizes, and says why they can't share it.
simd fn sort_block(
  readings: Readings,
  start: Size,
  size: Size,
  edit rows: [Row],
  in_reverse: Bool,
) {
  require size <= block_size, start + size <= slots, rows.size >= size.ceil_div(width) + spare_rows
  proved require not in_reverse or size == block_size
  claim is_put(old rows, rows, readings[start..start + size], in_reverse)

  simd512.enable()
  if size <= 32 {
    put_rows(columns.sorted<2, 0>(readings, start, size), edit rows, in_reverse)
  } else if size <= 64 {
    put_rows(columns.sorted<4, 2>(readings, start, size), edit rows, in_reverse)
  } else if size <= 96 {
    put_rows(columns.sorted<6, 4>(readings, start, size), edit rows, in_reverse)
  } else if size <= 128 {
    put_rows(columns.sorted<8, 6>(readings, start, size), edit rows, in_reverse)
  } else if size <= 160 {
    put_rows(columns.sorted<10, 8>(readings, start, size), edit rows, in_reverse)
  } else if size <= 192 {
    put_rows(columns.sorted<12, 10>(readings, start, size), edit rows, in_reverse)
  } else {
    put_rows(columns.sorted<16, 12>(readings, start, size), edit rows, in_reverse)
  }
}

inline fn put_rows<n>(sorted: [Row; n], edit rows: [Row], in_reverse: Bool) {
  proved require columns.is_height(n), n <= rows.size
  claim every r in n..rows.size { rows[r] == (old rows)[r] }
  claim every r in 0..n {
    every k in 0..width {
      rows[r][k]
        == key_down(sorted, if in_reverse { (n - r) * width - 1 - k } else { r * width + k })
    }
  }

  in_order = columns.along_rows(sorted)
  prove every r in 0..n {
    every k in 0..width { in_order[r][k] == key_down(sorted, r * width + k) }
  }

  if in_reverse {
    for r in 0..n { rows[n - 1 - r] = reversed(in_order[r]) }
  } else {
    for r in 0..n { rows[r] = in_order[r] }
  }
}

// Merges the piece that starts at `top` with the keys that follow it. The last merge leaves each
// pair of rows with its even keys and then its odd ones, and the others sort along the rows.
inline fn merge_piece<n>(edit rows: [Row; n], top: Size, bottom: Size, is_last: Bool) {
  proved require top + 2 <= bottom < n <= max_scratch_rows
  claim every r in 0..top { rows[r] == (old rows)[r] }
  claim every peak: Peak {
    if has_peak(old rows, top, bottom, peak) { is_merged(rows, top, peak.readings(), is_last) }
  }

  split(edit rows[top..bottom])
  spec cycles = rows
  for r in top..bottom by 2 {
    invariant every j in 0..n { top <= j < r or rows[j] == cycles[j] }
    invariant every j in top..r {
      (j - top) % 2 == 1 or is_pair_of(cycles[j], cycles[j + 1], rows[j], rows[j + 1], is_last)
    }

    var (first, second) = sorted_pair(rows[r], rows[r + 1])
    if not is_last { (first, second) = zipped(first, second, width) }
    proof pair_is_sorted(rows[r], rows[r + 1], first, second, is_last)
    rows[r] = first
    rows[r + 1] = second
  }

  prove every peak: Peak {
    if has_peak(old rows, top, bottom, peak) { is_merged(rows, top, peak.readings(), is_last) }
  } by {
    peak_is_a_cycle(old rows, top, bottom, peak)
    pairs_are_merged(old rows, cycles, rows, top, bottom, peak, is_last)
  }
}

// Takes keys that rise and then fall, and moves each to the right pair of rows. Every comparison
// puts the smaller key later, so it can skip those that reach past the end.
inline fn split(edit rows: [Row]) {
  require rows.size >= 2
  proved require rows.size <= max_scratch_rows
  claim every peak: Peak {
    if has_cycles(old rows, first_gap(rows.size), peak) { has_cycles(rows, 1, peak) }
  }

  var gap = 1 << ((rows.size - 1).bit_width() - 1)
  while gap > 1 {
    // Each key is in the right block of twice `gap` rows, and each block is still bitonic.
    invariant every peak: Peak {
      if has_cycles(old rows, first_gap(rows.size), peak) { has_cycles(rows, gap, peak) }
    }

    spec before = rows
    var at = gap
    while at < rows.size {
      (rows[at - gap], rows[at]) = ordered(rows[at - gap], rows[at])
      proof next_row_is_next(at, gap)
      at = (at + 1) | gap
    }

    prove every peak: Peak {
      if has_cycles(before, gap, peak) { has_cycles(rows, gap / 2, peak) }
    } by {
      cycles_are_halved(before, rows, gap, at, peak)
    }

    gap /= 2
  }
}

// Sorts a pair of rows from `split`, and returns the even keys and the odd ones.
inline fn sorted_pair(first: Row, second: Row) -> (Row, Row) {
  var (a, b) = ordered(first, second)
  (a, b) = ordered_across(a, b, 8)
  (a, b) = ordered_across(a, b, 4)
  (a, b) = ordered_across(a, b, 2)
  ordered_across(a, b, 1)
}

// The rest of this file is for claims, and is never compiled.

// The readings that the pieces were made from.
pub spec fn Pieces.readings<n>(self) -> [F32] { joined(@sources) }

// Whether each piece has its readings' keys in reverse, and the rows after them are padding.
pub spec fn Pieces.is_stacked<n>(self) -> Bool {
  opaque

  @sources.size == @count
    and @height <= n
    and @top_of(0) == 0
    and (every piece in 0..@count {
      is_rising(@rows, @top_of(piece), @top_of(piece + 1), @sources[piece])
    })
    and every r in @height..n {
      every k in 0..width { @rows[r][k] == padding }
    }
}

// Whether the pieces have been merged into the keys of these readings.
pub spec fn Pieces.is_sorted<n>(self, readings: [F32]) -> Bool {
  opaque

  is_merged(@rows, 0, readings, is_last: true)
}

pub spec fn Pieces.key_in_order<n>(self, place: Int) -> Key {
  opaque

  r = place / (2 * width) * 2 + place % 2
  if 0 <= place and r < n { @rows[r][place % (2 * width) / 2] } else { padding }
}

pub proof fn sorted_key_is_placed<n>(pieces: Pieces<n>, readings: [F32], place: Int) {
  require pieces.is_sorted(readings), 0 <= place < n / 2 * 2 * width
  claim is_at_place(pieces.key_in_order(place), readings, place)
}
