// Sorts a large level in scratch space, by merging sorted pieces of it with a bitonic network.
//
// That takes keys that rise and then fall. So each piece but the last is stored in reverse, and
// they're merged from the last to the first, each into the falling keys that follow it.

import cpu/simd512
import ./columns
import ./keys { Key }
import ./rows {
  Readings, Row, load, ordered, ordered_across, padding, reversed, row_of, slots, width, zipped,
}
import ./runs

// The most readings that can be sorted in registers.
pub const block_size = 256

const max_pieces = slots / runs.min_long

// A block can be stored with this many rows of padding after its keys.
const spare_rows = 3

// Each piece takes a whole number of rows, so a run may need a quarter more room than its keys do.
pub type Pieces<n> {
  rows: [Row; n],
  pub readonly height: Size,
  // The first row of each piece that's in reverse.
  starts: [u8; max_pieces],
  pub readonly count: Size,
}
  claim @count <= max_pieces and every piece in 0..@count { @starts[piece] + 2 <= @height }

pub inline fn Pieces.new<n>() -> Pieces<n> {
  claim result.height == 0 and result.count == 0

  Pieces { rows: [[padding; width]; n], height: 0, starts: [0; max_pieces], count: 0 }
}

// Adds readings that are in order already.
pub inline fn Pieces.add_run<n>(edit self, readings: Readings, start: Size, end: Size) {
  require start + runs.min_long <= end <= slots
  proved require @count < max_pieces, @height + (end - start).ceil_div(width) <= n <= 256
  claim @count == old @count + 1 and @height == old @height + (end - start).ceil_div(width)

  height = (end - start).ceil_div(width)
  top = @reserve(height)
  for r in 1..height {
    @rows[top + r] = reversed(load(readings, start + (height - 1 - r) * width))
  }

  // The run's last few keys come first, after enough padding to fill their row.
  keys = load(readings, end - width)
  spare = i32(height * width - (end - start))
  moved = row_of(k => keys[Int((i32(width - 1 - k) + spare) & (width - 1))])
  @rows[top] = row_of(k => if i32(k) < spare { padding } else { moved[k] })
}

// Returns the first row for a new piece that's in reverse.
inline fn Pieces.reserve<n>(edit self, height: Size) -> Size {
  proved require @count < max_pieces, height >= 2, @height + height <= n <= 256
  claim result == old @height and @height == old @height + height and @count == old @count + 1

  top = @height
  @starts[@count] = u8(top)
  @count += 1
  @height += height
  top
}

// Adds readings that are in no order, and merges all the pieces. Afterwards each pair of rows has
// the right 32 keys, with the even ones in its first row and the odd ones in its second.
pub inline fn Pieces.merge_with<n>(edit self, readings: Readings, start: Size, end: Size) {
  require start <= end <= slots
  proved require @count + (end - start) / block_size <= max_pieces
  proved require @height + (end - start).ceil_div(width) + spare_rows <= n <= 256

  var at = start
  while end - at > block_size {
    invariant at <= end and @count + (end - at) / block_size <= max_pieces

    top = @reserve(block_size / width)
    sort_block(readings, at, block_size, edit @rows[top..], in_reverse: true)
    at += block_size
  }

  if at < end {
    sort_block(readings, at, end - at, edit @rows[@height..], in_reverse: false)
  }

  bottom = @height + (end - at).ceil_div(width)
  for piece in reverse 0..@count {
    top = Int(@starts[piece])
    split(edit @rows[top..bottom])
    for r in top..bottom by 2 {
      var (first, second) = sorted_pair(@rows[r], @rows[r + 1])
      if piece > 0 { (first, second) = zipped(first, second, width) }
      @rows[r] = first
      @rows[r + 1] = second
    }
  }
}

// Returns the even or the odd keys of one pair of rows, once they're merged.
pub inline fn Pieces.alternate_keys<n>(self, pair: Size, is_odd: Bool) -> Row {
  @rows[2 * pair + Int(is_odd)]
}

// Returns the key at a place in the merged order.
pub inline fn Pieces.key<n>(self, place: Size) -> Key {
  @rows[place / (2 * width) * 2 + place % 2][place % (2 * width) / 2]
}

// Puts the readings' keys at the start of the rows, in order along them.
simd fn sort_block(
  readings: Readings,
  start: Size,
  size: Size,
  edit rows: [Row],
  in_reverse: Bool,
) {
  require size <= block_size, start + size <= slots, rows.size >= size.ceil_div(width) + spare_rows

  simd512.enable()
  if size <= 32 {
    put_rows(columns.sorted<2, 0>(readings, start, size), edit rows, in_reverse)
  } else if size <= 64 {
    put_rows(columns.sorted<4, 2>(readings, start, size), edit rows, in_reverse)
  } else if size <= 96 {
    put_rows(columns.sorted<6, 4>(readings, start, size), edit rows, in_reverse)
  } else if size <= 128 {
    put_rows(columns.sorted<8, 6>(readings, start, size), edit rows, in_reverse)
  } else if size <= 160 {
    put_rows(columns.sorted<10, 8>(readings, start, size), edit rows, in_reverse)
  } else if size <= 192 {
    put_rows(columns.sorted<12, 10>(readings, start, size), edit rows, in_reverse)
  } else {
    put_rows(columns.sorted<16, 12>(readings, start, size), edit rows, in_reverse)
  }
}

inline fn put_rows<n>(sorted: [Row; n], edit rows: [Row], in_reverse: Bool) {
  in_order = columns.along_rows(sorted)
  if in_reverse {
    for r in 0..n { rows[n - 1 - r] = reversed(in_order[r]) }
  } else {
    for r in 0..n { rows[r] = in_order[r] }
  }
}

// Takes keys that rise and then fall, and moves each to the right pair of rows. Every comparison
// puts the smaller key later, so it can skip those that reach past the end.
inline fn split(edit rows: [Row]) {
  require rows.size >= 2

  var gap = 1 << ((rows.size - 1).bit_width() - 1)
  while gap > 1 {
    var at = gap
    while at < rows.size {
      (rows[at - gap], rows[at]) = ordered(rows[at - gap], rows[at])
      at = (at + 1) | gap
    }

    gap /= 2
  }
}

// Sorts a pair of rows from `split`, and returns the even keys and the odd ones.
inline fn sorted_pair(first: Row, second: Row) -> (Row, Row) {
  var (a, b) = ordered(first, second)
  (a, b) = ordered_across(a, b, 8)
  (a, b) = ordered_across(a, b, 4)
  (a, b) = ordered_across(a, b, 2)
  ordered_across(a, b, 1)
}
