// Picks a key by its weighted rank from a few candidates, with sixteen pivots at a time.

import masks
import cpu/filters
import ./keys { Key }
import ./rows { Row, lanes_between, row_of, width }

const max_candidates = 256

// There's room to write a whole row after the last candidate.
const room = max_candidates + width

// Keys, and the weight of each, which together have to fit in an i32. They're kept as u32s, since
// that's what the library can pack.
pub type Candidates { keys: [u32; room], weights: [u32; room], size: Size }
  where size <= max_candidates

pub inline fn Candidates.new() -> Candidates {
  Candidates { keys: [0; room], weights: [0; room], size: 0 }
}

// Adds the keys in the mask's lanes, which all have the same weight. It returns false, and adds
// nothing, if that would make too many.
pub inline fn Candidates.append(edit self, keys: Row, lanes: u16, weight: i32) -> Bool {
  at = @size
  size = at + lanes.count_ones()
  if size > max_candidates { return false }
  packed = filters.compress_u32(unsigned(keys), u64(lanes))
  for k in 0..width { @keys[at + k] = packed[k] }
  for k in 0..width { @weights[at + k] = u32.wrap(weight) }
  @size = size
  true
}

// Returns the smallest key that has at least `weight` at or below it. Each round ranks some pivots,
// and keeps only the candidates between the nearest two.
pub inline fn Candidates.key_at_weight(edit self, weight: i32) -> Key {
  var wanted = weight, high = Key.max_value()

  // A pivot is never kept, so the candidates run out before the rounds do.
  for _ in 0..max_candidates {
    if @size == 0 { break }
    pivots = row_of(k => i32.wrap(@keys[(2 * k + 1) * @size / (2 * width)]))
    ranks = @ranks_of(pivots)
    for k in 0..width {
      high = min(high, if ranks[k] >= wanted { pivots[k] } else { Key.max_value() })
    }

    if @size <= width { break }

    var low = Key.min_value(), passed = i32(0)
    for k in 0..width {
      low = max(low, if ranks[k] < wanted { pivots[k] } else { Key.min_value() })
    }

    for k in 0..width {
      passed = max(passed, if ranks[k] < wanted { ranks[k] } else { 0 })
    }

    wanted -= passed
    @keep_between(low, high)
  }

  high
}

// Returns the weight at or below each pivot. No sum wraps, since the total fits.
inline fn Candidates.ranks_of(self, pivots: Row) -> [i32; width] {
  var ranks = [i32(0); width]
  for at in 0..@size {
    (key, weight) = (i32.wrap(@keys[at]), i32.wrap(@weights[at]))
    ranks = row_of(k => if key <= pivots[k] { ranks[k] +% weight } else { ranks[k] })
  }

  ranks
}

inline fn Candidates.keep_between(edit self, low: Key, high: Key) {
  claim @size <= old @size

  var kept = 0
  for at in 0..@size by width {
    invariant 0 <= kept <= min(at, @size)

    keys = row_of(k => i32.wrap(@keys[at + k]))
    weights = row_of(k => i32.wrap(@weights[at + k]))
    in_use = lanes_between(0, min(@size - at, width))
    is_between = masks.bitmask_x16(k => (low < keys[k]) & (keys[k] < high))
    prove (is_between & in_use).count_ones() <= in_use.count_ones() by bits
    is_kept = u64(is_between & in_use)
    _ = filters.append_selected_u32(unsigned(weights), is_kept, edit @weights, kept)
    kept = filters.append_selected_u32(unsigned(keys), is_kept, edit @keys, kept)
  }

  @size = kept
}

inline fn unsigned(row: Row) -> [u32; width] {
  var bits = [u32(0); width]
  for k in 0..width { bits[k] = u32.wrap(row[k]) }
  bits
}
