// Picks a key by its weighted rank from a few candidates, with sixteen pivots at a time.

part proofs/candidates

import masks
import cpu/filters
import ./keys { Key }
import ./rows { Row, lanes_before, lanes_before_step, lanes_between, padding, row_of, width }

const max_candidates = 256

// There's room to write a whole row after the last candidate.
const room = max_candidates + width

// Keys, and the weight of each, which together have to fit in an i32. They're kept as u32s, since
// that's what the library can pack.
pub type Candidates { keys: [u32; room], weights: [u32; room], size: Size }
  where size <= max_candidates

pub inline fn Candidates.new() -> Candidates {
  claim every limit: Key { result.weight_up_to(limit) == 0 }

  Candidates { keys: [0; room], weights: [0; room], size: 0 }
}

// Adds the keys in the mask's lanes, which all have the same weight. It returns false, and adds
// nothing, if that would make too many.
pub inline fn Candidates.append(edit self, keys: Row, lanes: u16, weight: i32) -> Bool {
  proved require weight > 0
  claim if result {
    every limit: Key {
      @weight_up_to(limit)
        == (old self).weight_up_to(limit) + count_in_lanes(keys, lanes, width, limit) * weight
    }
  }

  at = @size
  size = at + lanes.count_ones()
  if size > max_candidates { return false }
  packed = compressed(keys, lanes)
  for k in 0..width { @keys[at + k] = packed[k] }
  for k in 0..width { @weights[at + k] = u32.wrap(weight) }
  @size = size
  proof equal_weights_are_appended(old self, self, keys, lanes, weight)
  true
}

// Returns the smallest key that has at least `weight` at or below it. Each round ranks some pivots,
// and keeps only the candidates between the nearest two.
pub inline fn Candidates.key_at_weight(edit self, weight: i32) -> Key {
  proved require @weight_up_to(padding) == 0
  proved require 1 <= weight <= @weight_up_to(Key.max_value()) <= i32.max_value()
  claim result > padding
  claim (old self).weight_up_to(result - 1) < weight <= (old self).weight_up_to(result)

  var wanted = weight, high = Key.max_value()

  // A pivot is never kept, so the candidates run out before the rounds do.
  for round in 0..max_candidates {
    invariant @size <= max_candidates - round and @stands_for(old self, weight, wanted, high)

    if @size == 0 { break }
    pivots = @pivots()
    ranks = @ranks_of(pivots)
    spec higher = high
    for k in 0..width {
      // The answer is at most any pivot whose rank is enough.
      invariant is_lowest_reaching(pivots, ranks, k, wanted, higher, high)

      high = min(high, if ranks[k] >= wanted { pivots[k] } else { Key.max_value() })
    }

    proof high_is_lowered(self, old self, weight, wanted, higher, pivots, ranks, high)
    if @size <= width {
      proof all_were_pivots(self, wanted, pivots, high)
      break
    }

    var low = Key.min_value(), passed = i32(0)
    for k in 0..width {
      invariant is_highest_short(pivots, ranks, k, wanted, padding, low)

      low = max(low, if ranks[k] < wanted { pivots[k] } else { Key.min_value() })
    }

    for k in 0..width {
      invariant is_highest_short(ranks, ranks, k, wanted, 0, passed)

      passed = max(passed, if ranks[k] < wanted { ranks[k] } else { 0 })
    }

    proof low_has_passed(self, wanted, pivots, ranks, low, passed)
    spec before = self
    wanted -= passed
    @keep_between(low, high)
    proof fewer_stand_for_them(before, self, old self, weight, wanted + passed, low, high)
  }

  high
}

// Returns keys from even steps among the candidates, which is all of them if there are few.
inline fn Candidates.pivots(self) -> Row {
  proved require @size > 0
  claim result[0] == key_in(@keys, @size / (2 * width))
  claim @size > width or every at in 0..@size { result.has(key_in(@keys, at)) }

  pivots = row_of(k => i32.wrap(@keys[(2 * k + 1) * @size / (2 * width)]))
  proof if @size <= width { pivots_are_everywhere(@keys, @size, pivots) }
  pivots
}

// Returns the weight at or below each pivot. No sum wraps, since the total fits.
inline fn Candidates.ranks_of(self, pivots: Row) -> [i32; width] {
  proved require @weight_up_to(Key.max_value()) <= i32.max_value()
  claim every k in 0..width { result[k] == @weight_up_to(pivots[k]) }

  var ranks = [i32(0); width]
  for at in 0..@size {
    prove every k in 0..width {
      weight_in(@keys, @weights, at + 1, pivots[k]) <= i32.max_value()
    } by {
      more_weigh_more(@keys, @weights, at + 1, @size, pivots[k], Key.max_value())
    }

    (key, weight) = (i32.wrap(@keys[at]), i32.wrap(@weights[at]))
    ranks = row_of(k => if key <= pivots[k] { ranks[k] +% weight } else { ranks[k] })
  }

  ranks
}

inline fn Candidates.keep_between(edit self, low: Key, high: Key) {
  claim @size <= old @size
  claim @size < old @size or every at in 0..old @size { low < key_in(old @keys, at) < high }
  claim every limit: Key {
    @weight_up_to(limit) == weight_between(old @keys, old @weights, old @size, low, high, limit)
  }

  var kept = 0
  for at in 0..@size by width {
    invariant 0 <= kept <= min(at, @size)
    invariant kept < min(at, @size) or every i in 0..kept { low < key_in(old @keys, i) < high }
    invariant every i in at..room {
      @keys[i] == (old @keys)[i] and @weights[i] == (old @weights)[i]
    }

    invariant has_kept(old self, @keys, @weights, min(at, @size), kept, low, high)

    spec (keys_before, weights_before, kept_before) = (@keys, @weights, kept)
    keys = row_of(k => i32.wrap(@keys[at + k]))
    weights = row_of(k => i32.wrap(@weights[at + k]))
    in_use = lanes_between(0, min(@size - at, width))
    is_between = masks.bitmask_x16(k => (low < keys[k]) & (keys[k] < high))
    prove (is_between & in_use).count_ones() <= in_use.count_ones() by bits
    is_kept = is_between & in_use
    _ = append_lanes(weights, is_kept, edit @weights, kept)
    kept = append_lanes(keys, is_kept, edit @keys, kept)
    proof row_is_kept(
      old self,
      keys_before,
      weights_before,
      @keys,
      @weights,
      at,
      kept_before,
      is_kept,
      low,
      high,
    )
  }

  @size = kept
}

// Moves the mask's lanes to the start of the row.
inline fn compressed(row: Row, lanes: u16) -> [u32; width] {
  claim every k in 0..width {
    if has_bit(lanes, k) { result[lanes_before(lanes, k)] == u32.wrap(row[k]) }
  }

  filters.compress_u32(unsigned(row), u64(lanes))
}

// Packs a row's lanes into an array, and returns where they end.
inline fn append_lanes(row: Row, lanes: u16, edit out: [u32; room], at: Size) -> Size {
  proved require at <= max_candidates
  claim result == at + lanes.count_ones()
  claim every i in 0..room { at <= i < at + width or out[i] == (old out)[i] }
  claim has_lanes(out, at, row, lanes)

  filters.append_selected_u32(unsigned(row), u64(lanes), edit out, at)
}

inline fn unsigned(row: Row) -> [u32; width] {
  claim every k in 0..width { result[k] == u32.wrap(row[k]) }

  var bits = [u32(0); width]
  for k in 0..width { bits[k] = u32.wrap(row[k]) }
  bits
}

// The rest of this file is for claims, and is never compiled.

// The weight of the candidates whose keys are at most the limit.
pub spec fn Candidates.weight_up_to(self, limit: Int) -> Int {
  weight_in(@keys, @weights, @size, limit)
}

// The number of a mask's lanes before `end` whose keys are at most the limit.
pub spec fn count_in_lanes(keys: Row, lanes: u16, end: Int, limit: Int) -> Int {
  if end <= 0 or end > width { return 0 }
  count_in_lanes(keys, lanes, end - 1, limit)
    + Int(has_bit(lanes, end - 1) and keys[end - 1] <= limit)
}
