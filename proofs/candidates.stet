// The proof that the candidates' rounds find the right key.

part of candidates

type Column = [u32; room]

spec fn key_in(keys: Column, at: Int) -> Key {
  if 0 <= at < room { i32.wrap(keys[at]) } else { padding }
}

spec fn weight_in(keys: Column, weights: Column, end: Int, limit: Int) -> Int {
  claim result >= 0

  if end <= 0 or end > room { return 0 }
  weight_in(keys, weights, end - 1, limit)
    + if key_in(keys, end - 1) <= limit { Int(weights[end - 1]) } else { 0 }
}

proof fn more_weigh_more(
  keys: Column,
  weights: Column,
  start: Int,
  end: Int,
  lower: Int,
  higher: Int,
) {
  require 0 <= start <= end <= room, lower <= higher
  claim weight_in(keys, weights, start, lower) <= weight_in(keys, weights, end, higher)

  if end > 0 {
    more_weigh_more(keys, weights, min(start, end - 1), end - 1, lower, higher)
  }
}

proof fn weight_never_falls(candidates: Candidates, lower: Int, higher: Int) {
  claim if lower <= higher {
    candidates.weight_up_to(lower) <= candidates.weight_up_to(higher)
  }
}

// Packing lanes.

// The weight of a mask's lanes before `end` whose keys are at most the limit.
spec fn weight_in_lanes(keys: Row, weights: Row, lanes: u16, end: Int, limit: Int) -> Int {
  if end <= 0 or end > width { return 0 }
  is_counted = has_bit(lanes, end - 1) and keys[end - 1] <= limit
  weight_in_lanes(keys, weights, lanes, end - 1, limit)
    + if is_counted { Int(u32.wrap(weights[end - 1])) } else { 0 }
}

// Whether a row's lanes have been packed at a place.
spec fn has_lanes(out: Column, at: Int, row: Row, lanes: u16) -> Bool {
  0 <= at <= max_candidates and every k in 0..width {
    if has_bit(lanes, k) { out[at + lanes_before(lanes, k)] == u32.wrap(row[k]) }
  }
}

proof fn packed_lanes_add_up(
  keys: Column,
  weights: Column,
  at: Int,
  row: Row,
  row_weights: Row,
  lanes: u16,
  end: Int,
  limit: Int,
) {
  require has_lanes(keys, at, row, lanes),
    has_lanes(weights, at, row_weights, lanes),
    0 <= end <= width
  claim weight_in(keys, weights, at + lanes_before(lanes, end), limit)
    == weight_in(keys, weights, at, limit) + weight_in_lanes(row, row_weights, lanes, end, limit)

  lanes_before_step(lanes, max(end - 1, 0))
  if end > 0 {
    packed_lanes_add_up(keys, weights, at, row, row_weights, lanes, end - 1, limit)
  }
}

proof fn lanes_are_appended(
  keys_before: Column,
  weights_before: Column,
  keys: Column,
  weights: Column,
  at: Int,
  row: Row,
  row_weights: Row,
  lanes: u16,
) {
  require has_lanes(keys, at, row, lanes), has_lanes(weights, at, row_weights, lanes)
  require every i in 0..at {
    keys[i] == keys_before[i] and weights[i] == weights_before[i]
  }

  claim every limit: Key {
    weight_in(keys, weights, at + lanes.count_ones(), limit)
      == weight_in(keys_before, weights_before, at, limit)
        + weight_in_lanes(row, row_weights, lanes, width, limit)
  } by {
    packed_lanes_add_up(keys, weights, at, row, row_weights, lanes, width, limit)
  }
}

proof fn equal_weights_are_appended(
  before: Candidates,
  after: Candidates,
  row: Row,
  lanes: u16,
  weight: i32,
) {
  require weight > 0, has_lanes(after.keys, before.size, row, lanes)
  require after.size == before.size + lanes.count_ones()
  require every i in before.size..before.size + width { after.weights[i] == u32.wrap(weight) }
  require every i in 0..before.size {
    after.keys[i] == before.keys[i] and after.weights[i] == before.weights[i]
  }

  claim every limit: Key {
    after.weight_up_to(limit)
      == before.weight_up_to(limit) + count_in_lanes(row, lanes, width, limit) * weight
  } by {
    equal_weights_multiply(row, [weight; width], lanes, width, limit, weight)
  }

  lanes_are_appended(
    before.keys,
    before.weights,
    after.keys,
    after.weights,
    before.size,
    row,
    [weight; width],
    lanes,
  )
}

proof fn equal_weights_multiply(
  row: Row,
  weights: Row,
  lanes: u16,
  end: Int,
  limit: Int,
  weight: i32,
) {
  require weight > 0, 0 <= end <= width, every k in 0..width { weights[k] == weight }
  claim weight_in_lanes(row, weights, lanes, end, limit)
    == count_in_lanes(row, lanes, end, limit) * weight

  if end > 0 {
    equal_weights_multiply(row, weights, lanes, end - 1, limit, weight)
  }
}

// The weight up to a limit of just the keys that are between two others.
spec fn weight_between(
  keys: Column,
  weights: Column,
  end: Int,
  low: Key,
  high: Key,
  limit: Key,
) -> Int {
  weight_in(keys, weights, end, max(min(limit, high - 1), low)) - weight_in(keys, weights, end, low)
}

// Whether the first `kept` are those of the first `done` that were between two keys.
spec fn has_kept(
  before: Candidates,
  keys: Column,
  weights: Column,
  done: Int,
  kept: Int,
  low: Key,
  high: Key,
) -> Bool {
  every limit: Key {
    weight_in(keys, weights, kept, limit)
      == weight_between(before.keys, before.weights, done, low, high, limit)
  }
}

spec fn row_in(column: Column, at: Int) -> Row {
  claim every k in 0..width { result[k] == key_in(column, at + k) }

  row_of(k => key_in(column, at + k))
}

proof fn row_is_kept(
  all: Candidates,
  keys_before: Column,
  weights_before: Column,
  keys: Column,
  weights: Column,
  at: Int,
  kept: Int,
  lanes: u16,
  low: Key,
  high: Key,
) {
  spec (row, row_weights) = (row_in(all.keys, at), row_in(all.weights, at))

  require 0 <= kept <= at < all.size,
    has_kept(all, keys_before, weights_before, at, kept, low, high)
  require has_lanes(keys, kept, row, lanes), has_lanes(weights, kept, row_weights, lanes)
  require every i in 0..kept {
    keys[i] == keys_before[i] and weights[i] == weights_before[i]
  }

  require every k in 0..width {
    has_bit(lanes, k) == (at + k < all.size and low < row[k] < high)
  }

  claim has_kept(
    all,
    keys,
    weights,
    min(at + width, all.size),
    kept + lanes.count_ones(),
    low,
    high,
  )

  lanes_are_appended(keys_before, weights_before, keys, weights, kept, row, row_weights, lanes)
  prove every limit: Key {
    weight_between(all.keys, all.weights, min(at + width, all.size), low, high, limit)
      == weight_between(all.keys, all.weights, at, low, high, limit)
        + weight_in_lanes(row, row_weights, lanes, width, limit)
  } by {
    kept_lanes_add_up(all, at, row, row_weights, lanes, width, low, high, limit)
  }
}

proof fn kept_lanes_add_up(
  all: Candidates,
  at: Int,
  row: Row,
  row_weights: Row,
  lanes: u16,
  end: Int,
  low: Key,
  high: Key,
  limit: Key,
) {
  require 0 <= at < all.size, 0 <= end <= width
  require every k in 0..width {
    row[k] == key_in(all.keys, at + k) and row_weights[k] == key_in(all.weights, at + k)
  }

  require every k in 0..width {
    has_bit(lanes, k) == (at + k < all.size and low < row[k] < high)
  }

  claim weight_between(all.keys, all.weights, min(at + end, all.size), low, high, limit)
    == weight_between(all.keys, all.weights, at, low, high, limit)
      + weight_in_lanes(row, row_weights, lanes, end, limit)

  if end > 0 {
    kept_lanes_add_up(all, at, row, row_weights, lanes, end - 1, low, high, limit)
  }
}

// The rounds.

// Whether finding `wanted` among these, below `high`, is the same as finding `weight` among all.
spec fn Candidates.stands_for(self, all: Candidates, weight: Int, wanted: Int, high: Key) -> Bool {
  wanted >= 1
    and high > padding
    and all.weight_up_to(high) >= weight
    and all.weight_up_to(padding) == 0
    and weight >= 1
    and @weight_up_to(padding) == 0
    and @weight_up_to(Key.max_value()) <= i32.max_value()
    and every limit: Key {
      if limit < high {
        (@weight_up_to(limit) >= wanted) == (all.weight_up_to(limit) >= weight)
      }
    }
}

spec fn is_lowest_reaching(
  pivots: Row,
  ranks: Row,
  end: Int,
  wanted: Int,
  default: Key,
  found: Key,
) -> Bool {
  0 <= end <= width
    and found <= default
    and (found == default or any k in 0..end { ranks[k] >= wanted and pivots[k] == found })
    and every k in 0..end { ranks[k] < wanted or found <= pivots[k] }
}

spec fn is_highest_short(
  values: Row,
  ranks: Row,
  end: Int,
  wanted: Int,
  default: Key,
  found: Key,
) -> Bool {
  0 <= end <= width
    and found >= default
    and (found == default or any k in 0..end { ranks[k] < wanted and values[k] == found })
    and every k in 0..end { ranks[k] >= wanted or found >= values[k] }
}

proof fn high_is_lowered(
  left: Candidates,
  all: Candidates,
  weight: Int,
  wanted: Int,
  higher: Key,
  pivots: Row,
  ranks: Row,
  high: Key,
) {
  require left.stands_for(all, weight, wanted, higher)
  require every k in 0..width { ranks[k] == left.weight_up_to(pivots[k]) }
  require is_lowest_reaching(pivots, ranks, width, wanted, higher, high)
  claim left.stands_for(all, weight, wanted, high)
}

proof fn pivots_are_everywhere(keys: Column, size: Int, pivots: Row) {
  require 0 < size <= width
  require every k in 0..width { pivots[k] == key_in(keys, (2 * k + 1) * size / (2 * width)) }
  claim every at in 0..size { pivots.has(key_in(keys, at)) }
}

// The largest of the keys that are at most the limit.
spec fn key_under(keys: Column, end: Int, limit: Int) -> Key {
  claim result == padding or (result <= limit and any at in 0..end { key_in(keys, at) == result })
  claim every at in 0..end { key_in(keys, at) > limit or key_in(keys, at) <= result }

  if end <= 0 { return padding }
  key = key_in(keys, end - 1)
  if key <= limit {
    max(key, key_under(keys, end - 1, limit))
  } else {
    key_under(keys, end - 1, limit)
  }
}

proof fn all_were_pivots(left: Candidates, wanted: Int, pivots: Row, high: Key) {
  require wanted >= 1, high > padding, left.weight_up_to(padding) == 0
  require every at in 0..left.size { pivots.has(key_in(left.keys, at)) }
  require every k in 0..width { left.weight_up_to(pivots[k]) < wanted or high <= pivots[k] }
  claim left.weight_up_to(high - 1) < wanted

  spec key = key_under(left.keys, left.size, high - 1)
  prove every end in 0..=left.size {
    weight_in(left.keys, left.weights, end, key)
      == weight_in(left.keys, left.weights, end, high - 1)
  }
}

proof fn low_has_passed(
  left: Candidates,
  wanted: Int,
  pivots: Row,
  ranks: Row,
  low: Key,
  passed: i32,
) {
  require wanted >= 1, left.weight_up_to(padding) == 0
  require every k in 0..width { ranks[k] == left.weight_up_to(pivots[k]) }
  require is_highest_short(pivots, ranks, width, wanted, padding, low)
  require is_highest_short(ranks, ranks, width, wanted, 0, passed)
  claim passed == left.weight_up_to(low) and passed < wanted
}

proof fn fewer_stand_for_them(
  before: Candidates,
  left: Candidates,
  all: Candidates,
  weight: Int,
  wanted: Int,
  low: Key,
  high: Key,
) {
  require before.stands_for(all, weight, wanted, high), before.weight_up_to(low) < wanted
  require every limit: Key {
    left.weight_up_to(limit)
      == weight_between(before.keys, before.weights, before.size, low, high, limit)
  }

  spec still_wanted = wanted - before.weight_up_to(low)
  claim left.stands_for(all, weight, still_wanted, high)

  weight_never_falls(before, max(high - 1, low), Key.max_value())
}
