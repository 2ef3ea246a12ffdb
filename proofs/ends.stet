// The proof that ranks and quantiles agree with the exact extremes.

part of bladesketch

// Every slot has some weight, so a limit has none of it or all of it only if it passes no slot or
// all of them.
proof fn every_slot_counts(sketch: Sketch, end: Int, limit: Key) {
  spec weight = sketch.weight_before(end, limit)
  spec total = sketch.weight_before(end, Key.max_value())

  require 0 <= end <= slots

  claim weight <= total
  claim (weight == 0) == every at in 0..end { key_of(sketch.readings[at]) > limit }
  claim (weight == total) == every at in 0..end { key_of(sketch.readings[at]) <= limit }

  if end > 0 { every_slot_counts(sketch, end - 1, limit) }
}

// What's stored and the settled extremes together tell whether any key arrived beyond a limit.
proof fn keys_beyond_are_known(sketch: Sketch, limit: Key) {
  spec (weight, settled) = (sketch.weight_up_to(limit), sketch.settled)
  claim (every other in sketch.arrived { key_of(other) > limit })
    == (weight == 0 and (settled.is_empty() or settled.smallest > limit))
  claim (every other in sketch.arrived { key_of(other) <= limit })
    == (weight == sketch.count and (settled.is_empty() or settled.largest <= limit))

  weights_add_up(sketch)
  every_slot_counts(sketch, sketch.stored(), limit)
}

proof fn arrivals_compare_as_keys(sketch: Sketch, reading: F32) {
  spec (limit, settled) = (last_key_of(reading), sketch.settled)

  require not reading.is_nan()

  claim is_below_all(reading, sketch.arrived)
    == every other in sketch.arrived { key_of(other) > limit }
  claim is_below_none(reading, sketch.arrived)
    == every other in sketch.arrived { key_of(other) <= limit }
  claim settled.has_any_at_most(reading) == (not settled.is_empty() and settled.smallest <= limit)
  claim settled.has_any_above(reading) == (not settled.is_empty() and settled.largest > limit)

  prove every other in sketch.arrived { compares_as_key(other, reading) } by {
    float_compares_as_key(other, reading)
  }

  if not settled.is_empty() {
    key_arrived(settled.smallest, sketch.arrived)
    key_arrived(settled.largest, sketch.arrived)
  }
}

proof fn rank_knows_the_ends(sketch: Sketch, reading: F32) {
  spec weight = sketch.weight_up_to(last_key_of(reading))

  require not reading.is_nan()

  claim is_below_all(reading, sketch.arrived)
    == (weight == 0 and not sketch.settled.has_any_at_most(reading))
  claim is_below_none(reading, sketch.arrived)
    == (weight == sketch.count and not sketch.settled.has_any_above(reading))

  keys_beyond_are_known(sketch, last_key_of(reading))
  arrivals_compare_as_keys(sketch, reading)
}

proof fn inner_share_is_inside(weight: Int, count: Int) {
  spec kept = max(min(weight, count - 1), 1)

  require 0 < count <= Int.max_value()

  claim 0.0 < inner_share(weight, count) < 1.0
  claim inner_share(weight, count) == min(share(kept, count), almost_one)

  share_never_falls(1, kept, count)
}

proof fn inner_share_never_falls(lower: Int, higher: Int, count: Int) {
  require lower <= higher, 0 < count <= Int.max_value()
  claim inner_share(lower, count) <= inner_share(higher, count)

  share_never_falls(max(min(lower, count - 1), 1), max(min(higher, count - 1), 1), count)
}

// A fraction that isn't the largest reading's is reached by the inner share of any weight whose
// share reaches it.
proof fn inner_share_reaches(weight: Int, count: Int, fraction: F64) {
  require 0 <= weight <= count, 0 < count <= Int.max_value(), fraction < 1.0
  require fraction <= share(1, count)
    or (fraction <= share(weight, count) and fraction <= share(count - 1, count))
  claim fraction <= inner_share(weight, count)
}

proof fn inner_share_falls_short(weight: Int, count: Int, fraction: F64) {
  require 0 <= weight <= count, 0 < count <= Int.max_value(), share(1, count) < fraction
  require share(weight, count) < fraction or share(count - 1, count) < fraction
  claim inner_share(weight, count) < fraction

  share_never_falls(min(weight, count - 1), count - 1, count)
}
