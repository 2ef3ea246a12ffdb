// Lemmas that tie the levels' sizes to the weights of their slots.

part of bladesketch

// The weight of the slots before `end` whose keys are at most the limit.
spec fn Sketch.weight_before(self, end: Int, limit: Int) -> Int {
  claim result >= 0

  if end <= 0 or end > slots { return 0 }
  is_counted = key_of(@readings[end - 1]) <= limit
  @weight_before(end - 1, limit) + if is_counted { @weight_of_slot(end - 1) } else { 0 }
}

spec fn Sketch.weight_up_to(self, limit: Int) -> Int { @weight_before(@stored(), limit) }

spec fn count_up_to(readings: [F32], limit: Int) -> Int {
  readings.count(reading => key_of(reading) <= limit)
}

spec fn Sketch.is_on_level(self, level: Level, start: Int, end: Int) -> Bool {
  0 <= @start_of(level) <= start <= end <= @start_of(level) + @spans[level] <= slots
}

proof fn slot_has_weight(sketch: Sketch, level: Level, at: Int) {
  require sketch.is_on_level(level, at, at + 1)
  claim sketch.weight_of_slot(at) == pow2(level)

  slot_is_found(sketch, level, at, 0)
}

proof fn shift_is_weight(level: Level) { claim 1 << level == pow2(level) }

proof fn slot_is_found(sketch: Sketch, level: Level, at: Int, from: Level) {
  require sketch.is_on_level(level, at, at + 1), from <= level
  decreases level - from
  claim sketch.level_of_slot(at, from) == level

  if from < level { slot_is_found(sketch, level, at, from + 1) }
}

proof fn slots_are_weighed(sketch: Sketch, level: Level, start: Int, end: Int, limit: Int) {
  require sketch.is_on_level(level, start, end)
  decreases end - start
  claim sketch.weight_before(end, limit)
    == sketch.weight_before(start, limit)
      + count_up_to(sketch.readings[start..end], limit) * pow2(level)

  if start < end {
    slots_are_weighed(sketch, level, start, end - 1, limit)
    slot_has_weight(sketch, level, end - 1)
  }
}

// Every program that asks for a quantile proves this again. Without its commented steps the search
// succeeds in this folder, and reaches its limit in theirs.
proof fn levels_are_weighed(sketch: Sketch, level: Level) {
  spec end = sketch.start_of(level) + sketch.size_of(level)

  decreases max_levels - level

  claim sketch.weight_before(end, Key.max_value()) == sketch.count - sketch.weight_below(level)

  spec start = sketch.start_of(level)

  // The slots before this level hold the levels above it, and the highest level has none.
  prove sketch.weight_before(start, Key.max_value())
      == sketch.count - sketch.weight_below(level + 1) by {
    // A level starts where the one above it ends.
    level_follows_the_one_above(sketch, level)
    if level + 1 < max_levels { levels_are_weighed(sketch, level + 1) }
  }

  // No key is above the limit, so the whole level counts.
  all_are_counted(sketch.readings[start..end])
  slots_are_weighed(sketch, level, start, end, Key.max_value())

  // That's the weight which the level's size gives it.
  level_adds_its_weight(sketch, level)
}

proof fn level_follows_the_one_above(sketch: Sketch, level: Level) {
  claim sketch.start_of(level)
    == if level + 1 < max_levels {
      sketch.start_of(level + 1) + sketch.size_of(level + 1)
    } else {
      0
    }
}

proof fn all_are_counted(readings: [F32]) {
  claim count_up_to(readings, Key.max_value()) == readings.size
}

proof fn level_adds_its_weight(sketch: Sketch, level: Level) {
  claim sketch.weight_below(level + 1)
    == sketch.weight_below(level) + sketch.size_of(level) * pow2(level)
}

proof fn weights_add_up(sketch: Sketch) {
  claim sketch.weight_up_to(Key.max_value()) == sketch.count

  levels_are_weighed(sketch, 0)
}

// Any test that picks out the keys up to a limit gives their weight.
proof fn entries_have_weight(sketch: Sketch, limit: Int, passes: fn(F32) -> Bool) {
  require every at in 0..sketch.stored() {
    passes(sketch.readings[at]) == (key_of(sketch.readings[at]) <= limit)
  }

  spec entries = sketch.entries()
  claim entries.sum(entry => if passes(entry.reading) { entry.weight } else { 0 })
    == sketch.weight_up_to(limit)

  prove every end in 0..=entries.size {
    entries[..end].sum(entry => if passes(entry.reading) { entry.weight } else { 0 })
      == sketch.weight_before(end, limit)
  }
}

// The smallest and the largest key of a reading that's equal to this one.
spec fn first_key_of(reading: F32) -> Key {
  key_of(if reading == 0.0 { -0.0 } else { reading })
}

spec fn last_key_of(reading: F32) -> Key {
  key_of(if reading == 0.0 { 0.0 } else { reading })
}

proof fn floats_compare_as_keys(sketch: Sketch, limit: F32) {
  require not limit.is_nan()
  claim every at in 0..sketch.stored() { compares_as_key(sketch.readings[at], limit) }

  prove every at in 0..sketch.stored() { compares_as_key(sketch.readings[at], limit) } by {
    slot_arrived(sketch, at)
    float_compares_as_key(sketch.readings[at], limit)
  }
}

spec fn compares_as_key(reading: F32, limit: F32) -> Bool {
  (reading <= limit) == (key_of(reading) <= last_key_of(limit))
    and (reading < limit) == (key_of(reading) < first_key_of(limit))
}

proof fn float_compares_as_key(reading: F32, limit: F32) {
  require not reading.is_nan(), not limit.is_nan()
  claim compares_as_key(reading, limit)
}

// Whether a mask has just the lanes of the row at `at` that hold the slots from `start` up to
// `end`.
spec fn has_slots(at: Int, lanes: u16, start: Int, end: Int) -> Bool {
  0 <= at <= start <= end <= at + width <= slots
    and every k in 0..width { has_bit(lanes, k) == (start <= at + k < end) }
}

proof fn row_is_counted(readings: Readings, at: Int, lanes: u16, start: Int, end: Int, limit: Int) {
  require 0 <= at <= start <= end <= at + width <= slots
  require every k in 0..width {
    has_bit(lanes, k) == (start <= at + k < end and key_of(readings[at + k]) <= limit)
  }

  claim count_up_to(readings[start..end], limit) == lanes.count_ones()

  lanes_are_counted(readings, at, lanes, start, end, limit, width)
}

proof fn lanes_are_counted(
  readings: Readings,
  at: Int,
  lanes: u16,
  start: Int,
  end: Int,
  limit: Int,
  lane: Int,
) {
  require 0 <= at <= start <= end <= at + width <= slots, 0 <= lane <= width
  require every k in 0..width {
    has_bit(lanes, k) == (start <= at + k < end and key_of(readings[at + k]) <= limit)
  }

  claim lanes_before(lanes, lane)
    == count_up_to(readings[start..min(max(at + lane, start), end)], limit)

  lanes_before_step(lanes, max(lane - 1, 0))
  if lane > 0 {
    lanes_are_counted(readings, at, lanes, start, end, limit, lane - 1)
  }
}

proof fn weight_never_falls(sketch: Sketch, lower: Int, higher: Int) {
  require lower <= higher
  claim sketch.weight_up_to(lower) <= sketch.weight_up_to(higher) <= sketch.count

  weights_add_up(sketch)
}

proof fn share_never_falls(lower: Int, higher: Int, count: Int) {
  require 0 <= lower <= higher <= count, 0 < count <= Int.max_value()
  claim 0.0 <= share(lower, count) <= share(higher, count) <= 1.0
  claim share(0, count) == 0.0 and share(count, count) == 1.0
}

proof fn rank_has_weight(sketch: Sketch, reading: F32) {
  require sketch.count > 0, not reading.is_nan()

  spec weight = sketch.weight_up_to(last_key_of(reading))
  claim sketch.weight_passing(stored => stored <= reading) == weight <= sketch.count

  floats_compare_as_keys(sketch, reading)
  entries_have_weight(sketch, last_key_of(reading), stored => stored <= reading)
  weight_never_falls(sketch, last_key_of(reading), last_key_of(reading))
}

proof fn something_arrived(sketch: Sketch) {
  require sketch.count > 0
  claim not sketch.arrived.is_empty()

  weights_add_up(sketch)
  slot_arrived(sketch, 0)
}

proof fn bits_are_in_key_order(found: F32) {
  claim every other: F32 {
    (other.ordered_bits() < found.ordered_bits()) == (key_of(other) < key_of(found))
      and (other.ordered_bits() <= found.ordered_bits()) == (key_of(other) <= key_of(found))
  }
}

proof fn quantile_has_weights(sketch: Sketch, found: F32) {
  spec place = found.ordered_bits()
  claim identical(
    sketch.share_where(stored => stored.ordered_bits() < place),
    share(sketch.weight_up_to(key_of(found) - 1), sketch.count),
  )
  claim identical(
    sketch.share_where(stored => stored.ordered_bits() <= place),
    share(sketch.weight_up_to(key_of(found)), sketch.count),
  )

  bits_are_in_key_order(found)
  entries_have_weight(sketch, key_of(found) - 1, stored => stored.ordered_bits() < place)
  entries_have_weight(sketch, key_of(found), stored => stored.ordered_bits() <= place)
}

proof fn key_is_the_quantile(sketch: Sketch, key: Key, weight: Int, fraction: F64) {
  require 1 <= weight <= sketch.count, sketch.is_at_weight(key, weight)
  require share(weight - 1, sketch.count) < fraction <= share(weight, sketch.count)
  claim sketch.is_quantile(reading_of(key), fraction) and is_among(reading_of(key), sketch.arrived)

  spec at =
    sketch.readings[..sketch.stored()].find_where(stored => key_of(stored) == key) else never
  slot_arrived(sketch, at)
  prove identical(reading_of(key), sketch.readings[at])
  prove identical(sketch.entries()[at].reading, reading_of(key))
  quantile_has_weights(sketch, reading_of(key))
  weight_never_falls(sketch, key, key)
  share_never_falls(sketch.weight_up_to(key - 1), weight - 1, sketch.count)
  share_never_falls(weight, sketch.weight_up_to(key), sketch.count)
}

// The quantile of a higher fraction has a key that's no lower.
proof fn quantiles_are_in_order(sketch: Sketch, a: F32, b: F32, lower: F64, higher: F64) {
  require sketch.count > 0,
    lower <= higher,
    sketch.is_quantile(a, lower),
    sketch.is_quantile(b, higher)
  claim key_of(a) <= key_of(b)

  if key_of(b) < key_of(a) {
    quantile_has_weights(sketch, a)
    quantile_has_weights(sketch, b)
    weight_never_falls(sketch, key_of(b), key_of(a) - 1)
    share_never_falls(
      sketch.weight_up_to(key_of(b)),
      sketch.weight_up_to(key_of(a) - 1),
      sketch.count,
    )
  }
}
