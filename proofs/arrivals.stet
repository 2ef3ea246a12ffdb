// The proof that a sketch only stores readings that arrived, and never loses their extremes.

part of bladesketch

spec fn has_key(readings: [F32], key: Key) -> Bool {
  opaque

  any reading in readings { key_of(reading) == key }
}

spec fn is_part_of(part: [F32], whole: [F32]) -> Bool {
  every reading in part { has_key(whole, key_of(reading)) }
}

spec fn covers(extremes: Extremes, key: Key) -> Bool {
  extremes.smallest <= key <= extremes.largest
}

// Whether the settled extremes arrived, and any reading that lies beyond them is among the newest.
spec fn keeps_extremes(settled: Extremes, newest: [F32], arrived: [F32]) -> Bool {
  opaque

  has_both = has_key(arrived, settled.smallest) and has_key(arrived, settled.largest)
  (settled == Extremes {} or (has_both and not settled.is_empty())) and every reading in arrived {
    not reading.is_nan() and (covers(settled, key_of(reading)) or has_key(newest, key_of(reading)))
  }
}

proof fn key_in_join(a: [F32], b: [F32]) {
  claim every key: Key { has_key(a + b, key) == (has_key(a, key) or has_key(b, key)) }
}

proof fn part_of_join(part: [F32], a: [F32], b: [F32]) {
  require is_part_of(part, b)
  claim is_part_of(part, a + b)

  // A join has the keys of both its halves.
  key_in_join(a, b)
}

proof fn rest_is_split(rest: [F32], left: Int, level: Level, arrived: [F32]) {
  require 0 <= left <= rest.size, is_part_of(rest, arrived)
  claim is_part_of(rest[..left], arrived) and is_part_of(rest[left..], arrived)
  claim rest.size * pow2(level) == rest[..left].size * pow2(level) + rest[left..].size * pow2(level)
  claim rest[..left].size * pow2(level) >= 0
}

proof fn reading_arrives(before: Sketch, readings: Readings, reading: F32) {
  spec stored = before.stored()
  spec arrived = before.arrived + [reading]

  require stored < slots, not reading.is_nan()
  require identical(readings[..stored + 1], before.readings[..stored] + [reading])

  claim is_part_of(readings[..stored + 1], arrived)
  claim keeps_extremes(before.settled, readings[before.newest_start()..stored + 1], arrived)

  spec newest = before.readings[before.newest_start()..stored]
  key_in_join(newest, [reading])
}

proof fn sketch_arrives(sketch: Sketch, extremes: Extremes, more: [F32]) {
  spec newest = sketch.readings[sketch.newest_start()..sketch.stored()]

  require keeps_extremes(extremes, [], more)

  claim is_part_of(sketch.readings[..sketch.stored()], sketch.arrived + more)
  claim keeps_extremes(sketch.settled.including(extremes), newest, sketch.arrived + more)

  // Both sketches' extremes are among the joined readings.
  key_in_join(sketch.arrived, more)
}

proof fn copies_arrive(before: [F32], reading: F32, times: Int) {
  spec (key, copies) = (key_of(reading), repeated(reading, times))

  require not reading.is_nan(), times > 0

  claim keeps_extremes(Extremes.of_one(key), [], copies)
  claim has_key(before + copies, key)
}

proof fn copies_join_the_extremes(before: Sketch, after: Sketch, reading: F32, times: Int) {
  require times > 0, identical(after.arrived, before.arrived + repeated(reading, times))
  claim is_lesser(after.smallest(), before.smallest(), reading)
  claim is_greater(after.largest(), before.largest(), reading)

  // The reading is among those that have arrived now.
  prove identical(after.arrived[before.arrived.size], reading)
}

proof fn copies_take_their_share(left: Count, level: Level) {
  spec size = left >> level
  claim size << level == size * pow2(level) and 0 <= left - size * pow2(level) < pow2(level)
  claim size >= 0 and if left < pow2(level + 1) { size <= 1 }

  shift_is_weight(level)
}

proof fn one_more_settles(settled: Extremes, newest: [F32], arrived: [F32]) {
  require newest.size > 0,
    keeps_extremes(settled, newest, arrived),
    has_key(arrived, key_of(newest[0]))

  claim keeps_extremes(settled.including(Extremes.of_one(key_of(newest[0]))), newest[1..], arrived)
}

proof fn extremes_are_exact(extremes: Extremes, arrived: [F32]) {
  require keeps_extremes(extremes, [], arrived)
  claim extremes.is_empty() == arrived.is_empty()
  claim extremes.is_empty() or is_least(reading_of(extremes.smallest), arrived)
  claim extremes.is_empty() or is_greatest(reading_of(extremes.largest), arrived)

  if not extremes.is_empty() {
    key_arrived(extremes.smallest, arrived)
    key_arrived(extremes.largest, arrived)
    prove every reading in arrived {
      is_in_order(reading_of(extremes.smallest), reading)
        and is_in_order(reading, reading_of(extremes.largest))
    } by {
      keys_keep_order(reading_of(extremes.smallest), reading)
    }
  }
}

spec fn is_in_order(a: F32, b: F32) -> Bool { a <= b and a.ordered_bits() <= b.ordered_bits() }

proof fn keys_keep_order(a: F32, b: F32) {
  require not a.is_nan(), not b.is_nan(), key_of(a) <= key_of(b)
  claim is_in_order(a, b)
}

proof fn key_arrived(key: Key, arrived: [F32]) {
  require has_key(arrived, key), every reading in arrived { not reading.is_nan() }
  claim is_among(reading_of(key), arrived) and not reading_of(key).is_nan()
  claim key_of(reading_of(key)) == key

  prove every reading in arrived { identical(reading_of(key_of(reading)), reading) }
}

proof fn readings_are_inserted(
  before: Sketch,
  readings: Readings,
  end: Int,
  more: [F32],
  is_newest: Bool,
) {
  spec stored = before.stored()
  spec start = before.newest_start()

  require stored + more.size <= slots, is_part_of(more, before.arrived)
  require if is_newest { end == stored } else { 0 <= end <= start }
  require identical(
    readings[..stored + more.size],
    before.readings[..end] + more + before.readings[end..stored],
  )

  spec moved_by = if is_newest { 0 } else { more.size }
  claim is_part_of(readings[..stored + more.size], before.arrived)
  claim keeps_extremes(
    before.settled,
    readings[start + moved_by..stored + more.size],
    before.arrived,
  )
}

proof fn placed_key_arrived(key: Key, level: [F32], place: Int, arrived: [F32]) {
  require 0 <= place < level.size, is_at_place(key, level, place), is_part_of(level, arrived)
  claim has_key(arrived, key)

  placed_key_is_real(key, level, place)
}

proof fn ends_cover_level(extremes: Extremes, level: [F32]) {
  require level.size > 0
  require is_at_place(extremes.largest, level, 0),
    is_at_place(extremes.smallest, level, level.size - 1)
  claim every reading in level { covers(extremes, key_of(reading)) }

  prove tally(level, extremes.smallest) == level.size
  prove every reading in level { key_of(reading) <= extremes.largest } by {
    prove key_of(reading) > padding and tally(level, key_of(reading)) > 0
  }
}

proof fn level_is_compacted(
  before: Sketch,
  halved: Readings,
  readings: Readings,
  start: Int,
  end: Int,
  keeps_larger: Bool,
  extremes: Extremes,
) {
  spec pairs = (end - start) / 2
  spec newest_start = before.newest_start()

  require before.stored() == slots, 0 <= start, start + 2 <= end <= slots
  require end <= newest_start or (start == newest_start and end == slots)
  require network.is_halved(before.readings, halved, start, end - start, keeps_larger, extremes)
  require every at in 0..slots - pairs {
    identical(readings[at], halved[if at < end - pairs { at } else { at + pairs }])
  }

  spec newest =
    readings[if end <= newest_start { newest_start - pairs } else { start + pairs }..slots - pairs]
  claim is_part_of(readings[..slots - pairs], before.arrived)
  claim keeps_extremes(before.settled.including(extremes), newest, before.arrived)

  spec level = before.readings[start..end]
  placed_key_arrived(extremes.largest, level, 0, before.arrived)
  ends_cover_level(extremes, level)
  prove covers(extremes, key_of(level[0]))
}

proof fn slot_arrived(sketch: Sketch, at: Int) {
  spec reading = sketch.readings[at]

  require 0 <= at < sketch.stored()

  claim is_among(reading, sketch.arrived) and not reading.is_nan()

  key_arrived(key_of(reading), sketch.arrived)
  prove identical(reading_of(key_of(reading)), reading)
}
