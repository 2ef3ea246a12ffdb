// The proof that whatever is loaded keeps the rules of a sketch.

part of bladesketch

proof fn more_levels_store_more(bytes: [u8], start: Int, end: Int) {
  require 0 <= start <= end <= max_levels
  claim stored_below(bytes, start) <= stored_below(bytes, end)

  if start < end { more_levels_store_more(bytes, start, end - 1) }
}

proof fn level_weight_fits(size: SlotCount, level: Level) {
  claim i128(size) << level == size * pow2(level)
  claim size <= size * pow2(level) <= slots << 62
}

proof fn key_is_number(reading: F32) { claim is_number(key_of(reading)) == not reading.is_nan() }

proof fn number_has_its_key(key: Key) {
  require is_number(key)
  claim key_of(reading_of(key)) == key
}

proof fn loaded_readings_arrive(stored: [F32], extremes: Extremes, newest: [F32]) {
  spec arrived = stored + readings_at(extremes)

  require are_extremes_for(extremes, stored)

  claim is_part_of(stored, arrived)
  claim keeps_extremes(extremes, newest, arrived)

  if not stored.is_empty() {
    // The extremes are the last two readings that arrived.
    prove key_of(arrived[stored.size]) == extremes.smallest
        and key_of(arrived[stored.size + 1]) == extremes.largest by {
      number_has_its_key(extremes.smallest)

      // The largest keeps its key too.
      number_has_its_key(extremes.largest)
    }

    // Everything lies between those two numbers, so nothing is a NaN.
    prove every reading in arrived { covers(extremes, key_of(reading)) }
    prove every reading in arrived { not reading.is_nan() } by { key_is_number(reading) }
  }
}

proof fn loaded_extremes_are_exact(sketch: Sketch, stored: [F32]) {
  spec extremes = sketch.settled

  require are_extremes_for(extremes, stored),
    identical(sketch.arrived, stored + readings_at(extremes))

  claim identical(
    sketch.smallest(),
    if stored.is_empty() { none } else { some(reading_of(extremes.smallest)) },
  )
  claim identical(
    sketch.largest(),
    if stored.is_empty() { none } else { some(reading_of(extremes.largest)) },
  )

  loaded_readings_arrive(stored, extremes, [])
  extremes_are_exact(extremes, sketch.arrived)
}

proof fn loaded_readings_have_their_bits(sketch: Sketch, bytes: [u8]) {
  require every at in 0..sketch.stored() {
    identical(sketch.readings[at], F32.from_bits(bits_in(bytes, at)))
  }

  claim sketch.has_readings_in(bytes)

  prove every at in 0..sketch.stored() { bits_in(bytes, at) == sketch.readings[at].bits() } by {
    slot_arrived(sketch, at)
  }
}
