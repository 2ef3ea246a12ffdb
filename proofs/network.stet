// Lemmas for halving a level that's nearly in order, and one that's sorted in pieces.

part of network

// The stray key, kept between those of the readings at `at` and after it.
spec fn clamped_key(readings: Readings, at: Int, stray: Key) -> Key {
  if at < 0 or at + 1 >= slots { return stray }
  min(key_of(readings[at]), max(key_of(readings[at + 1]), stray))
}

// Whether the level starts with the first `done` of its alternate keys, and nothing else has
// changed.
spec fn has_alternate_keys(
  before: Readings,
  after: Readings,
  start: Int,
  first: Int,
  done: Int,
) -> Bool {
  0 <= start < slots and every at in 0..slots {
    identical(
      after[at],
      if start <= at < start + done {
        reading_of(clamped_key(before, first + 2 * (at - start), key_of(before[start])))
      } else {
        before[at]
      },
    )
  }
}

// The key at a place in a run, once the stray key before it has been put where it belongs.
spec fn key_with_stray(readings: Readings, start: Int, size: Int, place: Int) -> Key {
  require 0 <= start, size >= 2, start + size <= slots

  stray = key_of(readings[start])
  if place == 0 { return max(stray, key_of(readings[start + 1])) }
  if place == size - 1 { return min(stray, key_of(readings[start + size - 1])) }
  clamped_key(readings, start + place, stray)
}

proof fn stray_is_placed(readings: Readings, start: Int, size: Int, place: Int) {
  require 0 <= start, size >= 2, 0 <= place < size, runs.is_run(readings, start + 1, start + size)

  spec key = key_with_stray(readings, start, size, place)
  spec level = readings[start..start + size]
  claim is_at_place(key, level, place) and key_of(reading_of(key)) == key

  prove every limit: Key { (key >= limit) == (place < tally(level, limit)) } by {
    runs.run_has_tally(readings, start + 1, start + size, limit)
  }

  placed_key_is_real(key, level, place)
}

proof fn run_is_halved(
  before: Readings,
  stored: Readings,
  after: Readings,
  start: Int,
  size: Int,
  keeps_larger: Bool,
  extremes: Extremes,
) {
  require 0 <= start, size >= 2, runs.is_run(before, start + 1, start + size)
  require has_alternate_keys(before, stored, start, start + Int(not keeps_larger), size / 2)
  require extremes.largest == key_with_stray(before, start, size, 0)
  require extremes.smallest == key_with_stray(before, start, size, size - 1)
  require every at in 0..slots {
    identical(
      after[at],
      if at == start + size / 2 or (not keeps_larger and at == start + (size - 1) / 2) {
        reading_of(extremes.smallest)
      } else if keeps_larger and at == start {
        reading_of(extremes.largest)
      } else {
        stored[at]
      },
    )
  }

  claim is_halved(before, after, start, size, keeps_larger, extremes)

  stray_is_placed(before, start, size, 0)
  stray_is_placed(before, start, size, size - 1)
  prove every pair in 0..size / 2 {
    is_at_place(
      key_of(after[start + pair]),
      before[start..start + size],
      2 * pair + Int(not keeps_larger),
    )
  } by {
    spec place = 2 * pair + Int(not keeps_larger)
    stray_is_placed(before, start, size, place)
  }
}

proof fn order_is_ignored(key: Key, a: [F32], b: [F32], place: Int) {
  require is_at_place(key, a, place), is_permutation(a, b)
  claim is_at_place(key, b, place)
}
