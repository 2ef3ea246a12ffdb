// Halves a level: sorts it, and keeps one reading of each pair. That's most of a sketch's work.

part proofs/network

import lanes
import cpu/simd512
import ./columns
import ./keys { Extremes, Key, key_of, reading_of }
import ./pieces { Pieces, block_size, sorted_key_is_placed, spare_rows }
import ./rows {
  Readings, Row, RowStart, is_at_place, key_at, load, padding, placed_key_is_real, tally, row_of,
  slots, store, width,
}
import ./runs

// Sorts `size` readings, largest first, and gathers one of each pair at the start of their slots.
// The smallest comes after those, since it has no partner if the size is odd. It returns their
// extremes.
pub simd fn halve(
  edit readings: Readings,
  start: Size,
  size: Size,
  keeps_larger: Bool,
) -> Extremes {
  require size >= 2, start + size <= slots
  claim is_halved(old readings, readings, start, size, keeps_larger, result)

  simd512.enable()

  // Each step of this ladder picks a network by its rows, and by how many of them are sure to be
  // full. `sort_block` in pieces.stet has the same steps, so tune both together. They can't share
  // them, since those numbers must be constants for the keys to stay in registers, and a closure
  // can't take a different number of rows at each step.
  if size <= 32 {
    return halve_block<2, 0>(edit readings, start, size, keeps_larger)
  }

  if start + size < slots and runs.is_one(readings, start + 1, start + size) {
    return halve_run(edit readings, start, size, keeps_larger)
  }

  if size <= 64 {
    return halve_block<4, 2>(edit readings, start, size, keeps_larger)
  }

  if size <= 96 {
    return halve_block<6, 4>(edit readings, start, size, keeps_larger)
  }

  if size <= 128 {
    return halve_block<8, 6>(edit readings, start, size, keeps_larger)
  }

  if size <= 160 {
    return halve_block<10, 8>(edit readings, start, size, keeps_larger)
  }

  if size <= 192 {
    return halve_block<12, 10>(edit readings, start, size, keeps_larger)
  }

  if size <= block_size {
    return halve_block<16, 12>(edit readings, start, size, keeps_larger)
  }

  // Filling the largest scratch space takes a while, and is seldom needed.
  if size <= 512 {
    return halve_pieces<512>(edit readings, start, size, keeps_larger)
  }

  halve_pieces<slots>(edit readings, start, size, keeps_larger)
}

inline fn halve_block<n, whole>(
  edit readings: Readings,
  start: Size,
  size: Size,
  keeps_larger: Bool,
) -> Extremes {
  proved require columns.is_height(n), 2 <= size <= n * width, start + size <= slots
  proved require n == 2 or size >= n / 2 * width
  claim is_halved(old readings, readings, start, size, keeps_larger, result)

  spec level = readings[start..start + size]
  sorted = columns.sorted<n, whole>(readings, start, size)

  // The number of rows is even, so alternate keys are on alternate rows.
  var kept = [[i32(0); width]; n / 2]
  for r in 0..n / 2 { kept[r] = sorted[2 * r + Int(not keeps_larger)] }
  survivors = columns.along_rows(kept)
  prove every pair in 0..size / 2 {
    is_at_place(key_at(survivors, pair), level, 2 * pair + Int(not keeps_larger))
  }

  // What follows the last survivor lands in slots that are being freed, unless the level is tiny.
  if size >= width {
    for r in 0..n / 2 { store(edit readings, start + r * width, survivors[r]) }
  } else {
    lanes.store_partial(edit readings, start, size, readings_of(survivors[0]), 0.0)
  }

  // Either way, every survivor has been stored.
  prove every pair in 0..size / 2 {
    identical(readings[start + pair], reading_of(key_at(survivors, pair)))
  } by {
    // Each row was stored by itself.
    cases pair / width
  }

  smallest = sorted[(size - 1) % n][(size - 1) / n]
  readings[start + size / 2] = reading_of(smallest)
  prove every pair in 0..size / 2 { key_of(readings[start + pair]) == key_at(survivors, pair) } by {
    placed_key_is_real(key_at(survivors, pair), level, 2 * pair + Int(not keeps_larger))
  }

  proof placed_key_is_real(smallest, level, size - 1)
  Extremes { smallest, largest: sorted[0][0] }
}

inline fn readings_of(row: Row) -> [F32; width] {
  var numbers = [F32(0); width]
  for k in 0..width { numbers[k] = reading_of(row[k]) }
  numbers
}

// Halves a level that's in order apart from its first reading. That's usual for a low level, which
// has the survivors of one compaction after what was left over from its own last one.
inline fn halve_run(
  edit readings: Readings,
  start: Size,
  size: Size,
  keeps_larger: Bool,
) -> Extremes {
  require size > 2 * width, start + size < slots
  proved require runs.is_run(readings, start + 1, start + size)
  claim is_halved(old readings, readings, start, size, keeps_larger, result)

  stray = key_of(readings[start])
  largest = max(stray, key_of(readings[start + 1]))
  smallest = min(stray, key_of(readings[start + size - 1]))

  // The last row overlaps the one before it, so it's read before any is written.
  first = start + Int(not keeps_larger)
  pairs = size / 2
  last_row = alternate_keys(readings, first + 2 * (pairs - width), stray)
  spec var done = 0
  for pair in 0..pairs - width by width {
    invariant done == pair
    invariant done < pairs and has_alternate_keys(old readings, readings, start, first, done)

    store(edit readings, start + pair, alternate_keys(readings, first + 2 * pair, stray))
    spec done += width
  }

  store(edit readings, start + pairs - width, last_row)
  spec stored = readings

  // The two ends have no neighbour in the run to be compared with.
  if keeps_larger {
    readings[start] = reading_of(largest)
  } else {
    readings[start + (size - 1) / 2] = reading_of(smallest)
  }

  readings[start + pairs] = reading_of(smallest)
  proof run_is_halved(old readings, stored, readings, start, size, keeps_larger, Extremes {
    smallest,
    largest,
  })

  Extremes { smallest, largest }
}

// Returns every other key of a run as it would be with the stray key put in its place. Each is
// the stray key, unless that's beyond one of the two keys that it would lie between.
inline fn alternate_keys(readings: Readings, at: Size, stray: Key) -> Row {
  require at + 2 * width <= slots
  claim every k in 0..width { result[k] == clamped_key(readings, at + 2 * k, stray) }

  (a, b) = (load(readings, at), load(readings, at + width))
  even = row_of(k => if k < width / 2 { a[2 * k % width] } else { b[2 * k % width] })
  odd = row_of(k => if k < width / 2 { a[2 * k % width + 1] } else { b[2 * k % width + 1] })
  row_of(k => min(even[k], max(odd[k], stray)))
}

// Halves a level that's too large for the registers, in scratch space. Its long runs are merged as
// they are, and only the rest of it is sorted.
simd fn halve_pieces<max_size>(
  edit readings: Readings,
  start: Size,
  size: Size,
  keeps_larger: Bool,
) -> Extremes {
  require block_size < size <= max_size, start + size <= slots
  claim is_halved(old readings, readings, start, size, keeps_larger, result)

  simd512.enable()

  // Runs can take a quarter more rows than their keys fill. The loose readings can leave one more
  // row partly empty, and the spare rows follow that.
  var pieces = Pieces<5 * max_size / (4 * width) + 1 + spare_rows>.new()

  // As each run is taken out, the loose readings before it join those at the start of the level.
  end = start + size
  var loose_end = start, done = start
  while done < end {
    spec taken = done - loose_end

    invariant start <= loose_end <= done <= end
    invariant 4 * width * pieces.height <= 5 * taken and runs.min_long * pieces.count <= taken
    invariant is_permutation(
      pieces.readings() + readings[start..loose_end],
      (old readings)[start..done],
    )
    invariant every at in 0..slots {
      start <= at < done or identical(readings[at], (old readings)[at])
    }

    spec before = readings
    spec stacked = pieces.readings()
    (run_start, run_end) = runs.next_long(readings, done, end)
    if run_start < end { pieces.add_run(readings, run_start, run_end) }
    if loose_end < done { readings.copy_items(done, loose_end, run_start - done) }
    prove identical(
      readings[start..loose_end + run_start - done],
      before[start..loose_end] + (old readings)[done..run_start],
    )
    prove identical(pieces.readings(), stacked + (old readings)[run_start..run_end])
    loose_end += run_start - done
    done = run_end
  }

  spec level = (old readings)[start..end]
  spec shuffled = pieces.readings() + readings[start..loose_end]
  pieces.merge_with(readings, start, loose_end)
  prove every place in 0..size {
    is_at_place(pieces.key_in_order(place), level, place)
      and key_of(reading_of(pieces.key_in_order(place))) == pieces.key_in_order(place)
  } by {
    sorted_key_is_placed(pieces, shuffled, place)
    order_is_ignored(pieces.key_in_order(place), shuffled, level, place)
    placed_key_is_real(pieces.key_in_order(place), level, place)
  }

  for r in 0..size.ceil_div(2 * width) {
    invariant every pair in 0..r * width {
      identical(
        readings[start + pair],
        reading_of(pieces.key_in_order(2 * pair + Int(not keeps_larger))),
      )
    }

    store(edit readings, start + r * width, pieces.alternate_keys(r, is_odd: not keeps_larger))
  }

  smallest = pieces.key(size - 1)
  readings[start + size / 2] = reading_of(smallest)
  Extremes { smallest, largest: pieces.key(0) }
}

// The rest of this file is for claims, and is never compiled.

// Whether a level has been halved just as a full sort would do it, and nothing else has changed.
pub spec fn is_halved(
  before: Readings,
  after: Readings,
  start: Int,
  size: Int,
  keeps_larger: Bool,
  extremes: Extremes,
) -> Bool {
  require 0 <= start, size >= 2, start + size <= slots

  level = before[start..start + size]
  is_at_place(extremes.largest, level, 0)
    and is_at_place(extremes.smallest, level, size - 1)
    and key_of(after[start + size / 2]) == extremes.smallest
    and (every pair in 0..size / 2 {
      is_at_place(key_of(after[start + pair]), level, 2 * pair + Int(not keeps_larger))
    })
    and every at in 0..slots {
      start <= at < start + size or identical(after[at], before[at])
    }
}
