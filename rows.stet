// A row is sixteen keys, which is one vector with AVX-512 and two with AVX2. Each loop over a row
// here becomes an instruction or two, once it's inlined in a `simd fn`.

import ./keys { Key, key_of, reading_of }

pub const width = 16

// The size of a sketch's array.
pub const slots = 1024

pub type Lane = Int where 0 <= it < width
pub type RowStart = Int where 0 <= it <= slots - width
pub type Row = [Key; width]
pub type Readings = [F32; slots]

// Keys are sorted from the largest down, so padding comes after every reading.
pub const padding: Key = i32.min_value()

pub inline fn row_of(key_in: fn(Lane) -> Key) -> Row {
  var row = [Key(0); width]
  for k in 0..width { row[k] = key_in(k) }
  row
}

pub inline fn load(readings: Readings, at: RowStart) -> Row {
  row_of(k => key_of(readings[at + k]))
}

pub inline fn store(edit readings: Readings, at: RowStart, row: Row) {
  claim every i in 0..slots {
    identical(
      readings[i],
      if at <= i < at + width { reading_of(row[i - at]) } else { (old readings)[i] },
    )
  }

  for k in 0..width { readings[at + k] = reading_of(row[k]) }
}

pub inline fn reversed(row: Row) -> Row { row_of(k => row[width - 1 - k]) }

// Returns a mask of the lanes from `first` up to `end`.
pub inline fn lanes_between(first: Size, end: Size) -> u16 {
  require first <= end <= width
  claim result.count_ones() == end - first
  claim every k in 0..width { has_bit(result, k) == (first <= k < end) }

  u16((1 << end) - (1 << first))
}

// Returns the keys of the readings from `start` up to `end`, or of the first sixteen of them. They
// may be in any lanes, and the other lanes are padding.
pub inline fn load_unordered(readings: Readings, start: Size, end: Size) -> Row {
  require start <= 2 * slots, end <= slots
  claim has_keys(result, readings, start, end)

  // A row can't reach past the end of the array, so there it begins early.
  at = min(start, slots - width)
  (first, last) = (i32(start - at), i32(end - at))
  keys = load(readings, at)
  row = row_of(k => if (first <= i32(k)) & (i32(k) < last) { keys[k] } else { padding })
  proof row_has_keys(row, readings, at, start, end)
  row
}

// Returns the larger key of each lane, and the smaller.
pub inline fn ordered(a: Row, b: Row) -> (Row, Row) {
  (row_of(k => max(a[k], b[k])), row_of(k => min(a[k], b[k])))
}

// Compares each lane k with lane k ^ bit, in both rows at once. That takes lanes from both rows, so
// the larger keys end up in the first: a's where k lacks the bit, and b's where it has it.
pub inline fn ordered_across(a: Row, b: Row, bit: Lane) -> (Row, Row) {
  ordered(
    row_of(k => if (k & bit) == 0 { a[k] } else { b[k ^ bit] }),
    row_of(k => if (k & bit) == 0 { a[k ^ bit] } else { b[k] }),
  )
}

// Interleaves the two rows within each group of lanes. The first row of the result comes from the
// groups' lower halves, and the second from their upper halves.
pub inline fn zipped(a: Row, b: Row, group: Int) -> (Row, Row) {
  (zipped_half(a, b, group, 0), zipped_half(a, b, group, group / 2))
}

inline fn zipped_half(a: Row, b: Row, group: Int, offset: Int) -> Row {
  row_of(k => {
    from = (k & ~(group - 1)) + (k & (group - 1)) / 2 + offset
    if (k & 1) == 0 { a[from] } else { b[from] }
  })
}

// The rest of this file is for claims, and is never compiled.

// The number of a mask's lanes that come before this one.
pub spec fn lanes_before(lanes: u16, lane: Int) -> Int {
  require 0 <= lane <= width
  claim 0 <= result <= lane by bits

  (lanes & u16((1 << lane) - 1)).count_ones()
}

pub proof fn lanes_before_step(lanes: u16, lane: Int) {
  require 0 <= lane < width
  claim lanes_before(lanes, lane + 1)
    == lanes_before(lanes, lane) + Int(has_bit(lanes, lane)) by bits
  claim lanes_before(lanes, 0) == 0 and lanes_before(lanes, width) == lanes.count_ones() by bits
}

// Returns a key by its place along the rows.
pub spec fn key_at(rows: [Row], place: Int) -> Key {
  require 0 <= place < rows.size * width

  rows[place / width][place % width]
}

// The number of readings whose keys reach the limit.
pub spec fn tally(readings: [F32], limit: Key) -> Int {
  readings.count(reading => key_of(reading) >= limit)
}

// Whether a key is the one at this place, when the readings' keys are sorted from the largest down
// and followed by padding. That key reaches just those limits that more than `place` of them do.
pub spec fn is_at_place(key: Key, readings: [F32], place: Int) -> Bool {
  opaque

  every limit: Key {
    if limit > padding { (key >= limit) == (place < tally(readings, limit)) }
  }
}

pub proof fn placed_key_is_real(key: Key, readings: [F32], place: Int) {
  require 0 <= place < readings.size, is_at_place(key, readings, place)
  claim any reading in readings { key_of(reading) == key }
  claim key_of(reading_of(key)) == key

  prove tally(readings, padding + 1) == readings.size
  prove key > padding
  prove place < tally(readings, key)

  if key < Key.max_value() { prove tally(readings, key + 1) <= place }
}

// Whether a row has the keys of up to sixteen readings, in any order, and otherwise padding.
pub spec fn has_keys(row: Row, readings: Readings, start: Int, end: Int) -> Bool {
  opaque

  require 0 <= start, 0 <= end <= slots

  every limit: Key {
    if limit > padding {
      row.count(key => key >= limit)
        == tally(readings[min(start, end)..min(start + width, end)], limit)
    }
  }
}

pub proof fn whole_row_has_keys(row: Row, readings: Readings, start: Int, end: Int) {
  require 0 <= start, start + width <= end <= slots
  require every k in 0..width { row[k] == key_of(readings[start + k]) }
  claim has_keys(row, readings, start, end)
}

proof fn row_has_keys(row: Row, readings: Readings, at: Int, start: Int, end: Int) {
  require 0 <= start, at == min(start, slots - width), 0 <= end <= slots
  require every k in 0..width {
    row[k] == if start <= at + k < end { key_of(readings[at + k]) } else { padding }
  }

  claim has_keys(row, readings, start, end)

  prove every limit: Key {
    if limit > padding {
      row.count(key => key >= limit)
        == tally(readings[min(start, end)..min(start + width, end)], limit)
    }
  } by {
    prove every k in 0..=width {
      row[..k].count(key => key >= limit)
        == tally(readings[min(start, end)..min(max(at + k, start), end)], limit)
    }
  }
}
