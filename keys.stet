// Keys are integers in the same order as the readings. Unlike floats, they put -0.0 before 0.0, so
// a sort has only one right answer.

pub type Key = i32

pub inline fn key_of(reading: F32) -> Key { flip_if_negative(i32.wrap(reading.bits())) }

pub inline fn reading_of(key: Key) -> F32 { F32.from_bits(u32.wrap(flip_if_negative(key))) }

// A negative float's bits rise as its value falls.
inline fn flip_if_negative(bits: i32) -> i32 { bits ^ ((bits >> 31) & i32.max_value()) }

// The smallest and largest of some keys. The defaults are for no keys, and any key replaces them.
pub data Extremes { smallest: Key = i32.max_value(), largest: Key = i32.min_value() }

pub inline fn Extremes.of_one(key: Key) -> Extremes { Extremes { smallest: key, largest: key } }

pub fn Extremes.is_empty(self) -> Bool { @smallest > @largest }

// These two compare readings and not keys, so that 0.0 and -0.0 are equal.
pub fn Extremes.has_any_at_most(self, limit: F32) -> Bool {
  not @is_empty() and reading_of(@smallest) <= limit
}

pub fn Extremes.has_any_above(self, limit: F32) -> Bool {
  not @is_empty() and reading_of(@largest) > limit
}

pub fn Extremes.including(self, other: Extremes) -> Extremes {
  Extremes { smallest: min(@smallest, other.smallest), largest: max(@largest, other.largest) }
}
