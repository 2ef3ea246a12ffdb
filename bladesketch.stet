// Estimates the percentiles of a stream of readings, in a few kilobytes and without allocating.

pub module

import ./compactors { Stack }

// A share of the readings. The 95th percentile is at 0.95.
pub type Fraction = F64 where 0.0 <= it <= 1.0

// A number of readings.
pub type Count = Int where it >= 0

// Why a call was refused. It has then changed nothing.
pub type Refused = not_a_number | too_many_readings

Refused is Shown {
  fn text(self) -> Text {
    match self {
      :not_a_number => "a reading is NaN, which has no rank"
      :too_many_readings => "a sketch can't count more than 2^63 - 1 readings"
    }
  }
}

// Readings are stored as keys, which are integers in the same order (`F32.ordered_bits`).
pub type Sketch {
  stack: Stack,
  // The number of readings so far.
  pub readonly count: Count,
  // Until the first reading, these are at the wrong ends of their range, so any key replaces them.
  smallest_key: u32,
  largest_key: u32,
}
  // The stored weights always add up to the number of readings.
  claim @stack.weight() == @count
  claim if @count == 0 {
    @smallest_key == u32.max_value() and @largest_key == 0
  } else {
    is_number(@smallest_key) and is_number(@largest_key)
  }

// Returns an empty sketch. The same seed and the same calls always give the same answers.
// Give each sketch a seed of its own, so that their errors tend to cancel when they're merged.
pub fn Sketch.new(seed: Int) -> Sketch {
  claim never allocates
  claim result.count == 0

  Sketch { stack: Stack.new(seed), count: 0, smallest_key: u32.max_value(), largest_key: 0 }
}

// Records one reading, which can be any number, even a negative or infinite one.
pub fn Sketch.add(edit self, reading: F32) fails Refused {
  claim never allocates
  claim never panics
  claim terminates
  claim fails == (reading.is_nan() or old @count == Int.max_value())
  claim if succeeds { @count == old @count + 1 } else { identical(self, old self) }
  claim if succeeds {
    is_lesser(@smallest(), (old self).smallest(), reading)
      and is_greater(@largest(), (old self).largest(), reading)
  }

  if reading.is_nan() { fail :not_a_number }
  @count = @count.checked_add(1) else fail :too_many_readings
  key = reading.ordered_bits()
  @smallest_key = min(@smallest_key, key)
  @largest_key = max(@largest_key, key)
  @stack.push(key)
}

// Makes this a sketch of the other's readings as well as its own.
pub fn Sketch.merge(edit self, other: Sketch) fails Refused {
  claim never allocates
  claim never panics
  claim terminates
  claim fails == (old @count + other.count > Int.max_value())
  claim if succeeds { @count == old @count + other.count } else { identical(self, old self) }
  claim if succeeds {
    is_lesser(@smallest(), (old self).smallest(), other.smallest())
      and is_greater(@largest(), (old self).largest(), other.largest())
  }

  @count = @count.checked_add(other.count) else fail :too_many_readings
  @smallest_key = min(@smallest_key, other.smallest_key)
  @largest_key = max(@largest_key, other.largest_key)
  @stack.merge(other.stack)
}

// Returns exactly the smallest reading, or none if the sketch is empty.
pub fn Sketch.smallest(self) -> F32? {
  if @count == 0 { none } else { F32.from_ordered_bits(@smallest_key) }
}

// Returns exactly the largest reading, or none if the sketch is empty.
pub fn Sketch.largest(self) -> F32? {
  if @count == 0 { none } else { F32.from_ordered_bits(@largest_key) }
}

// Estimates the share of the readings that are at most this one, from 0 to 1. It returns none if
// the sketch is empty.
pub fn Sketch.rank(self, reading: F32) -> F64? fails Refused {
  claim never allocates
  claim never panics
  claim terminates

  if reading.is_nan() { fail :not_a_number }
  if @count == 0 { return none }

  // The two zeros are equal, but -0.0 has the lower key.
  @rank_of_key(if reading == 0.0 { F32(0).ordered_bits() } else { reading.ordered_bits() })
}

// Returns the smallest stored reading whose rank reaches the fraction, or none if the sketch is
// empty. At 0 and 1 it returns the exact extremes, even if a compaction has dropped them.
pub fn Sketch.quantile(self, fraction: Fraction) -> F32? {
  claim never allocates
  claim never panics
  claim terminates

  if @count == 0 { return none }
  if fraction == 1.0 { return @largest() }

  // Bisecting the range of keys takes at most 32 scans, and needs no sorted copy of the levels.
  // It ends at a stored key, since those are the only places where the rank rises.
  var low = @smallest_key, high = @largest_key
  while low < high {
    middle = low + (high - low) / 2
    if @rank_of_key(middle) >= fraction { high = middle } else { low = middle + 1 }
  }

  F32.from_ordered_bits(low)
}

// Ranks are compared as quotients because 7 / 100 is 0.07 in floats, while 0.07 * 100 is over 7.
fn Sketch.rank_of_key(self, key: u32) -> F64 { F64(@stack.weight_at_most(key)) / F64(@count) }

// Calls visit with each stored reading and its weight, which is the number of readings that it
// stands for. They come in no particular order.
pub fn Sketch.each_stored<E>(self, visit: fn(F32, Int) fails E) fails E {
  for level in 0..=@stack.top {
    for key in @stack.level(level) { visit(F32.from_ordered_bits(key), 1 << level) }
  }
}

// The rest of this file is for the claims above, and is never compiled.

spec fn is_number(key: u32) -> Bool { not F32.from_ordered_bits(key).is_nan() }

// Whether `found` is exactly the lesser of two readings, either of which may be missing.
spec fn is_lesser(found: F32?, a: F32?, b: F32?) -> Bool {
  x = a else return identical(found, b)
  y = b else return identical(found, a)
  (identical(found, a) and x <= y) or (identical(found, b) and y <= x)
}

spec fn is_greater(found: F32?, a: F32?, b: F32?) -> Bool {
  x = a else return identical(found, b)
  y = b else return identical(found, a)
  (identical(found, a) and x >= y) or (identical(found, b) and y >= x)
}
