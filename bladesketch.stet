// Estimates the percentiles of a stream of readings, in a few kilobytes and without allocating.

pub module

import ./compactors { Stack }

// Why a call was refused. It has then changed nothing.
pub type Refused = not_a_number | too_many_readings

Refused is Shown {
  fn text(self) -> Text {
    match self {
      :not_a_number => "a reading is NaN, which has no rank"
      :too_many_readings => "a sketch can't count more than 2^63 - 1 readings"
    }
  }
}

// Readings are stored as keys, which are integers in the same order (`F32.ordered_bits`).
pub type Sketch {
  stack: Stack,
  // The number of readings so far.
  pub readonly count: Int,
  // Until the first reading, these are at the wrong ends of their range, so any key replaces them.
  smallest_key: u32,
  largest_key: u32,
}

// Returns an empty sketch. The same seed and the same calls always give the same answers.
pub fn Sketch.new(seed: Int) -> Sketch {
  Sketch { stack: Stack.new(seed), count: 0, smallest_key: u32.max_value(), largest_key: 0 }
}

pub fn Sketch.add(edit self, reading: F32) fails Refused {
  claim never allocates

  if reading.is_nan() { fail :not_a_number }
  @count = @count.checked_add(1) else fail :too_many_readings
  key = reading.ordered_bits()
  @smallest_key = min(@smallest_key, key)
  @largest_key = max(@largest_key, key)
  @stack.push(key)
}

// Returns exactly the smallest reading, or none if the sketch is empty.
pub fn Sketch.smallest(self) -> F32? {
  if @count == 0 { none } else { F32.from_ordered_bits(@smallest_key) }
}

// Returns exactly the largest reading, or none if the sketch is empty.
pub fn Sketch.largest(self) -> F32? {
  if @count == 0 { none } else { F32.from_ordered_bits(@largest_key) }
}

// Calls visit with each stored reading and its weight, which is the number of readings that it
// stands for. They come in no particular order.
pub fn Sketch.each_stored<E>(self, visit: fn(F32, Int) fails E) fails E {
  for level in 0..=@stack.top {
    for key in @stack.level(level) { visit(F32.from_ordered_bits(key), 1 << level) }
  }
}
