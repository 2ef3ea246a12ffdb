// Helpers that more than one file of tests uses. This file has no tests of its own.

import bladesketch { Sketch }

// The share of the count by which a rank may be off.
pub const tolerance = 0.01

// The greatest 64-bit float below 1.
pub const almost_one = 0.9999999999999999

pub fn one_to(last: Size) -> List<F32> { List.filled_by(last, i => F32(i + 1)) }

// Returns whole numbers from 0 to 100,002, in a scrambled order.
pub fn scrambled(count: Size) -> List<F32> { List.filled_by(count, i => F32(7919 * i % 100_003)) }

pub fn added(take sketch: Sketch, readings: [F32]) -> Sketch {
  for reading in readings { sketch.add(reading) }
  sketch
}

pub fn sketch_of(readings: [F32], seed: Int = 1) -> Sketch { added(Sketch.new(seed), readings) }

// Returns the tallest stack that there can be, which has the largest count. Half of its readings
// are 0, a quarter are 1, and so on up to 62.
pub fn tallest_sketch() -> Sketch {
  var sketch = Sketch.new(1)
  for step in 0..63 {
    sketch.merge(sketch)
    sketch.add(F32(step))
  }

  sketch
}

// Returns each stored reading with its weight, in the order that they're visited.
pub fn stored_in(sketch: Sketch) -> List<(F32, Int)> {
  var stored = List<(F32, Int)>()
  sketch.each_stored((reading, weight) => stored.push((reading, weight)))
  stored
}

pub fn total_weight(sketch: Sketch) -> Int { stored_in(sketch).sum(((_, weight)) => weight) }

pub fn saved(sketch: Sketch) -> List<u8> {
  var bytes = List.filled(sketch.saved_size(), u8(0))
  expect sketch.save(edit bytes) == bytes.size
  bytes
}

pub fn reloaded(sketch: Sketch) -> Sketch {
  bytes = saved(sketch)
  (loaded, used) = Sketch.load(bytes)
  expect used == bytes.size and saved(loaded) == bytes
  loaded
}
