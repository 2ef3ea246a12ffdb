import random

fn sketch_of(readings: [F32], seed: Int = 1) -> Sketch {
  var sketch = Sketch.new(seed)
  for reading in readings { sketch.add(reading) }
  sketch
}

fn noise(count: Size, seed: Int) -> List<F32> {
  var rng = random.new(seed)
  List.filled_by(count, _ => F32(rng.normal()))
}

// Checks all that a sketch has to get exactly right about the readings that it was given.
fn expect_summarises(sketch: Sketch, readings: [F32]) {
  expect sketch.count == readings.size
  expect sketch.smallest() == readings.min() and sketch.largest() == readings.max()

  var unclaimed = Map<u32, Int>(), total_weight = 0
  for reading in readings { unclaimed.increment(reading.bits()) }
  sketch.each_stored((reading, weight) => {
    total_weight += weight
    unclaimed.get_or_insert(reading.bits(), 0) -= 1
  })

  expect total_weight == readings.size
  expect unclaimed.all((_, copies) => copies >= 0)
}

test "an empty sketch has no extremes" {
  sketch = Sketch.new(1)
  expect sketch.count == 0 and sketch.smallest() is none and sketch.largest() is none
}

test "weights and extremes are exact on either side of a compaction" {
  readings = noise(each(1, 1023, 1024, 1025, 1536, 1537, 50_000), 7)
  expect_summarises(sketch_of(readings), readings)
}

test "weights and extremes are exact for any stream" (count: u16, seed: Int) {
  readings = noise(count / 8, seed)
  expect_summarises(sketch_of(readings, seed), readings)
}

test "any number can be a reading" (readings: List<F32>) {
  numbers = readings.filter(reading => not reading.is_nan())
  expect_summarises(sketch_of(numbers), numbers)
}

test "NaN is refused, and changes nothing" {
  var sketch = sketch_of([2.0, 1.0])
  expect sketch.add(F32.nan()) fails :not_a_number
  expect_summarises(sketch, [2.0, 1.0])
}
