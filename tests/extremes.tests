// Checks that ranks and percentiles agree with the exact extremes, even once those are dropped.

import bladesketch { Fraction, Sketch }
import random
import ./helpers { almost_one, one_to, sketch_of }

// The last reading forces a compaction, which drops 1 with seed 1, and 1,024 with seed 2.
fn compacted_once(seed: Int) -> Sketch { sketch_of(one_to(1024) + [500.0], seed) }

test "a largest reading that was dropped still counts" {
  sketch = compacted_once(2)
  expect sketch.rank(1023.0) == 1024.0 / 1025.0 and sketch.rank(1023.5) == 1024.0 / 1025.0
  expect sketch.rank(1022.0) == 1023.0 / 1025.0 and sketch.rank(1024.0) == 1.0
  expect sketch.quantile(0.9995) == 1024.0 and sketch.quantile(1024.0 / 1025.0) == 1023.0
}

test "a smallest reading that was dropped still counts" {
  sketch = compacted_once(1)
  expect sketch.rank(1.0) == 1.0 / 1025.0 and sketch.rank(1.5) == 1.0 / 1025.0
  expect sketch.rank(0.5) == 0.0 and sketch.rank(2.0) == 2.0 / 1025.0
  expect sketch.quantile(0.0005) == 1.0 and sketch.quantile(1.0 / 1025.0) == 1.0
  expect sketch.quantile(0.001) == 2.0
}

test "a dropped extreme still counts after a merge" {
  var sketch = Sketch.new(7)
  sketch.merge(compacted_once(2))
  expect sketch.rank(1023.0) == 1024.0 / 1025.0 and sketch.quantile(0.9995) == 1024.0
}

test "rare spikes show over a limit, though all of them were dropped" {
  sketch = sketch_of(List.filled_by(55_560, i => F32(if i % 1389 == 0 { 100 } else { i % 10 })), 1)
  expect sketch.rank(50.0) == 55_559.0 / 55_560.0
  expect sketch.quantile(0.99999) == 100.0 and sketch.quantile(0.95) == 9.0
}

test "a higher reading isn't lost in rounding" {
  var sketch = sketch_of([1.0], 1)
  for _ in 0..60 { sketch.merge(sketch) }
  sketch.add(2.0)
  expect sketch.count == (1 << 60) + 1
  expect sketch.rank(1.0) == almost_one and sketch.rank(2.0) == 1.0
  expect sketch.quantile(almost_one) == 1.0 and sketch.quantile(1.0) == 2.0
}

test "an infinity that was dropped still counts" {
  infinity = F32.infinity()
  sketch = sketch_of([-infinity, infinity] + List.filled(1023, F32(2.5)), 2)
  expect sketch.rank(2.5) == 1024.0 / 1025.0 and sketch.rank(infinity) == 1.0
  expect sketch.quantile(0.9995) == infinity
}

test "the zeros share a rank when they're the extremes" {
  sketch = sketch_of(List.filled_by(2000, i => if i % 2 == 0 { F32(-0.0) } else { 0.0 }), 1)
  expect sketch.rank(-0.0) == 1.0 and sketch.rank(0.0) == 1.0 and sketch.rank(-1.0) == 0.0
  expect sketch.quantile(0.0001)?.bits() == F32(-0.0).bits()
  expect sketch.quantile(0.9999)?.bits() == F32(0.0).bits()
}

test "a dropped zero has the rank of the other zero" {
  seed = each(1, 2)
  lowest = sketch_of([F32(0)] + List.filled(1024, F32(1)), seed)
  highest = sketch_of([F32(0)] + List.filled(1024, F32(-1)), seed)
  expect lowest.rank(-0.0) == lowest.rank(0.0) and lowest.rank(-0.0) != 0.0
  expect highest.rank(-0.0) == 1.0 and highest.rank(-1.0) != 1.0
}

type Doublings = Int where 0 <= it <= 51

// This knows nothing of weights. It only holds the answers against the readings, and each other.
test "no answer denies a reading or another answer, at any count" (
  seed: Int,
  doublings: Doublings,
  late: F32?,
  fraction: Fraction,
) {
  var rng = random.new(seed)
  var readings = List.filled_by(1 + rng.below(4000), _ => F32(rng.normal()))
  var sketch = sketch_of(readings, seed)
  for _ in 0..doublings { sketch.merge(sketch) }
  if late is some(reading) and not reading.is_nan() {
    sketch.add(reading)
    readings.push(reading)
  }

  readings.sort()
  var last_rank = 0.0
  for limit in ([-F32.infinity()] + readings.first_items(3) + readings.last_items(3)).sorted() {
    rank = sketch.rank(limit) else panic("the sketch has readings")
    expect (rank == 1.0) == readings.all(reading => reading <= limit)
    expect (rank == 0.0) == readings.all(reading => reading > limit)
    expect rank >= last_rank
    last_rank = rank
  }

  one = 1.0 / F64(sketch.count)
  var last_found = -F32.infinity()
  for asked in [0.0, one / 2.0, one, fraction, 1.0 - one / 2.0, almost_one, 1.0].sorted() {
    found = sketch.quantile(asked) else panic("the sketch has readings")
    expect found >= last_found and sketch.rank(found) is some(rank) and rank >= asked
    last_found = found
  }
}
