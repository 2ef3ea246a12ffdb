// Rare high readings can be hidden or magnified, but only within the limit that README.md gives.

import bladesketch { Fraction, Sketch }
import random
import ./helpers { sketch_of, tolerance }

const readme: [u8] = embed "../README.md"

test "README.md gives the limit that's tested here" {
  expect readme.contains(
    "A rank may be off by {100.0 * tolerance}% of the count, in either direction"
  )
}

test "thirty million high readings among thirty billion can rank as 128, within the limit" {
  var sketch = Sketch.new(1)
  sketch.add_repeated(50.0, 30_000_000)
  for v in 1..=300 { sketch.add_repeated(F32(v) / 100.0, 100_000_000) }
  expect sketch.count == 30_030_000_000 and sketch.largest() == 50.0

  rank = sketch.rank(10.0) else panic("the sketch has readings")
  expect rank.to_fixed(10) == "0.9999999957" and rank == F64(sketch.count - 128) / F64(sketch.count)
  expect rank - 30_000.0 / 30_030.0 <= tolerance
}

test "ten spikes among 55,556 readings can become the 99.9th percentile, within the limit" {
  readings = List.filled_by(55_556, i => {
    if i % 5556 == 0 { F32(50) } else { F32(7919 * i % 55_579) / 55_579.0 }
  })

  expect readings.count(reading => reading >= 1.0) == 10 and readings.sorted()[55_500] < 1.0
  expect sketch_of(readings, 3).quantile(0.999) == 50.0
  expect 55_546.0 / 55_556.0 - 0.999 <= tolerance
}

// There are from none to a tenth as many spikes as other readings, on either side of those.
test "a tail of any size is hidden or magnified by no more than the limit" (
  seed: Int,
  is_low: Bool,
  is_histogram: Bool,
) {
  set_time_limit(120s)
  var rng = random.new(seed), sketch = Sketch.new(seed), below_zero = 0
  (spike_chance, sign) = (0.1 / F64(1 << rng.below(12)), F32(if is_low { -1 } else { 1 }))
  for _ in 0..if is_histogram { 2000 } else { 20_000 } {
    reading = sign * if rng.chance(spike_chance) { 50.0 } else { F32(rng.float()) - 2.0 }
    times = if is_histogram { rng.below(100_000_000) } else { 1 }
    sketch.add_repeated(reading, times)
    if reading < 0.0 { below_zero += times }
  }

  truth = F64(below_zero) / F64(sketch.count)
  expect sketch.rank(0.0) is some(rank) and (rank - truth).abs() <= tolerance
  if Fraction.of(truth - tolerance) is some(lower) {
    expect sketch.quantile(lower) is some(found) and found < 0.0
  }

  if Fraction.of(truth + tolerance) is some(higher) {
    expect sketch.quantile(higher) is some(found) and found > 0.0
  }
}
