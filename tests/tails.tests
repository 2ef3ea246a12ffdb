// Rare high readings can be hidden or magnified, but only within the limit that README.md gives.

import bladesketch { Sketch }
import ./saving { sketch_of }

const readme: [u8] = embed "../README.md"

// Returns the share of the count by which README.md says that a rank may be off.
fn stated_limit() -> F64 {
  (before, after) = readme.cut_bytes("% of the count, in either direction")
  if after is none { panic("README.md gives no limit as a share of the count") }
  percent = before.cut_last(' ').1?.to_float() else panic("the limit is a number")
  percent / 100.0
}

test "thirty million high readings among thirty billion can rank as 128, within the limit" {
  var sketch = Sketch.new(1)
  sketch.add_repeated(50.0, 30_000_000)
  for v in 1..=300 { sketch.add_repeated(F32(v) / 100.0, 100_000_000) }
  expect sketch.count == 30_030_000_000 and sketch.largest() == 50.0

  rank = sketch.rank(10.0) else panic("the sketch has readings")
  expect rank.to_fixed(10) == "0.9999999957" and rank == F64(sketch.count - 128) / F64(sketch.count)
  expect rank - 30_000.0 / 30_030.0 <= stated_limit()
}

test "ten spikes among 55,556 readings can become the 99.9th percentile, within the limit" {
  readings = List.filled_by(55_556, i => {
    if i % 5556 == 0 { F32(50) } else { F32(7919 * i % 55_579) / 55_579.0 }
  })

  expect readings.count(reading => reading >= 1.0) == 10 and readings.sorted()[55_500] < 1.0
  expect sketch_of(readings, 3).quantile(0.999) == 50.0
  expect 55_546.0 / 55_556.0 - 0.999 <= stated_limit()
}
