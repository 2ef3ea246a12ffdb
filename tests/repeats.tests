// Adds a reading many times in one call.

import bladesketch { Sketch }
import ./helpers { one_to, reloaded, saved, scrambled, sketch_of, stored_in, total_weight }

test "a reading that's added a billion times is counted a billion times" {
  var sketch = Sketch.new(1)
  sketch.add_repeated(2.5, 1_000_000_000)
  expect sketch.count == 1_000_000_000 and total_weight(sketch) == 1_000_000_000
  expect sketch.smallest() == 2.5 and sketch.largest() == 2.5 and sketch.quantile(0.5) == 2.5
  expect sketch.rank(2.5) == 1.0 and sketch.rank(2.4) == 0.0
}

test "a histogram of three bins has their percentiles" {
  var sketch = Sketch.new(1)
  sketch.add_repeated(1.0, 900_000)
  sketch.add_repeated(2.0, 70_000)
  sketch.add_repeated(3.0, 30_000)
  expect sketch.count == 1_000_000
  expect sketch.quantile(0.5) == 1.0 and sketch.quantile(0.95) == 2.0
  expect sketch.quantile(0.99) == 3.0
  expect sketch.rank(1.0) is some(rank) and (rank - 0.9).abs() <= 0.01
}

test "a histogram of twenty thousand bins has percentiles within a percent" {
  var sketch = Sketch.new(1)
  for v in reverse 1..=20_000 { sketch.add_repeated(F32(v), v) }
  expect sketch.count == 200_010_000 and sketch.smallest() == 1.0 and sketch.largest() == 20_000.0
  expect sketch.quantile(0.5) is some(median) and 14_000.0 <= median <= 14_283.0
  expect sketch.quantile(0.95) is some(high) and 19_391.0 <= high <= 19_596.0
}

test "a parked blade's sketch takes in one of single readings" {
  var sketch = Sketch.new(1)
  sketch.add_repeated(0.0, 100_000)
  sketch.merge(sketch_of(one_to(100_000), 2))
  expect sketch.count == 200_000 and sketch.smallest() == 0.0 and sketch.largest() == 100_000.0
  expect sketch.quantile(0.25) == 0.0
  expect sketch.quantile(0.95) is some(high) and 88_000.0 <= high <= 92_000.0
}

test "adding each reading once is the same as single adds" {
  readings = scrambled(100_000)
  var sketch = Sketch.new(1)
  for reading in readings { sketch.add_repeated(reading, 1) }
  expect stored_in(sketch).size == 1012
  expect sketch.quantile(0.5) == 49_981.0 and sketch.quantile(0.95) == 94_843.0
  expect saved(sketch) == saved(sketch_of(readings, 1))
}

test "adding a reading no times changes nothing, and nor does a NaN" {
  var sketch = sketch_of(one_to(2000), 1)
  before = saved(sketch)
  sketch.add_repeated(9999.0, 0)
  expect sketch.add_repeated(F32.nan(), 0) fails :not_a_number
  expect sketch.add_repeated(F32.nan(), 5000) fails :not_a_number
  expect sketch.count == 2000 and stored_in(sketch).size == 656
  expect sketch.largest() == 2000.0 and sketch.quantile(0.5) == 998.0
  expect saved(sketch) == before
}

test "a new sketch that's given a reading no times still has no answers" {
  var sketch = Sketch.new(1)
  sketch.add_repeated(5.0, 0)
  expect sketch.smallest() is none and sketch.largest() is none
  expect sketch.quantile(0.5) is none and sketch.rank(5.0) is none
}

test "a call that would pass the largest count adds none of its readings" {
  var sketch = Sketch.new(1)
  sketch.add_repeated(7.0, Int.max_value() - 1)
  before = saved(sketch)
  expect sketch.add_repeated(8.0, 2) fails :too_many_readings
  expect sketch.add_repeated(8.0, Int.max_value()) fails :too_many_readings
  expect sketch.add_repeated(F32.nan(), 2) fails :not_a_number
  expect sketch.count == Int.max_value() - 1 and sketch.largest() == 7.0 and saved(sketch) == before

  sketch.add_repeated(8.0, 1)
  sketch.add_repeated(9.0, 0)
  expect sketch.count == Int.max_value() and sketch.largest() == 8.0
  expect sketch.quantile(0.5) == 7.0 and sketch.rank(7.0) == F64(1).nextafter(0.0)
}

// Loading is strictest up to a count of 1,024, and wants every reading on level 0.
test "up to 1,024 readings are stored just as single adds would store them" {
  (singles, total) = (each(0, 1, 500), each(502, 512, 1023, 1024))
  var sketch = sketch_of(one_to(singles), 1)
  sketch.add_repeated(0.5, total - singles)
  expect saved(reloaded(sketch))
    == saved(sketch_of(one_to(singles) + List.filled(total - singles, F32(0.5)), 1))
}

test "any number of times is counted exactly, whatever the sketch held" {
  (singles, power) = (each(0, 1024), 1 << each(0..63))
  var sketch = sketch_of(one_to(singles), 1)
  times = min(each(power, power + 1, power + (power - 1)), Int.max_value() - singles)
  sketch.add_repeated(-1.0, times)
  expect sketch.count == singles + times and total_weight(sketch) == singles + times
  expect reloaded(sketch).smallest() == -1.0
}
