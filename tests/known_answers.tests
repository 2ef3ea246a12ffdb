// Exact answers and saved bytes for some seeds. A change that moves one of these changes what users
// get from the same calls, even if the plain sketch is changed to match.

import bladesketch { Sketch }
import ./format { Form }
import ./helpers { almost_one, one_to, saved, scrambled, sketch_of, stored_in }

fn checksum_of(sketch: Sketch) -> u32 {
  bytes = saved(sketch)
  bytes.load_le32(bytes.size - 4)
}

test "a full sketch isn't compacted for a NaN, and is for the next reading" {
  var sketch = sketch_of(one_to(1024), 1)
  before = saved(sketch)
  expect before.size == 4279
  expect sketch.add(F32.nan()) fails :not_a_number
  expect saved(sketch) == before

  sketch.add(1025.0)
  expect saved(sketch).size == 2235
  expect stored_in(sketch).map(entry => entry.1).sorted() == [1] + List.filled(512, 2)
}

test "merging in an empty sketch changes only the coins and the checksum" {
  var sketch = sketch_of(one_to(100), 1)
  before = saved(sketch)
  sketch.merge(Sketch.new(2))
  expect sketch.count == 100 and sketch.quantile(0.5) == 50.0

  after = saved(sketch)
  expect before.size == 583 and after.size == 583
  expect after[..21] == before[..21] and after[53..579] == before[53..579]
  expect after[21..53] != before[21..53] and after[579..] != before[579..]
}

fn sketch_of_repeats(reading: F32, times: Int, seed: Int) -> Sketch {
  var sketch = Sketch.new(seed)
  sketch.add_repeated(reading, times)
  sketch
}

test "a merge may reach the largest count, and not pass it" {
  var sketch = sketch_of_repeats(1.0, 1 << 62, seed: 1)
  before = saved(sketch)
  expect sketch.merge(sketch_of_repeats(2.0, 1 << 62, seed: 3)) fails :too_many_readings
  expect saved(sketch) == before

  sketch.merge(sketch_of_repeats(2.0, (1 << 62) - 1, seed: 2))
  expect sketch.count == Int.max_value()
  expect sketch.quantile(0.25) == 1.0 and sketch.quantile(0.75) == 2.0

  sketch.merge(Sketch.new(4))
  expect sketch.count == Int.max_value()
  expect sketch.add(3.0) fails :too_many_readings
}

test "any whole number is a seed" {
  (seed, median, high, checksum) = each(
    (0, 50_123, 95_309, 0x1870_9660),
    (-1, 49_936, 94_785, 0xce4e_b6bc),
    (Int.min_value(), 50_047, 95_130, 0xea39_abf0),
    (Int.max_value(), 49_838, 94_786, 0xeac6_bca2),
  )
  sketch = sketch_of(scrambled(100_000), seed)
  expect sketch.quantile(0.5) == F32(median) and sketch.quantile(0.95) == F32(high)
  expect sketch.saved_size() == 4231 and checksum_of(sketch) == checksum
}

test "forty blades of growing sizes roll up to these very bytes" {
  set_time_limit(120s)
  var whole_farm = Sketch.new(-1)
  for b in 1..=40 { whole_farm.merge(sketch_of(scrambled(37 * b * b), b)) }
  expect whole_farm.count == 819_180
  expect whole_farm.smallest() == 0.0 and whole_farm.largest() == 100_002.0
  expect whole_farm.quantile(0.5) == 50_046.0 and whole_farm.quantile(0.95) == 94_971.0
  expect whole_farm.saved_size() == 4167 and checksum_of(whole_farm) == 0x03a8_9718
}

test "one reading on the highest level loads, and ranks between its extremes" {
  var levels = List.filled(63, List<F32>())
  levels[62].push(5.0)
  bytes = Form { count: 1 << 62, smallest: 1.0, largest: 9.0, coins: (1, 2, 3, 4), levels }.bytes()
  (sketch, used) = Sketch.load(bytes)
  expect bytes.size == 187 and used == 187 and saved(sketch) == bytes
  expect sketch.quantile(0.0) == 1.0 and sketch.quantile(0.5) == 5.0 and sketch.quantile(1.0) == 9.0

  one_share = 1.0 / F64(1 << 62)
  expect sketch.rank(0.5) == 0.0 and sketch.rank(1.0) == one_share and sketch.rank(4.0) == one_share
  expect sketch.rank(5.0) == almost_one and sketch.rank(8.0) == almost_one
  expect sketch.rank(9.0) == 1.0
}
