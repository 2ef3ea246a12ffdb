import random
import ./tests/helpers { sketch_of, stored_in, tallest_sketch, total_weight }

fn noise(count: Size, seed: Int) -> List<F32> {
  var rng = random.new(seed)
  List.filled_by(count, _ => F32(rng.normal()))
}

// Checks all that a sketch has to get exactly right about the readings that it was given.
fn expect_summarises(sketch: Sketch, readings: [F32]) {
  expect sketch.count == readings.size
  expect sketch.smallest() == readings.min() and sketch.largest() == readings.max()

  var unclaimed = Map<u32, Int>()
  for reading in readings { unclaimed.increment(reading.bits()) }
  for (reading, _) in stored_in(sketch) { unclaimed.get_or_insert(reading.bits(), 0) -= 1 }

  expect total_weight(sketch) == readings.size
  expect unclaimed.all((_, copies) => copies >= 0)
}

test "an empty sketch has no answers" {
  sketch = Sketch.new(1)
  expect sketch.count == 0 and sketch.smallest() is none and sketch.largest() is none
  expect sketch.rank(1.0) is none and sketch.quantile(each(0.0, 0.5, 1.0)) is none
}

test "weights and extremes are exact on either side of a compaction" {
  readings = noise(each(1, 1023, 1024, 1025, 1536, 1537, 50_000), 7)
  expect_summarises(sketch_of(readings), readings)
}

test "weights and extremes are exact for any stream" (count: u16, seed: Int) {
  readings = noise(count / 8, seed)
  expect_summarises(sketch_of(readings, seed), readings)
}

test "any number can be a reading" (readings: List<F32>) {
  numbers = readings.filter(reading => not reading.is_nan())
  expect_summarises(sketch_of(numbers), numbers)
}

test "NaN is refused, and changes nothing" {
  var sketch = sketch_of([2.0, 1.0])
  expect sketch.add(F32.nan()) fails :not_a_number
  expect sketch.rank(F32.nan()) fails :not_a_number
  expect_summarises(sketch, [2.0, 1.0])
}

test "a refusal says why" {
  expect "{Refused.not_a_number}" == "a reading is NaN, which has no rank"
  expect "{Refused.too_many_readings}" == "a sketch can't count more than 2^63 - 1 readings"
}

type Stopped { visits: Int }

test "a visit that fails is the last one, and the caller gets its failure" {
  sketch = sketch_of(noise(5000, 1))
  last = each(1, 2, 300, stored_in(sketch).size)
  var visits = 0
  expect sketch.each_stored((_, _) => {
    visits += 1
    if visits >= last { fail Stopped { visits } }
  }) fails Stopped { visits: last }

  expect visits == last
}

test "the percentiles of 1 to 100 are those numbers" {
  sketch = sketch_of(List.filled_by(100, i => F32(100 - i)))
  for percent in 1..=100 {
    expect sketch.quantile(F64(percent) / 100.0) == F32(percent)
    expect sketch.rank(F32(percent)) == F64(percent) / 100.0
  }

  expect sketch.quantile(0.0) == 1.0 and sketch.quantile(0.955) == 96.0
  expect sketch.rank(0.5) == 0.0 and sketch.rank(95.5) == 0.95 and sketch.rank(500.0) == 1.0
}

test "both zeros have the same rank, and the infinities rank at the ends" {
  infinity = F32.infinity()
  sketch = sketch_of([0.0, infinity, -0.0, -infinity])
  expect sketch.rank(0.0) == 0.75 and sketch.rank(-0.0) == 0.75
  expect sketch.rank(-infinity) == 0.25 and sketch.rank(infinity) == 1.0
  expect sketch.quantile(0.25) == -infinity and sketch.quantile(0.76) == infinity
}

test "a short stream is ranked exactly" (first: F32, rest: List<F32>, probe: F32) {
  readings = ([first] + rest).filter(reading => not reading.is_nan())
  if readings.is_empty() or probe.is_nan() { return }
  at_most = readings.count(reading => reading <= probe)
  expect sketch_of(readings).rank(probe) == F64(at_most) / F64(readings.size)
}

// The plain way to find a quantile: sort what's stored, and add up weights until there's enough.
fn plain_quantile(sketch: Sketch, percent: Int) -> F32? {
  var weight_so_far = 0
  for (reading, weight) in stored_in(sketch).sorted_by(entry => entry.0) {
    weight_so_far += weight
    if weight_so_far * 100 >= percent * sketch.count { return reading }
  }

  none
}

test "quantiles match the plain way, and end at the exact extremes" (count: u16, seed: Int) {
  readings = noise(count / 8, seed)
  sketch = sketch_of(readings, seed)
  expect sketch.quantile(0.0) == readings.min() and sketch.quantile(1.0) == readings.max()
  for percent in [1, 25, 50, 95, 99] {
    expect sketch.quantile(F64(percent) / 100.0) == plain_quantile(sketch, percent)
  }
}

test "a higher percentile is never a lower reading" (a: Fraction, b: Fraction) {
  readings = noise(2000, 3)
  sketch = sketch_of(readings)
  lower = sketch.quantile(min(a, b)) else panic("the sketch has readings")
  higher = sketch.quantile(max(a, b)) else panic("the sketch has readings")
  expect lower <= higher and readings.has(lower) and readings.has(higher)
}

type Blade = first | second | third
type Step = add(Blade, u8) | merge(Blade, Blade)
type Steps = List<Step> where it.size <= 10

test "any mix of adds and merges agrees with plain lists" (steps: Steps) {
  var sketches = List.filled_by(3, seed => Sketch.new(seed)), lists = List.filled(3, List<F32>())
  for seed, step in steps {
    match step {
      :add(blade, tens) => for reading in noise(10 * Int(tens), seed) {
        sketches[Int(blade)].add(reading)
        lists[Int(blade)].push(reading)
      }
      :merge(into, from) => {
        sketches[Int(into)].merge(sketches[Int(from)])
        lists[Int(into)] = lists[Int(into)] + lists[Int(from)]
      }
    }
  }

  for at, sketch in sketches { expect_summarises(sketch, lists[at]) }
}

test "sketches of any two heights merge" {
  ours = noise(each(0, 5, 1024, 9000), 1)
  theirs = noise(each(0, 5, 1024, 9000), 2)
  var sketch = sketch_of(ours, 1)
  sketch.merge(sketch_of(theirs, 2))
  expect_summarises(sketch, ours + theirs)
}

test "a sketch counts to the largest Int, and then refuses more" {
  var sketch = tallest_sketch()
  expect sketch.count == Int.max_value()
  expect total_weight(sketch) == Int.max_value()

  // Half of the readings are 0, a quarter are 1, and so on.
  expect sketch.quantile(0.4) == 0.0 and sketch.quantile(0.95) == 4.0
  expect sketch.quantile(1.0) == 62.0

  before = sketch
  expect sketch.add(-1.0) fails :too_many_readings
  expect sketch.merge(sketch_of([99.0])) fails :too_many_readings
  expect sketch.count == before.count and stored_in(sketch) == stored_in(before)
  expect sketch.smallest() == 0.0 and sketch.largest() == 62.0
}

test "the seed decides which readings are kept" {
  readings = noise(20_000, 1)
  expect stored_in(sketch_of(readings, 5)) == stored_in(sketch_of(readings, 5))
  expect stored_in(sketch_of(readings, 5)) != stored_in(sketch_of(readings, 6))
}
