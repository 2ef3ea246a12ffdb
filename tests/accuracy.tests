// Compares sketches with a full sort of their readings.

import bladesketch { Sketch }
import random
import ./helpers { added, sketch_of, tolerance }

// These strain the estimates, where the shapes in shapes.stet strain the sorting.
type Pattern = noise | rising | falling | closing_in | sawtooth | few_values | rare_spikes

fn readings_of(pattern: Pattern, count: Size) -> List<F32> {
  var rng = random.new(11)
  List.filled_by(count, i => match pattern {
    :noise => F32(rng.normal())
    :rising => F32(i)
    :falling => F32(-i)
    :closing_in => F32(if i % 2 == 0 { i } else { 2 * count - i })
    :sawtooth => F32(i % 512)
    :few_values => F32(rng.below(5))
    :rare_spikes => F32(rng.float() * if rng.chance(0.03) { 1e9 } else { 1.0 })
  })
}

// Expects every percentile, and the rank of every hundredth of the sorted readings, to be within
// one percent of the truth.
fn expect_close_to_full_sort(sketch: Sketch, readings: [F32]) {
  in_order = readings.sorted()
  for percent in 1..100 {
    probe = in_order[percent * in_order.size / 100]
    rank = sketch.rank(probe) else panic("the sketch has readings")
    expect (rank - share(in_order, reading => reading <= probe)).abs() <= tolerance

    // A reading that has ties covers a whole range of ranks.
    fraction = F64(percent) / 100.0
    found = sketch.quantile(fraction) else panic("the sketch has readings")
    expect share(in_order, reading => reading < found) - tolerance <= fraction
    expect share(in_order, reading => reading <= found) + tolerance >= fraction
  }
}

fn share(in_order: [F32], is_counted: fn(F32) -> Bool) -> F64 {
  F64(in_order.partition_point(is_counted)) / F64(in_order.size)
}

test "ranks are within a percent, in whatever order the readings arrive" {
  readings = readings_of(each(Pattern.all), each(3000, 100_000))
  expect_close_to_full_sort(sketch_of(readings, each(1, 2)), readings)
}

// Cuts the readings into runs, and sketches each run.
fn sketches_of(readings: [F32], run_size: Size) -> List<Sketch> {
  var sketches = List<Sketch>()
  for run in readings.chunks(run_size) { sketches.push(sketch_of(run, sketches.size)) }
  sketches
}

fn merged_as_tree(sketches: [Sketch]) -> Sketch {
  require not sketches.is_empty()

  if sketches.size == 1 { return sketches[0] }
  var merged = merged_as_tree(sketches[..sketches.size / 2])
  merged.merge(merged_as_tree(sketches[sketches.size / 2..]))
  merged
}

test "ranks are within a percent, however the sketches are merged" {
  readings = readings_of(each(Pattern.all), 60_000)
  sketches = sketches_of(readings, each(150, 7000))
  expect_close_to_full_sort(merged_as_tree(sketches), readings)

  var large_takes_small = Sketch.new(-1), small_takes_large = Sketch.new(-2)
  for sketch in sketches {
    large_takes_small.merge(sketch)
    so_far = replace(edit small_takes_large, sketch)
    small_takes_large.merge(so_far)
  }

  expect_close_to_full_sort(large_takes_small, readings)
  expect_close_to_full_sort(small_takes_large, readings)
}

test "ranks are within a percent when a blade's history is merged into each new sketch of it" {
  readings = readings_of(:noise, 100_000)
  blade_seed = each(1, 2, 3)
  var history = Sketch.new(blade_seed)
  for batch in readings.chunks(20) { history = joined(sketch_of(batch, blade_seed), history) }
  expect_close_to_full_sort(history, readings)
}

// The ways in which a monitor can bring a batch of readings into its history.
type Update = add_to_history | merge_batch_in | merge_into_batch | merge_both_into_new | carry_over
type Routine = List<Update> where 1 <= it.size <= 3
type BatchSize = Int where 10 <= it <= 2000

// Every new sketch starts as a copy of `blank`.
fn updated(history: Sketch, update: Update, batch: [F32], blank: Sketch) -> Sketch {
  match update {
    :add_to_history => added(history, batch)
    :merge_batch_in => joined(history, added(blank, batch))
    :merge_into_batch => joined(added(blank, batch), history)
    :merge_both_into_new => joined(joined(blank, history), added(blank, batch))
    :carry_over => added(joined(blank, history), batch)
  }
}

fn joined(take sketch: Sketch, other: Sketch) -> Sketch {
  sketch.merge(other)
  sketch
}

// A routine that repeats is the hard case, since an error that repeats with it would build up.
test "ranks are within a percent after any routine, even if every sketch has the same seed" (
  routine: Routine,
  batch_size: BatchSize,
  pattern: Pattern,
  seed: Int,
) {
  set_time_limit(120s)
  readings = readings_of(pattern, 30_000)
  blank = Sketch.new(seed)
  var history = blank
  for number, batch in readings.chunks(batch_size) {
    history = updated(history, routine[number % routine.size], batch, blank)
  }

  expect_close_to_full_sort(history, readings)
}

data Bin { reading: F32, times: Int }

// How the bins' numbers vary, from the first to the last.
type Heights = even | twos | scattered | growing | shrinking | one_huge_first

fn histogram_of(pattern: Pattern, heights: Heights, size: Size) -> List<Bin> {
  var rng = random.new(12)
  readings = readings_of(pattern, size)
  List.filled_by(size, at => Bin {
    reading: readings[at],
    times: match heights {
      :even => (1 << 30) - 1
      :twos => 2
      :scattered => rng.below(1 << rng.below(45))
      :growing => 1 << (50 * at / size)
      :shrinking => 1 << (50 - 50 * at / size)
      :one_huge_first => if at == 0 { 1 << 20 } else { (1 << 22) / size }
    },
  })
}

// A histogram may stand for too many readings to list, so this weighs its bins.
fn expect_close_to_histogram(sketch: Sketch, bins: [Bin]) {
  in_order = bins.sorted_by(bin => bin.reading)
  var before: List<Int> = [0]
  for at, bin in in_order { before.push(before[at] + bin.times) }
  total = before[in_order.size]
  expect sketch.count == total

  for percent in 1..100 {
    fraction = F64(percent) / 100.0
    found = sketch.quantile(fraction) else panic("the sketch has readings")
    below = F64(before[in_order.partition_point(bin => bin.reading < found)]) / F64(total)
    at_most = F64(before[in_order.partition_point(bin => bin.reading <= found)]) / F64(total)
    expect below - tolerance <= fraction <= at_most + tolerance
    expect sketch.rank(found) is some(rank) and (rank - at_most).abs() <= tolerance
  }
}

test "a histogram's ranks are within a percent, whatever its order and its numbers" {
  set_time_limit(120s)
  bins = histogram_of(each(Pattern.all), each(Heights.all), 5000)
  var sketch = Sketch.new(1)
  for bin in bins { sketch.add_repeated(bin.reading, bin.times) }
  expect_close_to_histogram(sketch, bins)
}

test "ranks are within a percent when histograms with the same seed are merged" {
  set_time_limit(120s)
  bins = histogram_of(each(Pattern.noise, :rising), each(Heights.all), 2000)
  var history = Sketch.new(1)
  for batch in bins.chunks(each(5, 300)) {
    var latest = Sketch.new(1)
    for bin in batch { latest.add_repeated(bin.reading, bin.times) }
    history = joined(latest, history)
  }

  expect_close_to_histogram(history, bins)
}

test "ranks are within a percent when a blade was parked before its single readings" {
  (readings, seed) = (readings_of(:noise, 100_000), each(1..=5))
  var parked = Sketch.new(seed)
  parked.add_repeated(0.0, 1 << 16)
  expect_close_to_full_sort(added(parked, readings), readings + List.filled(1 << 16, F32(0)))
}

// A stack that's too tall for its count leaves too little capacity for the readings that follow.
// Their errors only grow by about a third, which the tests above wouldn't show.
test "no stored reading stands for more than 1 in 128 readings, as after single adds" {
  var sketch = Sketch.new(1)
  for bin in histogram_of(:noise, each(Heights.all), 300) {
    sketch.add_repeated(bin.reading, bin.times)
    sketch.each_stored((_, weight) => { expect weight == 1 or weight <= sketch.count / 128 })
  }
}
