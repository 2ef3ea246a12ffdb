import random { Rng }

// Halves some readings in the middle of an array, and compares all that's promised with a plain
// sort.
fn expect_halves(level: [F32], start: Size, keeps_larger: Bool) {
  end = start + level.size
  var readings = [F32(0.5); slots]
  readings[start..end].copy_from(level)
  before = readings
  extremes = halve(edit readings, start, level.size, keeps_larger)

  in_order = level.map(reading => key_of(reading)).sorted()
  (pairs, odd) = (level.size / 2, level.size % 2)
  survivors = List.filled_by(pairs, pair => in_order[odd + 2 * pair + Int(keeps_larger)])
  expect readings[start..start + pairs].map(reading => key_of(reading)) == survivors.reversed()
  expect key_of(readings[start + pairs]) == in_order[0]
  expect extremes == Extremes { smallest: in_order[0], largest: in_order[level.size - 1] }
  expect readings[..start] == before[..start] and readings[end..] == before[end..]
}

// With no runs in the level, the network depends only on the size, so this tries every network that
// there is.
test "every size is sorted and halved, at either end of the array or between" {
  set_time_limit(120s)
  var rng = random.new(1)
  for size in 2..=slots {
    level = List.filled_by(size, _ => F32(rng.normal()))
    for start in [0, rng.between(0, slots - size), slots - size] {
      expect_halves(level, start, keeps_larger: rng.chance(0.5))
    }
  }
}

// A network that sorts every list of two values sorts every list of that size.
test "every mix of the two infinities is sorted, up to a size of 12" {
  set_time_limit(120s)
  ends = [-F32.infinity(), F32.infinity()]
  for size in 2..=12 {
    for pattern in 0..1 << size {
      level = List.filled_by(size, at => ends[(pattern >> at) & 1])
      for keeps_larger in [false, true] { expect_halves(level, 3, keeps_larger) }
    }
  }
}

// Returns readings from the largest down. A small spread makes many ties, and both kinds of zero.
fn run_of(size: Size, spread: Int, edit rng: Rng) -> List<F32> {
  run = List.filled_by(size, _ => F32(rng.between(0, spread)) * [F32(1), -1.0][rng.below(2)])
  run.sorted_by(reading => key_of(reading)).reversed()
}

test "one run is halved, wherever the reading before it belongs" {
  size = each(33, 34, 63, 64, 65, 66, 130)
  var rng = random.new(1)
  run = List.filled_by(size - 1, at => F32(2 * (size - at)))
  for stray in 2..=2 * size + 1 {
    for keeps_larger in [false, true] {
      start = rng.between(slots - size - 2, slots - size)
      expect_halves([F32(stray)] + run, start, keeps_larger)
    }
  }
}

test "any runs are halved" (sizes: List<u8>, has_ties: Bool, keeps_larger: Bool, seed: Int) {
  var rng = random.new(seed), level: List<F32> = [3.0, 4.0]
  for size in sizes {
    level.append(run_of(size, if has_ties { 20 } else { 1 << 20 }, edit rng))
  }

  level.truncate(slots)
  expect_halves(level, rng.between(0, slots - level.size), keeps_larger)
}

// Runs just over a whole number of rows need the most scratch space.
test "the most runs that a level can have are halved" {
  (size, run_size) = (each(257, 512, 513, slots), each(63, 64, 65, 81, 257))
  var rng = random.new(1), level = List<F32>()
  while level.size < size { level.append(run_of(run_size, 1 << 20, edit rng)) }
  expect_halves(level[..size], slots - size, keeps_larger: each(false, true))
}

test "zeros that are out of order don't pass for a run" {
  level = List.filled_by(each(40, 300), at => if at % 3 == 0 { F32(0) } else { -0.0 })
  expect_halves(level, 0, keeps_larger: each(false, true))
}
