import random
import ./keys { key_of }

// Halves some readings in the middle of an array, and compares all that's promised with a plain
// sort.
fn expect_halves(level: [F32], start: Size, keeps_larger: Bool) {
  end = start + level.size
  var readings = [F32(0.5); slots]
  readings[start..end].copy_from(level)
  before = readings
  extremes = halve(edit readings, start, level.size, keeps_larger)

  in_order = level.map(reading => key_of(reading)).sorted()
  (pairs, odd) = (level.size / 2, level.size % 2)
  survivors = List.filled_by(pairs, pair => in_order[odd + 2 * pair + Int(keeps_larger)])
  expect readings[start..start + pairs].map(reading => key_of(reading)) == survivors.reversed()
  expect key_of(readings[start + pairs]) == in_order[0]
  expect extremes == Extremes { smallest: in_order[0], largest: in_order[level.size - 1] }
  expect readings[..start] == before[..start] and readings[end..] == before[end..]
}

// The network depends only on the size, so this tries every network that there is.
test "every size is sorted and halved, at either end of the array or between" {
  set_time_limit(120s)
  var rng = random.new(1)
  for size in 2..=slots {
    level = List.filled_by(size, _ => F32(rng.normal()))
    for start in [0, rng.between(0, slots - size), slots - size] {
      expect_halves(level, start, keeps_larger: rng.chance(0.5))
    }
  }
}

// A network that sorts every list of two values sorts every list of that size.
test "every mix of the two infinities is sorted, up to a size of 12" {
  set_time_limit(120s)
  ends = [-F32.infinity(), F32.infinity()]
  for size in 2..=12 {
    for pattern in 0..1 << size {
      level = List.filled_by(size, at => ends[(pattern >> at) & 1])
      for keeps_larger in [false, true] { expect_halves(level, 3, keeps_larger) }
    }
  }
}
