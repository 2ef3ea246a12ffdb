// Loads what a faulty controller might send: shapes that no adds and merges would make, with a
// correct checksum. The plain sketch says which are damaged, and what the others go on to do.

import bladesketch { Sketch, max_saved_size }
import random { Rng }
import ./format { Form }
import ./helpers { reloaded, saved }
import ./plain { PlainSketch, expect_same }

const edges: List<F32> = [-F32.infinity(), -1.0, -0.0, 0.0, 1e-45, 1.0, F32.infinity()]

fn any_reading(edit rng: Rng) -> F32 {
  if rng.chance(0.5) { edges[rng.below(edges.size)] } else { F32(rng.normal()) }
}

// Returns a form with a few unsorted levels of any size and height, and now and then a fault.
fn any_form(edit rng: Rng) -> Form {
  height = [1, 3, 12, 54, 63][rng.below(5)]
  var levels = List.filled(height, List<F32>()), weight: u64 = 0
  for _ in 0..rng.below(6) {
    level = rng.below(height)
    for _ in 0..1 + rng.below(1 << rng.below(11)) {
      levels[level].push(if rng.chance(0.0005) { F32.nan() } else { any_reading(edit rng) })
      weight = weight +% (u64(1) << level)
    }
  }

  in_order = levels.flatten().sorted_by(reading => reading.ordered_bits())
  Form {
    count: if rng.chance(0.9) { weight } else { weight ^ (u64(1) << rng.below(64)) },
    smallest: if rng.chance(0.8) {
      in_order.first() else F32.infinity()
    } else {
      any_reading(edit rng)
    },
    largest: if rng.chance(0.8) {
      in_order.last() else -F32.infinity()
    } else {
      any_reading(edit rng)
    },
    coins: (rng.next(), rng.next(), rng.next(), rng.next()),
    levels,
  }
}

// Returns whether the form loaded.
fn expect_plain_outcome(form: Form, edit rng: Rng) -> Bool {
  bytes = form.bytes()
  var plain = PlainSketch.from_form(form) else {
    expect Sketch.load(bytes) fails :damaged
    return false
  }

  var (sketch, used) = Sketch.load(bytes)
  expect used == bytes.size and saved(sketch) == bytes
  expect_same(sketch, plain)

  for _ in 0..min(rng.below(1500), Int.max_value() - sketch.count) {
    reading = any_reading(edit rng)
    sketch.add(reading)
    plain.add(reading)
  }

  if sketch.count <= Int.max_value() / 2 {
    sketch.merge(sketch)
    plain.merge(plain)
  }

  expect_same(reloaded(sketch), plain)
  true
}

test "a form is either damaged, or loads as a sketch that takes every call" {
  set_time_limit(120s)
  var rng = random.new(1), loaded = 0
  for _ in 0..600 {
    loaded += Int(expect_plain_outcome(any_form(edit rng), edit rng))
  }

  // Both outcomes are common, or this would show little.
  expect 200 <= loaded <= 400
}

test "so is a form from any seed" (seed: Int) {
  var rng = random.new(seed)
  _ = expect_plain_outcome(any_form(edit rng), edit rng)
}

fn has_damaged_header(form: Form) -> Bool {
  var weight: i128 = 0
  for level, readings in form.levels { weight += i128(readings.size) << level }
  form.levels.flatten().size > 1024 or form.count >= 1 << 63 or weight != form.count
}

test "a form that hasn't all come is cut short, unless its header has come and is damaged" (
  seed: Int,
) {
  var rng = random.new(seed)
  form = any_form(edit rng)
  bytes = form.bytes()
  for size in [178, 179, rng.below(bytes.size), bytes.size - 1] {
    if size >= 179 and has_damaged_header(form) {
      expect Sketch.load(bytes[..size]) fails :damaged
    } else {
      expect Sketch.load(bytes[..size]) fails :cut_short
    }
  }
}

// A loaded stack may be far taller than its count calls for.
test "a form that loads takes a reading any number of times" (seed: Int) {
  var rng = random.new(seed)
  form = any_form(edit rng)
  var plain = PlainSketch.from_form(form) else return
  var sketch = Sketch.load(form.bytes()).0
  for _ in 0..5 {
    times = min(Int(rng.next() >> (1 + rng.below(63))), Int.max_value() - sketch.count)
    reading = any_reading(edit rng)
    sketch.add_repeated(reading, times)
    plain.add_repeated(reading, times)
  }

  expect_same(reloaded(sketch), plain)
}

test "any bytes after a good start are refused" (rest: List<u8>) {
  expect Sketch.load(concat(["BVQS", [1], rest, List.filled(max_saved_size, u8(0))])) fails :damaged
}
