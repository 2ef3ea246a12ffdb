// Compares the package with the plain sketch, on a wind farm's readings and on awkward ones.

import bladesketch { Fraction, Sketch }
import random
import ../demo/farm { Turbine }
import ./helpers { reloaded }
import ./plain { PlainSketch, expect_same }
import ./shapes { Shape }

// A sketch and a plain one, which are given the same calls.
type Twins { sketch: Sketch, plain: PlainSketch }

fn Twins.new(seed: Int) -> Twins {
  Twins { sketch: Sketch.new(seed), plain: PlainSketch.new(seed) }
}

fn Twins.add(edit self, reading: F32) {
  @sketch.add(reading)
  @plain.add(reading)
}

fn Twins.add_repeated(edit self, reading: F32, times: Int) {
  @sketch.add_repeated(reading, times)
  @plain.add_repeated(reading, times)
}

fn Twins.merge(edit self, other: Twins) {
  @sketch.merge(other.sketch)
  @plain.merge(other.plain)
}

// The plain sketch is never saved, so it shows what the original would have gone on to do.
fn Twins.restart(edit self) { @sketch = reloaded(@sketch) }

fn Twins.expect_alike(self, fractions: [Fraction] = []) { expect_same(@sketch, @plain, fractions) }

fn Twins.add_stream(edit self, shape: Shape, count: Int, seed: Int) {
  var rng = random.new(seed)
  for at in 0..count { @add(shape.reading_at(at, edit rng)) }
}

// Each bin's number has up to `most_bits` bits, and is often 0 or 1.
fn Twins.add_histogram(edit self, shape: Shape, bins: Int, most_bits: Int, seed: Int) {
  var rng = random.new(seed)
  for at in 0..bins {
    times = rng.below(1 << rng.below(most_bits + 1))
    @add_repeated(shape.reading_at(at, edit rng), times)
  }
}

test "a turbine's blades, and their roll-ups, match the plain sketch" {
  set_time_limit(120s)
  var simulated = Turbine.new(1, 0), blades = List.filled_by(3, seed => Twins.new(seed))
  var whole_farm = Twins.new(-1)
  for period in 0..6 {
    for _ in 0..5000 {
      for at, reading in simulated.sample() { blades[at].add(reading) }
    }

    var turbine = Twins.new(-2 - period)
    for blade in blades {
      blade.expect_alike()
      turbine.merge(blade)
    }

    turbine.expect_alike()
    for _ in 0..5 { whole_farm.merge(turbine) }
    whole_farm.expect_alike()
  }
}

test "every shape of stream matches the plain sketch" {
  var twins = Twins.new(1)
  twins.add_stream(each(Shape.all), each(0, 1, 2, 15, 17, 100, 1024, 1025, 12_000), 2)
  twins.expect_alike(List.filled_by(20, step => F64(step) / 20.0))
}

test "every shape of histogram matches the plain sketch, with a restart halfway" {
  (shape, most_bits) = (each(Shape.all), each(2, 12, 55))
  var twins = Twins.new(1)
  for half in 0..2 {
    twins.add_histogram(shape, 400, most_bits, half)
    twins.restart()
    twins.expect_alike()
  }
}

test "a number that just makes the stack taller, or just doesn't, matches the plain sketch" {
  var twins = Twins.new(1)
  twins.add_stream(:noise, each(0, 1024, 1025), 1)
  twins.add_repeated(0.5, (1025 << each(0, 1, 2, 52)) - each(0, 1))
  twins.expect_alike()
}

// A tall stack has many small levels, and weights too large for a float to hold exactly.
test "stacks of every height match the plain sketch" {
  set_time_limit(120s)
  (shape, restarts) = (each(Shape.noise, :ends, :rising), each(false, true))
  var twins = Twins.new(1)
  for step in 0..54 {
    twins.add_stream(shape, 150, step)
    if restarts { twins.restart() }
    twins.expect_alike()
    twins.merge(twins)
  }
}

type Blade = first | second | third
type Bits = Int where 0 <= it <= 40
type Step = add(Blade, Shape, u8) | add_histogram(Blade, Shape, u8, Bits) | merge(Blade, Blade)
type Steps = List<Step> where it.size <= 12

fn take_step(edit blades: [Twins], step: Step, seed: Int) {
  match step {
    :add(blade, shape, size) => blades[Int(blade)].add_stream(shape, 7 * Int(size), seed)
    :add_histogram(blade, shape, bins, bits) =>
      blades[Int(blade)].add_histogram(shape, bins, bits, seed)
    :merge(into, from) => blades[Int(into)].merge(blades[Int(from)])
  }
}

test "any mix of adds and merges matches the plain sketch" (steps: Steps, fraction: Fraction) {
  var blades = List.filled_by(3, seed => Twins.new(seed))
  for seed, step in steps { take_step(edit blades, step, seed) }
  for blade in blades { blade.expect_alike([fraction]) }
}

test "a restart after every add or merge changes nothing" (steps: Steps, fraction: Fraction) {
  var blades = List.filled_by(3, seed => Twins.new(seed))
  for seed, step in steps {
    take_step(edit blades, step, seed)
    for edit blade in blades { blade.restart() }
  }

  for blade in blades { blade.expect_alike([fraction]) }
}

// Loading is strictest up to a count of 1,024, so this tries merges on either side of that.
test "a merge that just fills the slots, or just overflows them, survives a restart" {
  (ours, total, shape) = (each(0, 1, 512, 1023), each(1023, 1024, 1025), each(Shape.all))
  var twins = Twins.new(1), other = Twins.new(2)
  twins.add_stream(shape, ours, 1)
  other.add_stream(shape, total - ours, 2)
  twins.merge(other)
  twins.restart()
  twins.expect_alike()
}

// Nearly all of the weight ends up on the top level, so a sum of weights is close to overflowing.
test "a sketch with almost the largest count matches the plain sketch" {
  var twins = Twins.new(1)
  twins.add_stream(:noise, each(1023, 2047), 1)
  while twins.sketch.count <= Int.max_value() / 2 { twins.merge(twins) }
  twins.expect_alike()
}
