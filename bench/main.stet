// Times each of a sketch's calls, on twenty million readings that are made beforehand.

import bladesketch { Sketch, max_saved_size }
import random

const reading_count = 20_000_000
const blade_count = 400
const bin_count = 16_000

fn time<E>(what: Str, calls: Int, work: fn() -> F32? fails E) fails E {
  start = Clock.monotonic()
  answer = work() else panic("the sketch has readings")
  nanoseconds = (Clock.monotonic() - start).float_seconds() * 1e9 / F64(calls)

  // Printing the answer keeps the compiler from dropping the work.
  Console.print("{what.pad_end(28)}{nanoseconds.to_fixed(1).pad_start(8)} ns   ({answer})")
}

fn filled_up(take sketch: Sketch) -> Sketch {
  sketch.add_repeated(2.0, Int.max_value() - sketch.count)
  sketch
}

fn main() {
  var rng = random.new(1)
  readings = List.filled_by(reading_count, _ => F32(rng.float()))
  var blades = List.filled_by(blade_count, seed => Sketch.new(seed))
  var single = Sketch.new(-1), farm = Sketch.new(-2)

  time("add, to one sketch", reading_count, () => {
    for reading in readings { single.add(reading) }
    single.quantile(0.95)
  })

  time("add, to each blade in turn", reading_count, () => {
    for at, reading in readings { blades[at % blade_count].add(reading) }
    blades[0].quantile(0.95)
  })

  for bits in [4, 24, 49] {
    var histogram = Sketch.new(-3)
    time("add_repeated, to 2^{bits} times", bin_count, () => {
      for reading in readings[..bin_count] { histogram.add_repeated(reading, rng.below(1 << bits)) }
      histogram.quantile(0.95)
    })
  }

  time("add_repeated, all that fits", blade_count, () => {
    blades.filter_map(blade => filled_up(blade).largest()).max()
  })

  time("merge", blade_count, () => {
    for blade in blades { farm.merge(blade) }
    farm.quantile(0.95)
  })

  time("quantile", blade_count, () => blades.filter_map(blade => blade.quantile(0.95)).max())
  time(
    "rank",
    blade_count,
    () => blades.filter_map(blade => blade.rank(0.95)).max().map(r => F32(r)),
  )

  var saved = List.filled(blade_count, [u8(0); max_saved_size])
  time("save", blade_count, () => {
    var size = 0
    for at, blade in blades { size += blade.save(edit saved[at]) }
    F32(size)
  })

  time("load", blade_count, () => {
    for at, bytes in saved { blades[at] = Sketch.load(bytes).0 }
    blades[0].quantile(0.95)
  })
}
