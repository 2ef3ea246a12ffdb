// Prints digests of a sketch's answers, on streams that reach every part of the vector code.
// test/processors.sh compares what its builds print.

import bladesketch { Sketch, max_saved_size }
import random
import ../tests/shapes { Shape }

type Digest { value: u64 = 0 }

fn Digest.note(edit self, bits: u64) { @value = (@value ^ bits) *% 0x100_0000_01b3 +% 1 }

// Notes all that a caller can see of a sketch, down to the sign of a zero.
fn Digest.note_answers(edit self, sketch: Sketch) {
  sketch.each_stored((reading, weight) => {
    @note(reading.bits())
    @note(u64(weight))
  })

  for step in 0..=20 {
    found = sketch.quantile(F64(step) / 20.0) else panic("the sketch has readings")
    rank = sketch.rank(found) else panic("the sketch has readings")
    @note(found.bits())
    @note(rank.bits())
  }

  var saved = [u8(0); max_saved_size]
  size = sketch.save(edit saved)
  for byte in saved[..size] { @note(byte) }

  var again = [u8(0); max_saved_size]
  _ = Sketch.load(saved).0.save(edit again)
  if again != saved { panic("a loaded sketch saved as other bytes") }
}

fn main() {
  for shape in Shape.all {
    var rng = random.new(1), digest = Digest {}

    // Adds and merges of uneven sizes make levels of most sizes, with any number of runs.
    for seed in 0..60 {
      var turbine = Sketch.new(-seed)
      for _ in 0..6 {
        var blade = Sketch.new(seed)
        for at in 0..1 + rng.below(2 << rng.below(13)) { blade.add(shape.reading_at(at, edit rng)) }

        turbine.merge(blade)
        digest.note_answers(blade)
        digest.note_answers(turbine)
      }
    }

    // A tall stack has tiny levels, and weights that are too large for a vector's lanes.
    var tall = Sketch.new(1)
    for _ in 0..54 {
      for at in 0..150 { tall.add(shape.reading_at(at, edit rng)) }
      tall.merge(tall)
      digest.note_answers(tall)
    }

    // A histogram puts long runs of one reading on a level.
    for most_bits in [4, 16, 55] {
      var histogram = Sketch.new(most_bits)
      for at in 0..200 {
        histogram.add_repeated(shape.reading_at(at, edit rng), rng.below(1 << most_bits))
        if at % 10 == 9 { digest.note_answers(histogram) }
      }
    }

    Console.print("{shape}: {digest.value}")
  }
}
