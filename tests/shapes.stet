// Streams that are awkward to sort or to scan. The tests and test/processors.sh both use these, and
// a program can't import a .tests file, so they aren't in helpers.tests.

import random { Rng }

pub type Shape =
  | noise
  | any_bits
  | rising
  | falling
  | short_sawtooth
  | long_sawtooth
  | constant
  | few_values
  | zeros
  | ends

// Returns the reading at a place in the stream, which is never a NaN.
pub fn Shape.reading_at(self, at: Int, edit rng: Rng) -> F32 {
  match self {
    :noise => F32(rng.normal())
    :any_bits => {
      reading = F32.from_bits(u32.wrap(rng.next()))
      if reading.is_nan() { F32.from_bits(1) } else { reading }
    }
    :rising => F32(at)
    :falling => F32(-at)
    :short_sawtooth => F32(at % 50)
    :long_sawtooth => F32(at % 90)
    :constant => 7.0
    :few_values => F32(rng.between(-9, 9))
    :zeros => [F32(0), -0.0][rng.below(2)]
    :ends => [-F32.infinity(), -0.0, 0.0, F32.infinity()][rng.below(4)]
  }
}
