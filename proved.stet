// Claims that need a caller of the package. No program imports this.

import ./bladesketch { Sketch }

// `each_stored` can't make these claims itself, since a user's visit is free to break them.
pub fn visiting_is_safe(sketch: Sketch) {
  claim never allocates
  claim never panics
  claim terminates

  sketch.each_stored((_, _) => {})
}

// Adding a reading 1 time does just what a single add does, to every field of the sketch.
pub fn once_is_a_single_add(sketch: Sketch, reading: F32) -> ProofOnly<Bool> {
  claim if succeeds { result }

  var once = copy sketch, single = copy sketch
  once.add_repeated(reading, 1)
  single.add(reading)
  proof_only(identical(once, single))
}
