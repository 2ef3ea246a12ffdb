// Claims that need a caller of the package. No program imports this.

import ./bladesketch { Sketch }

// `each_stored` can't make these claims itself, since a user's visit is free to break them.
pub fn visiting_is_safe(sketch: Sketch) {
  claim never allocates
  claim never panics
  claim terminates

  sketch.each_stored((_, _) => {})
}
