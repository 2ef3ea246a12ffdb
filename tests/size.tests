// Measures a sketch. It's proved not to allocate, so this is all the memory that it ever has.

import bladesketch { Sketch }
import bytes

// An allocation's size is rounded up by less than a page, so this measures a long list of copies.
fn bytes_in(sketch: Sketch) -> Int {
  copies = 5000
  (bytes.memory_size(List.filled(copies, sketch)) else panic("a sketch can be measured")) / copies
}

// Sketch's comment says why the number of cache lines matters.
test "a sketch takes 67 cache lines, which is 4.3 KB, however many readings it has seen" {
  var sketch = Sketch.new(1)
  for number in 0..each(0, 1024, 20_000) { sketch.add(F32(number)) }
  for _ in 0..each(0, 40) { sketch.merge(sketch) }
  expect bytes_in(sketch) == 67 * 64
}
