// Saves sketches, as a controller would.

import bladesketch { BufferTooShort, Sketch, max_saved_size }
import codec

fn sketch_of(readings: [F32], seed: Int) -> Sketch {
  var sketch = Sketch.new(seed)
  for reading in readings { sketch.add(reading) }
  sketch
}

fn one_to(last: Size) -> List<F32> { List.filled_by(last, i => F32(i + 1)) }

fn saved(sketch: Sketch) -> List<u8> {
  var bytes = List.filled(sketch.saved_size(), u8(0))
  expect sketch.save(edit bytes) == bytes.size
  bytes
}

test "a sketch saves in as many bytes as it said, and leaves the rest of the buffer alone" {
  sketch = sketch_of(one_to(100), 1)
  var buffer = List.filled(max_saved_size, u8(0xaa))
  size = sketch.save(edit buffer)
  expect size == sketch.saved_size() and size <= 600
  expect codec.hex(buffer[..5]) == "4256515301"
  expect buffer[..size] == saved(sketch) and buffer[size..].all(byte => byte == 0xaa)
}

test "the saved form takes at most 200 bytes, plus 4 for each stored reading" {
  expect saved(Sketch.new(2)).size <= 200
  expect saved(sketch_of(one_to(1025), 2)).size <= 200 + 4 * 513
  expect saved(sketch_of(one_to(1024), 2)).size == max_saved_size and max_saved_size <= 4296
}

test "a buffer that's too short is refused, and left as it was" {
  sketch = sketch_of(one_to(100), 1)
  needed = sketch.saved_size()
  var buffer = List.filled(each(0, 5, needed - 1), u8(0xaa))
  expect sketch.save(edit buffer) fails BufferTooShort { needed }
  expect buffer.all(byte => byte == 0xaa)
  expect "{BufferTooShort { needed }}"
    == "the buffer is too short for a sketch that needs 583 bytes"
}
