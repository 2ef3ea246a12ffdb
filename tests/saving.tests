// Saves sketches and loads them again.

import bladesketch { BufferTooShort, Sketch, max_saved_size }
import codec
import ./helpers { added, one_to, reloaded, saved, scrambled, sketch_of, stored_in, tallest_sketch }

test "a sketch saves in as many bytes as it said, and leaves the rest of the buffer alone" {
  sketch = sketch_of(one_to(100), 1)
  var buffer = List.filled(max_saved_size, u8(0xaa))
  size = sketch.save(edit buffer)
  expect size == sketch.saved_size() and size == 583
  expect codec.hex(buffer[..5]) == "4256515301"
  expect buffer[..size] == saved(sketch) and buffer[size..].all(byte => byte == 0xaa)
}

test "the saved form takes 183 bytes, plus 4 for each stored reading" {
  expect saved(Sketch.new(2)).size == 183
  expect saved(sketch_of(one_to(1025), 2)).size == 183 + 4 * 513
  expect saved(sketch_of(one_to(1024), 2)).size == max_saved_size and max_saved_size == 4279
}

test "a buffer that's too short is refused, and left as it was" {
  sketch = sketch_of(one_to(100), 1)
  needed = sketch.saved_size()
  var buffer = List.filled(each(0, 5, needed - 1), u8(0xaa))
  expect sketch.save(edit buffer) fails BufferTooShort { needed }
  expect buffer.all(byte => byte == 0xaa)
  expect "{BufferTooShort { needed }}"
    == "the buffer is too short for a sketch that needs 583 bytes"
}

test "a loaded sketch gives the original's answers" {
  sketch = reloaded(sketch_of(one_to(100), 1))
  expect sketch.count == 100 and sketch.smallest() == 1.0 and sketch.largest() == 100.0
  expect sketch.quantile(0.5) == 50.0 and sketch.rank(25.0) == 0.25
}

test "an empty sketch loads, and has no answers" {
  sketch = reloaded(Sketch.new(2))
  expect sketch.count == 0 and sketch.smallest() is none and sketch.largest() is none
  expect sketch.quantile(0.5) is none and sketch.rank(1.0) is none
}

// The last reading forces a compaction, which drops 1 with seed 1, and 1,024 with seed 2.
fn compacted_between_loads(seed: Int) -> Sketch {
  reloaded(added(reloaded(Sketch.new(seed)), one_to(1024) + [500.0]))
}

test "a largest reading that was dropped is still loaded" {
  sketch = compacted_between_loads(2)
  expect stored_in(sketch).size == 513 and stored_in(sketch).all(entry => entry.0 != 1024.0)
  expect sketch.largest() == 1024.0 and sketch.rank(1023.0) == 1024.0 / 1025.0
  expect sketch.quantile(0.5) == 511.0
}

test "a smallest reading that was dropped is still loaded" {
  sketch = compacted_between_loads(1)
  expect stored_in(sketch).size == 513 and stored_in(sketch).all(entry => entry.0 != 1.0)
  expect sketch.smallest() == 1.0 and sketch.quantile(0.5) == 512.0
}

test "a sketch that's restarted every thousand readings ends as one that never was" {
  readings = scrambled(100_000)
  var sketch = Sketch.new(1)
  for thousand in readings.chunks(1000) { sketch = reloaded(added(sketch, thousand)) }

  expect stored_in(sketch).size == 1012
  expect sketch.quantile(0.5) == 49_981.0 and sketch.quantile(0.95) == 94_843.0
  expect saved(sketch) == saved(sketch_of(readings, 1))
}

test "sketches that lie end to end are loaded one after another" {
  blades = [1, 2, 3].map(b => sketch_of(one_to(10_000).map(reading => reading * F32(b)), b))
  message = blades.flat_map(blade => saved(blade)) + List.filled(7, u8(0))
  var turbine = Sketch.new(4), never_saved = Sketch.new(4), at = 0
  for blade in blades {
    (loaded, used) = Sketch.load(message[at..])
    turbine.merge(loaded)
    never_saved.merge(blade)
    at += used
  }

  expect turbine.count == 30_000 and turbine.smallest() == 1.0 and turbine.largest() == 30_000.0
  expect turbine.quantile(0.95) == 25_482.0 and saved(turbine) == saved(never_saved)
  expect message.size - at == 7
  expect Sketch.load(message[at..]) fails :not_a_sketch
}

test "infinities, both zeros and the least float above them are loaded to the bit" {
  readings: List<F32> = [-F32.infinity(), -0.0, 0.0, F32.from_bits(1), F32.infinity()]
  sketch = reloaded(sketch_of(readings, 1))
  for at, fraction in [0.2, 0.4, 0.6, 0.8, 1.0] {
    expect sketch.quantile(fraction).map(found => found.bits()) == readings[at].bits()
  }
}

test "the tallest and fullest sketch is loaded, and still refuses more" {
  tallest = tallest_sketch()
  expect stored_in(tallest).size == 1024 and saved(tallest).size == max_saved_size
  var sketch = reloaded(tallest)
  expect sketch.count == Int.max_value() and sketch.smallest() == 0.0 and sketch.largest() == 62.0
  expect sketch.add(1.0) fails :too_many_readings
}
