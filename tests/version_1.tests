// Bytes of version 1, which every later release has to load. Never change them. They were made
// from FORMAT.md in Python, with its own CRC-32 and its own seeding of the coins.

import bladesketch { Sketch }
import codec
import ./helpers { saved, sketch_of, stored_in }

const five_readings = """
  42565153010500000000000000000080ff0000807fc15c0289ec2d0a9167ec8e65a18debbe5e5532fbeea293f80bc942
  ee9086c17105000000000000000000000000000000000000000000000000000000000000000000000000000000000000
  000000000000000000000000000000000000000000000000000000000000000000000000000000000000000000000000
  0000000000000000000000000000000000000000000000000000000000000000000000000080ff000000800000000001
  0000000000807fa62c2ef9
  """

// Level 0 has 4 and 2, level 2 has 5, and level 10 has 3 and 7. The coins are a new seed 7's.
const three_levels = """
  425651530106080000000000000000003f00001041d70d3259e4e1cb631c663cf4d73c4c04022ab1ba804098e6cb293e
  6770eb3a9502000000010000000000000000000000000000000200000000000000000000000000000000000000000000
  000000000000000000000000000000000000000000000000000000000000000000000000000000000000000000000000
  0000000000000000000000000000000000000000000000000000000000000000000000000040400000e0400000a04000
  0080400000004033f93c01
  """

fn bytes_of(hex: Str) -> List<u8> {
  codec.from_hex(hex.replace("\n", "")) else panic("that's hex")
}

test "five readings with seed 1 save as these very bytes, which load" {
  bytes = bytes_of(five_readings)
  readings: List<F32> = [-F32.infinity(), -0.0, 0.0, F32.from_bits(1), F32.infinity()]
  expect saved(sketch_of(readings, 1)) == bytes

  (sketch, used) = Sketch.load(bytes)
  expect used == 203 and sketch.count == 5 and sketch.quantile(0.8) == readings[3]
}

test "bytes with several levels load with their weights and extremes" {
  (sketch, used) = Sketch.load(bytes_of(three_levels))
  expect used == 203 and sketch.count == 2054
  expect sketch.smallest() == 0.5 and sketch.largest() == 9.0
  expect stored_in(sketch) == [(2.0, 1), (4.0, 1), (5.0, 4), (7.0, 1024), (3.0, 1024)]
}
