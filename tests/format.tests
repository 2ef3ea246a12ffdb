// The saved form written plainly, from FORMAT.md. It shares no code with the package, and can
// express nonsense.

import crc

pub data Form {
  count: u64,
  smallest: F32,
  largest: F32,
  coins: (u64, u64, u64, u64) = (1, 2, 3, 4),
  // From level 0 up.
  levels: List<List<F32>>,
}

pub fn Form.bytes(self) -> List<u8> {
  var bytes: List<u8> = ['B', 'V', 'Q', 'S', 1]
  bytes.put_le64(@count)
  for extreme in [@smallest, @largest] { bytes.put_le32(extreme.bits()) }
  for word in [@coins.0, @coins.1, @coins.2, @coins.3] { bytes.put_le64(word) }
  for readings in @levels { bytes.put_le16(u16(readings.size)) }
  for _ in @levels.size..63 { bytes.put_le16(0) }
  for readings in reverse @levels {
    for reading in readings { bytes.put_le32(reading.bits()) }
  }

  bytes.put_le32(crc.crc32(0, bytes))
  bytes
}
