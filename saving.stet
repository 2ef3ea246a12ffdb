// A sketch's saved form, which FORMAT.md describes. Later releases have to load what this one
// saves, so any change to the layout needs a new version, beside this one.

part of bladesketch

const signature = "BVQS"
const version: u8 = 1

// Where each field starts. The stored readings follow this header, and a checksum follows them.
const version_at = 4
const count_at = 5
const smallest_at = 13
const largest_at = 17
const coins_at = 21
const sizes_at = 53
const header_size = 179

const checksum_size = 4

fn size_with(stored: SlotCount) -> Size { header_size + 4 * Int(stored) + checksum_size }

// Fills bytes of just the right size with the saved form.
fn Sketch.write(self, edit bytes: [u8]) {
  proved require bytes.size == @saved_size()

  bytes[..version_at].copy_from(signature)
  bytes[version_at] = version
  bytes.store_le64(count_at, u64(@count))

  // These are the extremes of all the readings, since no caller can tell which have settled.
  bytes.store_le32(smallest_at, (@smallest() else F32.infinity()).bits())
  bytes.store_le32(largest_at, (@largest() else -F32.infinity()).bits())

  (a, b, c, d) = @coins.stand_in()
  for at, word in [a, b, c, d] { bytes.store_le64(coins_at + 8 * at, word) }

  // In memory, level 0's size includes the free slots.
  bytes.store_le16(sizes_at, @sizes[0] - u16(slots - @stored()))
  for level in 1..max_levels { bytes.store_le16(sizes_at + 2 * level, @sizes[level]) }

  for at in 0..@stored() { bytes.store_le32(header_size + 4 * at, @readings[at].bits()) }
  end = bytes.size - checksum_size
  bytes.store_le32(end, crc.crc32(0, bytes[..end]))
}
