// A sketch's saved form, which FORMAT.md describes. Later releases have to load what this one
// saves, so any change to the layout needs a new version, beside this one.

part of bladesketch

const signature = "BVQS"
const version: u8 = 1

// Where each field starts. The stored readings follow this header, and a checksum follows them.
const version_at = 4
const count_at = 5
const smallest_at = 13
const largest_at = 17
const coins_at = 21
const sizes_at = 53
const header_size = 179

const checksum_size = 4

fn size_with(stored: SlotCount) -> Size { header_size + 4 * Int(stored) + checksum_size }

// Fills bytes of just the right size with the saved form.
fn Sketch.write(self, edit bytes: [u8]) {
  proved require bytes.size == @saved_size()
  claim @is_saved_in(bytes)

  @write_summary(edit bytes)
  spec summary = bytes
  for level in 0..max_levels {
    invariant bytes[..sizes_at] == summary[..sizes_at]
    invariant every done in 0..level { size_in(bytes, done) == @size_of(done) }

    bytes.store_le16(sizes_at + 2 * level, u16(@level_size(level)))
  }

  spec header = bytes
  for at in 0..@stored() {
    invariant bytes[..header_size] == header[..header_size]
    invariant every done in 0..at { bits_in(bytes, done) == @readings[done].bits() }

    bytes.store_le32(header_size + 4 * at, @readings[at].bits())
  }

  end = bytes.size - checksum_size
  spec body = bytes
  bytes.store_le32(end, crc.crc32(0, bytes[..end]))

  // No field was written over by a later one.
  proof summary_is_kept(self, summary, bytes)

  // That goes for the sizes and the readings too.
  proof sizes_are_kept(self, header, bytes)
  proof readings_are_kept(self, body, bytes)
}

// Writes the fields that come before the levels' sizes.
fn Sketch.write_summary(self, edit bytes: [u8]) {
  require bytes.size >= header_size
  claim @has_summary_in(bytes)

  bytes[..version_at].copy_from(signature)
  bytes[version_at] = version
  bytes.store_le64(count_at, u64(@count))

  // These are the extremes of all the readings, since no caller can tell which have settled.
  bytes.store_le32(smallest_at, (@smallest() else F32.infinity()).bits())
  bytes.store_le32(largest_at, (@largest() else -F32.infinity()).bits())

  coins = @coins.stand_in()
  bytes.store_le64(coins_at, coins.0)
  bytes.store_le64(coins_at + 8, coins.1)
  bytes.store_le64(coins_at + 16, coins.2)
  bytes.store_le64(coins_at + 24, coins.3)
}

fn level_size_in(bytes: [u8], level: Level) -> u16 {
  require bytes.size >= header_size

  bytes.load_le16(sizes_at + 2 * level)
}

// Returns the number of readings that a header says will follow it. This has a walk of its own, so
// that `read_header` knows that every size fits before it starts on them. Testing each size as it
// came would make loading about 13% slower.
fn stored_by_header(bytes: [u8]) -> Int {
  require bytes.size >= header_size
  claim result == stored_below(bytes, max_levels)

  var stored = 0
  for level in 0..max_levels { stored += level_size_in(bytes, level) }
  stored
}

// What a header says of the levels. The top level is the highest that has readings.
type Header { count: Count, stored: SlotCount, sizes: [SlotCount; max_levels], top: Level }
  claim @sizes.sum() == @stored <= @count
  claim weight_below(@sizes, max_levels) == @count
  claim every level in @top + 1..max_levels { @sizes[level] == 0 }

// Returns none unless the levels fit in a sketch, and their weights add up to the count. That
// catches a changed size, which would have a receiver wait for bytes that never come, or move the
// checksum to where it might happen to be right.
fn read_header(bytes: [u8]) -> Header? {
  require bytes.size >= header_size
  claim (result is not none) == header_adds_up(bytes)
  claim if result is some(header) {
    header.is_in(bytes) and header.stored == stored_below(bytes, max_levels)
  }

  stored = try SlotCount.of(stored_by_header(bytes))
  count = try Count.of(bytes.load_le64(count_at))

  var sizes: [SlotCount; max_levels] = [0; max_levels], top: Level = 0, weight: i128 = 0
  for level in 0..max_levels {
    invariant weight == weight_below(sizes, max_levels)
      and sizes.sum() == stored_below(bytes, level)
    invariant sizes.sum() <= weight <= level * (slots << 62)
    invariant weight == saved_weight_below(bytes, level)

    // The levels so far have their saved sizes.
    invariant every done in 0..level { sizes[done] == size_in(bytes, done) }

    // Those above the top, and those still to come, are empty.
    invariant every above in min(top + 1, level)..max_levels { sizes[above] == 0 }

    proof more_levels_store_more(bytes, level + 1, max_levels)
    spec before = sizes
    sizes[level] = level_size_in(bytes, level)
    proof resizing_one_level(before, sizes, level, max_levels)
    proof level_weight_fits(sizes[level], level)
    weight += i128(sizes[level]) << level
    if sizes[level] > 0 { top = level }
  }

  if weight != count { return none }
  Header { count, stored, sizes, top }
}

// Returns the sketch in bytes of just the size that their header gives, or none if they're damaged.
fn read_sketch(bytes: [u8], header: Header) -> Sketch? {
  proved require bytes.size == size_with(header.stored), header.is_in(bytes)
  proved require bytes.starts_with(signature), bytes[version_at] == version
  claim if result is some(sketch) { sketch.is_saved_in(bytes) }

  end = bytes.size - checksum_size
  if bytes.load_le32(end) != crc.crc32(0, bytes[..end]) { return none }

  Header { count, stored, sizes, top } = header

  // Nothing is dropped until the slots are full.
  if count <= slots and count != stored { return none }

  var readings: Readings = [0.0; slots]
  for at in 0..Int(stored) {
    // The slots so far have the saved readings.
    invariant every done in 0..at {
      identical(readings[done], F32.from_bits(bits_in(bytes, done)))
    }

    readings[at] = F32.from_bits(bytes.load_le32(header_size + 4 * at))
  }

  settled = try read_extremes(bytes, readings[..stored], count)
  coins = try Rng.from_stand_in(coins_in(bytes))

  // Of the readings that arrived, the bytes only tell of the stored ones and the extremes.
  spec known = readings[..stored] + readings_at(settled)
  proof loaded_readings_arrive(readings[..stored], settled, readings[stored - sizes[0]..stored])
  sketch = Sketch {
    readings,
    count,
    dropped: count - stored,
    coins,
    top,
    settled,
    spans: spans_for(sizes, stored),
    arrived: proof_only(known),
  }

  proof loaded_extremes_are_exact(sketch, readings[..stored])
  proof loaded_readings_have_their_bits(sketch, bytes)
  sketch
}

fn coins_in(bytes: [u8]) -> (u64, u64, u64, u64) {
  require bytes.size >= header_size

  (
    bytes.load_le64(coins_at),
    bytes.load_le64(coins_at + 8),
    bytes.load_le64(coins_at + 16),
    bytes.load_le64(coins_at + 24),
  )
}

// Returns the extremes, or none if there's a NaN, or they disagree with the stored readings.
fn read_extremes(bytes: [u8], stored: [F32], count: Count) -> Extremes? {
  require bytes.size >= header_size
  claim if result is some(extremes) { are_extremes_for(extremes, stored) }
  claim if result is some(extremes) {
    bytes.load_le32(smallest_at)
        == (if stored.is_empty() { F32.infinity() } else { reading_of(extremes.smallest) }).bits()
      and bytes.load_le32(largest_at)
        == (if stored.is_empty() { -F32.infinity() } else { reading_of(extremes.largest) }).bits()
  }

  smallest = F32.from_bits(bytes.load_le32(smallest_at))
  largest = F32.from_bits(bytes.load_le32(largest_at))
  if smallest.is_nan() or largest.is_nan() { return none }
  if stored.is_empty() {
    if smallest != F32.infinity() or largest != -F32.infinity() { return none }
    return Extremes {}
  }

  var found = Extremes {}
  for at, reading in stored {
    invariant every earlier in stored[..at] { covers(found, key_of(earlier)) }

    found = found.including(Extremes.of_one(key_of(reading)))
  }

  // A NaN's key lies beyond the infinities', so this refuses a stored NaN too.
  extremes = Extremes { smallest: key_of(smallest), largest: key_of(largest) }
  if extremes.including(found) != extremes { return none }
  if count <= slots and extremes != found { return none }

  // Neither extreme is a NaN, so the smallest key is at least that of minus infinity.
  proof key_is_number(smallest)

  // And the largest is at most that of infinity.
  proof key_is_number(largest)
  extremes
}

// The rest of this file is for claims, and is never compiled. It takes its offsets from FORMAT.md,
// and not from the constants above, so that one slip can't change both.

spec fn Sketch.has_summary_in(self, bytes: [u8]) -> Bool {
  bytes.size >= 179
    and bytes[0] == 'B'
    and bytes[1] == 'V'
    and bytes[2] == 'Q'
    and bytes[3] == 'S'
    and bytes[4] == 1
    and bytes.load_le64(5) == @count
    and bytes.load_le32(13) == (@smallest() else F32.infinity()).bits()
    and bytes.load_le32(17) == (@largest() else -F32.infinity()).bits()
    and @coins.stand_in()
      == (bytes.load_le64(21), bytes.load_le64(29), bytes.load_le64(37), bytes.load_le64(45))
}

spec fn Sketch.has_sizes_in(self, bytes: [u8]) -> Bool {
  every level in 0..max_levels { size_in(bytes, level) == @size_of(level) }
}

spec fn Header.is_in(self, bytes: [u8]) -> Bool {
  bytes.size >= 179
    and bytes.load_le64(5) == @count
    and every level in 0..max_levels { @sizes[level] == size_in(bytes, level) }
}

spec fn Sketch.has_readings_in(self, bytes: [u8]) -> Bool {
  every at in 0..@stored() { bits_in(bytes, at) == @readings[at].bits() }
}

spec fn size_in(bytes: [u8], level: Int) -> Int {
  if 0 <= level < max_levels and bytes.size >= 179 { bytes.load_le16(53 + 2 * level) } else { 0 }
}

spec fn bits_in(bytes: [u8], at: Int) -> u32 {
  if 0 <= at and 183 + 4 * at <= bytes.size { bytes.load_le32(179 + 4 * at) } else { 0 }
}

spec fn ends_with_checksum(bytes: [u8]) -> Bool {
  end = bytes.size - 4
  end >= 0 and bytes.load_le32(end) == crc.crc32_of(0, bytes[..end])
}

// The number of readings that a header puts on the levels below `end`.
spec fn stored_below(bytes: [u8], end: Int) -> Int {
  claim result >= 0

  if end <= 0 { 0 } else { stored_below(bytes, end - 1) + size_in(bytes, end - 1) }
}

// The total weight of those readings.
spec fn saved_weight_below(bytes: [u8], end: Int) -> Int {
  if end <= 0 {
    0
  } else {
    saved_weight_below(bytes, end - 1) + size_in(bytes, end - 1) * pow2(end - 1)
  }
}

// Whether a header's sizes fit in a sketch, and give a count that does too.
spec fn header_adds_up(bytes: [u8]) -> Bool {
  bytes.size >= 179
    and stored_below(bytes, max_levels) <= 1024
    and bytes.load_le64(5) == saved_weight_below(bytes, max_levels)
    and bytes.load_le64(5) <= Int.max_value()
}

spec fn readings_at(extremes: Extremes) -> [F32] {
  if extremes.is_empty() {
    []
  } else {
    [reading_of(extremes.smallest), reading_of(extremes.largest)]
  }
}

// Whether extremes could be those of a sketch that stores these readings.
spec fn are_extremes_for(extremes: Extremes, stored: [F32]) -> Bool {
  if stored.is_empty() { return extremes == Extremes {} }
  is_number(extremes.smallest)
    and is_number(extremes.largest)
    and every reading in stored { covers(extremes, key_of(reading)) }
}
