// Lemmas that compare saved forms, for the laws about saving and loading.

part of bladesketch

proof fn same_u16_has_same_bytes(a: [u8], b: [u8], at: Int) {
  require 0 <= at, at + 2 <= a.size, at + 2 <= b.size
  claim (a.load_le16(at) == b.load_le16(at)) == (a[at] == b[at] and a[at + 1] == b[at + 1])
}

proof fn same_u32_has_same_bytes(a: [u8], b: [u8], at: Int) {
  require 0 <= at, at + 4 <= a.size, at + 4 <= b.size
  claim (a.load_le32(at) == b.load_le32(at)) == every k in at..at + 4 { a[k] == b[k] }
}

proof fn same_summary_has_same_bytes(sketch: Sketch, a: [u8], b: [u8]) {
  require sketch.has_summary_in(a), sketch.has_summary_in(b)
  claim a[..sizes_at] == b[..sizes_at]

  loads_same(a, count_at, b, count_at)
  same_u32_has_same_bytes(a, b, smallest_at)
  same_u32_has_same_bytes(a, b, largest_at)
  loads_same(a, coins_at, b, coins_at)
  loads_same(a, coins_at + 8, b, coins_at + 8)
  loads_same(a, coins_at + 16, b, coins_at + 16)
  loads_same(a, coins_at + 24, b, coins_at + 24)
}

proof fn same_sizes_store_the_same(a: [u8], b: [u8], end: Int) {
  require every level in 0..max_levels { size_in(a, level) == size_in(b, level) }
  claim stored_below(a, end) == stored_below(b, end)

  if end > 0 { same_sizes_store_the_same(a, b, end - 1) }
}

proof fn header_tells_the_size(sketch: Sketch, bytes: [u8]) {
  spec size = 183 + 4 * sketch.stored()

  require size <= bytes.size, sketch.is_saved_in(bytes[..size])

  claim sketch.has_sizes_in(bytes) and stored_below(bytes, max_levels) == sketch.stored()

  sizes_are_kept(sketch, bytes[..size], bytes)
  header_tells_the_levels(sketch, bytes, max_levels)
}

proof fn header_tells_the_levels(sketch: Sketch, bytes: [u8], end: Int) {
  require 1 <= end <= max_levels, sketch.has_sizes_in(bytes)
  claim stored_below(bytes, end) == sketch.sizes[..end].sum() - sketch.free()

  prove size_in(bytes, end - 1) == sketch.size_of(end - 1)

  if end > 1 { header_tells_the_levels(sketch, bytes, end - 1) }
}

proof fn form_has_one_sketch(a: Sketch, b: Sketch, bytes: [u8]) {
  require a.is_saved_in(bytes), b.is_saved_in(bytes)
  claim a.count == b.count and identical(a.coins, b.coins)
  claim identical(a.entries(), b.entries())
  claim identical(a.smallest(), b.smallest()) and identical(a.largest(), b.largest())

  prove every level in 0..max_levels { a.sizes[level] == b.sizes[level] } by {
    prove a.size_of(level) == size_in(bytes, level) and b.size_of(level) == size_in(bytes, level)
  }

  prove a.sizes == b.sizes
  prove every at in 0..a.stored() {
    identical(a.readings[at], b.readings[at]) and a.weight_of_slot(at) == b.weight_of_slot(at)
  } by {
    prove a.readings[at].bits() == bits_in(bytes, at)
      and b.readings[at].bits() == bits_in(bytes, at)
    same_sizes_give_same_level(a, b, at, 0)
  }
}

proof fn same_sizes_give_same_level(a: Sketch, b: Sketch, at: Int, from: Level) {
  require a.sizes == b.sizes
  decreases max_levels - from
  claim a.level_of_slot(at, from) == b.level_of_slot(at, from)

  if from < max_levels - 1 { same_sizes_give_same_level(a, b, at, from + 1) }
}

proof fn checksum_shows_change(bytes: [u8], at: Int, byte: u8) {
  require ends_with_checksum(bytes), 0 <= at < bytes.size, byte != bytes[at]
  claim not ends_with_checksum(bytes.with_item_at(at, byte))

  spec (changed, end) = (bytes.with_item_at(at, byte), bytes.size - 4)
  same_u32_has_same_bytes(bytes, changed, end)
  if at < end {
    prove changed[..end] == bytes[..end].with_item_at(at, byte)
    crc.crc32_shows_change(0, bytes[..end], at, byte)
  } else {
    prove changed[..end] == bytes[..end]
  }
}

// Two sketches whose levels differ in just one size have different counts.
proof fn one_size_changes_the_count(a: Sketch, b: Sketch, level: Level, end: Int) {
  require 1 <= end <= max_levels
  require every other in 0..max_levels { other == level or a.size_of(other) == b.size_of(other) }

  spec change = if level < end { (a.size_of(level) - b.size_of(level)) * pow2(level) } else { 0 }
  claim a.weight_below(end) == b.weight_below(end) + change

  level_adds_its_weight(a, end - 1)
  level_adds_its_weight(b, end - 1)
  if end > 1 { one_size_changes_the_count(a, b, level, end - 1) }
}

proof fn changed_size_changes_the_count(a: Sketch, b: Sketch, bytes: [u8], at: Int, byte: u8) {
  spec changed = bytes.with_item_at(at, byte)

  require sizes_at <= at < header_size <= bytes.size, byte != bytes[at]
  require a.has_sizes_in(bytes), b.has_sizes_in(changed)

  claim a.count != b.count

  spec level = (at - sizes_at) / 2
  prove every other in 0..max_levels {
    (a.size_of(other) == b.size_of(other)) == (other != level)
  } by {
    prove a.size_of(other) == size_in(bytes, other) and b.size_of(other) == size_in(changed, other)
    same_u16_has_same_bytes(bytes, changed, sizes_at + 2 * other)
  }

  one_size_changes_the_count(a, b, level, max_levels)
}
