// Lemmas that compare saved forms, for the laws about saving and loading.

part of bladesketch

proof fn same_summary_has_same_bytes(sketch: Sketch, a: [u8], b: [u8]) {
  require sketch.has_summary_in(a), sketch.has_summary_in(b)
  claim a[..sizes_at] == b[..sizes_at]
}

proof fn header_tells_the_size(sketch: Sketch, bytes: [u8]) {
  spec size = 183 + 4 * sketch.stored()

  require size <= bytes.size, sketch.is_saved_in(bytes[..size])

  claim sketch.has_sizes_in(bytes) and stored_below(bytes, max_levels) == sketch.stored()

  header_tells_the_levels(sketch, bytes, max_levels)
}

proof fn header_tells_the_levels(sketch: Sketch, bytes: [u8], end: Int) {
  require 1 <= end <= max_levels, sketch.has_sizes_in(bytes)
  claim stored_below(bytes, end) == sketch.sizes[..end].sum() - sketch.free()

  if end > 1 { header_tells_the_levels(sketch, bytes, end - 1) }
}

proof fn form_has_one_sketch(a: Sketch, b: Sketch, bytes: [u8]) {
  require a.is_saved_in(bytes), b.is_saved_in(bytes)
  claim a.count == b.count and identical(a.coins, b.coins)
  claim identical(a.entries(), b.entries())
  claim identical(a.smallest(), b.smallest()) and identical(a.largest(), b.largest())

  prove every level in 0..max_levels { a.sizes[level] == b.sizes[level] }
}

proof fn checksum_shows_change(bytes: [u8], at: Int, byte: u8) {
  require ends_with_checksum(bytes), 0 <= at < bytes.size, byte != bytes[at]
  claim not ends_with_checksum(bytes.with_item_at(at, byte))

  spec (changed, end) = (bytes.with_item_at(at, byte), bytes.size - 4)
  if at < end { crc.crc32_shows_change(0, bytes[..end], at, byte) }
}

// Two sketches whose levels differ in just one size have different counts.
proof fn one_size_changes_the_count(a: Sketch, b: Sketch, level: Level, end: Int) {
  require 1 <= end <= max_levels
  require every other in 0..max_levels { other == level or a.size_of(other) == b.size_of(other) }

  spec change = if level < end { (a.size_of(level) - b.size_of(level)) * pow2(level) } else { 0 }
  claim a.weight_below(end) == b.weight_below(end) + change

  if end > 1 { one_size_changes_the_count(a, b, level, end - 1) }
}

proof fn changed_size_changes_the_count(a: Sketch, b: Sketch, bytes: [u8], at: Int, byte: u8) {
  spec changed = bytes.with_item_at(at, byte)

  require sizes_at <= at < header_size <= bytes.size, byte != bytes[at]
  require a.has_sizes_in(bytes), b.has_sizes_in(changed)

  claim a.count != b.count

  spec level = (at - sizes_at) / 2

  one_size_changes_the_count(a, b, level, max_levels)
}
