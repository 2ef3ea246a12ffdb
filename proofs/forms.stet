// Lemmas that compare saved forms, for the laws about saving and loading.

part of bladesketch

proof fn same_summary_has_same_bytes(sketch: Sketch, a: [u8], b: [u8]) {
  require sketch.has_summary_in(a), sketch.has_summary_in(b)
  claim a[..sizes_at] == b[..sizes_at]
}

proof fn header_tells_the_size(sketch: Sketch, bytes: [u8]) {
  spec size = 183 + 4 * sketch.stored()

  require size <= bytes.size, sketch.is_saved_in(bytes[..size])

  claim sketch.has_sizes_in(bytes) and stored_below(bytes, max_levels) == sketch.stored()
  claim header_adds_up(bytes)

  header_tells_the_levels(sketch, bytes, max_levels)
}

proof fn header_tells_the_levels(sketch: Sketch, bytes: [u8], end: Int) {
  require 1 <= end <= max_levels, sketch.has_sizes_in(bytes)
  claim stored_below(bytes, end) == sketch.spans[..end].sum() - sketch.free()
  claim saved_weight_below(bytes, end) == sketch.weight_below(end)

  if end > 1 { header_tells_the_levels(sketch, bytes, end - 1) }
}

proof fn form_has_one_sketch(a: Sketch, b: Sketch, bytes: [u8]) {
  require a.is_saved_in(bytes), b.is_saved_in(bytes)
  claim a.count == b.count and identical(a.coins, b.coins)
  claim identical(a.entries(), b.entries())
  claim identical(a.smallest(), b.smallest()) and identical(a.largest(), b.largest())

  prove every level in 0..max_levels { a.spans[level] == b.spans[level] }
}

proof fn checksum_shows_change(bytes: [u8], at: Int, byte: u8) {
  require ends_with_checksum(bytes), 0 <= at < bytes.size, byte != bytes[at]
  claim not ends_with_checksum(bytes.with_item_at(at, byte))

  spec (changed, end) = (bytes.with_item_at(at, byte), bytes.size - 4)
  if at < end { crc.crc32_shows_change(0, bytes[..end], at, byte) }
}

proof fn same_sizes_have_same_totals(a: [u8], b: [u8], end: Int) {
  require 0 <= end <= max_levels
  require every level in 0..max_levels { size_in(a, level) == size_in(b, level) }
  claim stored_below(a, end) == stored_below(b, end)
  claim saved_weight_below(a, end) == saved_weight_below(b, end)

  if end > 0 { same_sizes_have_same_totals(a, b, end - 1) }
}

// Two headers that differ in at most one level's size differ by just that level's readings.
proof fn one_size_changes_the_totals(a: [u8], b: [u8], level: Level, end: Int) {
  require 0 <= end <= max_levels
  require every other in 0..max_levels { other == level or size_in(a, other) == size_in(b, other) }

  spec change = if level < end { size_in(a, level) - size_in(b, level) } else { 0 }
  claim stored_below(a, end) == stored_below(b, end) + change
  claim saved_weight_below(a, end) == saved_weight_below(b, end) + change * pow2(level)

  if end > 0 { one_size_changes_the_totals(a, b, level, end - 1) }
}

proof fn changed_size_shows_in_the_header(bytes: [u8], at: Int, byte: u8) {
  require header_adds_up(bytes), sizes_at <= at < header_size, byte != bytes[at]
  claim not header_adds_up(bytes.with_item_at(at, byte))

  one_size_changes_the_totals(bytes, bytes.with_item_at(at, byte), (at - sizes_at) / 2, max_levels)
}

proof fn other_change_keeps_the_size(bytes: [u8], at: Int, byte: u8) {
  require header_size <= bytes.size, 0 <= at < sizes_at or header_size <= at < bytes.size
  claim stored_below(bytes.with_item_at(at, byte), max_levels) == stored_below(bytes, max_levels)

  // The byte is outside the levels' sizes.
  same_sizes_have_same_totals(bytes, bytes.with_item_at(at, byte), max_levels)
}
