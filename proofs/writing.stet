// The proof that saving never writes over a field that it has already written.

part of bladesketch

proof fn summary_is_kept(sketch: Sketch, a: [u8], b: [u8]) {
  require sketch.has_summary_in(a), b.size >= header_size, a[..sizes_at] == b[..sizes_at]
  claim sketch.has_summary_in(b)
}

proof fn sizes_are_kept(sketch: Sketch, a: [u8], b: [u8]) {
  require a.size >= header_size, b.size >= header_size, a[..header_size] == b[..header_size]
  require sketch.has_sizes_in(a)
  claim sketch.has_sizes_in(b)
}

proof fn readings_are_kept(sketch: Sketch, a: [u8], b: [u8]) {
  spec end = header_size + 4 * sketch.stored()

  require a.size >= end, b.size >= end, a[..end] == b[..end], sketch.has_readings_in(a)

  claim sketch.has_readings_in(b)
}
