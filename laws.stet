// Rules about a whole sketch, or about several of its answers. None of this is compiled.

part of bladesketch

// The stored weights add up to the number of readings, and each stored reading really arrived.
pub proof fn entries_stand_for_the_readings(sketch: Sketch) {
  claim sketch.entries().sum(entry => entry.weight) == sketch.count
  claim every entry in sketch.entries() {
    entry.weight >= 1 and is_among(entry.reading, sketch.arrived)
  }

  weights_add_up(sketch)
  prove every at in 0..sketch.stored() { is_among(sketch.readings[at], sketch.arrived) } by {
    slot_arrived(sketch, at)
  }
}

// A higher reading never has a lower rank.
pub proof fn rank_never_falls(sketch: Sketch, lower: F32, higher: F32) {
  require lower <= higher, sketch.count > 0
  claim sketch.rank(lower) is some(a) and sketch.rank(higher) is some(b) and a <= b

  weight_never_falls(sketch, last_key_of(lower), last_key_of(higher))
  inner_share_never_falls(
    sketch.weight_up_to(last_key_of(lower)),
    sketch.weight_up_to(last_key_of(higher)),
    sketch.count,
  )
}

// A rank is 0 just if the reading is below all that arrived, and 1 just if it's below none of them.
pub proof fn rank_spans_0_to_1(sketch: Sketch, reading: F32) {
  require sketch.count > 0, not reading.is_nan()
  claim (sketch.rank(reading) == 0.0) == every other in sketch.arrived { reading < other }
  claim (sketch.rank(reading) == 1.0) == every other in sketch.arrived { reading >= other }
}

// A higher percentile is never a lower reading.
pub proof fn quantile_never_falls(sketch: Sketch, lower: Fraction, higher: Fraction) {
  require lower <= higher, sketch.count > 0
  claim sketch.quantile(lower) is some(a) and sketch.quantile(higher) is some(b) and a <= b

  if sketch.quantile(lower) is some(a) and sketch.quantile(higher) is some(b) {
    if share(1, sketch.count) < lower
        and higher < 1.0
        and higher <= share(sketch.count - 1, sketch.count) {
      quantiles_are_in_order(sketch, a, b, lower, higher)
      keys_keep_order(a, b)
    }
  }
}

// A percentile's own rank reaches its fraction.
pub proof fn quantile_has_its_rank(sketch: Sketch, fraction: Fraction) {
  require sketch.count > 0
  claim sketch.quantile(fraction) is some(found)
    and sketch.rank(found) is some(rank)
    and rank >= fraction

  if sketch.quantile(fraction) is some(found) {
    rank_has_weight(sketch, found)
    quantile_has_weights(sketch, found)
    weight_never_falls(sketch, key_of(found), last_key_of(found))
    share_never_falls(
      sketch.weight_up_to(key_of(found)),
      sketch.weight_up_to(last_key_of(found)),
      sketch.count,
    )
    if not is_below_none(found, sketch.arrived) {
      inner_share_reaches(sketch.weight_up_to(last_key_of(found)), sketch.count, fraction)
    }
  }
}

// No reading below a percentile has a rank that reaches its fraction.
pub proof fn quantile_is_the_lowest(sketch: Sketch, fraction: Fraction, lower: F32) {
  require fraction > 0.0, sketch.quantile(fraction) is some(found) and lower < found
  claim sketch.rank(lower) is some(rank) and rank < fraction

  if sketch.quantile(fraction) is some(found)
      and fraction < 1.0
      and fraction > share(1, sketch.count) {
    spec weight = sketch.weight_up_to(last_key_of(lower))
    rank_has_weight(sketch, lower)
    if fraction <= share(sketch.count - 1, sketch.count) {
      quantile_has_weights(sketch, found)
      float_compares_as_key(found, lower)
      weight_never_falls(sketch, last_key_of(lower), key_of(found) - 1)
      weight_never_falls(sketch, key_of(found) - 1, key_of(found))
      share_never_falls(weight, sketch.weight_up_to(key_of(found) - 1), sketch.count)
    }

    inner_share_falls_short(weight, sketch.count, fraction)
  }
}

// If a sketch's saved bytes load, they give back its count, entries, extremes and coins, whatever
// follows them.
pub proof fn loading_undoes_saving(sketch: Sketch, bytes: [u8]) {
  spec size = sketch.saved_size()

  require bytes.size >= size, sketch.is_saved_in(bytes[..size])

  claim if Sketch.load(bytes) returns (loaded, used) {
    used == size
      and loaded.count == sketch.count
      and identical(loaded.entries(), sketch.entries())
      and identical(loaded.smallest(), sketch.smallest())
      and identical(loaded.largest(), sketch.largest())
      and identical(loaded.coins, sketch.coins)
  }

  if Sketch.load(bytes) returns (loaded, _) {
    header_tells_the_size(sketch, bytes)

    // Both sketches have the same header, so they end at the same byte.
    header_tells_the_size(loaded, bytes)
    form_has_one_sketch(loaded, sketch, bytes[..size])
  }
}

// A sketch has only one saved form, so saving a loaded one gives the bytes that it came from.
pub proof fn sketch_has_one_form(sketch: Sketch, a: [u8], b: [u8]) {
  require sketch.is_saved_in(a), sketch.is_saved_in(b)
  claim a == b

  same_summary_has_same_bytes(sketch, a, b)
  prove every at in sizes_at..header_size { a[at] == b[at] }

  spec end = a.size - checksum_size
  prove every at in header_size..end { a[at] == b[at] }
}

// A receiver that has any proper beginning of a saved sketch is told to wait for more.
pub proof fn beginning_is_cut_short(sketch: Sketch, bytes: [u8], size: Size) {
  require sketch.is_saved_in(bytes), size < bytes.size
  claim Sketch.load(bytes[..size]) fails :cut_short

  header_tells_the_size(sketch, bytes)

  // A beginning that has the whole header has the same sizes.
  if size >= header_size {
    same_sizes_have_same_totals(bytes, bytes[..size], max_levels)
  }
}

// A change to any one byte of a saved sketch is refused, whatever follows it, and the receiver is
// never told to wait for more.
pub proof fn changed_byte_is_refused(sketch: Sketch, bytes: [u8], at: Size, byte: u8) {
  spec size = sketch.saved_size()

  require at < size <= bytes.size, sketch.is_saved_in(bytes[..size]), byte != bytes[at]

  claim not (Sketch.load(bytes.with_item_at(at, byte)) returns _)
  claim not (Sketch.load(bytes.with_item_at(at, byte)) fails :cut_short)

  spec changed = bytes.with_item_at(at, byte)
  header_tells_the_size(sketch, bytes)

  // The count shows a change to a level's size, and the checksum shows any other.
  if sizes_at <= at < header_size {
    changed_size_shows_in_the_header(bytes, at, byte)
  } else {
    other_change_keeps_the_size(bytes, at, byte)
    if Sketch.load(changed) returns (loaded, used) {
      header_tells_the_size(loaded, changed)
      prove used == size
      checksum_shows_change(bytes[..size], at, byte)
    }
  }
}
