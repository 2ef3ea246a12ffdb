// Rules about a whole sketch, or about several of its answers. None of this is compiled.

part of bladesketch

// The stored weights add up to the number of readings, and each stored reading really arrived.
pub proof fn entries_stand_for_the_readings(sketch: Sketch) {
  claim sketch.entries().sum(entry => entry.weight) == sketch.count
  claim every entry in sketch.entries() {
    entry.weight >= 1 and is_among(entry.reading, sketch.arrived)
  }

  weights_add_up(sketch)
  prove every at in 0..sketch.stored() { is_among(sketch.readings[at], sketch.arrived) } by {
    slot_arrived(sketch, at)
  }
}

// A higher reading never has a lower rank.
pub proof fn rank_never_falls(sketch: Sketch, lower: F32, higher: F32) {
  require lower <= higher, sketch.count > 0
  claim sketch.rank(lower) is some(a) and sketch.rank(higher) is some(b) and a <= b

  weight_never_falls(sketch, last_key_of(lower), last_key_of(higher))
  share_never_falls(
    sketch.weight_up_to(last_key_of(lower)),
    sketch.weight_up_to(last_key_of(higher)),
    sketch.count,
  )
}

// A reading below all that arrived has a rank of 0, and one that's below none of them has 1.
pub proof fn rank_spans_0_to_1(sketch: Sketch, reading: F32) {
  require sketch.count > 0, not reading.is_nan()
  claim if every other in sketch.arrived { reading < other } { sketch.rank(reading) == 0.0 }
  claim if every other in sketch.arrived { reading >= other } { sketch.rank(reading) == 1.0 }

  entries_stand_for_the_readings(sketch)
  share_never_falls(0, sketch.count, sketch.count)
}

// A higher percentile is never a lower reading.
pub proof fn quantile_never_falls(sketch: Sketch, lower: Fraction, higher: Fraction) {
  require lower <= higher, sketch.count > 0
  claim sketch.quantile(lower) is some(a) and sketch.quantile(higher) is some(b) and a <= b

  if sketch.quantile(lower) is some(a) and sketch.quantile(higher) is some(b) {
    if 0.0 < lower and higher < 1.0 {
      quantiles_are_in_order(sketch, a, b, lower, higher)
      keys_keep_order(a, b)
    }
  }
}

// A percentile's own rank reaches its fraction.
pub proof fn quantile_has_its_rank(sketch: Sketch, fraction: Fraction) {
  require sketch.count > 0
  claim sketch.quantile(fraction) is some(found)
    and sketch.rank(found) is some(rank)
    and rank >= fraction

  if sketch.quantile(fraction) is some(found) {
    rank_spans_0_to_1(sketch, found)
    quantile_has_weights(sketch, found)
    weight_never_falls(sketch, key_of(found), last_key_of(found))
    share_never_falls(
      sketch.weight_up_to(key_of(found)),
      sketch.weight_up_to(last_key_of(found)),
      sketch.count,
    )
  }
}
