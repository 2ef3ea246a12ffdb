// Rules about a whole sketch, or about several of its answers. None of this is compiled.

part of bladesketch

// The stored weights add up to the number of readings, and each stored reading really arrived.
pub proof fn entries_stand_for_the_readings(sketch: Sketch) {
  claim sketch.entries().sum(entry => entry.weight) == sketch.count
  claim every entry in sketch.entries() {
    entry.weight >= 1 and is_among(entry.reading, sketch.arrived)
  }

  weights_add_up(sketch)
  prove every at in 0..sketch.stored() { is_among(sketch.readings[at], sketch.arrived) } by {
    slot_arrived(sketch, at)
  }
}

// A higher reading never has a lower rank.
pub proof fn rank_never_falls(sketch: Sketch, lower: F32, higher: F32) {
  require lower <= higher, sketch.count > 0
  claim sketch.rank(lower) is some(a) and sketch.rank(higher) is some(b) and a <= b

  weight_never_falls(sketch, last_key_of(lower), last_key_of(higher))
  inner_share_never_falls(
    sketch.weight_up_to(last_key_of(lower)),
    sketch.weight_up_to(last_key_of(higher)),
    sketch.count,
  )
}

// A rank is 0 just if the reading is below all that arrived, and 1 just if it's below none of them.
pub proof fn rank_spans_0_to_1(sketch: Sketch, reading: F32) {
  require sketch.count > 0, not reading.is_nan()
  claim (sketch.rank(reading) == 0.0) == every other in sketch.arrived { reading < other }
  claim (sketch.rank(reading) == 1.0) == every other in sketch.arrived { reading >= other }
}

// A higher percentile is never a lower reading.
pub proof fn quantile_never_falls(sketch: Sketch, lower: Fraction, higher: Fraction) {
  require lower <= higher, sketch.count > 0
  claim sketch.quantile(lower) is some(a) and sketch.quantile(higher) is some(b) and a <= b

  if sketch.quantile(lower) is some(a) and sketch.quantile(higher) is some(b) {
    if share(1, sketch.count) < lower
        and higher < 1.0
        and higher <= share(sketch.count - 1, sketch.count) {
      quantiles_are_in_order(sketch, a, b, lower, higher)
      keys_keep_order(a, b)
    }
  }
}

// A percentile's own rank reaches its fraction.
pub proof fn quantile_has_its_rank(sketch: Sketch, fraction: Fraction) {
  require sketch.count > 0
  claim sketch.quantile(fraction) is some(found)
    and sketch.rank(found) is some(rank)
    and rank >= fraction

  if sketch.quantile(fraction) is some(found) {
    rank_has_weight(sketch, found)
    quantile_has_weights(sketch, found)
    weight_never_falls(sketch, key_of(found), last_key_of(found))
    share_never_falls(
      sketch.weight_up_to(key_of(found)),
      sketch.weight_up_to(last_key_of(found)),
      sketch.count,
    )
    if not is_below_none(found, sketch.arrived) {
      inner_share_reaches(sketch.weight_up_to(last_key_of(found)), sketch.count, fraction)
    }
  }
}

// No reading below a percentile has a rank that reaches its fraction.
pub proof fn quantile_is_the_lowest(sketch: Sketch, fraction: Fraction, lower: F32) {
  require fraction > 0.0, sketch.quantile(fraction) is some(found) and lower < found
  claim sketch.rank(lower) is some(rank) and rank < fraction

  if sketch.quantile(fraction) is some(found)
      and fraction < 1.0
      and fraction > share(1, sketch.count) {
    spec weight = sketch.weight_up_to(last_key_of(lower))
    rank_has_weight(sketch, lower)
    if fraction <= share(sketch.count - 1, sketch.count) {
      quantile_has_weights(sketch, found)
      float_compares_as_key(found, lower)
      weight_never_falls(sketch, last_key_of(lower), key_of(found) - 1)
      weight_never_falls(sketch, key_of(found) - 1, key_of(found))
      share_never_falls(weight, sketch.weight_up_to(key_of(found) - 1), sketch.count)
    }

    inner_share_falls_short(weight, sketch.count, fraction)
  }
}
