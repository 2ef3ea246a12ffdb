// Estimates the percentiles of a stream of readings, in a few kilobytes and without allocating.

pub module

part compactors, ranks, saving, laws, proofs/arrivals, proofs/weights, proofs/scans, proofs/ends
part proofs/writing, proofs/loading, proofs/forms

import crc
import masks
import random { Rng }
import cpu/simd512
import ./candidates { Candidates, count_in_lanes }
import ./columns
import ./keys { Extremes, Key, key_of, reading_of }
import ./network
import ./rows {
  Readings, Row, RowStart, is_at_place, lanes_before, lanes_before_step, lanes_between, load,
  padding, placed_key_is_real, row_of, slots, tally, width,
}

// A share of the readings. The 95th percentile is at 0.95.
pub type Fraction = F64 where 0.0 <= it <= 1.0

// A number of readings.
pub type Count = Int where it >= 0

// The greatest 64-bit float below 1.
const almost_one = 1.0 - F64.epsilon() / 2.0

// Why a call was refused. It has then changed nothing.
pub type Refused = not_a_number | too_many_readings

Refused is Shown {
  fn text(self) -> Text {
    match self {
      :not_a_number => "a reading is NaN, which has no rank"
      :too_many_readings => "a sketch can't count more than 2^63 - 1 readings"
    }
  }
}

// Why a sketch wasn't saved. The buffer is then as it was.
pub data BufferTooShort { needed: Size }

BufferTooShort is Shown {
  fn text(self) -> Text {
    "the buffer is too short for a sketch that needs {@needed} bytes"
  }
}

// Why bytes weren't loaded: the first of these that applies. After `cut_short`, more bytes may
// help.
pub type Unloadable = not_a_sketch | unknown_version | cut_short | damaged

Unloadable is Shown {
  fn text(self) -> Text {
    match self {
      :not_a_sketch => "the bytes aren't a saved sketch, which begins with BVQS"
      :unknown_version =>
        "the saved sketch has an unknown version, and only version 1 can be loaded"
      :cut_short => "the saved sketch is cut short"
      :damaged => "the saved sketch is damaged"
    }
  }
}

// The most bytes that any sketch needs when it's saved.
pub const max_saved_size = header_size + 4 * slots + checksum_size

// This fills 67 cache lines, and a nested record would pad it to 68. With an even number, the
// counts of the sketches in a list would compete for a few of the cache's sets, and `add` would be
// slower.
pub type Sketch {
  readings: Readings,
  // The number of readings so far.
  pub readonly count: Count,
  // How many of those are no longer stored, which tells how many slots are free.
  dropped: Count,
  coins: Rng,
  top: Level,
  // The extremes of the readings that were compacted, merged or repeated. The rest are on level 0.
  settled: Extremes,
  // The number of slots that each level owns. Level 0's include the free ones, as compactors.stet
  // explains.
  spans: [SlotCount; max_levels],
  // Every reading so far. Only claims can see this, and it takes no room. In a loaded sketch, it
  // starts as the stored readings and the extremes.
  pub readonly arrived: ProofOnly<List<F32>>,
}
  // The stored weights always add up to the number of readings.
  claim @weight() == @count
  // Every slot is in one span, only level 0 has free ones, and the levels above the top are empty.
  claim @spans.sum() == slots and @newest_start() <= @count - @dropped <= slots
  claim every level in @top + 1..max_levels { @spans[level] == 0 }
  // Every stored reading really arrived, and so did the extremes.
  claim is_part_of(@readings[..@count - @dropped], @arrived)
  claim keeps_extremes(@settled, @readings[@newest_start()..@count - @dropped], @arrived)

// Returns an empty sketch. The same seed and the same calls always give the same answers.
// Give each sketch a seed of its own, so that their errors tend to cancel when they're merged.
pub fn Sketch.new(seed: Int) -> Sketch {
  claim never allocates
  claim result.count == 0 and result.arrived.is_empty()

  Sketch {
    readings: [0.0; slots],
    count: 0,
    dropped: 0,
    coins: random.new(seed),
    top: 0,
    settled: Extremes {},
    spans: spans_for([0; max_levels], stored: 0),
    arrived: proof_only([]),
  }
}

// Records one reading, which can be any number, even a negative or infinite one.
pub fn Sketch.add(edit self, reading: F32) fails Refused {
  claim never allocates
  claim never panics
  claim terminates
  claim fails == (reading.is_nan() or old @count == Int.max_value())
  claim (fails :not_a_number) == reading.is_nan()
  claim if succeeds { @count == old @count + 1 } else { identical(self, old self) }
  claim if succeeds { identical(@arrived, old @arrived + [reading]) }
  claim if succeeds {
    is_lesser(@smallest(), (old self).smallest(), reading)
      and is_greater(@largest(), (old self).largest(), reading)
  }

  if reading.is_nan() { fail :not_a_number }

  // This is never negative, but testing for that costs nothing, and saves a guard on the slot.
  stored = @count - @dropped
  if 0 <= stored < slots { @store_newest(stored, reading) } else { @add_when_full(reading) }
}

// Few adds find the array full, so this is kept out of the usual path. If both ways met at one
// store, the usual one would have to read the count again, and would be about 15% slower.
fn Sketch.add_when_full(edit self, reading: F32) fails Refused {
  proved require @stored() == slots, not reading.is_nan()
  claim fails == (old @count == Int.max_value())
  claim never fails :not_a_number
  claim if succeeds { @count == old @count + 1 } else { identical(self, old self) }
  claim if succeeds { identical(@arrived, old @arrived + [reading]) }

  // A refusal changes nothing, so it has to come before the compaction.
  if @count == Int.max_value() { fail :too_many_readings }
  @make_room()
  @store_newest(@stored(), reading)
}

// Counts a reading, and puts it in the first free slot, which makes it the last of level 0.
inline fn Sketch.store_newest(edit self, slot: Size, reading: F32) fails Refused {
  proved require slot == @stored(), slot < slots, not reading.is_nan()

  @count = @count.checked_add(1) else fail :too_many_readings

  // Stores wait for the cache one at a time, so a caller with many sketches gains by this.
  @readings.prefetch(slot)
  @readings[slot] = reading
  @arrived = proof_only(@arrived + [reading])

  // It may lie beyond the settled extremes, since it's among the newest readings.
  proof reading_arrives(old self, @readings, reading)
}

// Records a reading a number of times, as from a histogram. No number makes that slow. Ranks are as
// close as after that many single adds, though they needn't be the same.
pub fn Sketch.add_repeated(edit self, reading: F32, times: Count) fails Refused {
  claim never allocates
  claim never panics
  claim terminates
  claim fails == (reading.is_nan() or old @count + times > Int.max_value())
  claim (fails :not_a_number) == reading.is_nan()
  claim if fails or times == 0 { identical(self, old self) }
  claim if succeeds { @count == old @count + times }
  claim if succeeds { identical(@arrived, old @arrived + repeated(reading, times)) }
  claim if succeeds and times > 0 {
    is_lesser(@smallest(), (old self).smallest(), reading)
      and is_greater(@largest(), (old self).largest(), reading)
  }

  // No number takes more compactions or insertions than one for each slot and each level.
  claim Sketch.make_room.calls.size <= 1024 + 63 and Sketch.insert.calls.size <= 1024 + 63

  if reading.is_nan() { fail :not_a_number }
  if times > Int.max_value() - @count { fail :too_many_readings }
  if times == 1 { @add(reading) }
  if times > 1 { @take_in_copies(reading, times) }

  // Without this, the claim on the extremes takes a long search in each program that has the call.
  proof if times > 0 { copies_join_the_extremes(old self, self, reading, times) }
}

// Makes this a sketch of the other's readings as well as its own.
pub fn Sketch.merge(edit self, other: Sketch) fails Refused {
  claim never allocates
  claim never panics
  claim terminates
  claim fails == (old @count + other.count > Int.max_value())
  claim never fails :not_a_number
  claim if succeeds { @count == old @count + other.count } else { identical(self, old self) }
  claim if succeeds { identical(@arrived, old @arrived + other.arrived) }
  claim if succeeds {
    is_lesser(@smallest(), (old self).smallest(), other.smallest())
      and is_greater(@largest(), (old self).largest(), other.largest())
  }

  if other.count > Int.max_value() - @count { fail :too_many_readings }
  @take_in(other)
}

// Returns exactly the smallest reading, or none if the sketch is empty.
pub fn Sketch.smallest(self) -> F32? {
  claim never allocates
  claim never panics
  claim terminates
  claim is_least(result, @arrived)

  extremes = @extremes()
  proof extremes_are_exact(extremes, @arrived)
  if extremes.is_empty() { none } else { reading_of(extremes.smallest) }
}

// Returns exactly the largest reading, or none if the sketch is empty.
pub fn Sketch.largest(self) -> F32? {
  claim never allocates
  claim never panics
  claim terminates
  claim is_greatest(result, @arrived)

  extremes = @extremes()
  proof extremes_are_exact(extremes, @arrived)
  if extremes.is_empty() { none } else { reading_of(extremes.largest) }
}

// Estimates the share of the readings that are at most this one, from 0 to 1. It's 1 only if no
// reading was higher, and 0 only if none was as low. It returns none if the sketch is empty.
pub fn Sketch.rank(self, reading: F32) -> F64? fails Refused {
  claim never allocates
  claim never panics
  claim terminates
  claim fails == reading.is_nan()
  claim never fails :too_many_readings
  claim if succeeds { (result is none) == (@count == 0) }
  claim if succeeds and result is some(rank) {
    0.0 <= rank <= 1.0
      and (rank == 0.0) == is_below_all(reading, @arrived)
      and (rank == 1.0) == is_below_none(reading, @arrived)
  }

  claim if succeeds and result is some(rank) and 0.0 < rank < 1.0 {
    rank == inner_share(@weight_passing(stored => stored <= reading), @count)
  }

  if reading.is_nan() { fail :not_a_number }
  if @count == 0 { return none }
  proof rank_has_weight(self, reading)
  proof rank_knows_the_ends(self, reading)
  weight = @weight_at_most(reading)

  // A reading that was dropped lies within the settled extremes, so this needs no second scan.
  if weight == 0 and not @settled.has_any_at_most(reading) { return 0.0 }
  if weight == @count and not @settled.has_any_above(reading) { return 1.0 }

  // There's a reading on each side, even if none is stored there or its share is lost in rounding.
  proof inner_share_is_inside(weight, @count)
  min(@share_of(max(min(weight, @count - 1), 1)), almost_one)
}

// Returns the smallest stored reading whose rank reaches the fraction, or none if the sketch is
// empty. Within one reading's share of 0 or 1 it returns the exact extreme, even if a compaction
// has dropped it.
pub fn Sketch.quantile(self, fraction: Fraction) -> F32? {
  claim never allocates
  claim never panics
  claim terminates
  claim (result is none) == (@count == 0)
  claim if result is some(found) { is_among(found, @arrived) }
  claim if @count > 0 and fraction == 1.0 { is_greatest(result, @arrived) }
  claim if fraction < 1.0 and result is some(found) {
    if fraction <= share(1, @count) {
      is_least(result, @arrived)
    } else if fraction > share(@count - 1, @count) {
      is_greatest(result, @arrived)
    } else {
      @is_quantile(found, fraction)
    }
  }

  if @count == 0 { return none }
  proof something_arrived(self)

  // Past 2^53 readings, the share of all but one of them can round to 1, so 1 has its own test.
  if fraction == 1.0 { return @largest() }
  if fraction <= @share_of(1) { return @smallest() }
  if fraction > @share_of(@count - 1) { return @largest() }

  // The product is nearly the weight that's needed, but the quotient decides, as it does for a
  // rank. In floats 7 / 100 is 0.07, while 0.07 * 100 is over 7.
  var weight = (fraction * F64(@count)).to_int_clamped(1, @count)
  proof share_never_falls(0, @count, @count)
  while weight > 1 and @share_of(weight - 1) >= fraction { weight -= 1 }
  proof share_never_falls(weight - 1, weight, @count)
  while weight < @count and @share_of(weight) < fraction {
    invariant 1 <= weight <= @count and share(weight - 1, @count) < fraction

    weight += 1
  }

  key = @key_at_weight(weight)
  proof key_is_the_quantile(self, key, weight, fraction)
  reading_of(key)
}

fn Sketch.share_of(self, weight: Int) -> F64 { F64(weight) / F64(@count) }

// Calls visit with each stored reading and its weight, which is the number of readings that it
// stands for. They come in no particular order.
pub fn Sketch.each_stored<E>(self, visit: fn(F32, Int) fails E) fails E {
  // It visits each of the entries once, from the last to the first.
  spec entries = @entries()
  claim before visit_one(reading, weight, _) {
    entries.get(entries.size - 1 - visit_one.calls.size) is some(entry)
      and identical(reading, entry.reading)
      and weight == entry.weight
  }

  claim if succeeds { visit_one.calls.size == entries.size }

  for level in 0..@top + 1 {
    invariant visit_one.calls.size == @stored() - @end_of(level)

    readings = @level(level)
    for at, reading in reverse readings {
      invariant visit_one.calls.size == @stored() - @start_of(level) - at

      proof slot_has_weight(self, level, @start_of(level) + at)
      visit_one(reading, 1 << level, visit)
    }
  }
}

// A claim can't name the calls of a closure, so it names the calls of this.
inline fn visit_one<E>(reading: F32, weight: Int, visit: fn(F32, Int) fails E) fails E {
  visit(reading, weight)
}

// Returns the number of bytes that `save` would write now.
pub fn Sketch.saved_size(self) -> Size {
  claim never allocates
  claim never panics
  claim terminates
  claim result == 183 + 4 * @entries().size and result <= max_saved_size

  size_with(SlotCount(@stored()))
}

// Writes the sketch at the start of a buffer, as FORMAT.md describes, and returns the number of
// bytes that it wrote.
pub fn Sketch.save(self, edit buffer: [u8]) -> Size fails BufferTooShort {
  claim never allocates
  claim never panics
  claim terminates
  claim fails == (buffer.size < @saved_size())
  claim if fails { buffer == old buffer }
  claim if succeeds {
    result == @saved_size() and buffer[result..] == (old buffer)[result..]
  }

  claim if succeeds { @is_saved_in(buffer[..result]) }

  size = @saved_size()
  if buffer.size < size { fail BufferTooShort { needed: size } }
  @write(edit buffer[..size])
  size
}

// Reads a saved sketch from the start of some bytes, and returns it with the number of bytes that
// it used. It ignores any that follow.
pub fn Sketch.load(bytes: [u8]) -> (Sketch, Size) fails Unloadable {
  claim never allocates
  claim never panics
  claim terminates
  claim (fails :not_a_sketch) == any at in 0..min(bytes.size, 4) { bytes[at] != "BVQS"[at] }
  claim (fails :unknown_version) == (bytes.starts_with("BVQS") and bytes.size > 4 and bytes[4] != 1)
  claim if bytes.size >= max_saved_size { never (fails :cut_short) }

  // A receiver waits for a whole header, and then only for what a header that adds up tells of.
  claim if not (fails :not_a_sketch) and not (fails :unknown_version) {
    if bytes.size < 179 {
      fails :cut_short
    } else if header_adds_up(bytes) {
      (fails :cut_short) == (bytes.size < 183 + 4 * stored_below(bytes, max_levels))
    } else {
      fails :damaged
    }
  }

  claim if succeeds {
    result.1 <= bytes.size and result.0.is_saved_in(bytes[..result.1])
  }

  if not signature.bytes.starts_with(bytes.first_items(version_at)) { fail :not_a_sketch }
  if bytes.size > version_at and bytes[version_at] != version { fail :unknown_version }
  if bytes.size < header_size { fail :cut_short }

  // No wait for more bytes could mend a header that doesn't add up.
  header = read_header(bytes) else fail :damaged
  size = size_with(header.stored)
  if bytes.size < size { fail :cut_short }

  sketch = read_sketch(bytes[..size], header) else fail :damaged
  (sketch, size)
}

// The rest of this file is for the claims above, and is never compiled.

// A stored reading, and the number of readings that it stands for.
pub spec data Entry { reading: F32, weight: Int }

// What's stored. `each_stored` visits just these.
pub spec fn Sketch.entries(self) -> [Entry] {
  range_list(0, @stored()).map(at => Entry { reading: @readings[at], weight: @weight_of_slot(at) })
}

// The total weight of the entries which pass a test.
pub spec fn Sketch.weight_passing(self, passes: fn(F32) -> Bool) -> Int {
  @entries().sum(entry => if passes(entry.reading) { entry.weight } else { 0 })
}

// The share of the count that's taken by those entries.
pub spec fn Sketch.share_where(self, passes: fn(F32) -> Bool) -> F64 {
  share(@weight_passing(passes), @count)
}

// Whether `found` is the first stored reading that takes the share up to the fraction.
pub spec fn Sketch.is_quantile(self, found: F32, fraction: F64) -> Bool {
  place = found.ordered_bits()
  (any entry in @entries() { identical(entry.reading, found) })
    and @share_where(stored => stored.ordered_bits() < place) < fraction
    and @share_where(stored => stored.ordered_bits() <= place) >= fraction
}

// Whether some bytes are just this sketch's saved form, as FORMAT.md lays it out.
pub spec fn Sketch.is_saved_in(self, bytes: [u8]) -> Bool {
  bytes.size == 183 + 4 * @stored()
    and @has_summary_in(bytes)
    and @has_sizes_in(bytes)
    and @has_readings_in(bytes)
    and ends_with_checksum(bytes)
}

spec fn share(weight: Int, count: Int) -> F64 {
  if 0 <= weight <= count <= Int.max_value() { F64(weight) / F64(count) } else { F64.nan() }
}

// A weight's share, once it leaves at least one reading on each side. It's never rounded up to 1.
spec fn inner_share(weight: Int, count: Int) -> F64 {
  rounded = share(max(min(weight, count - 1), 1), count)
  if rounded == 1.0 { 0.9999999999999999 } else { rounded }
}

spec fn is_below_all(reading: F32, readings: [F32]) -> Bool {
  every other in readings { reading < other }
}

spec fn is_below_none(reading: F32, readings: [F32]) -> Bool {
  every other in readings { reading >= other }
}

// Whether `found` is exactly the least of some readings, or is none if there aren't any. The order
// of their bits puts -0.0 before 0.0.
spec fn is_least(found: F32?, readings: [F32]) -> Bool {
  x = found else return readings.is_empty()
  is_among(x, readings) and every y in readings { x <= y and x.ordered_bits() <= y.ordered_bits() }
}

spec fn is_greatest(found: F32?, readings: [F32]) -> Bool {
  x = found else return readings.is_empty()
  is_among(x, readings) and every y in readings { x >= y and x.ordered_bits() >= y.ordered_bits() }
}

spec fn repeated(reading: F32, times: Int) -> [F32] {
  opaque

  claim result.size == max(times, 0)
  claim every other in result { identical(other, reading) }

  range_list(0, times).map(_ => reading)
}

spec fn is_among(found: F32, readings: [F32]) -> Bool {
  any reading in readings { identical(reading, found) }
}

// Whether `found` is exactly the lesser of two readings, either of which may be missing.
spec fn is_lesser(found: F32?, a: F32?, b: F32?) -> Bool {
  x = a else return identical(found, b)
  y = b else return identical(found, a)
  (identical(found, a) and x <= y) or (identical(found, b) and y <= x)
}

spec fn is_greater(found: F32?, a: F32?, b: F32?) -> Bool {
  x = a else return identical(found, b)
  y = b else return identical(found, a)
  (identical(found, a) and x >= y) or (identical(found, b) and y >= x)
}
