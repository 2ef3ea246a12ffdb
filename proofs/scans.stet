// The proof that a quantile's scans find the key at a weight.

part of bladesketch

// Whether this is the smallest key that has at least `weight` at or below it.
spec fn Sketch.is_at_weight(self, key: Key, weight: Int) -> Bool {
  @weight_up_to(key - 1) < weight <= @weight_up_to(key)
}

// Whether a key is a reading's, and not padding or a NaN's.
spec fn is_number(key: Key) -> Bool { key_of(-F32.infinity()) <= key <= key_of(F32.infinity()) }

spec fn are_numbers(sample: [Row; 2]) -> Bool {
  columns.is_within(sample, key_of(-F32.infinity()), key_of(F32.infinity()))
}

// The keys above `floor`, up to `ceiling`.
spec data KeyRange { floor: Int, ceiling: Int }

spec fn KeyRange.has(self, key: Key) -> Bool { @floor < key <= @ceiling }

spec fn KeyRange.clamp(self, limit: Int) -> Int { max(min(limit, @ceiling), @floor) }

// The keys that a scan takes in.
spec fn range_of(low: Key, high: Key) -> KeyRange {
  opaque

  claim padding <= result.floor <= result.ceiling <= Key.max_value()

  floor = first_key_of(reading_of(low)) - 1
  KeyRange { floor, ceiling: max(last_key_of(reading_of(high)), floor) }
}

proof fn range_has_both_zeros(low: Key, high: Key) {
  require is_number(low), is_number(high)

  spec range = range_of(low, high)
  claim range.floor + 1 == if low == key_of(0.0) { key_of(-0.0) } else { low }
  claim range.ceiling == max(if high == key_of(-0.0) { key_of(0.0) } else { high }, range.floor)

  zeros_have_two_keys(low)
  zeros_have_two_keys(high)
}

proof fn zeros_have_two_keys(key: Key) {
  require is_number(key)
  claim key_of(reading_of(key)) == key
  claim (reading_of(key) == 0.0) == (key == key_of(0.0) or key == key_of(-0.0))
}

proof fn bounds_compare_as_keys(sketch: Sketch, low: Key, high: Key) {
  require is_number(low), is_number(high)

  spec range = range_of(low, high)
  claim every at in 0..sketch.stored() {
    (sketch.readings[at] < reading_of(low)) == (key_of(sketch.readings[at]) <= range.floor)
      and (sketch.readings[at] < reading_of(low) or sketch.readings[at] <= reading_of(high))
        == (key_of(sketch.readings[at]) <= range.ceiling)
  }

  floats_compare_as_keys(sketch, reading_of(low))
  floats_compare_as_keys(sketch, reading_of(high))
}

proof fn nothing_is_below_padding(sketch: Sketch) {
  claim every end in 0..=slots { sketch.weight_before(end, padding - 1) == 0 }
}

// Counting a level.

// Whether these are the numbers of some slots that are below a range and within it.
spec fn Sketch.has_counts(
  self,
  below: Int,
  within: Int,
  start: Int,
  end: Int,
  range: KeyRange,
) -> Bool {
  0 <= start <= end <= slots
    and below == count_up_to(@readings[start..end], range.floor)
    and below + within == count_up_to(@readings[start..end], range.ceiling)
}

proof fn masks_are_joined(a: u16, b: u16) {
  require every k in 0..width { not (has_bit(a, k) and has_bit(b, k)) }
  claim (a | b).count_ones() == a.count_ones() + b.count_ones() by bits
  claim every k in 0..width { has_bit(a | b, k) == (has_bit(a, k) or has_bit(b, k)) } by bits
}

proof fn row_is_scanned(
  sketch: Sketch,
  start: Int,
  end: Int,
  at: Int,
  is_below: u16,
  is_within: u16,
  range: KeyRange,
) {
  require 0 <= at <= start <= end <= at + width <= slots, range.floor <= range.ceiling
  require every k in 0..width {
    has_bit(is_below, k)
        == (start <= at + k < end and key_of(sketch.readings[at + k]) <= range.floor)
      and has_bit(is_within, k)
        == (start <= at + k < end and range.has(key_of(sketch.readings[at + k])))
  }

  claim sketch.has_counts(is_below.count_ones(), is_within.count_ones(), start, end, range)

  masks_are_joined(is_below, is_within)
  row_is_counted(sketch.readings, at, is_below, start, end, range.floor)
  row_is_counted(sketch.readings, at, is_below | is_within, start, end, range.ceiling)
}

proof fn level_is_scanned(
  sketch: Sketch,
  level: Level,
  below: Int,
  within: Int,
  start: Int,
  end: Int,
  range: KeyRange,
) {
  require sketch.is_on_level(level, start, end), sketch.has_counts(below, within, start, end, range)
  claim sketch.weight_before(end, range.floor)
    == sketch.weight_before(start, range.floor) + below * pow2(level)
  claim sketch.weight_before(end, range.ceiling)
    == sketch.weight_before(start, range.ceiling) + below * pow2(level) + within * pow2(level)

  slots_are_weighed(sketch, level, start, end, range.floor)
}

// The hits.

spec fn Sketch.weight_of_hit(self, hit: Hit, end: Int, limit: Int) -> Int {
  count_in_lanes(load(@readings, hit.at), hit.lanes, end, limit) * pow2(hit.level)
}

spec fn Sketch.weight_of_hits(self, hits: Hits, count: Int, limit: Int) -> Int {
  if count <= 0 or count > max_hits { return 0 }
  @weight_of_hits(hits, count - 1, limit) + @weight_of_hit(hits[count - 1], width, limit)
}

// The weight of the slots before `end` that are within a range, and at most the limit.
spec fn Sketch.weight_within(self, end: Int, range: KeyRange, limit: Int) -> Int {
  @weight_before(end, range.clamp(limit)) - @weight_before(end, range.floor)
}

// Whether the hits have all the slots before `end` that are within a range.
spec fn Sketch.has_hits(self, hits: Hits, count: Int, end: Int, range: KeyRange) -> Bool {
  opaque

  every limit: Key {
    @weight_of_hits(hits, count, limit) == @weight_within(end, range, limit)
  }
}

spec fn Sketch.has_scanned(self, scan: Scan, range: KeyRange) -> Bool {
  padding <= range.floor <= range.ceiling <= Key.max_value()
    and scan.weight_below == @weight_up_to(range.floor)
    and scan.weight_below + scan.weight_within == @weight_up_to(range.ceiling)
    and @has_hits(scan.hits, scan.hit_count, @stored(), range)
}

proof fn scan_starts(sketch: Sketch, hits: Hits, range: KeyRange) {
  claim sketch.has_hits(hits, 0, 0, range)
}

spec fn Sketch.is_hit(self, hit: Hit, start: Int, end: Int, range: KeyRange) -> Bool {
  @is_on_level(hit.level, start, end)
    and hit.at <= start <= end <= hit.at + width
    and every k in 0..width {
      has_bit(hit.lanes, k)
        == (start <= hit.at + k < end and range.has(key_of(@readings[hit.at + k])))
    }
}

proof fn hit_is_weighed(
  sketch: Sketch,
  hit: Hit,
  start: Int,
  end: Int,
  range: KeyRange,
  lane: Int,
  limit: Key,
) {
  require sketch.is_hit(hit, start, end, range), 0 <= lane <= width
  claim sketch.weight_of_hit(hit, lane, limit)
    == sketch.weight_within(min(max(hit.at + lane, start), end), range, limit)
      - sketch.weight_within(start, range, limit)

  if lane > 0 {
    hit_is_weighed(sketch, hit, start, end, range, lane - 1, limit)
    spec at = hit.at + lane - 1
    prove load(sketch.readings, hit.at)[lane - 1] == key_of(sketch.readings[at])
    if start <= at < end { slot_has_weight(sketch, hit.level, at) }
  }
}

proof fn hit_is_noted(
  sketch: Sketch,
  before: Hits,
  hits: Hits,
  count: Int,
  start: Int,
  end: Int,
  range: KeyRange,
) {
  require 0 <= count < max_hits, every i in 0..count { hits[i] == before[i] }
  require sketch.has_hits(before, count, start, range),
    sketch.is_hit(hits[count], start, end, range)

  spec kept = count + Int(hits[count].lanes != 0)
  claim sketch.has_hits(hits, kept, end, range)

  prove every limit: Key {
    sketch.weight_of_hits(hits, kept, limit) == sketch.weight_within(end, range, limit)
  } by {
    hit_is_weighed(sketch, hits[count], start, end, range, width, limit)
    if hits[count].lanes == 0 {
      no_lanes_count(load(sketch.readings, hits[count].at), width, limit)
    }
  }
}

proof fn no_lanes_count(keys: Row, end: Int, limit: Int) {
  claim count_in_lanes(keys, 0, end, limit) == 0
}

spec fn Sketch.are_candidates(self, found: Candidates, range: KeyRange) -> Bool {
  every limit: Key {
    found.weight_up_to(limit) == @weight_within(@stored(), range, limit)
  }
}

proof fn hits_are_candidates(sketch: Sketch, scan: Scan, range: KeyRange, found: Candidates) {
  require sketch.has_scanned(scan, range)
  require every limit: Key {
    found.weight_up_to(limit) == sketch.weight_of_hits(scan.hits, scan.hit_count, limit)
  }

  claim sketch.are_candidates(found, range)
  claim found.weight_up_to(padding) == 0
    and found.weight_up_to(Key.max_value()) == scan.weight_within
}

proof fn candidate_is_at_weight(
  sketch: Sketch,
  scan: Scan,
  range: KeyRange,
  found: Candidates,
  key: Key,
  weight: Int,
) {
  require sketch.has_scanned(scan, range), sketch.are_candidates(found, range), key > padding
  require 1 <= weight <= scan.weight_within,
    found.weight_up_to(key - 1) < weight <= found.weight_up_to(key)
  claim sketch.is_at_weight(key, scan.weight_below + weight)
}
