// Finds ranks and quantiles. The levels are in no order, so a query has to scan them all. For a
// quantile, a sample says roughly where it is, and one scan usually finds the readings near there.

part of bladesketch

const sample_size = 2 * width

// How many steps of the sample a scan covers.
const window = 3

// Each scan that misses moves on by one window, and it's rare for this many to.
const max_scans = 5

const all_lanes: u16 = 0xffff

// A scan can hit a row for each sixteen slots, and one more for each level's last few readings.
const max_hits = slots / width + max_levels

// Returns the total weight of some of a level's readings.
inline fn Sketch.weigh(self, count: Size, level: Level) -> Count {
  proved require count <= @size_of(level)
  claim result == count * pow2(level)
  claim result <= @weight_below(level + 1) - @weight_below(level) and @weight_below(level) >= 0

  proof more_levels_weigh_more(@spans, level + 1, max_levels)
  proof if level > 0 { more_levels_weigh_more(@spans, 1, level) }
  count << level
}

// The slots from `start` up to `end`, as some lanes of the row at `at`. A scan takes a level's
// whole rows in a loop and its last row afterwards, so that the loop needs no mask.
type RowPart { at: RowStart, lanes: u16, start: Size, end: Size }
  claim has_slots(@at, @lanes, @start, @end) and @lanes.count_ones() == @end - @start

inline fn whole_row(start: RowStart) -> RowPart {
  RowPart { at: start, lanes: all_lanes, start, end: start + width }
}

// Returns the last few slots of a range. A row can't reach past the end of the array, so there it
// begins early.
inline fn last_row(start: Size, end: Size) -> RowPart {
  require start <= end <= slots, end - start < width

  at = min(start, slots - width)
  RowPart { at, lanes: lanes_between(start - at, end - at), start, end }
}

// Returns a mask of those of a row's lanes whose readings pass a test.
inline fn Sketch.lanes_where(self, row: RowPart, passes: fn(F32) -> Bool) -> u16 {
  claim result.count_ones() <= row.lanes.count_ones()
  claim every k in 0..width {
    has_bit(result, k) == (has_bit(row.lanes, k) and passes(@readings[row.at + k]))
  }

  masks.bitmask_x16(k => passes(@readings[row.at + k])) & row.lanes
}

// Returns how many of a row's readings pass a test, which has to pick out the keys up to a limit.
inline fn Sketch.count_where(
  self,
  row: RowPart,
  limit: ProofOnly<Key>,
  passes: fn(F32) -> Bool,
) -> Size {
  proved require every at in row.start..row.end {
    passes(@readings[at]) == (key_of(@readings[at]) <= limit)
  }

  claim result <= row.end - row.start
  claim result == count_up_to(@readings[row.start..row.end], limit)

  passing = @lanes_where(row, passes)
  proof row_is_counted(@readings, row.at, passing, row.start, row.end, limit)
  passing.count_ones()
}

// Returns the total weight of the stored readings that pass a test, which has to pick out the keys
// up to a limit.
inline fn Sketch.weight_where(self, limit: ProofOnly<Key>, passes: fn(F32) -> Bool) -> Count {
  proved require every at in 0..@stored() {
    passes(@readings[at]) == (key_of(@readings[at]) <= limit)
  }

  claim result == @weight_up_to(limit)

  var weight = 0, start = 0
  proof empty_levels_weigh_nothing(@spans, @top + 1, max_levels)
  for level in reverse 0..@top + 1 {
    invariant start == @end_of(level) and weight == @weight_before(start, limit)
    invariant 0 <= weight <= @count - @weight_below(level)

    end = @level_end(level, start)
    var matches = 0, at = start
    while at + width <= end {
      invariant 0 <= matches <= at - start and at <= end
      invariant matches == count_up_to(@readings[start..at], limit)

      matches += @count_where(whole_row(at), limit, passes)
      at += width
    }

    if at < end { matches += @count_where(last_row(at, end), limit, passes) }

    proof slots_are_weighed(self, level, start, end, limit)
    weight += @weigh(matches, level)
    start = end
  }

  weight
}

simd fn Sketch.weight_at_most(self, limit: F32) -> Int {
  proved require not limit.is_nan()
  claim result == @weight_up_to(last_key_of(limit))

  simd512.enable()
  proof floats_compare_as_keys(self, limit)
  @weight_where(proof_only(last_key_of(limit)), reading => reading <= limit)
}

// Returns the smallest stored key that has at least `weight` at or below it.
simd fn Sketch.key_at_weight(self, weight: Int) -> Key {
  require 1 <= weight <= @count
  claim @is_at_weight(result, weight)

  simd512.enable()
  var sample = [[key_of(0.0); width]; 2], first = -1, last = sample_size
  if @stored() > 4 * width {
    sample = @sample()
    place =
      (F64(@count - weight) / F64(@count) * F64(sample_size) + 0.5).to_int_clamped(0, sample_size)
    (first, last) = (place - 2, place - 2 + window)
  }

  var scan = Scan {}
  for _ in 0..max_scans {
    (high, low) = (bound_in(sample, first), bound_in(sample, last))
    @scan(low, high, edit scan)
    if weight <= scan.weight_below {
      (first, last) = (last, last + window)
    } else if weight - scan.weight_below > scan.weight_within {
      (first, last) = (first - window, first)
    } else if @choose(scan, proof_only(range_of(low, high)), weight - scan.weight_below)
        is some(key) {
      return key
    } else {
      // A scan takes in both zeros if it takes in either.
      proof range_has_both_zeros(low, high)
      return @bisect(
        weight,
        if low == key_of(0.0) { key_of(-0.0) } else { low },
        if high == key_of(-0.0) { key_of(0.0) } else { high },
      )
    }
  }

  proof weights_add_up(self)
  proof nothing_is_below_padding(self)
  @bisect(weight, Key.min_value(), Key.max_value())
}

// Returns keys from even steps of weight, sorted down the columns. Most of the weight is in a few
// sorted runs, so that's far more accurate than a random sample.
inline fn Sketch.sample(self) -> [Row; 2] {
  claim are_numbers(result)

  var picked = [F32(0); sample_size]
  step = @count / sample_size
  var taken = 0, start = 0, weight_before = 0
  proof empty_levels_weigh_nothing(@spans, @top + 1, max_levels)
  for level in reverse 0..@top + 1 {
    invariant 0 <= weight_before <= @count - @weight_below(level)

    end = @level_end(level, start)
    level_weight = @weigh(end - start, level)
    while taken < sample_size {
      offset = taken * step + step / 2 - weight_before
      if offset >= level_weight { break }
      proof slot_arrived(self, start + (offset >> level))
      picked[taken] = @readings[start + (offset >> level)]
      taken += 1
    }

    weight_before += level_weight
    start = end
  }

  sorted_sample(picked)
}

inline fn sorted_sample(picked: [F32; sample_size]) -> [Row; 2] {
  proved require picked.all(reading => not reading.is_nan())
  claim are_numbers(result)

  var rows = [[padding; width]; 2]
  for r in 0..2 { rows[r] = row_of(k => key_of(picked[r * width + k])) }
  spec unsorted = rows
  prove every reading in picked { is_number(key_of(reading)) }
  columns.sort(edit rows)
  proof columns.sorting_keeps_bounds(
    unsorted,
    rows,
    key_of(-F32.infinity()),
    key_of(F32.infinity()),
  )
  rows
}

// Returns a key of the sample, which goes from the largest down. The infinities lie beyond it.
inline fn bound_in(sample: [Row; 2], place: Int) -> Key {
  claim if are_numbers(sample) { is_number(result) }

  if place < 0 { return key_of(F32.infinity()) }
  if place >= sample_size { return key_of(-F32.infinity()) }
  sample[place % 2][place / 2]
}

// A row that has some readings in a range, with a mask of their lanes.
type Hit { at: u16 = 0, lanes: u16 = 0, level: u8 = 0 }
  where at <= slots - width and level < max_levels

// What's below a range of readings, and what's within it.
type Scan {
  weight_below: Count = 0,
  weight_within: Count = 0,
  hits: Hits = [Hit {}; max_hits],
  hit_count: HitCount = 0,
}

type Hits = [Hit; max_hits]
type HitCount = Int where 0 <= it <= max_hits

inline fn Sketch.scan(self, low: Key, high: Key, edit scan: Scan) {
  proved require is_number(low), is_number(high)
  spec range = range_of(low, high)
  claim @has_scanned(scan, range)

  var weight_below = 0, weight_within = 0, hit_count = 0, start = 0
  proof empty_levels_weigh_nothing(@spans, @top + 1, max_levels)

  // No slot has been scanned yet, so no hit is missing.
  proof scan_starts(self, scan.hits, range)
  for level in reverse 0..@top + 1 {
    invariant start == @end_of(level) and @has_hits(scan.hits, hit_count, start, range)
    invariant weight_below == @weight_before(start, range.floor)
    invariant weight_below + weight_within == @weight_before(start, range.ceiling)
    invariant 0 <= weight_below <= @count - @weight_below(level)
    invariant 0 <= weight_within <= @count - @weight_below(level)
    invariant start <= slots and 0 <= hit_count <= start / width + max_levels - level

    end = @level_end(level, start)
    var below = 0, within = 0, at = start
    while at + width <= end {
      invariant 0 <= below <= at - start and 0 <= within <= at - start and at <= end
      invariant 0 <= hit_count <= at / width + max_levels - level - 1
      invariant @has_counts(below, within, start, at, range)
      invariant @has_hits(scan.hits, hit_count, at, range)

      counts = @scan_row(whole_row(at), level, low, high, edit scan.hits, edit hit_count)
      (below, within) = (below + counts.0, within + counts.1)
      at += width
    }

    if at < end {
      counts = @scan_row(last_row(at, end), level, low, high, edit scan.hits, edit hit_count)
      (below, within) = (below + counts.0, within + counts.1)
    }

    proof level_is_scanned(self, level, below, within, start, end, range)
    weight_below += @weigh(below, level)
    weight_within += @weigh(within, level)
    start = end
  }

  scan.weight_below = weight_below
  scan.weight_within = weight_within
  scan.hit_count = hit_count
}

// Returns how many of a row's readings are below a range and how many are within it, and notes a
// hit if any are within it.
inline fn Sketch.scan_row(
  self,
  row: RowPart,
  level: Level,
  low: Key,
  high: Key,
  edit hits: Hits,
  edit hit_count: Int,
) -> (Size, Size) {
  spec range = range_of(low, high)

  proved require is_number(low), is_number(high)
  proved require row.end <= @stored(), @is_on_level(level, row.start, row.end)
  proved require 0 <= hit_count < max_hits, @has_hits(hits, hit_count, row.start, range)

  claim result.0 <= row.end - row.start and result.1 <= row.end - row.start
  claim @has_counts(result.0, result.1, row.start, row.end, range)
  claim old hit_count <= hit_count <= old hit_count + 1
  claim @has_hits(hits, hit_count, row.end, range)

  (is_below, is_within) = @classify(row, reading_of(low), reading_of(high))
  proof bounds_compare_as_keys(self, low, high)
  proof row_is_scanned(self, row.start, row.end, row.at, is_below, is_within, range)

  // Every row is written and only hits are kept, since a branch here couldn't be predicted.
  hits[hit_count] = Hit { at: u16(row.at), lanes: is_within, level: u8(level) }
  proof hit_is_noted(self, old hits, hits, hit_count, row.start, row.end, range)
  hit_count += Int(is_within != 0)
  (is_below.count_ones(), is_within.count_ones())
}

// Returns masks of those of a row's lanes that are below a range, and of those within it.
inline fn Sketch.classify(self, row: RowPart, least: F32, most: F32) -> (u16, u16) {
  claim result.0.count_ones() <= row.lanes.count_ones()
    and result.1.count_ones() <= row.lanes.count_ones()
  claim every k in 0..width {
    has_bit(result.0, k) == (has_bit(row.lanes, k) and @readings[row.at + k] < least)
      and has_bit(result.1, k)
        == (has_bit(row.lanes, k) and @readings[row.at + k] <= most and not has_bit(result.0, k))
  }

  is_below = @lanes_where(row, reading => reading < least)
  is_at_most = @lanes_where(row, reading => reading <= most)
  (is_below, is_at_most & ~is_below)
}

// Returns the smallest key that a scan found which has at least `weight` of those at or below it.
// It returns none if there are too many, as there are with many ties, or they weigh too much.
inline fn Sketch.choose(self, scan: Scan, range: ProofOnly<KeyRange>, weight: Int) -> Key? {
  require 1 <= weight <= scan.weight_within
  proved require @has_scanned(scan, range)
  claim if result is some(key) { @is_at_weight(key, scan.weight_below + weight) }

  if scan.weight_within > i32.max_value() { return none }
  var candidates = Candidates.new()
  for done, hit in scan.hits[..scan.hit_count] {
    // The candidates weigh just what the hits so far do.
    invariant every limit: Key {
      candidates.weight_up_to(limit) == @weight_of_hits(scan.hits, done, limit)
    }

    // The shift below is the weight of the hit's level.
    proof shift_is_weight(hit.level)
    if not candidates.append(load(@readings, hit.at), hit.lanes, try i32.of(1 << Int(hit.level))) {
      return none
    }
  }

  spec found = candidates

  // The candidates weigh just what the stored readings in the range do.
  proof hits_are_candidates(self, scan, range, found)
  key = candidates.key_at_weight(i32(weight))

  // Adding the weight below the range gives the key's place in the whole sketch.
  proof candidate_is_at_weight(self, scan, range, found, key, weight)
  key
}

// Finds a key by its weight in a range that has it, with up to 32 scans.
simd fn Sketch.bisect(self, weight: Int, from: Key, to: Key) -> Key {
  proved require from <= to, @weight_up_to(from - 1) < weight <= @weight_up_to(to)
  claim @is_at_weight(result, weight)

  simd512.enable()
  var low = from, high = to
  while low < high {
    invariant low <= high and @weight_up_to(low - 1) < weight <= @weight_up_to(high)

    middle = Key((Int(low) + high) >> 1)
    if @weight_where(proof_only(middle), reading => key_of(reading) <= middle) >= weight {
      high = middle
    } else {
      low = middle + 1
    }
  }

  low
}
