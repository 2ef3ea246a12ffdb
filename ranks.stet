// Finds ranks and quantiles. The levels are in no order, so a query has to scan them all. For a
// quantile, a sample says roughly where it is, and one scan usually finds the readings near there.

part of bladesketch

const sample_size = 2 * width

// How many steps of the sample a scan covers.
const window = 3

// A row for each sixteen slots, and one more for each level's last few readings.
const max_rows = slots / width + max_levels

// Calls visit with the place of each row of readings from `start` up to `end`, and a mask of its
// lanes that are in that range.
inline fn each_row(start: Size, end: Size, visit: fn(RowStart, u16)) {
  require start <= end <= slots

  var at = start
  while at + width <= end {
    visit(at, 0xffff)
    at += width
  }

  // A row can't reach past the end of the array, so there it begins early.
  if at < end {
    first = min(at, slots - width)
    visit(first, u16((1 << (end - first)) - (1 << (at - first))))
  }
}

// Returns the total weight of the stored readings that pass the test.
inline fn Sketch.weight_where(self, is_counted: fn(F32) -> Bool) -> Int {
  var weight = 0, start = 0
  for level in reverse 0..@top + 1 {
    end = min(start + @sizes[level], @stored())
    var matches = 0
    each_row(start, end, (at, in_level) => {
      matches += (masks.bitmask_x16(k => is_counted(@readings[at + k])) & in_level).count_ones()
    })

    weight += matches << level
    start = end
  }

  weight
}

simd fn Sketch.weight_at_most(self, limit: F32) -> Int {
  simd512.enable()
  @weight_where(reading => reading <= limit)
}

// Returns the smallest stored key that has at least `weight` at or below it.
simd fn Sketch.key_at_weight(self, weight: Int) -> Key {
  require 1 <= weight <= @count

  simd512.enable()
  var sample = [[padding; width]; 2], first = -1, last = sample_size
  if @stored() > 4 * width {
    sample = @sample()
    place =
      (F64(@count - weight) / F64(@count) * F64(sample_size) + 0.5).to_int_clamped(0, sample_size)
    (first, last) = (place - 2, place - 2 + window)
  }

  var scan = Scan {}
  loop {
    (high, low) = (bound_in(sample, first), bound_in(sample, last))
    @scan(reading_of(low), reading_of(high), edit scan)
    if weight <= scan.weight_below {
      (first, last) = (last, last + window)
    } else if weight > scan.weight_below + scan.weight_within {
      (first, last) = (first - window, first)
    } else if scan.matches > max_candidates or scan.weight_within > i32.max_value() {
      // The scan takes in both zeros if it takes in either, and their keys are one apart.
      return @bisect(weight, low - 1, high + 1)
    } else {
      return @choose(scan, i32(weight - scan.weight_below))
    }
  }
}

// Returns keys from even steps of weight, sorted down the columns. Most of the weight is in a few
// sorted runs, so that's far more accurate than a random sample.
inline fn Sketch.sample(self) -> [Row; 2] {
  var picked = [F32(0); sample_size]
  step = @count / sample_size
  var level = Int(@top), start = 0, offset = step / 2
  for edit reading in picked {
    while offset >> level >= @sizes[level] {
      offset -= Int(@sizes[level]) << level
      start += @sizes[level]
      level -= 1
    }

    reading = @readings[start + (offset >> level)]
    offset += step
  }

  var rows = [[padding; width]; 2]
  for r in 0..2 { rows[r] = row_of(k => key_of(picked[r * width + k])) }
  columns.sort(edit rows)
  rows
}

// Returns a key of the sample, which goes from the largest down. The infinities lie beyond it.
inline fn bound_in(sample: [Row; 2], place: Int) -> Key {
  if place < 0 { return key_of(F32.infinity()) }
  if place >= sample_size { return key_of(-F32.infinity()) }
  sample[place % 2][place / 2]
}

// A row that has some readings in a range, with a mask of their lanes.
type Hit { at: u16 = 0, lanes: u16 = 0, level: u8 = 0 }

// What's below a range of readings, and what's within it.
type Scan {
  weight_below: Int = 0,
  weight_within: Int = 0,
  matches: Size = 0,
  hits: [Hit; max_rows] = [Hit {}; max_rows],
  hit_count: Size = 0,
}

inline fn Sketch.scan(self, low: F32, high: F32, edit scan: Scan) {
  var weight_below = 0, weight_within = 0, matches = 0, hit_count = 0, start = 0
  for level in reverse 0..@top + 1 {
    end = min(start + @sizes[level], @stored())
    var below = 0, within = 0
    each_row(start, end, (at, in_level) => {
      is_below = masks.bitmask_x16(k => @readings[at + k] < low) & in_level
      is_within = (masks.bitmask_x16(k => @readings[at + k] <= high) & in_level) ^ is_below
      below += is_below.count_ones()
      within += is_within.count_ones()

      // Every row is written and only hits are kept, since a branch here couldn't be predicted.
      scan.hits[hit_count] = Hit { at: u16(at), lanes: is_within, level: u8(level) }
      hit_count += Int(is_within != 0)
    })

    weight_below += below << level
    weight_within += within << level
    matches += within
    start = end
  }

  scan.weight_below = weight_below
  scan.weight_within = weight_within
  scan.matches = matches
  scan.hit_count = hit_count
}

// Returns the smallest key that a scan found which has at least `weight` of those at or below it.
inline fn Sketch.choose(self, scan: Scan, weight: i32) -> Key {
  var candidates = Candidates.new()
  for hit in scan.hits[..scan.hit_count] {
    candidates.append(load(@readings, hit.at), hit.lanes, weight: i32(1 << Int(hit.level)))
  }

  candidates.key_at_weight(weight)
}

// Finds a key by its weight in up to 32 scans. This is for when there are too many candidates, as
// there are with many ties, or their weights are too large for a row.
simd fn Sketch.bisect(self, weight: Int, from: Key, to: Key) -> Key {
  simd512.enable()
  var low = from, high = to
  while low < high {
    middle = Key((Int(low) + high) >> 1)
    if @weight_where(reading => key_of(reading) <= middle) >= weight {
      high = middle
    } else {
      low = middle + 1
    }
  }

  low
}
