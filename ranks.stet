// Finds ranks and quantiles. The levels are in no order, so a query has to scan them all. For a
// quantile, a sample says roughly where it is, and one scan usually finds the readings near there.

part of bladesketch

const sample_size = 2 * width

// How many steps of the sample a scan covers.
const window = 3

// Each scan that misses moves on by one window, and it's rare for this many to.
const max_scans = 5

// A row for each sixteen slots, and one more for each level's last few readings.
const max_rows = slots / width + max_levels

// Calls visit with the place of each row of readings from `start` up to `end`, and a mask of its
// lanes that are in that range.
inline fn each_row(start: Size, end: Size, visit: fn(RowStart, u16)) {
  require start <= end <= slots

  var at = start
  while at + width <= end {
    visit(at, 0xffff)
    at += width
  }

  // A row can't reach past the end of the array, so there it begins early.
  if at < end {
    first = min(at, slots - width)
    visit(first, u16((1 << (end - first)) - (1 << (at - first))))
  }
}

// Returns the total weight of the stored readings that pass the test.
inline fn Sketch.weight_where(self, is_counted: fn(F32) -> Bool) -> Int {
  var weight = 0, start = 0
  for level in reverse 0..@top + 1 {
    end = min(start + @sizes[level], @stored())
    var matches = 0
    each_row(start, end, (at, in_level) => {
      matches += (masks.bitmask_x16(k => is_counted(@readings[at + k])) & in_level).count_ones()
    })

    weight += matches << level
    start = end
  }

  weight
}

simd fn Sketch.weight_at_most(self, limit: F32) -> Int {
  simd512.enable()
  @weight_where(reading => reading <= limit)
}

// Returns the smallest stored key that has at least `weight` at or below it.
simd fn Sketch.key_at_weight(self, weight: Int) -> Key {
  require 1 <= weight <= @count

  simd512.enable()
  var sample = [[padding; width]; 2], first = -1, last = sample_size
  if @stored() > 4 * width {
    sample = @sample()
    place =
      (F64(@count - weight) / F64(@count) * F64(sample_size) + 0.5).to_int_clamped(0, sample_size)
    (first, last) = (place - 2, place - 2 + window)
  }

  var scan = Scan {}
  for _ in 0..max_scans {
    (high, low) = (bound_in(sample, first), bound_in(sample, last))
    @scan(low, high, edit scan)
    if weight <= scan.weight_below {
      (first, last) = (last, last + window)
    } else if weight - scan.weight_below > scan.weight_within {
      (first, last) = (first - window, first)
    } else if @choose(scan, weight - scan.weight_below) is some(key) {
      return key
    } else {
      // A scan takes in both zeros if it takes in either.
      return @bisect(
        weight,
        if low == key_of(0.0) { key_of(-0.0) } else { low },
        if high == key_of(-0.0) { key_of(0.0) } else { high },
      )
    }
  }

  @bisect(weight, Key.min_value(), Key.max_value())
}

// Returns keys from even steps of weight, sorted down the columns. Most of the weight is in a few
// sorted runs, so that's far more accurate than a random sample.
inline fn Sketch.sample(self) -> [Row; 2] {
  var picked = [F32(0); sample_size]
  step = @count / sample_size
  var taken = 0, start = 0, weight_before = 0
  for level in reverse 0..@top + 1 {
    end = min(start + @sizes[level], @stored())
    level_weight = (end - start) << level
    while taken < sample_size {
      offset = taken * step + step / 2 - weight_before
      if offset >= level_weight { break }
      picked[taken] = @readings[start + (offset >> level)]
      taken += 1
    }

    weight_before += level_weight
    start = end
  }

  var rows = [[padding; width]; 2]
  for r in 0..2 { rows[r] = row_of(k => key_of(picked[r * width + k])) }
  columns.sort(edit rows)
  rows
}

// Returns a key of the sample, which goes from the largest down. The infinities lie beyond it.
inline fn bound_in(sample: [Row; 2], place: Int) -> Key {
  if place < 0 { return key_of(F32.infinity()) }
  if place >= sample_size { return key_of(-F32.infinity()) }
  sample[place % 2][place / 2]
}

// A row that has some readings in a range, with a mask of their lanes.
type Hit { at: u16 = 0, lanes: u16 = 0, level: u8 = 0 }

// What's below a range of readings, and what's within it.
type Scan {
  weight_below: Int = 0,
  weight_within: Int = 0,
  hits: [Hit; max_rows] = [Hit {}; max_rows],
  hit_count: Size = 0,
}

inline fn Sketch.scan(self, low: Key, high: Key, edit scan: Scan) {
  (least, most) = (reading_of(low), reading_of(high))
  var weight_below = 0, weight_within = 0, hit_count = 0, start = 0
  for level in reverse 0..@top + 1 {
    end = min(start + @sizes[level], @stored())
    var below = 0, within = 0
    each_row(start, end, (at, in_level) => {
      is_below = masks.bitmask_x16(k => @readings[at + k] < least) & in_level
      is_within = (masks.bitmask_x16(k => @readings[at + k] <= most) & in_level) ^ is_below
      below += is_below.count_ones()
      within += is_within.count_ones()

      // Every row is written and only hits are kept, since a branch here couldn't be predicted.
      scan.hits[hit_count] = Hit { at: u16(at), lanes: is_within, level: u8(level) }
      hit_count += Int(is_within != 0)
    })

    weight_below += below << level
    weight_within += within << level
    start = end
  }

  scan.weight_below = weight_below
  scan.weight_within = weight_within
  scan.hit_count = hit_count
}

// Returns the smallest key that a scan found which has at least `weight` of those at or below it.
// It returns none if there are too many, as there are with many ties, or they weigh too much.
inline fn Sketch.choose(self, scan: Scan, weight: Int) -> Key? {
  require 1 <= weight <= scan.weight_within

  if scan.weight_within > i32.max_value() { return none }
  var candidates = Candidates.new()
  for hit in scan.hits[..scan.hit_count] {
    if not candidates.append(load(@readings, hit.at), hit.lanes, try i32.of(1 << Int(hit.level))) {
      return none
    }
  }

  candidates.key_at_weight(i32(weight))
}

// Finds a key by its weight in a range that has it, with up to 32 scans.
simd fn Sketch.bisect(self, weight: Int, from: Key, to: Key) -> Key {
  simd512.enable()
  var low = from, high = to
  while low < high {
    middle = Key((Int(low) + high) >> 1)
    if @weight_where(reading => key_of(reading) <= middle) >= weight {
      high = middle
    } else {
      low = middle + 1
    }
  }

  low
}
