// A stack of randomised compactors (Karnin, Lang and Liberty, 2016), packed into one flat array.
//
// The levels lie side by side at the start of the array, and share the free slots at its end. A
// reading on level h stands for 2^h readings. A level grows at its end, and is in no order until
// it's compacted.
//
//     | top level | … | level 1 | level 0 |  free  |
//     |   size    |   |  size   |  size   |
//     |   span    |   |  span   |       span       |
//     0                                stored()  slots
//
// A level's size is the number of its readings, and its span is the number of slots that it owns.
// They differ only on level 0, whose span takes in the free slots. A sketch keeps the spans, so
// that adding a reading only has to change one slot and the count: level 0 grows into its span.
//
// Only a span ever counts the free slots. A size or an end never does. `level_size` and `level_end`
// take them out, and `spans_for` puts them in.

part of bladesketch

// A reading on a higher level would stand for more readings than an Int can count.
const max_levels = 63

// The top level is full at this size, and each level below it at two thirds of the one above.
const top_capacity = 256
const min_capacity = 4

// Every reading passes through level 0, so sorting that a few readings at a time would be slow.
const min_input_capacity = 64

// A level's capacity, by the number of levels above it.
const capacities: List<Int> = List.filled_by(max_levels, depth => {
  var capacity = top_capacity
  for _ in 0..depth { capacity = capacity * 2 / 3 }
  max(capacity, min_capacity)
})

type Level = Int where 0 <= it < max_levels
type SlotCount = u16 where it <= slots

// Returns the size at which a level is full. A level may outgrow that while the array has room.
// Even the tallest stack can't fill the array without filling one of its levels.
fn capacity_of(level: Level, top: Level) -> Int {
  require level <= top

  capacity = capacities[top - level]
  if level == 0 { max(capacity, min_input_capacity) } else { capacity }
}

fn Sketch.stored(self) -> Size { @count - @dropped }

// Returns the number of readings on a level.
inline fn Sketch.level_size(self, level: Level) -> Size {
  claim result == @size_of(level)

  free = if level == 0 { slots - @stored() } else { 0 }
  @spans[level] - free
}

// Returns the spans of levels that have these sizes, which come to `stored`.
inline fn spans_for(sizes: [SlotCount; max_levels], stored: SlotCount) -> [SlotCount; max_levels] {
  proved require sizes.sum() == stored
  claim result[0] == sizes[0] + slots - stored and result.sum() == slots
  claim every level in 1..max_levels { result[level] == sizes[level] }
  claim weight_below(result, max_levels) == weight_below(sizes, max_levels) + slots - stored

  var spans = sizes
  spans[0] += slots - stored

  // Each free slot is in level 0's span, so it adds one to the weight.
  proof resizing_one_level(sizes, spans, 0, max_levels)
  spans
}

// Returns a level's first slot.
fn Sketch.level_start(self, level: Level) -> Int {
  claim result == @start_of(level) and 0 <= result and result + @spans[level] <= slots

  var start = slots
  for span in @spans[..level + 1] { start -= span }
  start
}

// Returns where a level's readings end, given where they start.
inline fn Sketch.level_end(self, level: Level, start: Size) -> Size {
  proved require start == @start_of(level)
  claim result == start + @size_of(level) and start <= result <= slots
  claim result == @end_of(level) and @is_on_level(level, start, result) and result <= @stored()

  // Only free slots lie past the stored ones. A scan is quicker this way than by `level_size`.
  min(start + @spans[level], @stored())
}

// Returns the readings on one level.
fn Sketch.level(self, level: Level) -> [F32] {
  claim result.size == @size_of(level)
  claim is_part_of(result, @arrived)
  claim identical(result, @readings[@start_of(level)..@start_of(level) + @size_of(level)])

  start = @level_start(level)
  @readings[start..@level_end(level, start)]
}

// Returns the extremes of all the readings so far.
simd fn Sketch.extremes(self) -> Extremes {
  claim keeps_extremes(result, [], @arrived)

  simd512.enable()
  var smallest = @settled.smallest, largest = @settled.largest
  newest = @level(0)
  for at, reading in newest {
    // Any reading that lies beyond these two is still to come.
    invariant keeps_extremes(Extremes { smallest, largest }, newest[at..], @arrived)

    proof one_more_settles(Extremes { smallest, largest }, newest[at..], @arrived)
    smallest = min(smallest, key_of(reading))
    largest = max(largest, key_of(reading))
  }

  Extremes { smallest, largest }
}

// Notes that some readings have arrived, before any is stored. They may skip level 0, so their
// extremes settle at once.
inline fn Sketch.note_arrivals(edit self, extremes: Extremes, more: ProofOnly<List<F32>>) {
  proved require keeps_extremes(extremes, [], more)
  claim identical(@arrived, old @arrived + more)

  proof sketch_arrives(self, extremes, more)
  @settled = @settled.including(extremes)
  @arrived = proof_only(@arrived + more)
}

// Adds each of another sketch's readings to the same level of this one.
fn Sketch.take_in(edit self, other: Sketch) {
  proved require @count + other.count <= Int.max_value()
  claim @count == old @count + other.count and identical(@arrived, old @arrived + other.arrived)

  mix_coins(edit @coins, other.coins)
  spec total = @count + other.count
  proof empty_levels_weigh_nothing(other.spans, other.top + 1, max_levels)
  @note_arrivals(other.extremes(), other.arrived)
  spec arrived = @arrived
  @top = max(@top, other.top)
  for level in reverse 0..other.top + 1 {
    invariant @top >= other.top and @count + other.weight_below(level) == total

    // Nothing more arrives as the levels go in.
    invariant identical(@arrived, arrived)

    readings = other.level(level)

    // What arrived in the other sketch has now arrived in this one.
    proof part_of_join(readings, old @arrived, other.arrived)
    @insert_making_room(level, readings)
  }
}

// Makes a merged sketch's tosses depend on both of its parts. Otherwise, readings that were handed
// from one new sketch to the next with the same seed would meet the same tosses each time, and
// their errors would add up.
fn mix_coins(edit coins: Rng, other: Rng) {
  var other_coins = copy other
  coins = random.stream(coins.next(), Int.wrap(other_coins.next()))
}

// Adds copies of a reading whose weights come to `times`. As many as can go on the top level, and
// each level below takes one bit of what's left.
fn Sketch.take_in_copies(edit self, reading: F32, times: Count) {
  proved require not reading.is_nan(), 0 < times <= Int.max_value() - @count
  claim @count == old @count + times
  claim identical(@arrived, old @arrived + repeated(reading, times))
  claim Sketch.make_room.calls.size <= slots + max_levels
  claim Sketch.insert.calls.size <= slots + max_levels

  proof copies_arrive(@arrived, reading, times)
  @note_arrivals(Extremes.of_one(key_of(reading)), proof_only(repeated(reading, times)))
  spec arrived = @arrived

  // The stack only grows if the copies would overfill the array. One copy for each bit would make
  // it some nine levels taller, and so cut the capacity that's left for later readings.
  var top = @top
  while times >> top > slots { top += 1 }
  @top = top

  copies = [reading; slots]
  var left = times
  for level in reverse 0..top + 1 {
    invariant @top >= top and @count + left == old @count + times and identical(@arrived, arrived)
    invariant 0 <= left and if level > top { left == times } else { left < pow2(level) }
    invariant Sketch.make_room.calls.size <= if level > top { 0 } else { slots + top - level }
    invariant Sketch.insert.calls.size <= if level > top { 0 } else { slots + top - level }

    proof copies_take_their_share(left, level)
    size = left >> level
    @insert_making_room(level, copies[..size])
    left -= size << level
  }
}

// Adds readings to a level. They go in as room is made for them, so no larger array is needed in
// between.
inline fn Sketch.insert_making_room(edit self, level: Level, readings: [F32]) {
  proved require level <= @top, @count + readings.size * pow2(level) <= Int.max_value()
  proved require is_part_of(readings, @arrived)
  claim @count == old @count + readings.size * pow2(level) and @top >= old @top
  claim identical(@arrived, old @arrived)
  claim Sketch.make_room.calls.size <= readings.size and Sketch.insert.calls.size <= readings.size

  spec total = @count + readings.size * pow2(level)
  var rest = readings
  while not rest.is_empty() {
    decreases rest.size
    invariant @top >= old @top and @count + rest.size * pow2(level) == total
    invariant Sketch.make_room.calls.size <= readings.size - rest.size
    invariant Sketch.insert.calls.size <= readings.size - rest.size

    // The readings that are still to go in have all arrived.
    invariant identical(@arrived, old @arrived) and is_part_of(rest, @arrived)

    if @stored() == slots { @make_room() }
    left = max(rest.size - (slots - @stored()), 0)

    // Splitting the rest loses no weight, and both halves have arrived.
    proof rest_is_split(rest, left, level, @arrived)
    @insert(level, rest[left..])
    rest = rest[..left]
  }
}

// Puts readings at the end of a level, and slides the levels below it into the free slots.
fn Sketch.insert(edit self, level: Level, readings: [F32]) {
  require @stored() + readings.size <= slots, level <= @top
  proved require @count + readings.size * pow2(level) <= Int.max_value()
  proved require is_part_of(readings, @arrived)
  claim @count == old @count + readings.size * pow2(level) and @top == old @top
  claim identical(@arrived, old @arrived)

  end = @level_end(level, @level_start(level))
  @readings.copy_items(end, end + readings.size, @stored() - end)
  @readings[end..end + readings.size].copy_from(readings)
  proof readings_are_inserted(old self, @readings, end, readings, is_newest: level == 0)

  // The free slots that were used pass from level 0's span to this level's.
  @spans[0] -= u16(readings.size)
  proof resizing_one_level(old @spans, @spans, 0, max_levels)
  spec halfway = @spans
  @spans[level] += u16(readings.size)
  proof resizing_one_level(halfway, @spans, level, max_levels)
  weight = readings.size << level
  @count += weight
  @dropped += weight - readings.size
}

// Compacts the lowest level that's full.
fn Sketch.make_room(edit self) {
  proved require @stored() == slots
  claim never panics
  claim @count == old @count and @top >= old @top and @stored() < slots
  claim identical(@arrived, old @arrived)

  // No slot is free, so each span is a size.
  var level = 0, end = slots
  while @spans[level] < capacity_of(level, @top) {
    invariant level <= @top and end == slots - @spans[..level].sum()
    invariant @spans[..level].sum() <= room_below(level, @top)

    proof array_outgrows_levels(@top)
    end -= @spans[level]
    level += 1
  }

  size = Int(@spans[level])
  pairs = size / 2

  // One toss for the whole level: a rank is then off by at most one reading, as often up as down.
  keeps_larger = @coins.next() >> 63 == 1
  extremes = network.halve(edit @readings, end - size, size, keeps_larger)
  @settled = @settled.including(extremes)
  spec halved = @readings

  // The survivors now touch the level above, and the levels below close the gap.
  if end < slots { @readings.copy_items(end, end - pairs, slots - end) }
  proof level_is_compacted(old self, halved, @readings, end - size, end, keeps_larger, extremes)
  @spans[level] = u16(size % 2)
  proof resizing_one_level(old @spans, @spans, level, max_levels)
  spec emptied = @spans
  @spans[level + 1] += u16(pairs)
  proof resizing_one_level(emptied, @spans, level + 1, max_levels)
  spec promoted = @spans

  // The slots that were freed join level 0's span.
  @spans[0] += u16(pairs)
  proof resizing_one_level(promoted, @spans, 0, max_levels)
  @top = max(@top, level + 1)
  @dropped += pairs
}

// The rest of this file is for claims, and is never compiled.

// The number of readings that the stored ones stand for.
spec fn Sketch.weight(self) -> Int { @weight_below(max_levels) }

spec fn Sketch.weight_below(self, level: Int) -> Int {
  // A free slot is in level 0's span, so it would add 1.
  if level <= 0 { 0 } else { weight_below(@spans, level) - @free() }
}

spec fn Sketch.free(self) -> Int { slots - (@count - @dropped) }

// These three say what `level_start`, `level_size` and `level_end` have to return.
spec fn Sketch.start_of(self, level: Level) -> Int { slots - @spans[..level + 1].sum() }

spec fn Sketch.size_of(self, level: Level) -> Int {
  @spans[level] - if level == 0 { @free() } else { 0 }
}

// A scan starts each level at the end of the one above, so this takes `max_levels` too.
spec fn Sketch.end_of(self, level: Int) -> Int {
  if 0 < level <= max_levels { slots - @spans[..level].sum() } else { @stored() }
}

// Where level 0 starts. This is `start_of(0)`, with no sum for the prover to work out.
spec fn Sketch.newest_start(self) -> Int { slots - @spans[0] }

spec fn Sketch.weight_of_slot(self, at: Int) -> Int {
  opaque

  claim result >= 1

  pow2(@level_of_slot(at, 0))
}

// The first level from this one up that starts at or before a slot.
spec fn Sketch.level_of_slot(self, at: Int, level: Level) -> Level {
  decreases max_levels - level

  if level == max_levels - 1 or @start_of(level) <= at {
    level
  } else {
    @level_of_slot(at, level + 1)
  }
}

// The weight of the slots that some sizes or spans put on the levels below `end`.
spec fn weight_below(counts: [SlotCount; max_levels], end: Int) -> Int {
  claim result >= 0

  if end <= 0 or end > max_levels { return 0 }
  weight_below(counts, end - 1) + counts[end - 1] * pow2(end - 1)
}

proof fn resizing_one_level(
  before: [SlotCount; max_levels],
  after: [SlotCount; max_levels],
  level: Level,
  end: Int,
) {
  require 0 <= end <= max_levels
  require every other in 0..max_levels { other == level or after[other] == before[other] }

  spec change = if level < end { (after[level] - before[level]) * pow2(level) } else { 0 }
  claim weight_below(after, end) == weight_below(before, end) + change

  if end > 0 { resizing_one_level(before, after, level, end - 1) }
}

proof fn more_levels_weigh_more(counts: [SlotCount; max_levels], start: Int, end: Int) {
  require 0 <= start <= end <= max_levels
  claim weight_below(counts, start) <= weight_below(counts, end)
}

proof fn empty_levels_weigh_nothing(counts: [SlotCount; max_levels], start: Int, end: Int) {
  require 0 <= start <= end <= max_levels
  require every level in start..end { counts[level] == 0 }
  claim weight_below(counts, end) == weight_below(counts, start)

  if start < end { empty_levels_weigh_nothing(counts, start, end - 1) }
}

// The most readings that the levels below `end` can hold while none of them is full.
spec fn room_below(end: Int, top: Level) -> Int {
  if end <= 0 or end > top + 1 { return 0 }
  room_below(end - 1, top) + capacity_of(end - 1, top) - 1
}

proof fn array_outgrows_levels(top: Level) { claim room_below(top + 1, top) < slots }
