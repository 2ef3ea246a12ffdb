// A stack of randomised compactors (Karnin, Lang and Liberty, 2016), packed into one flat array.
//
// The levels lie side by side at the end of the array, and share the free slots at its start:
//
//     | free | level 0 | level 1 | … | top level |
//
// A key on level h stands for 2^h readings. A level is in no order until it's compacted.

import random { Rng }
import ./network

pub const slots = 1024

// A key on a higher level would stand for more readings than an Int can count.
const max_levels = 63

// The top level is full at this size, and each level below it at two thirds of the one above.
const top_capacity = 256
const min_capacity = 4

// Every reading passes through level 0, so sorting that a few keys at a time would be slow.
const min_input_capacity = 64

// A level's capacity, by the number of levels above it.
const capacities: List<Int> = List.filled_by(max_levels, depth => {
  var capacity = top_capacity
  for _ in 0..depth { capacity = capacity * 2 / 3 }
  max(capacity, min_capacity)
})

pub type Level = Int where 0 <= it < max_levels
type SlotCount = u16 where it <= slots

// Returns the size at which a level is full. A level may outgrow that while the array has room.
// Even the tallest stack can't fill the array without filling one of its levels.
fn capacity_of(level: Level, top: Level) -> Int {
  require level <= top

  capacity = capacities[top - level]
  if level == 0 { max(capacity, min_input_capacity) } else { capacity }
}

pub type Stack {
  keys: [u32; slots],
  free: SlotCount,
  sizes: [SlotCount; max_levels],
  pub readonly top: Level,
  coins: Rng,
}
  // Every slot is either free or on one level, and the levels above the top are empty.
  claim @free + @sizes.sum() == slots
  claim every level in @top + 1..max_levels { @sizes[level] == 0 }

pub fn Stack.new(seed: Int) -> Stack {
  claim result.weight() == 0

  Stack { keys: [0; slots], free: slots, sizes: [0; max_levels], top: 0, coins: random.new(seed) }
}

// Returns the keys on one level.
pub fn Stack.level(self, level: Level) -> [u32] {
  claim result.size == @sizes[level]

  start = @start_of(level)
  @keys[start..start + @sizes[level]]
}

// Returns the total weight of the keys that are at most `limit`.
pub simd fn Stack.weight_at_most(self, limit: u32) -> Int {
  proved require @weight() <= Int.max_value()

  var weight = 0, start = Int(@free)
  for level in 0..@top + 1 {
    invariant start == @free + @sizes[..level].sum()
    invariant 0 <= weight <= weight_below(@sizes, level)

    proof more_levels_weigh_more(@sizes, level + 1, max_levels)
    end = start + @sizes[level]
    matches = @keys[start..end].count(key => key <= limit)
    prove 1 << level == pow2(level)
    prove matches * pow2(level) <= @sizes[level] * pow2(level)
    weight += matches * (1 << level)
    start = end
  }

  weight
}

// Adds a key that stands for one reading.
pub fn Stack.push(edit self, key: u32) {
  proved require @weight() < Int.max_value()
  claim @weight() == (old self).weight() + 1

  if @free == 0 { @make_room() }
  @free -= 1
  @keys[@free] = key
  @sizes[0] += 1
}

// Adds each of another stack's keys to the same level of this one. They go in as room is made for
// them, so no larger array is needed in between.
pub fn Stack.merge(edit self, other: Stack) {
  proved require @weight() + other.weight() <= Int.max_value()
  claim @weight() == (old self).weight() + other.weight()

  spec total = @weight() + other.weight()
  proof empty_levels_weigh_nothing(other.sizes, other.top + 1, max_levels)
  @top = max(@top, other.top)
  for level in reverse 0..other.top + 1 {
    invariant @top >= other.top and @weight() + weight_below(other.sizes, level) == total

    var rest = other.level(level)
    while not rest.is_empty() {
      decreases rest.size
      invariant @weight() + rest.size * pow2(level) + weight_below(other.sizes, level) == total

      if @free == 0 { @make_room() }
      fitting = min(rest.size, Int(@free))
      @insert(level, rest[..fitting])
      rest = rest[fitting..]
    }
  }
}

// Puts keys at the start of a level, and slides the levels below it into the free slots.
fn Stack.insert(edit self, level: Level, keys: [u32]) {
  require keys.size <= @free, level <= @top
  claim @weight() == (old self).weight() + keys.size * pow2(level) and @top == old @top

  start = @start_of(level)
  @keys.copy_items(@free, @free - keys.size, start - @free)
  @keys[start - keys.size..start].copy_from(keys)
  @free -= u16(keys.size)
  @sizes[level] += u16(keys.size)
  proof resizing_one_level(old @sizes, @sizes, level, max_levels)
}

fn Stack.start_of(self, level: Level) -> Int {
  claim result == @free + @sizes[..level].sum()
    and @free <= result
    and result + @sizes[level] <= slots

  var start = Int(@free)
  for size in @sizes[..level] { start += size }
  start
}

// Compacts the lowest level that's full.
fn Stack.make_room(edit self) {
  require @free == 0
  proved require @weight() <= Int.max_value()
  claim @weight() == (old self).weight() and @top >= old @top and @free > 0

  var level = 0
  while @sizes[level] < capacity_of(level, @top) {
    invariant @sizes[..level].sum() <= room_below(level, @top)

    proof array_outgrows_levels(@top)
    level += 1
  }

  @compact(level)
}

// Sorts a level and moves one key of each pair up to the next, where it stands for both. If the
// level has an odd number of keys, the smallest has no partner, and stays.
fn Stack.compact(edit self, level: Level) {
  require level + 1 < max_levels, level <= @top
  claim @weight() == (old self).weight() and @top >= old @top
  claim @free == old @free + old @sizes[level] / 2

  start = @start_of(level)
  size = Int(@sizes[level])
  pairs = size / 2
  network.sort(edit @keys[start..start + size])

  // One toss for the whole level: a rank is then off by at most one key, as often up as down.
  first_pair = start + size % 2
  keep_alternate(edit @keys[first_pair..start + size], keeps_larger: @coins.next() >> 63 == 1)

  // The survivors now touch the level above, and all that lies below them closes the gap.
  @keys.copy_items(@free, @free + pairs, first_pair - @free)
  @free += u16(pairs)
  @sizes[level] = u16(size % 2)
  proof resizing_one_level(old @sizes, @sizes, level, max_levels)
  spec halfway = @sizes
  @sizes[level + 1] += u16(pairs)
  proof resizing_one_level(halfway, @sizes, level + 1, max_levels)
  @top = max(@top, level + 1)
}

// Gathers one key of each pair in the upper half of the slice.
fn keep_alternate(edit keys: [u32], keeps_larger: Bool) {
  pairs = keys.size / 2
  for pair in reverse 0..pairs { keys[pairs + pair] = keys[2 * pair + Int(keeps_larger)] }
}

// The rest of this file is for the claims above, and is never compiled.

// The number of readings that the stored keys stand for.
pub spec fn Stack.weight(self) -> Int { weight_below(@sizes, max_levels) }

spec fn weight_below(sizes: [SlotCount; max_levels], end: Int) -> Int {
  claim result >= 0

  if end <= 0 or end > max_levels { return 0 }
  weight_below(sizes, end - 1) + sizes[end - 1] * pow2(end - 1)
}

proof fn resizing_one_level(
  before: [SlotCount; max_levels],
  after: [SlotCount; max_levels],
  level: Level,
  end: Int,
) {
  require 0 <= end <= max_levels
  require every other in 0..max_levels { other == level or after[other] == before[other] }

  spec change = if level < end { (after[level] - before[level]) * pow2(level) } else { 0 }
  claim weight_below(after, end) == weight_below(before, end) + change

  if end > 0 { resizing_one_level(before, after, level, end - 1) }
}

proof fn more_levels_weigh_more(sizes: [SlotCount; max_levels], start: Int, end: Int) {
  require 0 <= start <= end <= max_levels
  claim weight_below(sizes, start) <= weight_below(sizes, end)
}

proof fn empty_levels_weigh_nothing(sizes: [SlotCount; max_levels], start: Int, end: Int) {
  require 0 <= start <= end <= max_levels
  require every level in start..end { sizes[level] == 0 }
  claim weight_below(sizes, end) == weight_below(sizes, start)

  if start < end { empty_levels_weigh_nothing(sizes, start, end - 1) }
}

// The most keys that the levels below `end` can hold while none of them is full.
spec fn room_below(end: Int, top: Level) -> Int {
  if end <= 0 or end > top + 1 { return 0 }
  room_below(end - 1, top) + capacity_of(end - 1, top) - 1
}

proof fn array_outgrows_levels(top: Level) { claim room_below(top + 1, top) < slots }
