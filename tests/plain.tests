// The sketch written plainly, with a list for each level. The package has to give exactly its
// answers. It shares no code with the package, so that one slip can't change both.

import bladesketch { Fraction, Sketch }
import random { Rng }
import ./format { Form }

pub type PlainSketch { levels: List<List<F32>>, coins: Rng, count: Int, extremes: List<F32> }

pub fn PlainSketch.new(seed: Int) -> PlainSketch {
  PlainSketch { levels: [List<F32>()], coins: random.new(seed), count: 0, extremes: [] }
}

pub fn PlainSketch.add(edit self, reading: F32) {
  @count += 1
  @note_extreme(reading)
  @insert(0, [reading])
}

// The copies pair off, a level at a time, until they've reached the top and would fit in the slots.
pub fn PlainSketch.add_repeated(edit self, reading: F32, times: Int) {
  if times == 0 { return }
  @count += times
  @note_extreme(reading)

  var copies = List<Int>(), rising = times
  while copies.size + 1 < @levels.size or rising > 1024 {
    copies.push(rising % 2)
    rising /= 2
  }

  copies.push(rising)
  @levels.grow_to(copies.size, [])
  for level, size in reverse copies { @insert(level, List.filled(size, reading)) }
}

pub fn PlainSketch.merge(edit self, other: PlainSketch) {
  var other_coins = copy other.coins
  @coins = random.stream(@coins.next(), Int.wrap(other_coins.next()))
  @count += other.count
  for reading in other.extremes { @note_extreme(reading) }
  @levels.grow_to(max(@levels.size, other.levels.size), [])
  for level, readings in reverse other.levels { @insert(level, readings) }
}

fn PlainSketch.note_extreme(edit self, reading: F32) {
  [smallest, largest] = @extremes else {
    @extremes = [reading, reading]
    return
  }

  if reading.ordered_bits() < smallest.ordered_bits() { @extremes[0] = reading }
  if reading.ordered_bits() > largest.ordered_bits() { @extremes[1] = reading }
}

fn PlainSketch.free(self) -> Int { 1024 - @levels.sum(readings => readings.size) }

// Puts as many readings as fit at the start of the level, and makes room for the rest.
fn PlainSketch.insert(edit self, level: Int, readings: [F32]) {
  var rest = readings
  while not rest.is_empty() {
    if @free() == 0 { @compact_lowest_full_level() }
    fitting = rest.first_items(@free())
    for reading in reverse fitting { @levels[level].insert(0, reading) }
    rest = rest[fitting.size..]
  }
}

fn PlainSketch.is_full(self, level: Int) -> Bool {
  var capacity = 256
  for _ in level + 1..@levels.size { capacity = capacity * 2 / 3 }
  @levels[level].size >= max(capacity, if level == 0 { 64 } else { 4 })
}

fn PlainSketch.compact_lowest_full_level(edit self) {
  var level = 0
  while not @is_full(level) { level += 1 }

  in_order = @levels[level].sorted_by(reading => reading.ordered_bits())
  first = in_order.size % 2 + Int(@coins.next() >> 63)
  survivors = List.filled_by(in_order.size / 2, pair => in_order[first + 2 * pair])
  @levels[level] = copy in_order[..in_order.size % 2]
  if level + 1 == @levels.size { @levels.push([]) }
  @levels[level + 1] = survivors + @levels[level + 1]
}

fn PlainSketch.stored(self) -> List<(F32, Int)> {
  var stored = List<(F32, Int)>()
  for level, readings in @levels {
    for reading in readings { stored.push((reading, 1 << level)) }
  }

  stored
}

fn PlainSketch.rank(self, limit: F32) -> F64? {
  [smallest, largest] = @extremes else return none
  if limit < smallest { return 0.0 }
  if limit >= largest { return 1.0 }

  var at_most = @stored().sum(((reading, weight)) => if reading <= limit { weight } else { 0 })
  if at_most == 0 { at_most = 1 }
  if at_most == @count { at_most = @count - 1 }
  @quotient(at_most)
}

// Divides a weight by the count, where only the whole count may come to 1.
fn PlainSketch.quotient(self, weight: Int) -> F64 {
  rounded = F64(weight) / F64(@count)
  if rounded == 1.0 and weight < @count { rounded.nextafter(0.0) } else { rounded }
}

// Takes what's stored in sorted order, so that it's sorted once for many fractions.
fn PlainSketch.quantile(self, in_order: [(F32, Int)], fraction: Fraction) -> F32? {
  [smallest, largest] = @extremes else return none
  if fraction <= @quotient(1) { return smallest }
  if fraction > @quotient(@count - 1) { return largest }

  var weight_so_far = 0
  for (reading, weight) in in_order {
    weight_so_far += weight
    if F64(weight_so_far) / F64(@count) >= fraction { return reading }
  }

  none
}

// Returns the fractions on either side of where a quantile becomes an exact extreme.
fn PlainSketch.edge_fractions(self) -> List<Fraction> {
  if @count == 0 { return [] }
  (low, high) = (@quotient(1), @quotient(@count - 1))
  [Fraction(low), Fraction(low.nextafter(1.0)), Fraction(high), Fraction(high.nextafter(1.0))]
}

fn PlainSketch.form(self) -> Form {
  Form {
    count: u64(@count),
    smallest: @extremes.first() else F32.infinity(),
    largest: @extremes.last() else -F32.infinity(),
    coins: @coins.stand_in(),
    levels: @levels.map(readings => readings.reversed()),
  }
}

// Returns the sketch that a saved form stands for, or none if it's damaged.
pub fn PlainSketch.from_form(form: Form) -> PlainSketch? {
  var plain = PlainSketch {
    levels: form.levels.map(readings => readings.reversed()),
    coins: try Rng.from_stand_in(form.coins),
    count: try Int.of(form.count),
    extremes: [form.smallest, form.largest],
  }

  if form.smallest == F32.infinity() and form.largest == -F32.infinity() { plain.extremes = [] }
  while plain.levels.last() is some(highest) and highest.is_empty() { _ = plain.levels.pop() }
  if plain.levels.is_empty() { plain.levels.push([]) }
  if plain.is_damaged() { none } else { plain }
}

fn PlainSketch.is_damaged(self) -> Bool {
  stored = @stored().map(entry => entry.0)
  if @stored().sum(entry => i128(entry.1)) != @count or stored.size > 1024 { return true }
  if (stored + @extremes).any(reading => reading.is_nan()) { return true }
  [smallest, largest] = @extremes.map(extreme => extreme.ordered_bits()) else return @count > 0
  places = stored.map(reading => reading.ordered_bits())
  if @count == 0 or places.any(place => place < smallest or place > largest) { return true }
  @count <= 1024 and not (stored.size == @count and places.has(smallest) and places.has(largest))
}

// Expects the same readings in the same places, the same saved bytes, and the same answers, down to
// the sign of a zero.
pub fn expect_same(sketch: Sketch, plain: PlainSketch, more_fractions: [Fraction] = []) {
  var stored = List<(u32, Int)>()
  sketch.each_stored((reading, weight) => stored.push((reading.bits(), weight)))
  expect stored == plain.stored().map(((reading, weight)) => (reading.bits(), weight))
  expect sketch.count == plain.count
  expect bits_of(sketch.smallest()) == bits_of(plain.extremes.first())
  expect bits_of(sketch.largest()) == bits_of(plain.extremes.last())

  var saved = List.filled(sketch.saved_size(), u8(0xaa))
  expect sketch.save(edit saved) == saved.size and saved == plain.form().bytes()

  in_order = plain.stored().sorted_by(entry => entry.0.ordered_bits())
  usual: List<Fraction> = [0.0, 1e-300, 0.01, 0.25, 0.5, 0.95, 0.99, 1.0 - 1e-16, 1.0]
  for fraction in usual + plain.edge_fractions() + more_fractions {
    found = sketch.quantile(fraction)
    expect bits_of(found) == bits_of(plain.quantile(in_order, fraction))
    expect sketch.rank(found else 0.0) == plain.rank(found else 0.0)
  }

  for extreme in plain.extremes {
    just_below = extreme.nextafter(-F32.infinity())
    expect sketch.rank(just_below) == plain.rank(just_below)
  }
}

fn bits_of(reading: F32?) -> u32? { reading.map(number => number.bits()) }
