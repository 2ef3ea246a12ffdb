// Lemmas that tie the levels' sizes to the weights of their slots.

part of bladesketch

// The weight of the slots before `end` whose keys are at most the limit.
spec fn Sketch.weight_before(self, end: Int, limit: Int) -> Int {
  claim result >= 0

  if end <= 0 or end > slots { return 0 }
  is_counted = key_of(@readings[end - 1]) <= limit
  @weight_before(end - 1, limit) + if is_counted { @weight_of_slot(end - 1) } else { 0 }
}

spec fn Sketch.weight_up_to(self, limit: Int) -> Int { @weight_before(@stored(), limit) }

spec fn count_up_to(readings: [F32], limit: Int) -> Int {
  readings.count(reading => key_of(reading) <= limit)
}

spec fn Sketch.is_on_level(self, level: Level, start: Int, end: Int) -> Bool {
  0 <= @start_of(level) <= start <= end <= @start_of(level) + @sizes[level] <= slots
}

proof fn slot_has_weight(sketch: Sketch, level: Level, at: Int) {
  require sketch.is_on_level(level, at, at + 1)
  claim sketch.weight_of_slot(at) == pow2(level)

  slot_is_found(sketch, level, at, 0)
}

proof fn slot_is_found(sketch: Sketch, level: Level, at: Int, from: Level) {
  require sketch.is_on_level(level, at, at + 1), from <= level
  decreases level - from
  claim sketch.level_of_slot(at, from) == level

  if from < level {
    prove sketch.sizes[..from + 1].sum() <= sketch.sizes[..level].sum()
    slot_is_found(sketch, level, at, from + 1)
  }
}

proof fn slots_are_weighed(sketch: Sketch, level: Level, start: Int, end: Int, limit: Int) {
  require sketch.is_on_level(level, start, end)
  decreases end - start
  claim sketch.weight_before(end, limit)
    == sketch.weight_before(start, limit)
      + count_up_to(sketch.readings[start..end], limit) * pow2(level)

  if start < end {
    slots_are_weighed(sketch, level, start, end - 1, limit)
    slot_has_weight(sketch, level, end - 1)
  }
}

proof fn levels_are_weighed(sketch: Sketch, level: Level) {
  spec end = sketch.start_of(level) + sketch.size_of(level)

  decreases max_levels - level

  claim sketch.weight_before(end, Key.max_value()) == sketch.count - sketch.weight_below(level)

  spec start = sketch.start_of(level)
  if level + 1 < max_levels { levels_are_weighed(sketch, level + 1) }
  slots_are_weighed(sketch, level, start, end, Key.max_value())
  prove count_up_to(sketch.readings[start..end], Key.max_value()) == sketch.size_of(level)
}

proof fn weights_add_up(sketch: Sketch) {
  claim sketch.weight_up_to(Key.max_value()) == sketch.count

  levels_are_weighed(sketch, 0)
}

// Any test that picks out the keys up to a limit gives their weight.
proof fn entries_have_weight(sketch: Sketch, limit: Int, passes: fn(F32) -> Bool) {
  require every at in 0..sketch.stored() {
    passes(sketch.readings[at]) == (key_of(sketch.readings[at]) <= limit)
  }

  spec entries = sketch.entries()
  claim entries.sum(entry => if passes(entry.reading) { entry.weight } else { 0 })
    == sketch.weight_up_to(limit)

  prove every end in 0..=entries.size {
    entries[..end].sum(entry => if passes(entry.reading) { entry.weight } else { 0 })
      == sketch.weight_before(end, limit)
  }
}
