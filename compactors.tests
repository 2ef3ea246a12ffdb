// Returns a sketch whose array has just been filled with the readings 1023 down to 0.
fn filled_sketch(seed: Int) -> Sketch {
  var sketch = Sketch.new(seed)
  for number in reverse 0..slots { sketch.add(F32(number)) }
  sketch
}

test "nothing is dropped until space runs out" {
  sketch = filled_sketch(1)
  expect sketch.top == 0 and sketch.level(0).reversed() == List.filled_by(slots, at => F32(at))
}

test "a coin toss moves either the even readings up or the odd ones" {
  var odd_tosses = 0
  for seed in 0..100 {
    var sketch = filled_sketch(seed)
    sketch.add(5000.0)
    toss = Int(sketch.level(1).last() == 1.0)
    expect sketch.level(0) == [5000.0]
    expect sketch.level(1).reversed() == List.filled_by(slots / 2, pair => F32(2 * pair + toss))
    odd_tosses += toss
  }

  expect 35 <= odd_tosses <= 65
}

test "the odd reading out stays on its level" {
  // These 201 readings fill the slots that level 1 leaves.
  var sketch = filled_sketch(1)
  sketch.make_room()
  sketch.insert(1, List.filled(slots / 2 - 201, F32(0)))
  for number in 1..=201 { sketch.add(F32(number)) }

  sketch.make_room()
  expect sketch.level(0) == [1.0]
  survivors = sketch.level(1).reversed()[..100]
  expect [2, 3].any(first => survivors == List.filled_by(100, at => F32(first + 2 * at)))
}

test "no stack, however tall, can fill the array without filling a level" {
  top = each(0..max_levels)
  expect List.filled_by(top + 1, level => capacity_of(level, top) - 1).sum() < slots
}

test "each compaction has a toss of its own" {
  filled = filled_sketch(1)
  var coins = filled.coins, odd_tosses = 0
  for _ in 0..400 {
    var sketch = Sketch { ..filled, coins }
    sketch.make_room()
    odd_tosses += Int(sketch.level(1).last() == 1.0)
    coins = sketch.coins
  }

  expect 170 <= odd_tosses <= 230
}

// Only a claim can count a function's calls, so the test below makes its calls through this.
fn add_counting_compactions(edit sketch: Sketch, reading: F32, times: Count) {
  tested claim Sketch.make_room.calls.size <= 2 * max_levels

  sketch.add_repeated(reading, times)
}

// A number whose bits are all set puts a reading on every level. This counts compactions and not
// time, so a slow or busy machine can't fail it.
test "no number of times takes more than two compactions for each level" {
  set_time_limit(120s)
  var sketch = filled_sketch(1)
  for step in 0..each(0, 1, 700) {
    add_counting_compactions(edit sketch, F32(step), (1 << 53) - 1)
  }

  for bits in each([63], [10, 20, 30, 40, 50, 60, 63]) {
    times = Int.max_value() >> (63 - bits)
    add_counting_compactions(edit sketch, -1.0, min(times, Int.max_value() - sketch.count))
  }

  expect sketch.count == Int.max_value()
}
