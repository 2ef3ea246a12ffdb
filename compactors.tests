// Returns a stack whose array has just been filled with the readings 1023 down to 0.
fn filled_stack(seed: Int) -> Stack {
  var stack = Stack.new(seed)
  for slot in reverse 0..slots { stack.put(slot, F32(slot)) }
  stack
}

// Returns a stack with no free slots, whose level 0 holds just these readings.
fn stack_with_input(input: [F32]) -> Stack {
  var stack = Stack.new(1)
  stack.readings[..input.size].copy_from(input)
  stack.top = 2
  stack.sizes[..3].copy_from([u16(input.size), 0, u16(slots - input.size)])
  stack
}

test "nothing is dropped until space runs out" {
  stack = filled_stack(1)
  expect stack.top == 0 and stack.level(0, free: 0) == List.filled_by(slots, at => F32(at))
}

test "a coin toss moves either the even readings up or the odd ones" {
  var odd_tosses = 0
  for seed in 0..100 {
    var stack = filled_stack(seed)
    free = stack.make_room() - 1
    stack.put(free, 5000.0)
    toss = Int(stack.level(1, free)[0] == 1.0)
    expect stack.level(0, free) == [5000.0]
    expect stack.level(1, free) == List.filled_by(slots / 2, pair => F32(2 * pair + toss))
    odd_tosses += toss
  }

  expect 35 <= odd_tosses <= 65
}

test "the odd reading out stays on its level" {
  var stack = stack_with_input(List.filled_by(201, at => F32(201 - at)))
  free = stack.make_room()
  expect stack.level(0, free) == [1.0]
  expect [2, 3].any(first => stack.level(1, free) == List.filled_by(100, at => F32(first + 2 * at)))
}

test "no stack, however tall, can fill the array without filling a level" {
  top = each(0..max_levels)
  expect List.filled_by(top + 1, level => capacity_of(level, top) - 1).sum() < slots
}

test "each compaction has a toss of its own" {
  var coins = random.new(1), odd_tosses = 0
  for _ in 0..400 {
    var stack = Stack { ..filled_stack(1), coins }
    free = stack.make_room()
    odd_tosses += Int(stack.level(1, free)[0] == 1.0)
    coins = stack.coins
  }

  expect 170 <= odd_tosses <= 230
}
