// Returns a stack whose array has just been filled with the keys 1023 down to 0.
fn filled_stack(seed: Int) -> Stack {
  var stack = Stack.new(seed)
  for key in reverse 0..slots { stack.push(u32(key)) }
  stack
}

test "nothing is dropped until space runs out" {
  stack = filled_stack(1)
  expect stack.top == 0 and stack.level(0).sorted() == List.filled_by(slots, key => u32(key))
}

test "a coin toss moves either the even keys up or the odd ones" {
  var odd_tosses = 0
  for seed in 0..100 {
    var stack = filled_stack(seed)
    stack.push(5000)
    toss = Int(stack.level(1)[0])
    expect stack.level(0) == [5000]
    expect stack.level(1) == List.filled_by(slots / 2, pair => u32(2 * pair + toss))
    odd_tosses += toss
  }

  expect 35 <= odd_tosses <= 65
}

test "the odd key out stays on its level" {
  var stack = Stack.new(1)
  for key in [u32(30), 10, 50, 20, 40] { stack.push(key) }
  stack.compact(0)
  expect stack.level(0) == [10]
  expect stack.level(1) == [20, 40] or stack.level(1) == [30, 50]
}

test "no stack, however tall, can fill the array without filling a level" {
  top = each(0..max_levels)
  expect List.filled_by(top + 1, level => capacity_of(level, top) - 1).sum() < slots
}

test "each compaction has a toss of its own" {
  var stack = Stack.new(1)
  for _ in 0..400 {
    stack.push(0)
    stack.push(1)
    stack.compact(0)
  }

  expect stack.level(1).size == 400 and 170 <= stack.level(1).count(key => key == 1) <= 230
}
