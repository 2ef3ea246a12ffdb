import random

fn expect_sorts(keys: [u32]) {
  var ours = copy keys
  sort(edit ours)
  expect ours == keys.sorted()
}

// The network depends only on the size, so this tries every network that there is.
test "every size is sorted" {
  set_time_limit(120s)
  var rng = random.new(1)
  for size in 0..=max_keys {
    expect_sorts(List.filled_by(size, _ => u32.wrap(rng.next())))
  }
}

// A network that sorts every list of two values sorts every list of that size.
test "every mix of the smallest key and the padding is sorted, in up to two rows" {
  for size in 0..=12 {
    for pattern in 0..1 << size {
      expect_sorts(List.filled_by(size, at => u32((pattern >> at) & 1) * u32.max_value()))
    }
  }
}
