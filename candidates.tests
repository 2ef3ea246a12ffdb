import random

test "any weight picks the key that sorting would" (size: u8, spread: u8, seed: Int) {
  var rng = random.new(seed), candidates = Candidates.new(), plain = List<(Key, i32)>()
  while plain.size <= size {
    // A small spread makes many ties.
    keys = row_of(_ => Key(rng.between(-Int(spread), spread)))
    lanes = u16.wrap(rng.next()) & u16((1 << min(Int(size) + 1 - plain.size, width)) - 1)
    weight = i32(1 << rng.below(20))
    expect candidates.append(keys, lanes, weight)
    for k, key in keys {
      if (lanes >> k) & 1 == 1 { plain.push((key, weight)) }
    }
  }

  var weight_so_far = i32(0)
  for (key, weight) in plain.sorted() {
    for wanted in [weight_so_far + 1, weight_so_far + weight] {
      var used_up = copy candidates
      expect used_up.key_at_weight(wanted) == key
    }

    weight_so_far += weight
  }
}
