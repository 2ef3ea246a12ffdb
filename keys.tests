test "keys are in the readings' order, and give them back" (a: F32, b: F32) {
  if a.is_nan() or b.is_nan() { return }
  expect (key_of(a) < key_of(b)) == (a.ordered_bits() < b.ordered_bits())
  expect reading_of(key_of(a)).bits() == a.bits()
}

expect key_of(-0.0) < key_of(0.0)
