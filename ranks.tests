test "a quantile is found when one level has almost the largest weight that there can be" {
  var sketch = Sketch.new(1)
  sketch.top = 53
  sketch.insert(53, List.filled_by(slots - 1, at => F32(at + 1)))
  expect sketch.quantile(0.5) == 512.0 and sketch.quantile(0.9999) == 1023.0
}
