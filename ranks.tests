test "a quantile is found when one level has almost the largest weight that there can be" {
  var sketch = Sketch.new(1)
  sketch.top = 53
  sketch.insert(53, List.filled_by(slots - 1, at => F32(at + 1)))
  expect sketch.quantile(0.5) == 512.0 and sketch.quantile(0.9999) == 1023.0
}

// The sample takes every 32nd of these readings, and so sees only the outliers.
test "a quantile is found when a periodic stream misleads the sample" {
  outlier = each(F32(-5000), 5000.0)
  readings = List.filled_by(slots, at => F32(at) + if at % 32 == 16 { outlier } else { 0.0 })
  var sketch = Sketch.new(1)
  for reading in readings { sketch.add(reading) }
  for place, reading in readings.sorted() {
    expect sketch.quantile(F64(place + 1) / F64(slots)) == reading
  }
}
