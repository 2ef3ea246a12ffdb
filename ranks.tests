import ./demo/farm { Turbine, blades_per_turbine }
import ./tests/helpers { sketch_of }

test "a quantile is found when one level has almost the largest weight that there can be" {
  var sketch = Sketch.new(1)
  sketch.top = 53
  sketch.insert(53, List.filled_by(slots - 1, at => F32(at + 1)))
  expect sketch.quantile(0.5) == 512.0 and sketch.quantile(0.9999) == 1023.0
}

// The sample takes every 32nd of these readings, and so sees only the outliers.
test "a quantile is found when a periodic stream misleads the sample" {
  outlier = each(F32(-5000), 5000.0)
  readings = List.filled_by(slots, at => F32(at) + if at % 32 == 16 { outlier } else { 0.0 })
  sketch = sketch_of(readings)
  for place, reading in readings.sorted() {
    expect sketch.quantile(F64(place + 1) / F64(slots)) == reading
  }
}

const turbine_count = 4
const blade_count = turbine_count * blades_per_turbine

// Only a claim can count a function's calls, so the test below is written as this function.
fn ask_blades_for_95th_percentile() {
  // Each blade needs a scan, and may need a second. A bisection would take up to 32 more.
  tested claim blade_count <= Sketch.scan.calls.size <= 2 * blade_count
  tested claim Sketch.bisect never called

  for number in 0..turbine_count {
    var simulated = Turbine.new(1, number)
    samples = List.filled_by(55_556, _ => simulated.sample())
    for at in 0..blades_per_turbine {
      var blade = Sketch.new(number * blades_per_turbine + at)
      for sample in samples { blade.add(sample[at]) }
      expect blade.quantile(0.95) is not none
    }
  }
}

// This counts scans and not time, so a slow or busy machine can't fail it.
test "a blade's 95th percentile is usually found in a scan or two" {
  set_time_limit(120s)
  ask_blades_for_95th_percentile()
}
