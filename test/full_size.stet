// Runs twenty million simulated readings through 360 blades, and compares every blade, every
// turbine and the whole farm with a full sort.

import bladesketch { Sketch }
import ../demo/farm { Turbine, blades_per_turbine }

const turbine_count = 120
const readings_per_blade = 55_556
const tolerance = 0.01

// Returns a sketch's worst error in rank, over the 99 percentiles. It panics if anything that has
// to be exact isn't.
fn worst_error(sketch: Sketch, readings: [F32]) -> F64 {
  in_order = readings.sorted()
  var total_weight = 0
  sketch.each_stored((_, weight) => { total_weight += weight })
  if sketch.count != in_order.size or total_weight != in_order.size { panic("weight was lost") }
  if sketch.smallest() != in_order.first() or sketch.largest() != in_order.last() {
    panic("an extreme was lost")
  }

  var worst = 0.0
  for percent in 1..100 {
    fraction = F64(percent) / 100.0
    found = sketch.quantile(fraction) else panic("the sketch has readings")
    true_rank = F64(in_order.partition_point(reading => reading <= found)) / F64(in_order.size)
    worst = max(worst, (true_rank - fraction).abs())
  }

  worst
}

// Prints the errors of one kind of sketch, and says whether they're all small enough.
fn report(kind: Str, errors: [F64]) -> Bool {
  in_order = errors.sorted()
  (typical, worst) = (in_order[in_order.size / 2], in_order[in_order.size - 1])
  Console.print("{kind}: {(100.0 * typical).to_fixed(2)}%, at worst {(100.0 * worst).to_fixed(2)}%")
  worst <= tolerance
}

fn main() -> u8 {
  var whole_farm = Sketch.new(-1), farm_readings = List<F32>()
  var blade_errors = List<F64>(), turbine_errors = List<F64>()
  for number in 0..turbine_count {
    var simulated = Turbine.new(1, number), turbine = Sketch.new(-2 - number)
    samples = List.filled_by(readings_per_blade, _ => simulated.sample())
    turbine_start = farm_readings.size
    for at in 0..blades_per_turbine {
      readings = samples.map(sample => sample[at])
      var blade = Sketch.new(number * blades_per_turbine + at)
      for reading in readings { blade.add(reading) }
      blade_errors.push(worst_error(blade, readings))
      turbine.merge(blade)
      farm_readings.extend(readings)
    }

    turbine_errors.push(worst_error(turbine, farm_readings[turbine_start..]))
    whole_farm.merge(turbine)
  }

  verdicts = [
    report("blades", blade_errors),
    report("turbines", turbine_errors),
    report("farm", [worst_error(whole_farm, farm_readings)]),
  ]

  if verdicts.has(false) { 1 } else { 0 }
}
