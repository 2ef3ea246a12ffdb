// Monitors a simulated wind farm: sketches each blade, rolls the blades up into turbines and the
// turbines into the farm, and names the blades that shake far more than the rest.

import bladesketch { Fraction, Sketch }
import cli
import ./farm { Turbine, blades_per_turbine }

type Positive = Int where it >= 1

// Simulates a wind farm, and prints its vibration percentiles.
data Options {
  turbines: Positive = 120,     // how many turbines, with three blades each
  readings: Positive = 55_556,  // how many readings from each blade
  seed: Int = 1,                // picks the farm and its weather
}

Options is cli.Cli

// A blade is suspect if its 95th percentile is this many times the farm's.
const alarm_ratio: F32 = 1.5

fn sketch_blades(options: Options, number: Int) -> List<Sketch> {
  var turbine = Turbine.new(options.seed, number)
  var blades =
    List.filled_by(blades_per_turbine, at => Sketch.new(number * blades_per_turbine + at))
  for _ in 0..options.readings {
    for at, reading in turbine.sample() { blades[at].add(reading) }
  }

  blades
}

fn rolled_up(parts: [Sketch], seed: Int) -> Sketch {
  var whole = Sketch.new(seed)
  for part in parts { whole.merge(part) }
  whole
}

fn quantile_of(sketch: Sketch, fraction: Fraction) -> F32 {
  sketch.quantile(fraction) else panic("every blade has a reading")
}

fn print_row(name: Str, cells: [Text]) {
  Console.print(name.pad_end(22) + cells.map(cell => cell.pad_start(8)).join(""))
}

fn print_percentiles(name: Str, sketch: Sketch) {
  print_row(name, [0.0, 0.5, 0.95, 1.0].map(fraction => quantile_of(sketch, fraction).to_fixed(2)))
}

fn monitor(options: Options) {
  blades = List.filled_by(options.turbines, number => sketch_blades(options, number))
  turbines = List.filled_by(options.turbines, number => rolled_up(blades[number], -2 - number))
  whole_farm = rolled_up(turbines, -1)

  blade_count = options.turbines * blades_per_turbine
  Console.print("{whole_farm.count.with_commas()} readings from {blade_count} blades\n")
  print_row("m/s²", ["min", "median", "95th", "max"])
  print_percentiles("farm", whole_farm)

  alarm = alarm_ratio * quantile_of(whole_farm, 0.95)
  for number, turbine in turbines {
    if blades[number].all(blade => quantile_of(blade, 0.95) <= alarm) { continue }
    print_percentiles("turbine {number + 1}", turbine)
    for at, blade in blades[number] {
      verdict = if quantile_of(blade, 0.95) > alarm { ", suspect" } else { "" }
      print_percentiles("  blade {at + 1}{verdict}", blade)
    }
  }
}

fn main() { monitor(cli.read<Options>("demo")) }
