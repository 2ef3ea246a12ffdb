// Times a monitor's run over a wind farm. The readings are made beforehand, and then added as they
// would arrive. Now and then the blades are rolled up, and every sketch is asked for a report.

import bladesketch { Sketch }
import ../demo/farm { Turbine, blades_per_turbine }

const turbine_count = 120
const blade_count = turbine_count * blades_per_turbine
const readings_per_blade = 55_556
const readings_between_reports = 5000
const alarm_limit: F32 = 1.5
const runs = 10

// The digest covers every answer, so two builds that print the same one have answered alike.
type Totals {
  digest: u64 = 0,
  adding: Duration = 0s,
  merging: Duration = 0s,
  asking: Duration = 0s,
}

fn Totals.note(edit self, answer: F64) {
  @digest = (@digest ^ answer.bits()) *% 0x100_0000_01b3 +% 1
}

fn Totals.ask(edit self, sketch: Sketch) {
  for fraction in [0.5, 0.95, 0.99] {
    @note(sketch.quantile(fraction) else panic("the sketch has readings"))
  }

  @note(sketch.rank(alarm_limit) else panic("the sketch has readings"))
}

// Returns the readings in the order that they arrive, which is one for each blade in turn.
fn simulate_farm() -> List<F32> {
  var turbines = List.filled_by(turbine_count, number => Turbine.new(1, number))
  var readings = List<F32>()
  readings.reserve(readings_per_blade * blade_count)
  for _ in 0..readings_per_blade {
    for edit turbine in turbines { readings.extend(turbine.sample()) }
  }

  readings
}

fn add_in_turn(edit blades: [Sketch], readings: [F32]) {
  for round in readings.chunks(blade_count) {
    for at, reading in round { blades[at].add(reading) }
  }
}

fn report(blades: [Sketch], edit totals: Totals) {
  start = Clock.monotonic()
  var turbines = List.filled_by(turbine_count, number => Sketch.new(-2 - number))
  var whole_farm = Sketch.new(-1)
  for at, blade in blades { turbines[at / blades_per_turbine].merge(blade) }
  for turbine in turbines { whole_farm.merge(turbine) }
  merged = Clock.monotonic()

  for blade in blades { totals.ask(blade) }
  for turbine in turbines { totals.ask(turbine) }
  totals.ask(whole_farm)
  totals.merging += merged - start
  totals.asking += Clock.monotonic() - merged
}

fn main() {
  readings = simulate_farm()
  var totals = Totals {}
  for _ in 0..runs {
    var blades = List.filled_by(blade_count, seed => Sketch.new(seed))
    for period in readings.chunks(readings_between_reports * blade_count) {
      start = Clock.monotonic()
      add_in_turn(edit blades, period)
      totals.adding += Clock.monotonic() - start
      report(blades, edit totals)
    }
  }

  Console.print("digest of the answers: {totals.digest}")
  (adding, merging, asking) = (totals.adding.ms(), totals.merging.ms(), totals.asking.ms())
  Log.line("{adding + merging + asking} ms: {adding} adding, {merging} merging, {asking} asking")
}
