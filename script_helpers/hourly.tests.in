// Tests of the monitor in README.md's hourly example. They only compile beside that example, so
// test/readme_hourly.sh copies them there, and the `.in` keeps `stet test` from trying them here.

type Blade = Int where 1 <= it <= 2
type Hour = Int where 1 <= it <= 24

// No two hours or blades share a reading, and the 960 readings all fit, so each can be looked for.
fn readings_until(blade: Blade, hour: Hour) -> List<Int> {
  List.filled_by(20 * hour, at => 1000 * blade + at)
}

fn running_sketch(blade: Blade, hour: Hour) -> Sketch {
  var sketch = Sketch.new(blade)
  for reading in readings_until(blade, hour) { sketch.add(F32(reading)) }
  sketch
}

test "each reported reading is rolled up once, whichever reports are lost, repeated or late" (
  arrivals: List<(Blade, Hour)>,
) {
  set_time_limit(120s)
  var monitor = Monitor { expected: 2 }, reported = Set<Int>(), blades = Set<Int>()
  for (blade, hour) in arrivals {
    monitor.receive(report_of(blade, hour, running_sketch(blade, hour)))
    blades.add(blade)
    reported.extend(readings_until(blade, hour))

    if blades.size < 2 {
      expect monitor.roll_up() fails WrongBladeCount { expected: 2, came: 1 }
      continue
    }

    turbine = monitor.roll_up()
    var stored = List<F32>()
    turbine.each_stored((reading, _) => stored.push(reading))
    expect turbine.count == reported.size
    expect stored.sorted() == reported.keys().sorted().map(reading => F32(reading))
  }
}
