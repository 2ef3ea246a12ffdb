#!/bin/sh
# Checks that README.md's example of hourly reports prints what it says, in a user's project, and
# that its monitor survives any link. Its release takes longer, so slow/releases.sh does that.
set -eu
. tests/monitors.sh

test -n "$readme_hourly_example" || { echo "README.md has no hourly example." >&2; exit 1; }
write_monitor wind/bladesketch "$readme_hourly_example"
test "$(stet run src/main.stet)" = "24000 readings have a median of 1, and 95% are at most 3"

cat > src/main.tests <<'END'
type Blade = Int where 1 <= it <= 2
type Hour = Int where 1 <= it <= 24

// No two hours or blades share a reading, and the 960 readings all fit, so each can be looked for.
fn readings_until(blade: Blade, hour: Hour) -> List<Int> {
  List.filled_by(20 * hour, at => 1000 * blade + at)
}

fn running_sketch(blade: Blade, hour: Hour) -> Sketch {
  var sketch = Sketch.new(blade)
  for reading in readings_until(blade, hour) { sketch.add(F32(reading)) }
  sketch
}

test "each reported reading is rolled up once, whichever reports are lost, repeated or late" (
  arrivals: List<(Blade, Hour)>,
) {
  set_time_limit(120s)
  var monitor = Monitor { expected: 2 }, reported = Set<Int>(), blades = Set<Int>()
  for (blade, hour) in arrivals {
    monitor.receive(report_of(blade, hour, running_sketch(blade, hour)))
    blades.add(blade)
    reported.extend(readings_until(blade, hour))

    if blades.size < 2 {
      expect monitor.roll_up() fails WrongBladeCount { expected: 2, came: 1 }
      continue
    }

    turbine = monitor.roll_up()
    var stored = List<F32>()
    turbine.each_stored((reading, _) => stored.push(reading))
    expect turbine.count == reported.size
    expect stored.sorted() == reported.keys().sorted().map(reading => F32(reading))
  }
}
END
stet test
