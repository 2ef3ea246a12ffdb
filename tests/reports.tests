// A controller reports each hour, and a monitor rolls its reports up. README.md's own monitor is
// tried by test/readme_hourly.sh.

import bladesketch { Sketch }
import ./helpers { reloaded }

// The blade reads 1 for 22 hours, and then 3.
fn add_hour(edit blade: Sketch, hour: Int) {
  for _ in 0..1000 {
    blade.add(if hour <= 22 { 1.0 } else { 3.0 })
  }
}

fn expect_the_fault_to_show(turbine: Sketch) {
  expect turbine.count == 24_000 and turbine.quantile(0.5) == 1.0 and turbine.quantile(0.95) == 3.0
}

test "a monitor that keeps the latest report sees a fault, even if one is lost and one repeated" {
  is_link_faulty = each(false, true)
  var blade = Sketch.new(1), latest = Sketch.new(1), turbine = Sketch.new(2)
  for hour in 1..=24 {
    add_hour(edit blade, hour)
    copies = match hour {
      5 if is_link_faulty => 0
      24 if is_link_faulty => 2
      else => 1
    }

    for _ in 0..copies { latest = reloaded(blade) }
    turbine = Sketch.new(2)
    turbine.merge(latest)
  }

  expect_the_fault_to_show(turbine)
}

test "a monitor that merges each hour's new sketch once sees a fault" {
  var turbine = Sketch.new(2)
  for hour in 1..=24 {
    var blade = Sketch.new(1)
    add_hour(edit blade, hour)
    turbine.merge(reloaded(blade))
  }

  expect_the_fault_to_show(turbine)
}

test "a running sketch that's merged each hour is counted again each time" {
  var blade = Sketch.new(1), turbine = Sketch.new(2)
  for hour in 1..=24 {
    add_hour(edit blade, hour)
    turbine.merge(reloaded(blade))
  }

  expect turbine.count == 300_000 and turbine.quantile(0.95) == 1.0
}
