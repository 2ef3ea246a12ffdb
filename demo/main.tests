import system { FakeStdout }

test "the monitor names the cracked blades, and no others" {
  options = Options { turbines: 40, readings: 2000 }
  var stdout = FakeStdout.new()
  with Console = edit stdout { monitor(options) }
  lines = stdout.out.utf8_lossy().lines()
  expect lines[0] == "240,000 readings from 120 blades"

  var cracked = List<Text>(), named = List<Text>(), heading = ""
  for number in 0..options.turbines {
    turbine = Turbine.new(options.seed, number)
    for at in 0..blades_per_turbine {
      if turbine.is_cracked(at) { cracked.push("turbine {number + 1} blade {at + 1}, suspect") }
    }
  }

  for line in lines[4..] {
    name = line.first_bytes(22).trim()
    if name.starts_with("turbine") { heading = name }
    if name.ends_with("suspect") { named.push("{heading} {name}") }
  }

  expect named == cracked and not cracked.is_empty()
}
