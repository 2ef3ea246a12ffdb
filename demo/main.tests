import system { FakeStdout }
import server/scenarios { CommandResult, run_command }

fn printed_by(options: Options) -> Text {
  var stdout = FakeStdout.new()
  with Console = edit stdout { monitor(options) }
  stdout.out.utf8_lossy()
}

test "the monitor names the cracked blades, and no others" {
  options = Options { turbines: 40, readings: 2000 }
  printed = printed_by(options)
  lines = printed.lines()
  expect lines[0] == "240,000 readings from 120 blades"

  var cracked = List<Text>(), named = List<Text>(), heading = ""
  for number in 0..options.turbines {
    turbine = Turbine.new(options.seed, number)
    for at in 0..blades_per_turbine {
      if turbine.is_cracked(at) { cracked.push("turbine {number + 1} blade {at + 1}, suspect") }
    }
  }

  for line in lines[4..] {
    name = line.first_bytes(22).trim()
    if name.starts_with("turbine") { heading = name }
    if name.ends_with("suspect") { named.push("{heading} {name}") }
  }

  expect named == cracked and not cracked.is_empty()
}

// Returns all the readings of each of a turbine's blades.
fn readings_of(options: Options, number: Int) -> List<List<F32>> {
  var turbine = Turbine.new(options.seed, number)
  samples = List.filled_by(options.readings, _ => turbine.sample())
  List.filled_by(blades_per_turbine, at => samples.map(sample => sample[at]))
}

// Expects a row's extremes to be a full sort's, and its percentiles to be within one of the truth.
fn expect_row(line: Str, readings: [F32]) {
  in_order = readings.sorted()
  cells = line[22..].words().map(cell => cell.to_f32() else panic("a cell is a number"))
  expect cells.size == 4
  for column, (low, high) in [(0, 0), (49, 51), (94, 96), (100, 100)] {
    expect shown_at(in_order, low) <= cells[column] <= shown_at(in_order, high)
  }
}

// Returns a percentile, rounded as the table's cells are.
fn shown_at(in_order: [F32], percent: Int) -> F32 {
  in_order[percent * (in_order.size - 1) / 100].to_fixed(2).to_f32() else panic("it's a number")
}

test "each row has the percentiles of its own readings" {
  options = Options { turbines: 40, readings: 2000 }
  turbines = List.filled_by(options.turbines, number => readings_of(options, number))
  printed = printed_by(options)
  lines = printed.lines()
  expect_row(lines[3], turbines.flat_map(blades => blades.join([])))

  expect lines.size > 4
  for rows in lines[4..].chunks(1 + blades_per_turbine) {
    number = rows[0].words().get(1)?.to_int() else panic("a turbine's row has its number")
    blades = turbines[number - 1]
    expect_row(rows[0], blades.join([]))
    for at, readings in blades { expect_row(rows[1 + at], readings) }
  }
}

test "a farm with one reading from each of three blades has only its own row" {
  printed = printed_by(Options { turbines: 1, readings: 1 })
  lines = printed.lines()
  expect lines.size == 4 and lines[0] == "3 readings from 3 blades"
  expect lines[3].words().list() == ["farm", "0.82", "1.04", "1.04", "1.04"]
}

test "a farm with no turbines is refused" with scenarios {
  scenarios.run(main, autostart: false, () => {
    expect run_command("--turbines 0")
      == CommandResult { exit_code: 2, stderr: "error: --turbines must be at least 1\n" }
  })
}
