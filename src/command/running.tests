// Runs the real main on a simulated machine, for main.tests and the other tests in this folder.

import json
import server/scenarios { CommandResult, run_command, write_file }
import ../main
import ../records { Files }
import ../samples { day_text, files }

const reports = embed "../reports/"
const example_instruments: Str = embed "../../example/instruments.csv"
const example_readings: Str = embed "../../example/readings.csv"
const example_transfers: Str = embed "../../example/transfers.csv"
const example_losses: Str = embed "../../example/losses.csv"
pub const example_report: Str = embed "../../example/report.txt"

pub fn example_files() -> Files {
  Files {
    instruments: example_instruments,
    readings: example_readings,
    transfers: example_transfers,
    losses: example_losses,
  }
}

// Starts a machine that has the records in the folder `in`.
pub fn with_records(input: Files, scene: fn()) {
  scenarios.run(main.main, autostart: false, () => {
    write_file("in/instruments.csv", input.instruments)
    write_file("in/readings.csv", input.readings)
    write_file("in/transfers.csv", input.transfers)
    write_file("in/losses.csv", input.losses)
    if input.calibrations is some(text) { write_file("in/calibrations.csv", text) }
    scene()
  })
}

pub fn run(input: Files, options: Str = "") -> CommandResult {
  var outcome = CommandResult {}
  with_records(input, () => { outcome = run_command("in {options}") })
  outcome
}

pub fn run_json(input: Files, options: Str = "") -> json.Doc {
  json.parse(run(input, "{options} --json").stdout)
}

// Expects all of the output that's saved in reports/NAME. A text report has to have JSON as well.
pub fn expect_report(name: Str, input: Files, options: Str = "", exit_code: u8 = 0) {
  (_, saved) = reports.first_where(each => each.0 == name) else panic("it's saved")
  expect run(input, options) == CommandResult { exit_code, stdout: saved.utf8_lossy() }
  if name.ends_with(".txt") { expect run_json(input, options) succeeds }
}

// Records on the instruments that most saved reports have.
pub fn usual_files(readings: Str, transfers: Str = "", losses: Str = "") -> Files {
  files(readings, transfers, losses, "radar,10,\nscale,0.1,\ndip,25,\nmeter,1,0.2\ntanker,1,0.2")
}

// A vat's levels on 1 October and the days after.
pub fn daily_readings(vat: Str, gauge: Str, levels: [Int]) -> Text {
  List.filled_by(levels.size, day => "{vat},{day_text(day)},{levels[day]},{gauge}\n").join("")
}

pub fn weekly_readings(vat: Str, gauge: Str, levels: [Int]) -> Text {
  List
    .filled_by(levels.size, week => "{vat},{day_text(7 * week)},{levels[week]},{gauge}\n")
    .join("")
}
