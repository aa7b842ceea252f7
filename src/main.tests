// The example, the exit codes and bad input. The tests of what else the command prints are in
// command/.

import server/scenarios { CommandResult, run_command }
import ./command/running {
  example_files, example_report, expect_report, run, run_json, with_records,
}
import ./samples { files, with_dates }

with scenarios

test "the example has suspects, so it exits with 1" {
  expect run(example_files()) == CommandResult { exit_code: 1, stdout: example_report }
}

test "the JSON has the example's findings" {
  expect run(example_files(), "--json").exit_code == 1
  document = run_json(example_files())
  expect document.at("disagreements").item(0).item(0).at("implied").int() == 4000
  expect document.at("disagreements").item(1).item(2).at("quantity").text()
    == "V3 at 2026-10-08 08:00"
  expect document.at("balances").item(2).at("unexplained").int() == 296
  expect document.at("withheld").item(0).at("to").json() == "null"
  expect document.at("quantities").item(10).at("reconciled").json() == "null"
  meter = document.at("quantities").item(12).at("measurements").item(0)
  expect meter.at("recorded").json() == "4400.000" and meter.at("correction").json() == "-400.000"
  expect meter.at("flagged").bool() and meter.at("standing").text() == "set_aside"
}

test "a correction that's undetermined is still null in the JSON" {
  input = files("A,@1,3000,G", "T,@2,A,outside,3900,M,,,,")
  expect run(input, "--json").stdout.contains(`"correction": null`)
}

test "sound records exit with 0, unless less is permitted" {
  input = files("A,@1,1000,G\nA,@3,970,G")
  sound = run(input)
  expect sound.exit_code == 0
  expect sound.stdout.starts_with("1 closed balance, 0 disagreements, 0 flagged corrections,")

  strict = run(input, "--permit 1")
  expect strict.exit_code == 1
  expect strict.stdout.starts_with("1 closed balance, 0 disagreements, 2 flagged corrections,")
}

// The file has a byte-order mark, CR LF, seconds, a spare column and an empty row.
test "a level is held at zero, in a file that a spreadsheet wrote" {
  readings = "\u{feff}vat,time,liters,instrument,note\r\n"
    + "A,2026-10-01 08:00:30,1000,radar,\"topped, then read\"\r\n"
    + ",,,,\r\nA,2026-10-08 08:00,0,radar,\r\n"
  others = files("", "T1,@3,A,outside,1012,meter,,,,", "", "radar,10,\nmeter,5,")
  expect_report("held_at_zero.txt", Files { ..others, readings })
}

test "bad input exits with 2, and prints no report" {
  expect run(example_files(), "--permit 0").exit_code == 2

  missing = "cellar: \"x/instruments.csv\": no such file or folder\n"
  with_records(example_files(), () => {
    expect run_command("x") == CommandResult { exit_code: 2, stderr: missing }
  })

  unknown = "cellar: readings.csv:2: laser isn't in instruments.csv\n"
  expect run(files("A,@1,1000,laser")) == CommandResult { exit_code: 2, stderr: unknown }
}

test "a transfer at the time of a reading is refused" {
  readings = "A,@1,1000,radar\nA,@2,900,radar"
  input = files(readings, "T1,@2,A,outside,100,meter,,,,", "", "radar,10,\nmeter,5,")
  clash = "cellar: transfers.csv:2: A was read at @2 too, so it isn't clear which came first\n"
  expect run(input) == CommandResult { exit_code: 2, stderr: with_dates(clash) }
}

// Changes one byte of one of the example's files, or cuts the file off there.
test "damaged records are refused or reconciled" (file: u8, position: u16, new_byte: u8?) {
  example = example_files()
  var texts = [example.instruments, example.readings, example.transfers, example.losses].map(
    text => copy text.bytes
  )

  edit damaged = texts[Int(file) % 4]
  offset = Int(position) % damaged.size
  index = each(offset, damaged.size - 1 - offset)  // Most are small, and would only hit the header.
  if new_byte is some(byte) { damaged[index] = byte } else { damaged.truncate(index) }

  [instruments, readings, transfers, losses] =
    texts.map(text => text.utf8_lossy()) else panic("there are four")
  records = read_records(Files { instruments, readings, transfers, losses }) catch _ { return }
  expect text_report(reconcile(Cellar.new(records), 3)).contains("Readings and reconciled volumes")
}
