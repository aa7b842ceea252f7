// These tests run the real main on a simulated machine.
import json
import server/scenarios { CommandResult, run_command, write_file }
import ./samples { calibrated, day_text, files, with_dates }

const example = embed "../example/"
const example_report: Str = embed "../example/report.txt"

fn with_example(scene: fn()) {
  scenarios.run(main, autostart: false, () => {
    for (name, contents) in example { write_file("in/{name}", contents) }
    scene()
  })
}

fn write_records(input: Files) {
  write_file("in/instruments.csv", input.instruments)
  write_file("in/readings.csv", input.readings)
  write_file("in/transfers.csv", input.transfers)
  write_file("in/losses.csv", input.losses)
  if input.calibrations is some(text) { write_file("in/calibrations.csv", text) }
}

test "the example has suspects, so it exits with 1" with scenarios {
  with_example(() => {
    expect run_command("in") == CommandResult { exit_code: 1, stdout: example_report }
  })
}

test "the JSON has the example's findings" with scenarios {
  with_example(() => {
    run = run_command("in --json")
    expect run.exit_code == 1
    document = json.parse(run.stdout)
    expect document.at("disagreements").item(0).item(0).at("implied").int() == 4000
    expect document.at("disagreements").item(1).item(2).at("quantity").text()
      == "V3 at 2026-10-08 08:00"
    expect document.at("balances").item(2).at("unexplained").int() == 296
    expect document.at("withheld").item(0).at("to").json() == "null"
    expect document.at("quantities").item(10).at("reconciled").json() == "null"
    meter = document.at("quantities").item(12).at("measurements").item(0)
    expect meter.at("recorded").json() == "4400.000" and meter.at("correction").json() == "-400.000"
    expect meter.at("flagged").bool() and meter.at("standing").text() == "set_aside"
  })
}

test "sound records exit with 0, unless less is permitted" with scenarios {
  with_example(() => {
    write_records(files("A,@1,1000,G\nA,@3,970,G"))
    sound = run_command("in")
    expect sound.exit_code == 0
    expect sound.stdout.starts_with("1 closed balance, 0 disagreements, 0 flagged corrections,")

    strict = run_command("in --permit 1")
    expect strict.exit_code == 1
    expect strict.stdout.starts_with("1 closed balance, 0 disagreements, 2 flagged corrections,")
  })
}

test "bad input exits with 2, and prints no report" with scenarios {
  with_example(() => {
    expect run_command("in --permit 0").exit_code == 2
    missing = "cellar: \"x/instruments.csv\": no such file or folder\n"
    expect run_command("x") == CommandResult { exit_code: 2, stderr: missing }

    write_records(files("A,@1,1000,laser"))
    unknown = "cellar: readings.csv:2: laser isn't in instruments.csv\n"
    expect run_command("in") == CommandResult { exit_code: 2, stderr: unknown }
  })
}

// Changes one byte of one of the example's files, or cuts the file off there.
test "damaged records are refused or reconciled" (file: u8, position: u16, new_byte: u8?) {
  var texts = ["instruments", "readings", "transfers", "losses"].map(name => {
    (_, contents) = example.first_where(each => each.0 == "{name}.csv") else panic("it's there")
    copy contents
  })

  edit damaged = texts[Int(file) % 4]
  offset = Int(position) % damaged.size
  index = each(offset, damaged.size - 1 - offset)  // Most are small, and would only hit the header.
  if new_byte is some(byte) { damaged[index] = byte } else { damaged.truncate(index) }

  [instruments, readings, transfers, losses] =
    texts.map(text => text.utf8_lossy()) else panic("there are four")
  records = read_records(Files { instruments, readings, transfers, losses }) catch _ { return }
  expect text_report(reconcile(Cellar.new(records), 3)).contains("Readings and reconciled volumes")
}

const reports = embed "reports/"

fn saved(name: Str) -> Text {
  (_, report) = reports.first_where(each => each.0 == name) else panic("it's there")
  report.utf8_lossy()
}

fn weekly_readings(levels: [Int], gauge: Str) -> Text {
  List.filled_by(levels.size, week => "A,{day_text(7 * week)},{levels[week]},{gauge}").join("\n")
}

test "a correction that's undetermined is still null in the JSON" with scenarios {
  with_example(() => {
    write_records(files("A,@1,3000,G", "T,@2,A,outside,3900,M,,,,"))
    expect run_command("in --json").stdout.contains(`"correction": null`)
  })
}

// A vat's levels at 08:00 on 1 October and the days after.
fn daily_readings(vat: Str, gauge: Str, levels: [Int]) -> Text {
  List.filled_by(levels.size, day => "{vat},{day_text(day)},{levels[day]},{gauge}\n").join("")
}

fn write_stock_records(readings: Str, transfers: Str = "", losses: Str = "") {
  write_records(files(readings, transfers, losses, "radar,10,\ndip,25,\nmeter,1,0.2"))
}

test "the stock account has a line for each vat, in the order of the readings" with scenarios {
  with_example(() => {
    readings = """
      B,@1,1000,radar\nA,@1,9000,radar\nA,@8,4994,radar\nB,@8,4992,radar
      A,{day_text(14)},6988,radar\nB,{day_text(14)},3489,radar
      """
    transfers = """
      T1,@3,A,B,4000,meter,3995,meter,5,3
      T2,{day_text(9)},outside,A,,,2000,meter,,
      T3,{day_text(10)},B,outside,1500,meter,,,,
      """
    write_stock_records(readings, transfers, "A,@1,{day_text(14)},12,3\nB,@1,{day_text(14)},6,2")
    expect run_command("in --stock") == CommandResult { stdout: saved("stock_of_two_vats.txt") }

    both = run_command("in --stock --instruments")
    expect both.exit_code == 2 and both.stdout.is_empty()
    expect both.stderr.contains("--stock can't be used with --instruments")
  })
}

test "a stock line is in doubt if one of its balances is" with scenarios {
  with_example(() => {
    readings = weekly_readings([9000, 8996, 8692, 8688], "radar")
      + "\nB,@1,2000,radar\nB,@8,2000,radar\nB,{day_text(21)},2000,radar"
    write_stock_records(readings, losses: "A,@1,{day_text(21)},12,3")
    expect run_command("in --stock")
      == CommandResult { exit_code: 1, stdout: saved("stock_in_doubt.txt") }
  })
}

test "a vat that's read once still holds wine" with scenarios {
  with_example(() => {
    write_stock_records(
      "A,@3,6000,radar\nA,@8,6000,radar\nC,@5,750,dip\nB,@3,0,radar",
      "T1,@2,outside,A,,,2500,meter,,\nT2,@9,A,B,1000,meter,996,meter,4,2",
    )
    expect run_command("in --stock")
      == CommandResult { stdout: saved("stock_of_vats_read_once.txt") }
    expect run_command("in --stock --json")
      == CommandResult { stdout: saved("stock_of_vats_read_once.json") }
  })
}

test "a vat that's read once is in doubt if its gauges disagree" with scenarios {
  with_example(() => {
    write_stock_records("A,@1,5000,radar\nA,@1,5400,dip\nB,@1,1200,radar\nB,@1,1229,dip")
    expect run_command("in --stock")
      == CommandResult { exit_code: 1, stdout: saved("stock_level_in_doubt.txt") }
  })
}

test "the stock account goes by the calibrations, and by what's permitted" with scenarios {
  with_example(() => {
    input = files(
      weekly_readings([9000, 4000, 3966], "radar"),
      "T1,@3,A,outside,5050,meter,,,,",
      "A,@8,{day_text(14)},4,10",
      "radar,2,\nmeter,1,0.2",
    )
    write_records(calibrated(input, "meter,,,1"))
    expect run_command("in --stock --permit 2")
      == CommandResult { exit_code: 1, stdout: saved("stock_calibrated.txt") }
  })
}

test "a stock line that's withheld has no numbers, and doesn't change the exit code"
    with scenarios {
  with_example(() => {
    write_stock_records(
      "A,@1,900,radar\nA,@2,900,radar\nA,@4,700,radar\nA,@5,700,radar\nB,@1,50,dip",
      "T1,@3,outside,A,,,,,,\nT2,@3,A,outside,,,,,,",
    )
    run = run_command("in --stock")
    expect run.exit_code == 0 and run.stdout.contains("""
      Stock account
        vat       from              to                opening  in  out  loss  unexplained  closing
        A         2026-10-01 08:00  2026-10-05 08:00        ?   ?    ?     ?            ?        ?  withheld
        B         2026-10-01 08:00  2026-10-01 08:00       50   0    0     0            0       50
        all vats                                            ?   ?    ?     ?            ?        ?  withheld
      """)

    stock = json.parse(run_command("in --stock --json").stdout).at("stock").json()
    nulls =
      `"opening":null,"inflow":null,"outflow":null,"loss":null,"unexplained":null,"closing":null`
    expect stock.words().list().join("").count(nulls) == 2
  })
}

// Expects the whole report that's in reports/NAME.txt.
fn expect_run(command: Str, input: Files, exit_code: u8, name: Str) {
  write_records(input)
  expect run_command(command) == CommandResult { exit_code, stdout: saved("{name}.txt") }
}

test "wine that's racked in a withheld balance isn't in stock twice" with scenarios {
  with_example(() => {
    readings = "A,@1,9000,radar\nA,@8,9000,radar\nA,{day_text(14)},,\n"
      + "B,@1,0,radar\nB,@8,0,radar\nB,{day_text(14)},8000,radar"
    write_stock_records(
      readings,
      "T1,@9,A,B,8000,meter,8000,meter,,\nT2,{day_text(9)},A,outside,,,,,,",
    )
    expect run_command("in --stock")
      == CommandResult { stdout: saved("stock_last_balance_withheld.txt") }
  })
}

test "a stock line is withheld if its first balance is" with scenarios {
  with_example(() => {
    readings = "A,@3,9000,radar\nA,@8,9000,radar\nB,@1,500,radar\nB,@8,500,radar"
    write_stock_records(readings, "T1,@2,outside,A,,,,,,")
    expect run_command("in --stock")
      == CommandResult { stdout: saved("stock_first_balance_withheld.txt") }
  })
}

// The file has a byte-order mark, CR LF, seconds, a spare column and an empty row.
test "a level is held at zero, in a file that a spreadsheet wrote" with scenarios {
  with_example(() => {
    readings = "\u{feff}vat,time,liters,instrument,note\r\n"
      + "A,2026-10-01 08:00:30,1000,radar,\"topped, then read\"\r\n"
      + ",,,,\r\nA,2026-10-08 08:00,0,radar,\r\n"
    input = files("", "T1,@3,A,outside,1012,meter,,,,", "", "radar,10,\nmeter,5,")
    expect_run("in", Files { ..input, readings }, 0, "held_at_zero")
  })
}

test "in the JSON, a withheld stock line is null, and the total is still in doubt" with scenarios {
  with_example(() => {
    readings = daily_readings("A", "scale", [900, 862, 824]) + "B,@1,,"
    write_records(files(readings, "", "A,@1,@3,20,14", "scale,0.1,"))
    expect run_command("in --stock --json")
      == CommandResult { exit_code: 1, stdout: saved("stock_line_withheld.json") }
  })
}

test "a transfer at the time of a reading is refused" with scenarios {
  with_example(() => {
    readings = "A,@1,1000,radar\nA,@2,900,radar"
    write_records(files(readings, "T1,@2,A,outside,100,meter,,,,", "", "radar,10,\nmeter,5,"))
    clash = "cellar: transfers.csv:2: A was read at @2 too, so it isn't clear which came first\n"
    expect run_command("in") == CommandResult { exit_code: 2, stderr: with_dates(clash) }
  })
}
