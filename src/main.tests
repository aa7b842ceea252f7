// These tests run the real main on a simulated machine.
import file_details
import json
import server/scenarios { CommandResult, main_host, run_command, write_file }
import ./samples { calibrated, day_text, files, hour_text, with_dates }

const example = embed "../example/"
const example_report: Str = embed "../example/report.txt"

fn with_example(scene: fn()) {
  scenarios.run(main, autostart: false, () => {
    for (name, contents) in example { write_file("in/{name}", contents) }
    scene()
  })
}

fn write_records(input: Files) {
  write_file("in/instruments.csv", input.instruments)
  write_file("in/readings.csv", input.readings)
  write_file("in/transfers.csv", input.transfers)
  write_file("in/losses.csv", input.losses)
  if input.calibrations is some(text) { write_file("in/calibrations.csv", text) }
}

test "the example has suspects, so it exits with 1" with scenarios {
  with_example(() => {
    expect run_command("in") == CommandResult { exit_code: 1, stdout: example_report }
  })
}

test "the JSON has the example's findings" with scenarios {
  with_example(() => {
    run = run_command("in --json")
    expect run.exit_code == 1
    document = json.parse(run.stdout)
    expect document.at("disagreements").item(0).item(0).at("implied").int() == 4000
    expect document.at("disagreements").item(1).item(2).at("quantity").text()
      == "V3 at 2026-10-08 08:00"
    expect document.at("balances").item(2).at("unexplained").int() == 296
    expect document.at("withheld").item(0).at("to").json() == "null"
    expect document.at("quantities").item(10).at("reconciled").json() == "null"
    meter = document.at("quantities").item(12).at("measurements").item(0)
    expect meter.at("recorded").json() == "4400.000" and meter.at("correction").json() == "-400.000"
    expect meter.at("flagged").bool() and meter.at("standing").text() == "set_aside"
  })
}

test "sound records exit with 0, unless less is permitted" with scenarios {
  with_example(() => {
    write_records(files("A,@1,1000,G\nA,@3,970,G"))
    sound = run_command("in")
    expect sound.exit_code == 0
    expect sound.stdout.starts_with("1 closed balance, 0 disagreements, 0 flagged corrections,")

    strict = run_command("in --permit 1")
    expect strict.exit_code == 1
    expect strict.stdout.starts_with("1 closed balance, 0 disagreements, 2 flagged corrections,")
  })
}

test "bad input exits with 2, and prints no report" with scenarios {
  with_example(() => {
    expect run_command("in --permit 0").exit_code == 2
    missing = "cellar: \"x/instruments.csv\": no such file or folder\n"
    expect run_command("x") == CommandResult { exit_code: 2, stderr: missing }

    write_records(files("A,@1,1000,laser"))
    unknown = "cellar: readings.csv:2: laser isn't in instruments.csv\n"
    expect run_command("in") == CommandResult { exit_code: 2, stderr: unknown }
  })
}

// Changes one byte of one of the example's files, or cuts the file off there.
test "damaged records are refused or reconciled" (file: u8, position: u16, new_byte: u8?) {
  var texts = ["instruments", "readings", "transfers", "losses"].map(name => {
    (_, contents) = example.first_where(each => each.0 == "{name}.csv") else panic("it's there")
    copy contents
  })

  edit damaged = texts[Int(file) % 4]
  offset = Int(position) % damaged.size
  index = each(offset, damaged.size - 1 - offset)  // Most are small, and would only hit the header.
  if new_byte is some(byte) { damaged[index] = byte } else { damaged.truncate(index) }

  [instruments, readings, transfers, losses] =
    texts.map(text => text.utf8_lossy()) else panic("there are four")
  records = read_records(Files { instruments, readings, transfers, losses }) catch _ { return }
  expect text_report(reconcile(Cellar.new(records), 3)).contains("Readings and reconciled volumes")
}

const reports = embed "reports/"

fn saved(name: Str) -> Text {
  (_, report) = reports.first_where(each => each.0 == name) else panic("it's there")
  report.utf8_lossy()
}

fn weekly_readings(levels: [Int], gauge: Str) -> Text {
  List.filled_by(levels.size, week => "A,{day_text(7 * week)},{levels[week]},{gauge}").join("\n")
}

test "an adjusted figure is shown beside its original, and only the rest is a correction"
    with scenarios {
  with_example(() => {
    readings = """
      A,@1,20000,radar\nA,@2,15000,radar
      A,@3,11000,radar\nA,@4,8000,radar
      B,@1,1000,radar\nB,@3,10000,radar
      """
    transfers = """
      T1,2026-10-01 12:00,A,B,5100,meter,,,,
      T2,2026-10-02 12:00,A,B,4980,meter,4000,hose,0,3
      T3,2026-10-03 12:00,A,outside,3000,meter,,,,
      """
    input = files(readings, transfers, "", "radar,10,\nmeter,1,0.2\nhose,1,0.2")
    write_records(calibrated(input, "meter,2026-10-01 12:00,2026-10-03 12:00,2"))
    expect run_command("in")
      == CommandResult { exit_code: 1, stdout: saved("calibrated_meter.txt") }

    suspect = json.parse(run_command("in --json").stdout).at("disagreements").item(0).item(0).json()
    expect suspect.words()
      .list()
      .join("")
      .contains(`"recorded":4980.000,"adjusted":4882.353,"implied"`)
  })
}

fn two_gauges(calibrations: Str) -> Files {
  readings = "A,@1,4950,radar\nA,@1,5000,dip\nA,@2,5002.5,radar"
  calibrated(files(readings, instruments: "radar,1,0.2\ndip,25,"), calibrations)
}

test "in the JSON, only what's adjusted says so" with scenarios {
  with_example(() => {
    write_records(two_gauges("radar,@2,,0.05\nradar,,@2,-1"))
    expect run_command("in --json") == CommandResult { stdout: saved("calibrated_radar.json") }
  })
}

test "a correction that's undetermined is still null in the JSON" with scenarios {
  with_example(() => {
    write_records(files("A,@1,3000,G", "T,@2,A,outside,3900,M,,,,"))
    expect run_command("in --json").stdout.contains(`"correction": null`)
  })
}

test "calibrations that cover no figure change nothing" with scenarios {
  with_example(() => {
    without = run_command("in --json")
    write_file(
      "in/calibrations.csv",
      "instrument,from,to,percent\n{each("", "meter,2030-01-01 00:00,,5")}",
    )
    expect run_command("in") == CommandResult { exit_code: 1, stdout: example_report }
    expect run_command("in --json") == without
  })
}

test "calibrations that overlap are refused" with scenarios {
  with_example(() => {
    write_records(two_gauges("radar,,@5,1\ndip,,,-0.5\nradar,@4,,2"))
    overlap = "cellar: calibrations.csv:4: this overlaps an earlier row for radar\n"
    expect run_command("in") == CommandResult { exit_code: 2, stderr: overlap }
  })
}

type Unreadable = not_text | folder | broken_link

test "calibrations that are there but can't be read are refused" with scenarios {
  with_example(() => {
    match each(Unreadable.all) {
      :not_text => write_file("in/calibrations.csv", [u8(0xff)])
      :folder => write_file("in/calibrations.csv/inside", "")
      :broken_link => main_host().edit_disk(disk => {
        with Fs, Disk, FileInfo, FileControl = edit disk {
          file_details.make_symlink("gone", "in/calibrations.csv")
        }
      })
    }

    run = run_command("in")
    expect run.exit_code == 2 and run.stdout.is_empty() and run.stderr.contains("calibrations.csv")
  })
}

// A vat's levels at 08:00 on 1 October and the days after.
fn daily_readings(vat: Str, gauge: Str, levels: [Int]) -> Text {
  List.filled_by(levels.size, day => "{vat},{day_text(day)},{levels[day]},{gauge}\n").join("")
}

// Wine goes from A to B and back again, and the meter gives these five figures for it.
fn shuttled(metered: [Int]) -> Text {
  List
    .filled_by(5, day => {
      "T{day + 1},{hour_text(24 * day + 4)},{["A,B", "B,A"][day % 2]},{metered[day]},meter,,,,\n"
    })
    .join("")
}

fn shuttle_readings(gauge_of_a: Str = "radar A", gauge_of_b: Str = "radar B") -> Text {
  daily_readings("A", gauge_of_a, [20000, 15000, 18000, 10000, 16000, 12000])
    + daily_readings("B", gauge_of_b, [9000, 14000, 11000, 19000, 13000, 17000])
}

const one_percent_high = [5050, 3030, 8080, 6060, 4040]
const radars_and_meter = "radar A,10,\nradar B,10,\nmeter,1,0.2"

test "a meter that reads high is off, and stops being so once it's calibrated" with scenarios {
  with_example(() => {
    input =
      files(shuttle_readings(), shuttled(one_percent_high), "", "{radars_and_meter}\nspare,25,")
    write_records(input)
    expect run_command("in --instruments")
      == CommandResult { exit_code: 1, stdout: saved("meter_is_off.txt") }

    write_records(calibrated(input, "meter,,,-1"))
    expect run_command("in --instruments").stdout.contains("+2.02  off")
    write_records(calibrated(input, "meter,,,+1.00"))
    expect run_command("in --instruments").exit_code == 0 and run_command("in").exit_code == 0
  })
}

test "a meter and the only gauge that checks it are named together" with scenarios {
  with_example(() => {
    write_records(
      files(
        shuttle_readings("radar", "radar"),
        shuttled(one_percent_high),
        "",
        "radar,10,\nmeter,1,0.2",
      )
    )
    expect run_command("in --instruments")
      == CommandResult { exit_code: 1, stdout: saved("meter_or_radar_is_off.txt") }
  })
}

test "the JSON has each percentage, which a slip and other instruments don't bend" with scenarios {
  with_example(() => {
    readings = shuttle_readings() + daily_readings("C", "dip", [12000, 20000, 8000, 12000, 4000])
    transfers = shuttled([5125, 3075, 9100, 6150, 4100]) + """
      S1,2026-10-01 14:00,outside,C,7900,hose,,,,
      S2,2026-10-02 14:00,C,outside,11850,hose,,,,
      S3,2026-10-03 14:00,outside,C,3950,hose,,,,
      S4,2026-10-04 14:00,C,outside,7900,hose,,,,
      """
    write_records(files(readings, transfers, "", "{radars_and_meter}\ndip,10,\nhose,1,0.2"))
    expect run_command("in --instruments --json")
      == CommandResult { exit_code: 1, stdout: saved("three_are_off.json") }
  })
}

test "a leak and a transfer that's wrong at both ends aren't blamed on instruments" with scenarios {
  with_example(() => {
    readings = daily_readings("A", "radar A", [30000, 24950, 19900, 14850, 9800, 4750])
      + daily_readings("B", "radar B", [2000, 7000, 12000, 17000, 22000, 27000])
      + "C,@1,9000,radar B\nC,@3,5000,radar B\n"
      + "D,@1,1000,radar B\nD,@3,5000,radar B"
    transfers = shuttled([5000; 5]).replace("B,A", "A,B") + "T6,@2,C,D,4200,hose,4200,hose,0,3"
    write_records(files(readings, transfers, "", "{radars_and_meter}\nhose,1,0.2"))
    expect run_command("in --instruments")
      == CommandResult { stdout: saved("mistakes_clear_instruments.txt") }
  })
}

test "a hose that would be 20% off is unchecked" with scenarios {
  with_example(() => {
    readings = shuttle_readings() + "B,@7,12000,radar B\nB,@8,12000,radar B\nB,@9,9000,radar B"
    transfers = shuttled(one_percent_high)
      + "S1,2026-10-06 12:00,B,outside,6000,hose,,,,\nS2,2026-10-08 12:00,B,outside,3600,hose,,,,"
    write_records(
      calibrated(files(readings, transfers, "", "{radars_and_meter}\nhose,1,0.2"), "meter,,,+1.00")
    )
    expect run_command("in --instruments")
      == CommandResult { stdout: saved("hose_is_beyond_belief.txt") }
  })
}

test "with no instruments, their table has only its headings" with scenarios {
  with_example(() => {
    write_records(files("A,@1,,", instruments: ""))
    expect run_command("in --instruments")
      == CommandResult { stdout: "Instruments\n  instrument  figures  percent  verdict\n" }
  })
}

fn write_stock_records(readings: Str, transfers: Str = "", losses: Str = "") {
  write_records(files(readings, transfers, losses, "radar,10,\ndip,25,\nmeter,1,0.2"))
}

test "the stock account has a line for each vat, in the order of the readings" with scenarios {
  with_example(() => {
    readings = """
      B,@1,1000,radar\nA,@1,9000,radar\nA,@8,4994,radar\nB,@8,4992,radar
      A,{day_text(14)},6988,radar\nB,{day_text(14)},3489,radar
      """
    transfers = """
      T1,@3,A,B,4000,meter,3995,meter,5,3
      T2,{day_text(9)},outside,A,,,2000,meter,,
      T3,{day_text(10)},B,outside,1500,meter,,,,
      """
    write_stock_records(readings, transfers, "A,@1,{day_text(14)},12,3\nB,@1,{day_text(14)},6,2")
    expect run_command("in --stock") == CommandResult { stdout: saved("stock_of_two_vats.txt") }

    both = run_command("in --stock --instruments")
    expect both.exit_code == 2 and both.stdout.is_empty()
    expect both.stderr.contains("--stock can't be used with --instruments")
  })
}

test "a stock line is in doubt if one of its balances is" with scenarios {
  with_example(() => {
    readings = weekly_readings([9000, 8996, 8692, 8688], "radar")
      + "\nB,@1,2000,radar\nB,@8,2000,radar\nB,{day_text(21)},2000,radar"
    write_stock_records(readings, losses: "A,@1,{day_text(21)},12,3")
    expect run_command("in --stock")
      == CommandResult { exit_code: 1, stdout: saved("stock_in_doubt.txt") }
  })
}

test "a vat that's read once still holds wine" with scenarios {
  with_example(() => {
    write_stock_records(
      "A,@3,6000,radar\nA,@8,6000,radar\nC,@5,750,dip\nB,@3,0,radar",
      "T1,@2,outside,A,,,2500,meter,,\nT2,@9,A,B,1000,meter,996,meter,4,2",
    )
    expect run_command("in --stock")
      == CommandResult { stdout: saved("stock_of_vats_read_once.txt") }
    expect run_command("in --stock --json")
      == CommandResult { stdout: saved("stock_of_vats_read_once.json") }
  })
}

test "a vat that's read once is in doubt if its gauges disagree" with scenarios {
  with_example(() => {
    write_stock_records("A,@1,5000,radar\nA,@1,5400,dip\nB,@1,1200,radar\nB,@1,1229,dip")
    expect run_command("in --stock")
      == CommandResult { exit_code: 1, stdout: saved("stock_level_in_doubt.txt") }
  })
}

test "the stock account goes by the calibrations, and by what's permitted" with scenarios {
  with_example(() => {
    input = files(
      weekly_readings([9000, 4000, 3966], "radar"),
      "T1,@3,A,outside,5050,meter,,,,",
      "A,@8,{day_text(14)},4,10",
      "radar,2,\nmeter,1,0.2",
    )
    write_records(calibrated(input, "meter,,,1"))
    expect run_command("in --stock --permit 2")
      == CommandResult { exit_code: 1, stdout: saved("stock_calibrated.txt") }
  })
}

test "a stock line that's withheld has no numbers, and doesn't change the exit code"
    with scenarios {
  with_example(() => {
    write_stock_records(
      "A,@1,900,radar\nA,@2,900,radar\nA,@4,700,radar\nA,@5,700,radar\nB,@1,50,dip",
      "T1,@3,outside,A,,,,,,\nT2,@3,A,outside,,,,,,",
    )
    run = run_command("in --stock")
    expect run.exit_code == 0 and run.stdout.contains("""
      Stock account
        vat       from              to                opening  in  out  loss  unexplained  closing
        A         2026-10-01 08:00  2026-10-05 08:00        ?   ?    ?     ?            ?        ?  withheld
        B         2026-10-01 08:00  2026-10-01 08:00       50   0    0     0            0       50
        all vats                                            ?   ?    ?     ?            ?        ?  withheld
      """)

    stock = json.parse(run_command("in --stock --json").stdout).at("stock").json()
    nulls =
      `"opening":null,"inflow":null,"outflow":null,"loss":null,"unexplained":null,"closing":null`
    expect stock.words().list().join("").count(nulls) == 2
  })
}

// Expects the whole report that's in reports/NAME.txt.
fn expect_run(command: Str, input: Files, exit_code: u8, name: Str) {
  write_records(input)
  expect run_command(command) == CommandResult { exit_code, stdout: saved("{name}.txt") }
}

test "wine that's racked in a withheld balance isn't in stock twice" with scenarios {
  with_example(() => {
    readings = "A,@1,9000,radar\nA,@8,9000,radar\nA,{day_text(14)},,\n"
      + "B,@1,0,radar\nB,@8,0,radar\nB,{day_text(14)},8000,radar"
    write_stock_records(
      readings,
      "T1,@9,A,B,8000,meter,8000,meter,,\nT2,{day_text(9)},A,outside,,,,,,",
    )
    expect run_command("in --stock")
      == CommandResult { stdout: saved("stock_last_balance_withheld.txt") }
  })
}

test "a stock line is withheld if its first balance is" with scenarios {
  with_example(() => {
    readings = "A,@3,9000,radar\nA,@8,9000,radar\nB,@1,500,radar\nB,@8,500,radar"
    write_stock_records(readings, "T1,@2,outside,A,,,,,,")
    expect run_command("in --stock")
      == CommandResult { stdout: saved("stock_first_balance_withheld.txt") }
  })
}

// The file has a byte-order mark, CR LF, seconds, a spare column and an empty row.
test "a level is held at zero, in a file that a spreadsheet wrote" with scenarios {
  with_example(() => {
    readings = "\u{feff}vat,time,liters,instrument,note\r\n"
      + "A,2026-10-01 08:00:30,1000,radar,\"topped, then read\"\r\n"
      + ",,,,\r\nA,2026-10-08 08:00,0,radar,\r\n"
    input = files("", "T1,@3,A,outside,1012,meter,,,,", "", "radar,10,\nmeter,5,")
    expect_run("in", Files { ..input, readings }, 0, "held_at_zero")
  })
}

test "in the JSON, a withheld stock line is null, and the total is still in doubt" with scenarios {
  with_example(() => {
    readings = daily_readings("A", "scale", [900, 862, 824]) + "B,@1,,"
    write_records(files(readings, "", "A,@1,@3,20,14", "scale,0.1,"))
    expect run_command("in --stock --json")
      == CommandResult { exit_code: 1, stdout: saved("stock_line_withheld.json") }
  })
}

test "a transfer at the time of a reading is refused" with scenarios {
  with_example(() => {
    readings = "A,@1,1000,radar\nA,@2,900,radar"
    write_records(files(readings, "T1,@2,A,outside,100,meter,,,,", "", "radar,10,\nmeter,5,"))
    clash = "cellar: transfers.csv:2: A was read at @2 too, so it isn't clear which came first\n"
    expect run_command("in") == CommandResult { exit_code: 2, stderr: with_dates(clash) }
  })
}
