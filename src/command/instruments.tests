// What the command prints for --instruments.

import server/scenarios { CommandResult }
import ../samples { calibrated, files, hour_text }
import ./running { daily_readings, expect_report, run }

with scenarios

// Wine goes from A to B and back again, and the meter gives these five figures for it.
fn shuttled(metered: [Int]) -> Text {
  List
    .filled_by(5, day => {
      "T{day + 1},{hour_text(24 * day + 4)},{["A,B", "B,A"][day % 2]},{metered[day]},meter,,,,\n"
    })
    .join("")
}

fn shuttle_readings(gauge_of_a: Str = "radar A", gauge_of_b: Str = "radar B") -> Text {
  daily_readings("A", gauge_of_a, [20000, 15000, 18000, 10000, 16000, 12000])
    + daily_readings("B", gauge_of_b, [9000, 14000, 11000, 19000, 13000, 17000])
}

const one_percent_high = [5050, 3030, 8080, 6060, 4040]
const radars_and_meter = "radar A,10,\nradar B,10,\nmeter,1,0.2"

test "a meter that reads high is off, and stops being so once it's calibrated" {
  input = files(shuttle_readings(), shuttled(one_percent_high), "", "{radars_and_meter}\nspare,25,")
  expect_report("meter_is_off.txt", input, "--instruments", exit_code: 1)
  expect run(calibrated(input, "meter,,,-1"), "--instruments").stdout.contains("+2.02  off")

  mended = calibrated(input, "meter,,,+1.00")
  expect run(mended, "--instruments").exit_code == 0 and run(mended).exit_code == 0
}

test "a meter and the only gauge that checks it are named together" {
  readings = shuttle_readings("radar", "radar")
  input = files(readings, shuttled(one_percent_high), "", "radar,10,\nmeter,1,0.2")
  expect_report("meter_or_radar_is_off.txt", input, "--instruments", exit_code: 1)
}

test "the JSON has each percentage, which a slip and other instruments don't bend" {
  readings = shuttle_readings() + daily_readings("C", "dip", [12000, 20000, 8000, 12000, 4000])
  transfers = shuttled([5125, 3075, 9100, 6150, 4100]) + """
    S1,2026-10-01 14:00,outside,C,7900,hose,,,,
    S2,2026-10-02 14:00,C,outside,11850,hose,,,,
    S3,2026-10-03 14:00,outside,C,3950,hose,,,,
    S4,2026-10-04 14:00,C,outside,7900,hose,,,,
    """
  input = files(readings, transfers, "", "{radars_and_meter}\ndip,10,\nhose,1,0.2")
  expect_report("three_are_off.json", input, "--instruments --json", exit_code: 1)
}

test "a leak and a transfer that's wrong at both ends aren't blamed on instruments" {
  readings = daily_readings("A", "radar A", [30000, 24950, 19900, 14850, 9800, 4750])
    + daily_readings("B", "radar B", [2000, 7000, 12000, 17000, 22000, 27000])
    + "C,@1,9000,radar B\nC,@3,5000,radar B\nD,@1,1000,radar B\nD,@3,5000,radar B"
  transfers = shuttled([5000; 5]).replace("B,A", "A,B") + "T6,@2,C,D,4200,hose,4200,hose,0,3"
  input = files(readings, transfers, "", "{radars_and_meter}\nhose,1,0.2")
  expect_report("mistakes_clear_instruments.txt", input, "--instruments")
}

test "a hose that would be 20% off is unchecked" {
  readings = shuttle_readings() + "B,@7,12000,radar B\nB,@8,12000,radar B\nB,@9,9000,radar B"
  transfers = shuttled(one_percent_high)
    + "S1,2026-10-06 12:00,B,outside,6000,hose,,,,\nS2,2026-10-08 12:00,B,outside,3600,hose,,,,"
  input = files(readings, transfers, "", "{radars_and_meter}\nhose,1,0.2")
  expect_report("hose_is_beyond_belief.txt", calibrated(input, "meter,,,+1.00"), "--instruments")
}

test "with no instruments, their table has only its headings" {
  expect run(files("A,@1,,", instruments: ""), "--instruments")
    == CommandResult { stdout: "Instruments\n  instrument  figures  percent  verdict\n" }
}
