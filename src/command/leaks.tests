// What the command prints about leaks, and about ordinary loss that mustn't be taken for one.

import server/scenarios
import ../records { Files }
import ../samples { day_text, files, hour_text, with_dates }
import ./running { daily_readings, expect_report, run, run_json, usual_files, weekly_readings }

with scenarios

fn first_spread_volume(input: Files) -> Int {
  run_json(input).at("flagged_spread_losses").item(0).at("reconciled").int()
}

test "a spread loss that's flagged as a whole is in both reports" {
  input = files(daily_readings("A", "G", [900, 870, 840, 810, 780]), "", "A,@1,@5,40,20", "G,1,")
  outcome = run(input)
  expect outcome.exit_code == 1
  row = outcome.stdout.lines().first_where(line => line.contains("spread")) else ""
  expect row.words().list().join(" ")
    == with_dates("loss spread over A from @1 to @5 40 +80 60 losses.csv:2")
  expect first_spread_volume(input) == 120
}

test "a leak over just two balances is flagged" {
  input = usual_files(daily_readings("A", "scale", [900, 862, 824]), "", "A,@1,@3,20,14")
  expect_report("leak_over_two_balances.txt", input, exit_code: 1)
}

test "a large leak is flagged on each day, and its row keeps what was expected" {
  readings = daily_readings("A", "scale", [2000, 1870, 1750, 1640, 1540])
  expect_report("large_leak.txt", usual_files(readings, "", "A,@1,@5,2,1"), "--stock", exit_code: 1)
}

test "a liter a day isn't ordinary loss where none is expected" {
  input = usual_files(daily_readings("A", "scale", [225, 224, 223, 222]))
  expect_report("leak_with_none_expected.txt", input, "--stock", exit_code: 1)
}

// A should lose 10 liters in each week.
fn weekly_losses(weeks: Size, uncertainty: Int = 10) -> Text {
  List
    .filled_by(weeks, week => "A,{day_text(7 * week)},{day_text(7 * week + 7)},10,{uncertainty}\n")
    .join("")
}

test "a slow leak isn't passed off as ordinary loss because each week has a row" {
  readings = weekly_readings("A", "radar", List.filled_by(14, week => 9000 - 30 * week))
  input = usual_files(readings, "", weekly_losses(13))
  expect_report("leak_under_weekly_rows.txt", input, exit_code: 1)
  expect first_spread_volume(input) == 365
}

test "rough lees don't hide a leak under weekly rows" {
  levels = [9000, 8970, 8940, 8810, 8780, 8750, 8720, 8690, 8660, 8630]
  losses = "{weekly_losses(9)}A,2026-10-16 12:00,,100,100"
  input = usual_files(weekly_readings("A", "scale", levels), "", losses)
  expect_report("leak_beside_rough_lees.txt", input, exit_code: 1)
}

test "a week that's already flagged doesn't count against the other weeks" {
  readings = weekly_readings("A", "scale", [9000, 8970, 8660, 8630, 8600])
  expect_report("one_bad_week.txt", usual_files(readings, "", weekly_losses(4)), exit_code: 1)
}

test "spread flags list the rows, then the totals, then where none is expected" {
  readings = "A,@1,225,scale\nA,@2,223.9,scale\nA,@3,223,scale\n"
    + daily_readings("B", "scale", [900, 862, 824])
    + daily_readings("C", "scale", [900, 862, 824])
  input = usual_files(readings, "", "B,@1,@2,10,10\nB,@2,@3,10,10\nC,@1,@3,20,14")
  expect_report("order_of_spread_flags.txt", input, exit_code: 1)
}

test "a spread loss isn't flagged for a part that's undetermined" {
  readings = "A,@1,3000,radar\nA,@2,2995,radar"
  input = usual_files(readings, "T1,@3,A,outside,3900,meter,,,,", "A,@1,@5,20,6")
  expect_report("undetermined_spread_part.txt", input, exit_code: 1)
}

// A is weighed for four weeks, and loses the same in each.
fn four_weeks(weekly: Int, losses: Str) -> Files {
  readings = weekly_readings("A", "scale", List.filled_by(5, week => 2000 - weekly * week))
  files(readings, "", losses, "scale,0.01,")
}

const sixteen_weeks = "A,@1,2027-01-21 08:00,160,20"

test "a row that runs past the readings is judged by its share so far" {
  expect_report("loss_under_long_row.txt", four_weeks(17, sixteen_weeks))
  expect_report("leak_under_long_row.txt", four_weeks(22, sixteen_weeks), exit_code: 1)
}

test "an unmetered shipment doesn't hide a leak in the other weeks" {
  levels = [(0, 2000), (1, 1978), (2, 1956), (14, 1336), (15, 1314), (16, 1292)]
  readings = levels.map(((week, liters)) => "A,{day_text(7 * week)},{liters},scale").join("\n")
  input = files(readings, "T1,{day_text(30)},A,outside,,,,,,", sixteen_weeks, "scale,0.01,")
  expect_report("leak_beside_unmetered_shipment.txt", input, exit_code: 1)
}

test "a row after the last reading isn't in its vat's total" {
  losses = "{weekly_losses(4, uncertainty: 5)}A,{day_text(28)},{day_text(112)},120,18"
  expect_report("leak_before_later_row.txt", four_weeks(22, losses), exit_code: 1)
}

test "bottling is rounded up on some days, so that its fractions aren't loss" {
  readings = """
    A,@1,2000.00,radar\nA,@2,1899.17,radar\nA,@3,1798.40,radar
    A,@4,1697.54,radar\nA,@5,1596.81,radar\nA,@6,1496.00,radar
    """
  bottled = ["100.43", "100.37", "100.46", "100.33", "100.41"]
  transfers = List.filled_by(5, day => {
    "T{day + 1},{hour_text(24 * day + 2)},A,outside,{bottled[day]},meter,,,,"
  })

  input = files(readings, transfers.join("\n"), "A,@1,@6,2,1", "radar,10,\nmeter,0.5,")
  expect_report("bottling.txt", input, "--stock")
}
