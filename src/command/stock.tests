// What the command prints for --stock.

import server/scenarios
import ../samples { calibrated, day_text, files }
import ./running { daily_readings, expect_report, run, run_json, usual_files, weekly_readings }

with scenarios

test "the stock account has a line for each vat, in the order of the readings" {
  readings = """
    B,@1,1000,radar\nA,@1,9000,radar\nA,@8,4994,radar\nB,@8,4992,radar
    A,{day_text(14)},6988,radar\nB,{day_text(14)},3489,radar
    """
  transfers = """
    T1,@3,A,B,4000,meter,3995,meter,5,3
    T2,{day_text(9)},outside,A,,,2000,meter,,
    T3,{day_text(10)},B,outside,1500,meter,,,,
    """
  input = usual_files(readings, transfers, "A,@1,{day_text(14)},12,3\nB,@1,{day_text(14)},6,2")
  expect_report("stock_of_two_vats.txt", input, "--stock")

  both = run(input, "--stock --instruments")
  expect both.exit_code == 2 and both.stdout.is_empty()
  expect both.stderr.contains("--stock can't be used with --instruments")
}

test "a stock line is in doubt if one of its balances is" {
  readings = weekly_readings("A", "radar", [9000, 8996, 8692, 8688])
    + "B,@1,2000,radar\nB,@8,2000,radar\nB,{day_text(21)},2000,radar"
  input = usual_files(readings, "", "A,@1,{day_text(21)},12,3")
  expect_report("stock_in_doubt.txt", input, "--stock", exit_code: 1)
}

test "a vat that's read once still holds wine" {
  input = usual_files(
    "A,@3,6000,radar\nA,@8,6000,radar\nC,@5,750,dip\nB,@3,0,radar",
    "T1,@2,outside,A,,,2500,meter,,\nT2,@9,A,B,1000,meter,996,meter,4,2",
  )
  expect_report("stock_of_vats_read_once.txt", input, "--stock")
  expect_report("stock_of_vats_read_once.json", input, "--stock --json")
}

test "a vat that's read once is in doubt if its gauges disagree" {
  input = usual_files("A,@1,5000,radar\nA,@1,5400,dip\nB,@1,1200,radar\nB,@1,1229,dip")
  expect_report("stock_level_in_doubt.txt", input, "--stock", exit_code: 1)
}

test "the stock account goes by the calibrations, and by what's permitted" {
  recorded = files(
    weekly_readings("A", "radar", [9000, 4000, 3966]),
    "T1,@3,A,outside,5050,meter,,,,",
    "A,@8,{day_text(14)},4,10",
    "radar,2,\nmeter,1,0.2",
  )
  input = calibrated(recorded, "meter,,,1")
  expect_report("stock_calibrated.txt", input, "--stock --permit 2", exit_code: 1)
}

test "a stock line that's withheld has no numbers, and doesn't change the exit code" {
  input = usual_files(
    "A,@1,900,radar\nA,@2,900,radar\nA,@4,700,radar\nA,@5,700,radar\nB,@1,50,dip",
    "T1,@3,outside,A,,,,,,\nT2,@3,A,outside,,,,,,",
  )
  outcome = run(input, "--stock")
  expect outcome.exit_code == 0 and outcome.stdout.contains("""
    Stock account
      vat       from              to                opening  in  out  loss  unexplained  closing
      A         2026-10-01 08:00  2026-10-05 08:00        ?   ?    ?     ?            ?        ?  withheld
      B         2026-10-01 08:00  2026-10-01 08:00       50   0    0     0            0       50
      all vats                                            ?   ?    ?     ?            ?        ?  withheld
    """)

  stock = run_json(input, "--stock").at("stock").json()
  nulls =
    `"opening":null,"inflow":null,"outflow":null,"loss":null,"unexplained":null,"closing":null`
  expect stock.words().list().join("").count(nulls) == 2
}

test "in the JSON, a withheld stock line is null, and the total is still in doubt" {
  readings = daily_readings("A", "scale", [900, 862, 824]) + "B,@1,,"
  input = usual_files(readings, "", "A,@1,@3,20,14")
  expect_report("stock_line_withheld.json", input, "--stock --json", exit_code: 1)
}

test "wine that's racked in a withheld balance isn't in stock twice" {
  readings = "A,@1,9000,radar\nA,@8,9000,radar\nA,{day_text(14)},,\n"
    + weekly_readings("B", "radar", [0, 0, 8000])
  transfers = "T1,@9,A,B,8000,meter,8000,meter,,\nT2,{day_text(9)},A,outside,,,,,,"
  expect_report("stock_last_balance_withheld.txt", usual_files(readings, transfers), "--stock")
}

test "a stock line is withheld if its first balance is" {
  readings = "A,@3,9000,radar\nA,@8,9000,radar\nB,@1,500,radar\nB,@8,500,radar"
  input = usual_files(readings, "T1,@2,outside,A,,,,,,")
  expect_report("stock_first_balance_withheld.txt", input, "--stock")
}
