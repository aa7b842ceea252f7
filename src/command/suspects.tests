// What the command prints about disagreements and their suspects.

import json
import server/scenarios
import ../records { Files }
import ../samples { files, with_dates }
import ./running { daily_readings, expect_report, run, usual_files, weekly_readings }

with scenarios

data Named { quantity: Text, implied: Int }
data Pairing { disagreements: List<Int>, suspects: List<Named> }
data Findings { disagreements: List<List<Named>>, pairings: List<Pairing> }

Findings is json.Json

fn findings(input: Files) -> Findings { json.decode<Findings>(run(input, "--json").stdout) }

// The suspects in the JSON's only disagreement, and what's implied for each.
fn expect_suspects(input: Files, expected: [(Str, Int)]) {
  suspects = expected.map(((name, implied)) => Named { quantity: with_dates(name), implied })
  expect findings(input).disagreements == [suspects]
}

// The gap is 4 standard deviations.
test "a suspect's chance is given as odds" {
  input = files("A,@1,1000,G\nA,@3,870,G", "", "A,@1,@3,10,10", "G,20,")
  expect run(input).stdout.count("1 in 15787") == 3
}

test "a vat that held enough for either meter leaves both as suspects" {
  input = usual_files("A,@1,5000,radar", "T1,@2,A,outside,3900,meter,2995,meter,5,3")
  expect_report("room_for_any_of_three.txt", input, exit_code: 1)
  expect_suspects(input, [
    ("loss in transfer T1", 905),
    ("T1 leaving A", 3000),
    ("T1 reaching outside", 3895),
  ])
}

test "a loss may be said to be negative" {
  input = usual_files("A,@1,3000,radar", "T1,@2,A,outside,3900,meter,,,,")
  expect_report("gave_more_than_it_held.txt", input, exit_code: 1)
  expect_suspects(input, [
    ("loss in A from @1 to the end", -900),
    ("A at @1", 3900),
    ("T1 leaving A", 3000),
  ])
}

test "a reading that would have to be far below zero isn't a suspect" {
  input = usual_files("B,@1,1000,radar\nB,@3,1500,radar", "T1,@2,outside,B,,,4000,meter,,")
  expect_report("first_reading_is_impossible.txt", input, exit_code: 1)
  expect_suspects(input, [
    ("loss in B from @1 to @3", 3500),
    ("B at @3", 5000),
    ("T1 reaching B", 500),
  ])
}

test "a transfer that would be just below zero is a suspect, with 0" {
  input = usual_files("B,@1,1000,radar\nB,@3,995,radar", "T1,@2,outside,B,,,4000,meter,,")
  expect_report("transfer_never_made.txt", input, exit_code: 1)
  expect_suspects(input, [
    ("loss in B from @1 to @3", 4005),
    ("B at @3", 5000),
    ("T1 reaching B", 0),
  ])
}

test "a slip in what left a vat that wasn't read again is one disagreement" {
  racked =
    usual_files("A,@1,3200,radar\nB,@1,0,radar\nB,@3,2995,radar", "T1,@2,A,B,3900,meter,,,5,3")
  expect_report("sent_more_than_it_held.txt", racked, exit_code: 1)
  expect_suspects(racked, [("T1 leaving A", 3000)])

  shipped = usual_files("A,@1,3200,radar", "T1,@2,A,outside,3900,meter,2995,meter,5,3")
  expect_report("both_ends_metered.txt", shipped, exit_code: 1)
  expect_suspects(shipped, [("T1 leaving A", 3000)])
}

test "a slip in what reached a vat that wasn't read before is one disagreement" {
  input = usual_files("B,@3,3200,radar", "T1,@2,outside,B,3000,meter,3895,meter,5,3")
  expect_report("received_more_than_it_holds.txt", input, exit_code: 1)
  expect_suspects(input, [("T1 reaching B", 2995)])
}

test "two doubtful dips are each a disagreement" {
  input = usual_files("A,@1,10000,radar\nA,@1,9919,dip\nA,@8,10000,radar\nA,@8,10081,dip")
  expect_report("two_doubtful_dips.txt", input, exit_code: 1)
}

const two_high_readings = [5000, 5000, 5304, 5300, 5000, 5000]

test "two readings that are off by the same amount may be a gain and a leak" {
  input = usual_files(weekly_readings("A", "radar", two_high_readings))
  expect_report("pair_of_faults.txt", input, exit_code: 1)
}

// 1000 liters were moved, and 1900 was written for both ends.
test "a transfer that's wrong at both ends is a suspect" {
  readings = """
    A,@1,5000,G\nA,@2,5000,G\nA,@4,4000,G\nA,@5,4000,G
    B,@1,1000,G\nB,@2,1000,G\nB,@4,2000,G\nB,@5,2000,G
    """
  input = files(readings, "T,@3,A,B,1900,M,1900,M,,")
  report = run(input).stdout
  expect not report.contains("this is most likely wrong")
  expect report.lines().count(line => line.starts_with("  T ") and line.ends_with("suspect")) == 2
  expect report.lines().any(line => line.starts_with("  T ") and line.ends_with("in doubt"))
  expect report.contains("Disagreements 1 and 2: two of these together would explain both")
  expect findings(input).pairings[0].suspects.map(each => (each.quantity, each.implied))
    == [("T leaving A", 1000), ("T reaching B", 1000)]
}

// 1000 liters were shipped.
const around_shipment = "A,@1,9000,radar\nA,@2,9000,radar\nA,@4,8000,radar\nA,@5,8000,radar"
const miscopied_shipment = "T1,@3,A,outside,1900,meter,1900,meter,,"

test "a shipment that one meter got wrong at both ends is a suspect" {
  input = usual_files(around_shipment, miscopied_shipment)
  expect_report("shipment_wrong_at_both_ends.txt", input, exit_code: 1)
  pairing = findings(input).pairings[0]
  expect pairing.disagreements == [0]
  expect pairing.suspects.map(each => (each.quantity, each.implied))
    == [("T1 leaving A", 1000), ("T1 reaching outside", 1000)]
}

test "pairs of faults are listed before both ends of a transfer" {
  readings = daily_readings("B", "radar", two_high_readings) + around_shipment
  input = usual_files(readings, miscopied_shipment)
  expect_report("pair_and_both_ends.txt", input, exit_code: 1)
  expect findings(input).pairings.map(each => each.disagreements) == [[1, 2], [0]]
}

test "two instruments that agree vouch for each other" {
  input = usual_files(around_shipment, "T1,@3,A,outside,1900,meter,1900,tanker,,")
  expect_report("two_meters_agree.txt", input, exit_code: 1)
}

test "each transfer that's large enough to be the mistake is named, in order" {
  transfers = """
    {miscopied_shipment}
    T2,2026-10-03 10:00,A,outside,500,meter,500,meter,,
    T3,2026-10-03 12:00,A,B,2000,meter,2000,meter,,
    """
  readings = "{around_shipment.replace("8000", "5500")}\nB,@1,2000,radar"
  expect_report("either_of_two_shipments.txt", usual_files(readings, transfers), exit_code: 1)
}
