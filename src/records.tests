import ./samples { calibrated, files, with_dates }

const two_vats = "A,@1,1000,G\nB,@1,0,G"

fn refusal(input: Files) -> Text {
  _ = read_records(input) catch e { return "{e.place}: {e.problem}" }
  "accepted"
}

fn uncertainty_of(accuracy: Str, liters: Str) -> Liters {
  records = read_records(files("A,@1,{liters},G", instruments: "G,{accuracy}"))
  records.readings.values()[0].values()[0][0].uncertainty
}

test uncertainty_of {
  "2,", "1000"                 => 2
  ",0.5", "1000"               => 5
  "2,0.5", "1000"              => 7
  ",0.5", "0.3"                => 0.002
  ",0.5", "0"                  => 0.001
  "100000000,100", "100000000" => 200_000_000
}

test "gauges at one time share a level, and a blank reading has no measurement" {
  levels = read_records(files("A,@1,1000,G\nA,@2,,\nA,@1,1002.5,H")).readings.values()[0].values()
  expect levels.size == 2 and levels[1].is_empty()
  expect levels[0].map(each => each.source) == ["G, readings.csv:2", "H, readings.csv:4"]
}

test "a transfer may be metered at either end, and may come from outside" {
  transfer = read_records(files(two_vats, "T,@2,outside,B,,,99.5,M,2,0")).transfers[0]
  expect transfer.sent == End { vat: none, measurement: none }
  expect transfer.received.vat == "B" and transfer.received.measurement?.liters == 99.5
  expect transfer.loss == Measurement { liters: 2, uncertainty: 0.001, source: "transfers.csv:2" }
}

fn instruments_refusal(rows: Str) -> Text { refusal(files(two_vats, instruments: rows)) }

test instruments_refusal {
  "G,1,\nG,2," => "instruments.csv:3: G is listed twice"
  "G,0,"       => "instruments.csv:2: G has no uncertainty"
  "H,1,"       => "readings.csv:2: G isn't in instruments.csv"
  "G,,101"     => "instruments.csv:2: percent must be a number from 0 to 100, with at most 3 decimal places"
}

fn readings_refusal(rows: Str) -> Text { refusal(files(rows)) }

test readings_refusal {
  ""                   => "readings.csv: there are no readings"
  "A,@1,5,"            => "readings.csv:2: instrument is blank"
  "outside,@1,5,G"     => "readings.csv:2: a vat can't be named outside"
  "A,@1,5,G\nA,@1,5,G" => with_dates("readings.csv:3: G already has a reading of A at @1")
}

fn transfers_problem(rows: Str) -> Text {
  refusal(files(two_vats, rows)).trim_prefix("transfers.csv:")
}

test transfers_problem {
  "T,@2,A,B,,,,,,\nT,@3,A,B,,,,,," => "3: T is listed twice"
  "T,@2,A,b,,,,,,"                 => "2: there's no vat named b in readings.csv"
  "T,@2,A,A,,,,,,"                 => "2: from and to are the same"
  "T,@2,A,,,,,,,"                  => "2: to is blank"
  "T,@1,A,B,,,,,,"                 => with_dates("2: A was read at @1 too, so it isn't clear which came first")
}

test "a loss needs its uncertainty" {
  expect transfers_problem("T,@2,A,B,,,,,3,").starts_with("2: loss_uncertainty must be a number")
}

fn losses_problem(rows: Str) -> Text {
  refusal(files(two_vats, "", rows)).trim_prefix("losses.csv:")
}

test losses_problem {
  "A,@1,@2,1,1" => "accepted"
  "A,@3,@2,1,1" => "2: to is before from"
  "C,@2,,1,1"   => "2: there's no vat named C in readings.csv"
  "A,@1,,1,1"   => with_dates("2: A was read at @1 too, so it isn't clear which came first")
}

fn adjusted_by(percent: Str, liters: Str) -> Liters? {
  records = read_records(calibrated(files("A,@1,{liters},G"), "G,,,{percent}"))
  records.readings.values()[0].values()[0][0].adjusted()
}

test adjusted_by {
  "+1.00", "5050"    => 5000
  "-1", "4950"       => 5000
  "2", "4980"        => 4882.353
  "0", "7.5"         => 7.5
  "50", "0.002"      => 0.001
  "-20", "0.002"     => 0.003
  "-50", "100000000" => 200_000_000
}

test "an adjusted figure keeps its original, and the uncertainty of that" {
  input = calibrated(files("A,@1,1250,G", instruments: "G,2,1"), "G,,,25")
  figure = read_records(input).readings.values()[0].values()[0][0]
  expect figure.liters == 1000 and figure.recorded() == 1250 and figure.uncertainty == 14.5
}

test "a row covers its own instrument's figures, from its start until just before its end" {
  readings = "A,@1,1200,G\nA,@3,1200,G\nA,@3,1200,H\nA,@5,1200,G\nA,@7,1200,G\nA,@9,1200,G"
  transfers = "T,@2,A,outside,1200,G,1200,G,6,1\nU,@4,A,outside,1200,H,1200,G,6,1"
  records =
    read_records(calibrated(files(readings, transfers), "G,@5,@7,50\nG,@9,,-20\nG,@2,@5,20"))
  expect records.readings.values()[0].values().join([]).map(each => each.liters)
    == [1200, 1000, 1200, 800, 1200, 1500]
  ends = records.transfers.flat_map(each => [
    each.sent.measurement,
    each.received.measurement,
    each.loss,
  ])
  expect ends.map(each => each?.liters) == [1000, 1000, 6, 1200, 1000, 6]
}

fn calibrations_problem(rows: Str) -> Text {
  refusal(calibrated(files(two_vats), rows)).trim_prefix("calibrations.csv:")
}

test calibrations_problem {
  ""                              => "accepted"
  "G,,@2,1\nG,@2,,1\nH,,,1"       => "accepted"
  "g,,,1"                         => "2: g isn't in instruments.csv"
  "G,May,,1"                      => "2: from must be a time such as 2026-10-01 08:00"
  "G,,2026-10-02,1"               => "2: to must be a time such as 2026-10-01 08:00"
  "G,@2,@2,1"                     => "2: to isn't after from"
  "G,@3,@2,1"                     => "2: to isn't after from"
  "G,,,1\nG,,,1"                  => "3: this overlaps an earlier row for G"
  "G,,@2,1\nG,,@1,1"              => "3: this overlaps an earlier row for G"
  "G,@3,@4,1\nG,@7,,1\nG,@2,@5,1" => "4: this overlaps an earlier row for G"
}

test "a calibration's percent is read exactly, or not at all" {
  expect calibrations_problem("G,,,{each("", "50.001", "-50.001", "1.0005", "+-1", "1%")}")
    == "2: percent must be a number from -50 to 50, with at most 3 decimal places"
}
