import ./samples { files, with_dates }

const two_vats = "A,@1,1000,G\nB,@1,0,G"

fn refusal(input: Files) -> Text {
  _ = read_records(input) catch e { return "{e.place}: {e.problem}" }
  "accepted"
}

fn uncertainty_of(accuracy: Str, liters: Str) -> Liters {
  records = read_records(files("A,@1,{liters},G", instruments: "G,{accuracy}"))
  records.readings.values()[0].values()[0][0].uncertainty
}

test uncertainty_of {
  "2,", "1000"                 => 2
  ",0.5", "1000"               => 5
  "2,0.5", "1000"              => 7
  ",0.5", "0.3"                => 0.002
  ",0.5", "0"                  => 0.001
  "100000000,100", "100000000" => 200_000_000
}

test "gauges at one time share a level, and a blank reading has no measurement" {
  levels = read_records(files("A,@1,1000,G\nA,@2,,\nA,@1,1002.5,H")).readings.values()[0].values()
  expect levels.size == 2 and levels[1].is_empty()
  expect levels[0].map(each => each.source) == ["G, readings.csv:2", "H, readings.csv:4"]
}

test "a transfer may be metered at either end, and may come from outside" {
  transfer = read_records(files(two_vats, "T,@2,outside,B,,,99.5,M,2,0")).transfers[0]
  expect transfer.sent == End { vat: none, measurement: none }
  expect transfer.received.vat == "B" and transfer.received.measurement?.liters == 99.5
  expect transfer.loss == Measurement { liters: 2, uncertainty: 0.001, source: "transfers.csv:2" }
}

fn instruments_refusal(rows: Str) -> Text { refusal(files(two_vats, instruments: rows)) }

test instruments_refusal {
  "G,1,\nG,2," => "instruments.csv:3: G is listed twice"
  "G,0,"       => "instruments.csv:2: G has no uncertainty"
  "H,1,"       => "readings.csv:2: G isn't in instruments.csv"
  "G,,101"     => "instruments.csv:2: percent must be a number from 0 to 100, with at most 3 decimal places"
}

fn readings_refusal(rows: Str) -> Text { refusal(files(rows)) }

test readings_refusal {
  ""                   => "readings.csv: there are no readings"
  "A,@1,5,"            => "readings.csv:2: instrument is blank"
  "outside,@1,5,G"     => "readings.csv:2: a vat can't be named outside"
  "A,@1,5,G\nA,@1,5,G" => with_dates("readings.csv:3: G already has a reading of A at @1")
}

fn transfers_problem(rows: Str) -> Text {
  refusal(files(two_vats, rows)).trim_prefix("transfers.csv:")
}

test transfers_problem {
  "T,@2,A,B,,,,,,\nT,@3,A,B,,,,,," => "3: T is listed twice"
  "T,@2,A,b,,,,,,"                 => "2: there's no vat named b in readings.csv"
  "T,@2,A,A,,,,,,"                 => "2: from and to are the same"
  "T,@2,A,,,,,,,"                  => "2: to is blank"
  "T,@1,A,B,,,,,,"                 => with_dates("2: A was read at @1 too, so it isn't clear which came first")
}

test "a loss needs its uncertainty" {
  expect transfers_problem("T,@2,A,B,,,,,3,").starts_with("2: loss_uncertainty must be a number")
}

fn losses_problem(rows: Str) -> Text {
  refusal(files(two_vats, "", rows)).trim_prefix("losses.csv:")
}

test losses_problem {
  "A,@1,@2,1,1" => "accepted"
  "A,@3,@2,1,1" => "2: to is before from"
  "C,@2,,1,1"   => "2: there's no vat named C in readings.csv"
  "A,@1,,1,1"   => with_dates("2: A was read at @1 too, so it isn't clear which came first")
}
