// The cellar manager's files, read and checked against each other.

import ./calibrations { Calibration, Calibrations, Percent, is_before }
import ./network { Liters, Measurement }
import ./sheet { Mistake, Row, read_rows, time_text }

// The text of each file.
pub data Files {
  instruments: Text,
  readings: Text,
  transfers: Text,
  losses: Text,
  calibrations: Text? = none,
}

pub data Records {
  instruments: List<Text>,
  // For each vat, what was read at each time. A level that wasn't measured has an empty list.
  readings: Map<Text, Map<Moment, List<Measurement>>>,
  transfers: List<Transfer>,
  losses: List<Loss>,
}

// A vat is none for the outside.
pub data End { vat: Text?, measurement: Measurement? }

pub data Transfer {
  name: Text,
  time: Moment,
  sent: End,
  received: End,
  loss: Measurement?,
  is_metered_twice: Bool,  // One instrument measured both ends.
}

// A loss that's spread evenly over a time, or that happens at once if `to` is `from`.
pub data Loss { vat: Text, from: Moment, to: Moment, expected: Measurement }

// Nothing is taken to be exact, or records that disagree couldn't be balanced at all.
pub const least_uncertainty: Liters = 0.001

const outside_name = "outside"

data Instrument { number: Size, liters: Liters, percent: Liters, calibrations: Calibrations }

pub fn read_records(files: Files) -> Records {
  var instruments = read_instruments(files.instruments)
  if files.calibrations is some(text) { read_calibrations(text, edit instruments) }
  readings = read_readings(files.readings, instruments)
  var records = Records { instruments: instruments.keys(), readings, transfers: [], losses: [] }
  records.transfers = read_transfers(files.transfers, instruments, records)
  records.losses = read_losses(files.losses, records)
  records
}

fn read_instruments(text: Str) -> Map<Text, Instrument> {
  var instruments = Map<Text, Instrument>()
  for row in read_rows("instruments.csv", text, ["instrument", "liters", "percent"]) {
    name = row.name("instrument")
    if instruments.has(name) { fail row.mistake("{name} is listed twice") }
    liters: Liters = if row.is_blank("liters") { 0 } else { row.number("liters") }
    percent: Liters = if row.is_blank("percent") { 0 } else { row.number("percent", 100) }
    if liters == 0 and percent == 0 { fail row.mistake("{name} has no uncertainty") }
    number = instruments.size
    instruments[name] = Instrument { number, liters, percent, calibrations: Calibrations.new() }
  }

  instruments
}

fn read_calibrations(text: Str, edit instruments: Map<Text, Instrument>) {
  for row in read_rows("calibrations.csv", text, ["instrument", "from", "to", "percent"]) {
    name = row.name("instrument")
    edit instrument = instruments.get(name) else fail row.mistake("{name} isn't in instruments.csv")
    from = if row.is_blank("from") { none } else { some(row.time("from")) }
    to = if row.is_blank("to") { none } else { some(row.time("to")) }
    if not is_before(from, to) { fail row.mistake("to isn't after from") }
    percent = Percent.units(row.number("percent", 50, least: -50).units)
    if not instrument.calibrations.add(Calibration { from, to, percent }) {
      fail row.mistake("this overlaps an earlier row for {name}")
    }
  }
}

fn read_readings(
  text: Str,
  instruments: Map<Text, Instrument>,
) -> Map<Text, Map<Moment, List<Measurement>>> {
  var readings = Map<Text, Map<Moment, List<Measurement>>>(), seen = Set<(Text, Moment, Text)>()
  for row in read_rows("readings.csv", text, ["vat", "time", "liters", "instrument"]) {
    vat = row.name("vat")
    time = row.time("time")
    if vat == outside_name { fail row.mistake("a vat can't be named {outside_name}") }
    edit level = readings.get_or_insert(vat, Map()).get_or_insert(time, [])
    level.push(read_measurement(row, "liters", "instrument", time, instruments) else continue)

    // A row that was pasted twice would count as two gauges that agree.
    instrument = row.name("instrument")
    if not seen.add((vat, time, instrument)) {
      fail row.mistake("{instrument} already has a reading of {vat} at {time_text(time)}")
    }
  }

  if readings.is_empty() {
    fail Mistake { place: "readings.csv", problem: "there are no readings" }
  }

  readings
}

fn read_transfers(
  text: Str,
  instruments: Map<Text, Instrument>,
  records: Records,
) -> List<Transfer> {
  columns = "transfer time from to sent sent_by received received_by loss loss_uncertainty"
  var transfers = List<Transfer>(), names = Set<Text>()
  for row in read_rows("transfers.csv", text, columns.words().list()) {
    name = row.name("transfer")
    if not names.add(name) { fail row.mistake("{name} is listed twice") }
    time = row.time("time")
    sent = End {
      vat: records.vat_or_outside(row, "from", time),
      measurement: read_measurement(row, "sent", "sent_by", time, instruments),
    }

    received = End {
      vat: records.vat_or_outside(row, "to", time),
      measurement: read_measurement(row, "received", "received_by", time, instruments),
    }

    if sent.vat == received.vat { fail row.mistake("from and to are the same") }
    has_loss = not row.is_blank("loss") or not row.is_blank("loss_uncertainty")
    loss = if has_loss { some(read_expected(row, "loss", "loss_uncertainty")) } else { none }
    is_metered_twice = sent.measurement is not none
      and received.measurement is not none
      and row.name("sent_by") == row.name("received_by")
    transfers.push(Transfer { name, time, sent, received, loss, is_metered_twice })
  }

  transfers
}

fn read_losses(text: Str, records: Records) -> List<Loss> {
  read_rows("losses.csv", text, ["vat", "from", "to", "liters", "uncertainty"]).map(row => {
    vat = records.known_vat(row, "vat")
    from = row.time("from")
    to = if row.is_blank("to") { from } else { row.time("to") }
    if to < from { fail row.mistake("to is before from") }
    if to == from { records.refuse_clash(row, vat, from) }
    Loss { vat, from, to, expected: read_expected(row, "liters", "uncertainty") }
  })
}

// Returns none if the liters are blank.
fn read_measurement(
  row: Row,
  column: Str,
  instrument_column: Str,
  time: Moment,
  instruments: Map<Text, Instrument>,
) -> Measurement? {
  if row.is_blank(column) { return none }
  liters = row.number(column)
  name = row.name(instrument_column)
  instrument = instruments.get(name) else fail row.mistake("{name} isn't in instruments.csv")
  proportional = Liters.units((liters.units * instrument.percent.units).ceil_div(100_000))
  uncertainty = max(instrument.liters + proportional, least_uncertainty)
  figure = Measurement {
    liters,
    uncertainty,
    source: "{name}, {row.place}",
    instrument: instrument.number,
  }

  instrument.calibrations.apply(figure, time)
}

fn read_expected(row: Row, column: Str, uncertainty_column: Str) -> Measurement {
  liters = row.number(column)
  uncertainty = max(row.number(uncertainty_column), least_uncertainty)
  Measurement { liters, uncertainty, source: row.place }
}

fn Records.known_vat(self, row: Row, column: Str) -> Text {
  vat = row.name(column)
  if not @readings.has(vat) {
    fail row.mistake("there's no vat named {vat} in readings.csv")
  }

  vat
}

fn Records.vat_or_outside(self, row: Row, column: Str, time: Moment) -> Text? {
  if row.name(column) == outside_name { return none }
  vat = @known_vat(row, column)
  @refuse_clash(row, vat, time)
  vat
}

// A guess at which came first would put the liters in the wrong balance half of the time.
fn Records.refuse_clash(self, row: Row, vat: Str, time: Moment) {
  if @readings.get(vat) is some(levels) and levels.has(time) {
    fail row.mistake("{vat} was read at {time_text(time)} too, so it isn't clear which came first")
  }
}
