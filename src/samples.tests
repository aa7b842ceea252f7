// Networks and files for the other tests.

import random
import ./cellar { Cellar }
import ./network { Liters, Measurement, MeasurementId, Network, Quantity }
import ./records { Files, Records, read_records }
import ./sheet { time_text }

pub fn measured(from: Size, to: Size, liters: Liters, uncertainty: Liters) -> Quantity {
  Quantity { from, to, measurements: [Measurement { liters, uncertainty }] }
}

pub fn loss(node: Size, liters: Liters, uncertainty: Liters) -> Quantity {
  Quantity { ..measured(node, 0, liters, uncertainty), is_loss: true }
}

pub fn id(quantity: Size, index: Size = 0) -> MeasurementId { MeasurementId { quantity, index } }

// One vat, which is read twice. The quantities are its opening, its closing and its loss.
pub fn one_vat(opening: Liters, closing: Liters) -> Network {
  Network {
    node_count: 2,
    quantities: [measured(0, 1, opening, 20), measured(1, 0, closing, 20), loss(1, 10, 10)],
  }
}

// Measurements that have nothing to do with each other. Quantity n - 1 is the loss of node n.
pub fn random_network(seed: u64) -> Network {
  var rng = random.new(seed), quantities = List<Quantity>()
  node_count = Size(rng.between(2, 8))
  for node in 1..node_count {
    quantities.push(loss(node, Liters.units(rng.below(20_000)), random_uncertainty(edit rng)))
  }

  for _ in 0..rng.below(16) {
    from = Size(rng.below(node_count))
    to = Size((from + rng.between(1, node_count - 1)) % node_count)
    measurements = List.filled_by(Size([0, 1, 1, 1, 2, 3][rng.below(6)]), _ => Measurement {
      liters: Liters.units(if rng.chance(0.3) { 0 } else { rng.below(1_000_000) }),
      uncertainty: random_uncertainty(edit rng),
    })

    quantities.push(Quantity { from, to, measurements })
  }

  Network { node_count, quantities }
}

fn random_uncertainty(edit rng: random.Rng) -> Liters { Liters.units(rng.between(500, 50_000)) }

pub fn all_ids(cellar: Network) -> List<MeasurementId> {
  var ids = List<MeasurementId>()
  for at, quantity in cellar.quantities {
    for index in 0..quantity.measurements.size { ids.push(id(at, index)) }
  }

  ids
}

// Four vats are racked for a fortnight, and read weekly unless they're empty. Then some readings
// and meters are written down wrong.
pub fn racking(seed: u64, slip_count: Size) -> Network {
  var rng = random.new(seed)
  input = racking_records(edit rng)
  with_slips(edit rng, input, slip_count)
}

fn racking_records(edit rng: random.Rng) -> Files {
  var readings = "", transfers = ""
  var levels = List.filled_by(4, _ => if rng.chance(0.4) { 0.0 } else { racked_liters(edit rng) })
  for day in 1..=15 {
    time = "2026-10-{day.zero_pad(2)} 08:00"
    if day % 7 == 1 {
      for vat, level in levels {
        is_read = level > 0.0 or rng.chance(0.2)
        liters = if is_read { noisy(edit rng, level, 10.0) } else { "" }
        if is_read or day == 1 or rng.chance(0.5) { readings.add("V{vat},{time},{liters},G\n") }
      }
    } else if rng.chance(0.5) {
      transfers.add("T{day},{time},{rack(edit rng, edit levels)}\n")
    }
  }

  files(readings, transfers, "", "G,10,\nM,1,0.2")
}

// Racking or cellar work in which one transfer is wrong by the same amount at both ends, if any is
// metered at both. A few transfers are received by a second meter. There may be other slips too.
pub fn miscopied(seed: u64, slip_count: Size) -> Network {
  var rng = random.new(seed)
  var input = if rng.chance(0.6) { racking_records(edit rng) } else { work_records(edit rng, 3, 3) }
  var rows = input.transfers.lines().map(line => line.split(',').map(cell => "{cell}"))
  metered = List.filled_by(rows.size, at => at).filter(at => rows[at].count(x => x == "M") == 2)
  for at in metered {
    if rng.chance(0.2) { rows[at][7] = "N" }
  }

  if rng.choice(metered) is some(at) {
    ends = [4, 6].map(column => rows[at][column].to_float() else panic("it's a number"))
    size = [50.0, 150.0, 5000.0][rng.below(3)] * (2.0 * rng.float() - 1.0)
    error = max(size, -min(ends[0], ends[1]))
    rows[at][4] = (ends[0] + error).to_fixed(1)
    rows[at][6] = (ends[1] + error).to_fixed(1)
  }

  input.transfers = rows.map(cells => cells.join(",")).join("\n")
  input.instruments.add("\nN,1,0.2")
  with_slips(edit rng, input, slip_count)
}

fn with_slips(edit rng: random.Rng, input: Files, slip_count: Size) -> Network {
  var cellar = Cellar.new(read_records(input)).network()
  written = all_ids(cellar).filter(each => not cellar.quantities[each.quantity].is_loss)
  for slip in rng.sample(written, min(slip_count, written.size)) {
    edit liters = cellar.quantities[slip.quantity].measurements[slip.index].liters
    size = if rng.chance(0.2) { rng.below(100_000) } else { rng.below(5_000_000) }
    liters = Liters.units((liters.units + if rng.chance(0.5) { size } else { -size }).abs())
  }

  cellar
}

// Moves all or part of a vat, and returns the rest of the row. The place after the vats is outside.
fn rack(edit rng: random.Rng, edit levels: [F64]) -> Text {
  places = ["V0", "V1", "V2", "V3", "outside"]
  sources = List.filled_by(5, at => at).filter(at => at == 4 or levels[at] > 100.0)
  from = sources[rng.below(sources.size)]
  to = (from + rng.between(1, 4)) % 5
  share = if rng.chance(0.6) { 1.0 } else { 0.2 + 0.6 * rng.float() }
  sent = if from == 4 { racked_liters(edit rng) } else { levels[from] * share }
  received = sent - 5.0 - 3.0 * rng.normal()
  if from < 4 { levels[from] -= sent }
  if to < 4 { levels[to] += received }
  meters = [sent, received].map(liters => {
    if rng.chance(0.6) { "{noisy(edit rng, liters, 1.0 + liters / 500.0)},M" } else { "," }
  })

  "{places[from]},{places[to]},{meters.join(",")},5,3"
}

// Vats are sampled, topped up and racked, often with no meter, and with no loss stated for the
// line. So many transfers are within a gauge's uncertainty of zero, as the empty vats are.
pub fn cellar_work(seed: u64, slip_count: Size, vat_count: Size = 3, weeks: Size = 3) -> Network {
  var rng = random.new(seed)
  input = work_records(edit rng, vat_count, weeks)
  with_slips(edit rng, input, slip_count)
}

// Cellar work in which one level is misread, by a figure that uses all three decimal places.
pub fn misread_records(seed: u64) -> Records {
  var rng = random.new(seed), records = read_records(work_records(edit rng, 3, 3))
  edit levels = records.readings.get("V{rng.below(3)}") else panic("there are three vats")
  for edit reading in levels.get_or_insert(levels.keys()[rng.below(4)], []) {
    reading.liters += 300.125
  }

  records
}

fn work_records(edit rng: random.Rng, vat_count: Size, weeks: Size) -> Files {
  var levels = List.filled_by(vat_count, _ => {
    if rng.chance(0.3) { 40.0 * rng.float() } else { racked_liters(edit rng) }
  })

  var readings = "", transfers = "", losses = ""
  for week in 0..=weeks {
    for vat, level in levels {
      liters = if rng.chance(0.85) { noisy(edit rng, level, 10.0) } else { "" }
      readings.add("V{vat},{time_in(week)},{liters},G\n")
      if rng.chance(0.1) {
        readings.add("V{vat},{time_in(week)},{noisy(edit rng, level, 25.0)},D\n")
      }
    }

    if week == weeks { break }
    for minute in 1..=rng.between(vat_count / 2, vat_count) {
      transfers.add("T{week}.{minute},{time_in(week, minute)},{do_job(edit rng, edit levels)}\n")
    }

    for vat, edit level in levels {
      if level < 10.0 or rng.chance(0.5) { continue }
      level -= 5.0 + rng.normal()
      losses.add("V{vat},{time_in(week)},{time_in(week + 1)},5,1\n")
    }
  }

  files(readings, transfers, losses, "G,10,\nD,25,\nM,1,0.2")
}

fn time_in(week: Int, minute: Int = 0) -> Text {
  "2026-10-{(1 + 7 * week).zero_pad(2)} 08:{minute.zero_pad(2)}"
}

// Moves a few liters, or part or all of a vat, and returns the rest of the row.
fn do_job(edit rng: random.Rng, edit levels: [F64]) -> Text {
  from = rng.below(levels.size)
  to = (from + rng.between(1, levels.size - 1)) % levels.size
  is_drawn_off = rng.chance(0.3)
  sizes = [2.0 * rng.float(), 30.0 * rng.float(), levels[from] * rng.float(), levels[from]]
  liters = min(sizes[rng.below(4)], levels[from])
  levels[from] -= liters
  if not is_drawn_off { levels[to] += liters }
  meters = List.filled_by(2, _ => {
    if rng.chance(0.4) { "{noisy(edit rng, liters, 1.0 + liters / 500.0)},M" } else { "," }
  })

  "V{from},{if is_drawn_off { "outside" } else { "V{to}" }},{meters.join(",")},,"
}

fn racked_liters(edit rng: random.Rng) -> F64 { 500.0 + 8000.0 * rng.float() }

fn noisy(edit rng: random.Rng, liters: F64, uncertainty: F64) -> Text {
  max(liters + uncertainty * rng.normal(), 0.0).to_fixed(1)
}

// Records that are nonsense, with the least and the greatest figures that the files may have.
pub fn nonsense(seed: u64) -> Cellar {
  var rng = random.new(seed), readings = "", transfers = "", losses = ""
  amounts = ["0", "0.001", "0.5", "7.25", "1000", "1000", "1003", "99999999.499", "100000000"]
  places = ["V0", "V1", "V2", "outside"]
  measure = List.filled_by(60, _ => {
    if rng.chance(0.25) { "," } else { "{amounts[rng.below(9)]},I{rng.below(4)}" }
  })

  for vat in 0..3 {
    for day in 3..=7 by 2 { readings.add("V{vat},@{day},{measure[vat * 10 + day]}\n") }
    if rng.chance(0.5) { readings.add("V{vat},@5,{amounts[rng.below(9)]},spare\n") }
    if rng.chance(0.5) {
      losses.add("V{vat},@2,@6,{amounts[rng.below(9)]},{amounts[rng.below(9)]}\n")
    }
  }

  for n in 0..rng.below(10) {
    from = rng.below(4)
    ends = "{places[from]},{places[(from + rng.between(1, 3)) % 4]}"
    transfers.add("T{n},@{2 * rng.between(1, 4)},{ends},{measure[30 + n]},{measure[40 + n]},,\n")
  }

  instruments = "I0,0.001,\nI1,,0.5\nI2,10,\nI3,100000000,100\nspare,3,"
  cellar_of(readings, transfers, losses, instruments)
}

pub const usual_instruments = "G,10,\nH,10,\nM,5,"

// Adds the headers to some rows. In them, "@3" is short for 3 October, at 08:00.
pub fn files(
  readings: Str,
  transfers: Str = "",
  losses: Str = "",
  instruments: Str = usual_instruments,
) -> Files {
  transfer_columns = "transfer,time,from,to,sent,sent_by,received,received_by,loss,loss_uncertainty"
  Files {
    instruments: "instrument,liters,percent\n{instruments}",
    readings: "vat,time,liters,instrument\n{with_dates(readings)}",
    transfers: "{transfer_columns}\n{with_dates(transfers)}",
    losses: "vat,from,to,liters,uncertainty\n{with_dates(losses)}",
  }
}

pub fn cellar_of(
  readings: Str,
  transfers: Str = "",
  losses: Str = "",
  instruments: Str = usual_instruments,
) -> Cellar {
  Cellar.new(read_records(files(readings, transfers, losses, instruments)))
}

pub fn calibrated(take input: Files, rows: Str) -> Files {
  Files { ..input, calibrations: "instrument,from,to,percent\n{with_dates(rows)}" }
}

pub fn with_dates(text: Str) -> Text {
  var expanded = copy text
  for day in 1..=9 {
    expanded = expanded.replace("@{day}", "2026-10-0{day} 08:00")
  }

  expanded
}

// 08:00, so many days after 1 October 2026.
pub fn day_text(day: Int) -> Text { hour_text(24 * day) }

// So many hours after 08:00 on that day.
pub fn hour_text(hour: Int) -> Text { time_text(Moment.from_seconds(1_790_841_600) + 1h * hour) }

// A's readings on each day, given how far it falls on each.
pub fn falling(falls: [Liters]) -> Text {
  List
    .filled_by(falls.size + 1, day => "A,{day_text(day)},{20_000 - falls[..day].sum()},G")
    .join("\n")
}

pub type DayCount = Int where 1 <= it <= 24
