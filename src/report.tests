// These tests follow drawn records all the way to what's printed, where the claims stop.
import json
import ./cellar { Cellar }
import ./export { json_report }
import ./ledger { Balance }
import ./reconcile { reconcile }
import ./samples { misread_records }
import ./sheet { time_text }

// The cells of each row under a title, with any headings. Two spaces or more separate the cells.
fn rows_under(title: Str, report: Str) -> List<List<Text>> {
  rest = report.cut_text("\n{title}\n").1 else return []
  rest.cut_text("\n\n").0.lines().map(line => {
    line.split_text("  ").map(cell => "{cell.trim()}").filter(cell => not cell.is_empty())
  })
}

fn table_under(title: Str, report: Str) -> List<List<Text>> {
  rows = rows_under(title, report)
  copy rows[min(rows.size, 1)..]
}

fn whole(cell: Str) -> Int { cell.to_int() else panic("it's in whole liters") }

// A quantity's reconciled volume, as the last table prints it.
fn printed_volume(name: Str, report: Str) -> Int? {
  volumes = table_under("Readings and reconciled volumes", report)
  row = volumes.first_where(cells => cells[0] == name) else panic("every quantity is listed")
  row[if row[2] == "not measured" { 1 } else { 3 }].to_int()
}

test "each printed balance closes, and has its own levels and transfers" (seed: u64) {
  records = misread_records(seed)
  report = text_report(reconcile(Cellar.new(records), 3))
  vats = table_under("Vat balances", report)
  for row in vats {
    (vat, from, to) = (row[0], row[1], row[2])
    var inflow = 0, outflow = 0
    for each in records.transfers.filter(each => from < time_text(each.time) < to) {
      if each.received.vat == vat {
        inflow += printed_volume("{each.name} reaching {vat}", report) else panic("it's determined")
      } else if each.sent.vat == vat {
        outflow += printed_volume("{each.name} leaving {vat}", report) else panic("it's determined")
      }
    }

    expect printed_volume("{vat} at {from}", report) == whole(row[3])
    expect printed_volume("{vat} at {to}", report) == whole(row[8])
    expect whole(row[4]) == inflow and whole(row[5]) == outflow
    expect whole(row[3]) + inflow - outflow - whole(row[6]) - whole(row[7]) == whole(row[8])
    expect whole(row[6]).abs() <= 8  // No vat is expected to lose more than 5, give or take 1.
  }

  transfers = table_under("Transfers", report)
  for row in transfers {
    expect whole(row[2]) - whole(row[3]) - whole(row[4]) == whole(row[5])
    expect whole(row[3]).abs() <= 1
  }

  withheld = rows_under("Balances that are withheld for that reason", report)
  expect vats.size + transfers.size + withheld.size == 9 + records.transfers.size
}

test "each measurement is printed as it was read, and flagged if it's moved too far" (seed: u64) {
  records = misread_records(seed)
  report = text_report(reconcile(Cellar.new(records), 2))
  volumes = table_under("Readings and reconciled volumes", report)
  flagged = table_under("Corrections beyond the permitted uncertainty", report)
  readings = records.readings.values().flat_map(levels => levels.values().join([]))
  meters = records.transfers.flat_map(each => {
    [each.sent, each.received].filter_map(end => end.measurement)
  })

  rows = volumes.filter(row => row[2] != "not measured" and not row[0].starts_with("loss"))
  expect rows.size == readings.size + meters.size
  for at, original in readings + meters {
    row = rows[at]
    expect row[1].to_float() == F64(original.liters.units) / 1000.0 and row[5] == original.source
    expect row[3] != "?" or row[6] == "suspect, set aside"
    is_too_far = row[3] != "?"
      and (Liters.units(1000 * whole(row[3])) - original.liters).abs() > original.uncertainty * 2
    expect row.any(cell => cell.starts_with("FLAGGED")) == is_too_far
    expect flagged.any(cells => cells[0] == row[0] and cells[4] == row[5]) == is_too_far
  }
}

data Exported { balances: List<Terms>, quantities: List<Volume> }
data Terms { opening: Int, inflow: Int, outflow: Int, loss: Int, unexplained: Int, closing: Int }
data Volume { name: Text, reconciled: Int?, measurements: List<Recorded> }
data Recorded { recorded: Liters, flagged: Bool }

Exported is json.Json

test "the JSON has the balances, readings and flags that the claims are about" (seed: u64) {
  outcome = reconcile(Cellar.new(misread_records(seed)), 3)
  exported = json.decode<Exported>(json_report(outcome))
  expect exported.balances == outcome.balances.map(published => {
    Balance { opening, inflow, outflow, loss, unexplained, closing, .. } = published.balance
    Terms { opening, inflow, outflow, loss, unexplained, closing }
  })

  expect exported.quantities == outcome.figures.map(figure => {
    measurements = figure.entries.map(entry => {
      Recorded { recorded: entry.original.liters, flagged: entry.is_flagged }
    })

    Volume { name: figure.name, reconciled: figure.volume, measurements }
  })
}

test "several rivals are joined by or" {
  meter = Assessment { name: "meter", figure_count: 1200, verdict: :off(-0.5, ["dip", "hose"]) }
  expect text_instruments([meter])
    .ends_with("  meter          1200    -0.50  off, or else dip or hose\n")
}
