// These tests follow drawn records all the way to what's printed, where the claims stop.
import json
import ./cellar { Cellar }
import ./export { json_report }
import ./ledger { Balance }
import ./reconcile { reconcile }
import ./samples { misread_records }
import ./sheet { time_text }
import ./stock { stock_account }

// The cells of each row under a title, with any headings. Two spaces or more separate the cells.
fn rows_under(title: Str, report: Str) -> List<List<Text>> {
  rest = report.cut_text("\n{title}\n").1 else return []
  rest.cut_text("\n\n").0.lines().map(line => {
    line.split_text("  ").map(cell => "{cell.trim()}").filter(cell => not cell.is_empty())
  })
}

fn table_under(title: Str, report: Str) -> List<List<Text>> {
  rows = rows_under(title, report)
  copy rows[min(rows.size, 1)..]
}

fn whole(cell: Str) -> Int { cell.to_int() else panic("it's in whole liters") }

// A quantity's reconciled volume, as the last table prints it.
fn printed_volume(name: Str, report: Str) -> Int? {
  volumes = table_under("Readings and reconciled volumes", report)
  row = volumes.first_where(cells => cells[0] == name) else panic("every quantity is listed")
  row[if row[2] == "not measured" { 1 } else { 3 }].to_int()
}

test "each printed balance closes, and has its own levels and transfers" (seed: u64) {
  records = misread_records(seed)
  report = text_report(reconcile(Cellar.new(records), 3))
  vats = table_under("Vat balances", report)
  for row in vats {
    (vat, from, to) = (row[0], row[1], row[2])
    var inflow = 0, outflow = 0
    for each in records.transfers.filter(each => from < time_text(each.time) < to) {
      if each.received.vat == vat {
        inflow += printed_volume("{each.name} reaching {vat}", report) else panic("it's determined")
      } else if each.sent.vat == vat {
        outflow += printed_volume("{each.name} leaving {vat}", report) else panic("it's determined")
      }
    }

    expect printed_volume("{vat} at {from}", report) == whole(row[3])
    expect printed_volume("{vat} at {to}", report) == whole(row[8])
    expect whole(row[4]) == inflow and whole(row[5]) == outflow
    expect whole(row[3]) + inflow - outflow - whole(row[6]) - whole(row[7]) == whole(row[8])
    expect whole(row[6]).abs() <= 8  // No vat is expected to lose more than 5, give or take 1.
  }

  transfers = table_under("Transfers", report)
  for row in transfers {
    expect whole(row[2]) - whole(row[3]) - whole(row[4]) == whole(row[5])
    expect whole(row[3]).abs() <= 1
  }

  withheld = rows_under("Balances that are withheld for that reason", report)
  expect vats.size + transfers.size + withheld.size == 9 + records.transfers.size
}

test "each measurement is printed as it was read, and flagged if it's moved too far" (seed: u64) {
  records = misread_records(seed)
  report = text_report(reconcile(Cellar.new(records), 2))
  volumes = table_under("Readings and reconciled volumes", report)
  flagged = table_under("Corrections beyond the permitted uncertainty", report)
  readings = records.readings.values().flat_map(levels => levels.values().join([]))
  meters = records.transfers.flat_map(each => {
    [each.sent, each.received].filter_map(end => end.measurement)
  })

  rows = volumes.filter(row => row[2] != "not measured" and not row[0].starts_with("loss"))
  expect rows.size == readings.size + meters.size
  for at, original in readings + meters {
    row = rows[at]
    expect row[1].to_float() == F64(original.liters.units) / 1000.0 and row[5] == original.source
    expect row[3] != "?" or row[6] == "suspect, set aside"
    is_too_far = row[3] != "?"
      and (Liters.units(1000 * whole(row[3])) - original.liters).abs() > original.uncertainty * 2
    expect row.any(cell => cell.starts_with("FLAGGED")) == is_too_far
    expect flagged.any(cells => cells[0] == row[0] and cells[4] == row[5]) == is_too_far
  }
}

data Exported { balances: List<Terms>, quantities: List<Volume> }
data Terms { opening: Int, inflow: Int, outflow: Int, loss: Int, unexplained: Int, closing: Int }
data Volume { name: Text, reconciled: Int?, measurements: List<Recorded> }
data Recorded { recorded: Liters, flagged: Bool }

Exported is json.Json

test "the JSON has the balances, readings and flags that the claims are about" (seed: u64) {
  outcome = reconcile(Cellar.new(misread_records(seed)), 3)
  exported = json.decode<Exported>(json_report(outcome))
  expect exported.balances == outcome.balances.map(published => {
    Balance { opening, inflow, outflow, loss, unexplained, closing, .. } = published.balance
    Terms { opening, inflow, outflow, loss, unexplained, closing }
  })

  expect exported.quantities == outcome.figures.map(figure => {
    measurements = figure.entries.map(entry => {
      Recorded { recorded: entry.original.liters, flagged: entry.is_flagged }
    })

    Volume { name: figure.name, reconciled: figure.volume, measurements }
  })
}

test "several rivals are joined by or" {
  meter = Assessment { name: "meter", figure_count: 1200, verdict: :off(-0.5, ["dip", "hose"]) }
  expect text_instruments([meter])
    .ends_with("  meter          1200    -0.50  off, or else dip or hose\n")
}

// The reports with a stock account, and then without one.
fn with_and_without(seed: u64, print: fn(Reconciliation, Stock?) -> Text) -> (Text, Text) {
  cellar = Cellar.new(misread_records(seed))
  outcome = reconcile(cellar, 3)
  (print(outcome, stock_account(cellar.vats, outcome)), print(outcome, none))
}

// What a row has from its opening on. The rows that it sums also begin there.
fn summed(rows: [List<Text>], is_withheld: Bool) -> List<Text> {
  is_in_doubt = rows.any(row => row[row.size - 1].ends_with("in doubt"))
  if is_withheld {
    return List.filled(6, "?") + [if is_in_doubt { "withheld, in doubt" } else { "withheld" }]
  }

  sums = List.filled_by(6, column => "{rows.sum(row => whole(row[column]))}")
  if is_in_doubt { sums + ["in doubt"] } else { sums }
}

// Adds up a vat's printed balances by hand. Each drawn vat is read from 1 to 22 October.
fn stock_row_by_hand(vat: Str, report: Str) -> List<Text> {
  own = table_under("Vat balances", report).filter(row => row[0] == vat)
  is_withheld = rows_under("Balances that are withheld for that reason", report)
    .any(row => row[0].starts_with("{vat} from "))

  var cells = summed(own.map(row => copy row[3..]), is_withheld)
  if not is_withheld {
    cells[0] = own[0][3]
    cells[5] = own[own.size - 1][8]
  }

  [vat, "2026-10-01 08:00", "2026-10-22 08:00"] + cells
}

test "the printed stock account adds up the printed balances, and closes" (seed: u64) {
  (report, _) = with_and_without(seed, text_report)
  vats = ["V0", "V1", "V2"].map(vat => stock_row_by_hand(vat, report))
  all_vats = summed(vats.map(row => copy row[3..]), vats.any(row => row.has("?")))
  rows = table_under("Stock account", report)
  expect rows == vats + [["all vats"] + all_vats]
  for row in rows.filter(row => not row.has("?")) {
    [opening, inflow, outflow, loss, unexplained, closing] =
      row.filter_map(cell => cell.to_int()) else panic("there are six columns")
    expect opening + inflow - outflow - loss - unexplained == closing
  }
}

test "the stock account changes nothing else in either report" (seed: u64) {
  (text, plain_text) = with_and_without(seed, text_report)
  (before, some(rest)) = text.cut_text("\nStock account\n") else panic("it's there")
  expect "{before}\n{rest.cut_text("\n\n").1 else ""}" == plain_text

  (document, plain_document) = with_and_without(seed, json_report)
  expect "{document.cut_text(",\n  \"stock\": ").0}\n}\n" == plain_document
}

test "the JSON has the stock account's printed figures" (seed: u64) {
  rows = table_under("Stock account", with_and_without(seed, text_report).0)
  document = json.parse(with_and_without(seed, json_report).0)
  stock = document.at("stock")
  for at, row in rows {
    line = if at < 3 { stock.at("vats").item(at) } else { stock.at("all_vats") }
    labels = ["vat", "from", "to"].filter_map(name => line.at(name).opt_text())
    liters = ["opening", "inflow", "outflow", "loss", "unexplained", "closing"].map(name => {
      line.at(name).json().replace("null", "?")
    })

    expect row[..labels.size] == labels and row[max(labels.size, 1)..][..6] == liters
    expect line.at("in_doubt").bool() == row[row.size - 1].ends_with("in doubt")
  }
}
