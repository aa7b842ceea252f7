// The report for the cellar manager. What needs attention comes first.

import unicode { Align }
import ./instruments { Assessment }
import ./ledger { Entry, Figure }
import ./network { Liters, Measurement, MeasurementId }
import ./reconcile { Reconciliation }
import ./stock { Line, Stock }
import ./suspects { BothEnds, FaultPair, Suspect }

const vat_headings = "vat|from|to|>opening|>in|>out|>loss|>unexplained|>closing"

pub fn text_report(outcome: Reconciliation, stock: Stock? = none) -> Text {
  sections: List<Text> = [
    summary(outcome),
    suspect_groups(outcome),
    flagged_corrections(outcome),
    section("Quantities that the records can't determine", undetermined(outcome)
      .map(name => [name])),
    section("Balances that are withheld for that reason", outcome.withheld.map(scope => [
      scope.title(),
    ])),
    vat_balances(outcome),
    if stock is some(account) { stock_table(account) } else { "" },
    transfer_balances(outcome),
    all_volumes(outcome),
  ]
  sections.filter(text => not text.is_empty()).join("\n")
}

pub fn text_instruments(assessments: [Assessment]) -> Text {
  titled_table(
    "Instruments",
    assessments.map(instrument_row),
    "instrument|>figures|>percent|verdict",
  )
}

fn instrument_row(assessment: Assessment) -> List<Text> {
  findings: List<Text> = match assessment.verdict {
    :off(percent, rivals) => [
      if percent < 0 { "{percent}" } else { "+{percent}" },
      if rivals.is_empty() { "off" } else { "off, or else {rivals.join(" or ")}" },
    ]
    :no_sign => ["", "no sign"]
    :unchecked => ["", "unchecked"]
  }

  [assessment.name, "{assessment.figure_count}"] + findings
}

fn undetermined(outcome: Reconciliation) -> List<Text> {
  outcome.figures.filter(figure => figure.volume is none).map(figure => figure.name)
}

fn summary(outcome: Reconciliation) -> Text {
  counts: List<Text> = [
    outcome.balances.size.with_noun("closed balance", "closed balances"),
    outcome.groups.size.with_noun("disagreement", "disagreements"),
    outcome.flagged_count().with_noun("flagged correction", "flagged corrections"),
    undetermined(outcome).size.with_noun("undetermined quantity", "undetermined quantities"),
  ]
  "{counts.join(", ")}.\nAll volumes are in liters.\n"
}

fn suspect_groups(outcome: Reconciliation) -> Text {
  var sections = List<Text>()
  for index, group in outcome.groups {
    is_paired = outcome.pairs.any(pair => pair.disagreements.has(index))
      or outcome.both_ends.any(ends => ends.disagreement == index)
    verdict = if is_paired {
      "the records can't tell this from a pair of faults that's listed below"
    } else if group.size == 1 {
      "this is most likely wrong"
    } else {
      "the records can't tell which of these is wrong"
    }

    sections.push(suspect_table(outcome, "Disagreement {index + 1}: {verdict}", group))
  }

  for FaultPair { disagreements, suspects } in outcome.pairs {
    numbers = disagreements.map(index => "{index + 1}").join(" and ")
    title = "Disagreements {numbers}: two of these together would explain both"
    sections.push(suspect_table(outcome, title, suspects))
  }

  for BothEnds { disagreement, suspects } in outcome.both_ends {
    title = "Disagreement {disagreement + 1}: both ends of one transfer would explain it"
    sections.push(suspect_table(outcome, title, suspects))
  }

  sections.join("\n")
}

fn suspect_table(outcome: Reconciliation, title: Str, suspects: [Suspect]) -> Text {
  rows = suspects.map(suspect => suspect_row(outcome, suspect))
  figure_table(outcome, title, rows, ">the rest imply|by chance|source")
}

fn suspect_row(outcome: Reconciliation, suspect: Suspect) -> List<Text> {
  original = outcome.entry(suspect.id).original
  [
    outcome.figures[suspect.id.quantity].name,
    exact(original.recorded()),
    adjusted(original),
    "{suspect.implied}",
    odds(suspect.chance),
    original.source,
  ]
}

fn odds(chance: F64) -> Text {
  if chance < 1e-6 { "under 1 in a million" } else { "1 in {(1.0 / chance).to_fixed(0)}" }
}

fn flagged_corrections(outcome: Reconciliation) -> Text {
  figures = outcome.figures + outcome.overruns.map(overrun => overrun.figure)
  rows = figures.flat_map(figure => {
    figure.entries.filter(entry => entry.is_flagged).map(entry => flagged_row(figure, entry))
  })

  figure_table(
    outcome,
    "Corrections beyond the permitted uncertainty",
    rows,
    ">correction|>permitted|source",
  )
}

fn flagged_row(figure: Figure, entry: Entry) -> List<Text> {
  [
    figure.name,
    exact(entry.original.recorded()),
    adjusted(entry.original),
    correction(entry),
    exact(entry.permitted),
    entry.original.source,
  ]
}

fn vat_balances(outcome: Reconciliation) -> Text {
  rows = outcome.balances.filter(each => each.balance.scope.kind == :vat).map(each => {
    balance = each.balance
    scope = balance.scope
    liters = [
      balance.opening,
      balance.inflow,
      balance.outflow,
      balance.loss,
      balance.unexplained,
      balance.closing,
    ]
    balance_row([scope.name, scope.start_text(), scope.end_text()], liters, each.is_in_doubt)
  })

  section("Vat balances", rows, vat_headings)
}

fn stock_table(stock: Stock) -> Text {
  rows = stock.vats.map(vat => {
    stock_row([vat.scope.name, vat.scope.start_text(), vat.scope.end_text()], vat.line)
  })

  section("Stock account", rows + [stock_row(["all vats", "", ""], stock.all_vats)], vat_headings)
}

fn stock_row(take labels: List<Text>, line: Line) -> List<Text> {
  if line.volumes is some(volumes) {
    return balance_row(labels, volumes.columns(), line.is_in_doubt)
  }

  labels.grow_by(6, "?")
  labels.push(if line.is_in_doubt { "withheld, in doubt" } else { "withheld" })
  labels
}

fn transfer_balances(outcome: Reconciliation) -> Text {
  rows = outcome.balances.filter(each => each.balance.scope.kind == :transfer).map(each => {
    balance = each.balance
    liters = [balance.inflow, balance.loss, balance.unexplained, balance.outflow]
    balance_row([balance.scope.name, balance.scope.start_text()], liters, each.is_in_doubt)
  })

  section("Transfers", rows, "transfer|time|>sent|>loss|>unexplained|>received")
}

fn balance_row(take labels: List<Text>, liters: [Int], is_in_doubt: Bool) -> List<Text> {
  labels.append(liters.map(volume => "{volume}"))
  if is_in_doubt { labels.push("in doubt") }
  labels
}

fn all_volumes(outcome: Reconciliation) -> Text {
  var rows = List<List<Text>>()
  for quantity, figure in outcome.figures {
    volume = if figure.volume is some(liters) { "{liters}" } else { "?" }
    if figure.entries.is_empty() {
      rows.push([figure.name, "", "", "", volume, "", "not measured"])
    }

    for index, entry in figure.entries {
      notes = [
        if entry.is_flagged { "FLAGGED" } else { "" },
        outcome.standing(MeasurementId { quantity, index }).note,
      ]
      rows.push([
        figure.name,
        exact(entry.original.recorded()),
        adjusted(entry.original),
        exact(entry.original.uncertainty),
        volume,
        correction(entry),
        entry.original.source,
        notes.filter(note => not note.is_empty()).join(", "),
      ])
    }
  }

  figure_table(
    outcome,
    "Readings and reconciled volumes",
    rows,
    ">±|>reconciled|>correction|source",
  )
}

fn exact(liters: Liters) -> Text { liters.text().without_trailing_zeros() }

fn adjusted(original: Measurement) -> Text { exact(original.adjusted() else return "") }

fn correction(entry: Entry) -> Text {
  liters = entry.correction else return "?"
  if liters > 0 { "+{exact(liters)}" } else { exact(liters) }
}

// Each row begins with a quantity, what was recorded and what that was adjusted to. The last of
// those is left out unless some figure, in any table, is adjusted.
fn figure_table(
  outcome: Reconciliation,
  title: Str,
  take rows: List<List<Text>>,
  more_headings: Str,
) -> Text {
  is_any_adjusted = outcome.figures.any(
    figure => figure.entries.any(entry => entry.original.adjusted() is not none)
  )
  if is_any_adjusted {
    return section(title, rows, "quantity|>recorded|>adjusted|{more_headings}")
  }

  for edit row in rows { row.remove(2) }
  section(title, rows, "quantity|>recorded|{more_headings}")
}

fn section(title: Str, rows: [List<Text>], headings: Str = "") -> Text {
  if rows.is_empty() { "" } else { titled_table(title, rows, headings) }
}

// A heading that begins with > is aligned right.
fn titled_table(title: Str, rows: [List<Text>], headings: Str) -> Text {
  columns = headings.split('|').list()
  alignments: List<Align> = columns.map(name => if name.starts_with(">") { :right } else { :left })
  var lines = copy rows
  if not headings.is_empty() {
    lines.insert(0, columns.map(name => "{name.trim_prefix(">")}"))
  }

  var text = "{title}\n"
  for line in unicode.format_table(lines, alignments).lines() { text.add("  {line.trim_end()}\n") }
  text
}
