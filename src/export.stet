// The reports as JSON, for other programs. Each has all that its text has.

import format { Flat }
import json { Json }
import ./instruments { Assessment, Offset }
import ./ledger { Entry, Figure }
import ./network { Liters, Measurement, MeasurementId }
import ./reconcile { Published, Reconciliation, Standing }
import ./scope { Kind, Scope }
import ./sheet { time_text }
import ./stock { Line, Stock }
import ./suspects { Suspect }

data Document {
  disagreements: List<List<SuspectJson>>,
  pairings: List<PairingJson>,
  balances: List<BalanceJson>,
  withheld: List<ScopeJson>,
  quantities: List<QuantityJson>,
  flagged_spread_losses: List<QuantityJson>,
  stock: StockJson?,
}

// This is a record of its own so that `adjusted` is left out, where others' fields would be null.
data Recorded { recorded: Liters, adjusted: Liters? }

data SuspectJson { quantity: Text, source: Text, figure: Flat<Recorded>, implied: Int, chance: F64 }
data PairingJson { disagreements: List<Size>, suspects: List<SuspectJson> }
data ScopeJson { kind: Kind, name: Text, from: Text?, to: Text? }

data BalanceJson {
  of: ScopeJson,
  opening: Int,
  inflow: Int,
  outflow: Int,
  loss: Int,
  unexplained: Int,
  closing: Int,
  in_doubt: Bool,
}

data QuantityJson { name: Text, reconciled: Int?, measurements: List<MeasurementJson> }

data MeasurementJson {
  source: Text,
  figure: Flat<Recorded>,
  uncertainty: Liters,
  correction: Liters?,
  permitted: Liters,
  flagged: Bool,
  standing: Standing,
}

data StockJson { vats: List<VatLineJson>, all_vats: LineJson }
data VatLineJson { vat: Text, from: Text?, to: Text?, line: Flat<LineJson> }

data LineJson {
  opening: Int?,
  inflow: Int?,
  outflow: Int?,
  loss: Int?,
  unexplained: Int?,
  closing: Int?,
  in_doubt: Bool,
}

data InstrumentsDocument { instruments: List<InstrumentJson> }

data InstrumentJson {
  instrument: Text,
  figures: Size,
  percent: Offset? = none,
  verdict: Text,
  rivals: List<Text> = [],
}

Document is Json
InstrumentsDocument is Json
InstrumentJson is Json { writes_null = true }
ScopeJson is Json { writes_null = true }
QuantityJson is Json { writes_null = true }
MeasurementJson is Json { writes_null = true }
VatLineJson is Json { writes_null = true }
LineJson is Json { writes_null = true }

pub fn json_report(outcome: Reconciliation, stock: Stock? = none) -> Text {
  document = Document {
    disagreements: outcome.groups.map(group => group.map(each => suspect_json(outcome, each))),
    pairings: outcome.pairs.map(pair => pairing_json(outcome, pair.disagreements, pair.suspects))
      + outcome.both_ends.map(ends => pairing_json(outcome, [ends.disagreement], ends.suspects)),
    balances: outcome.balances.map(each => balance_json(each)),
    withheld: outcome.withheld.map(scope => scope_json(scope)),
    quantities: List.filled_by(outcome.figures.size, at => quantity_json(outcome, at)),
    flagged_spread_losses: outcome.overruns.map(overrun => overrun_json(overrun.figure)),
    stock: stock.map(account => stock_json(account)),
  }

  "{json.pretty(json.encode(document))}\n"
}

pub fn json_instruments(assessments: [Assessment]) -> Text {
  "{json.pretty(json.encode(InstrumentsDocument { instruments: assessments.map(instrument_json) }))}\n"
}

fn instrument_json(assessment: Assessment) -> InstrumentJson {
  (instrument, figures) = (assessment.name, assessment.figure_count)
  match assessment.verdict {
    :off(percent, rivals) => InstrumentJson { instrument, figures, percent, verdict: "off", rivals }
    :no_sign => InstrumentJson { instrument, figures, verdict: "no_sign" }
    :unchecked => InstrumentJson { instrument, figures, verdict: "unchecked" }
  }
}

// The JSON has one list for the pairs of faults, and for the transfers that are wrong at both ends.
fn pairing_json(
  outcome: Reconciliation,
  disagreements: [Size],
  suspects: [Suspect],
) -> PairingJson {
  PairingJson { disagreements, suspects: suspects.map(each => suspect_json(outcome, each)) }
}

fn suspect_json(outcome: Reconciliation, suspect: Suspect) -> SuspectJson {
  original = outcome.entry(suspect.id).original
  SuspectJson {
    quantity: outcome.figures[suspect.id.quantity].name,
    source: original.source,
    figure: recorded_json(original),
    implied: suspect.implied,
    chance: suspect.chance,
  }
}

fn recorded_json(original: Measurement) -> Flat<Recorded> {
  Flat(Recorded { recorded: original.recorded(), adjusted: original.adjusted() })
}

fn scope_json(scope: Scope) -> ScopeJson {
  ScopeJson {
    kind: scope.kind,
    name: scope.name,
    from: scope.from.map(time => time_text(time)),
    to: scope.to.map(time => time_text(time)),
  }
}

fn balance_json(published: Published) -> BalanceJson {
  balance = published.balance
  BalanceJson {
    of: scope_json(balance.scope),
    opening: balance.opening,
    inflow: balance.inflow,
    outflow: balance.outflow,
    loss: balance.loss,
    unexplained: balance.unexplained,
    closing: balance.closing,
    in_doubt: published.is_in_doubt,
  }
}

fn stock_json(stock: Stock) -> StockJson {
  vats = stock.vats.map(vat => {
    ScopeJson { name, from, to, .. } = scope_json(vat.scope)
    VatLineJson { vat: name, from, to, line: Flat(line_json(vat.line)) }
  })

  StockJson { vats, all_vats: line_json(stock.all_vats) }
}

fn line_json(line: Line) -> LineJson {
  LineJson {
    opening: line.volumes?.opening,
    inflow: line.volumes?.inflow,
    outflow: line.volumes?.outflow,
    loss: line.volumes?.loss,
    unexplained: line.volumes?.unexplained,
    closing: line.volumes?.closing,
    in_doubt: line.is_in_doubt,
  }
}

fn quantity_json(outcome: Reconciliation, quantity: Size) -> QuantityJson {
  figure = outcome.figures[quantity]
  measurements = List.filled_by(figure.entries.size, index => {
    measurement_json(figure.entries[index], outcome.standing(MeasurementId { quantity, index }))
  })

  QuantityJson { name: figure.name, reconciled: figure.volume, measurements }
}

fn overrun_json(figure: Figure) -> QuantityJson {
  measurements = figure.entries.map(entry => measurement_json(entry, :checked))
  QuantityJson { name: figure.name, reconciled: figure.volume, measurements }
}

fn measurement_json(entry: Entry, standing: Standing) -> MeasurementJson {
  MeasurementJson {
    source: entry.original.source,
    figure: recorded_json(entry.original),
    uncertainty: entry.original.uncertainty,
    correction: entry.correction,
    permitted: entry.permitted,
    flagged: entry.is_flagged,
    standing,
  }
}
