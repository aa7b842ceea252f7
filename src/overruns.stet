// Judges each spread loss as a whole. What its n parts are permitted adds up to √n times what the
// row itself is, so a slow leak could pass in every one of them. The same goes for a vat's n rows.

import ./ledger { Figure, Permit, figure_of }
import ./network { Quantity, outside, to_float }
import ./rounding { nearest_liter }
import ./spreads { Part, Spread, Spreads }

// A spread loss that's flagged, and the losses of the balances that it falls in.
pub data Overrun { figure: Figure, losses: Set<Size> }

pub fn covers(overruns: [Overrun], loss: Size) -> Bool {
  overruns.any(overrun => overrun.losses.has(loss))
}

// The totals follow the rows, so that what's unexplained under a flagged row isn't counted again.
pub fn find_overruns(
  spreads: Spreads,
  figures: [Figure],
  exact: [F64],
  permit: Permit,
) -> List<Overrun> {
  rows = spreads.rows.filter_map(row => overrun_of(row, [], figures, exact, permit))
  totals = spreads.totals.filter_map(total => overrun_of(total, rows, figures, exact, permit))
  rows + totals + spreads.unstated.filter_map(each => overrun_of(each, [], figures, exact, permit))
}

// This goes by the `exact` volumes, since the roundings of many parts could add up to a flag.
fn overrun_of(
  spread: Spread,
  earlier: [Overrun],
  figures: [Figure],
  exact: [F64],
  permit: Permit,
) -> Overrun? {
  Spread { expected, parts, .. } = spread
  remaining = parts.filter(part => not covers(earlier, part.loss))
  total = to_float(expected.liters) + remaining.sum(part => absorbed(part, figures, exact))
  name = spread.name()
  row = Quantity { from: outside, to: outside, measurements: [expected], is_loss: true, name }
  figure = figure_of(row, nearest_liter(total), permit)
  if not figure.entries[0].is_flagged { return none }
  Overrun { figure, losses: Set.of(parts.map(part => part.loss)) }
}

// The liters beyond what's expected that a part would pass as ordinary loss, if judged alone.
fn absorbed(part: Part, figures: [Figure], exact: [F64]) -> F64 {
  figure = figures[part.loss]
  entry = figure.entries[0]
  if figure.volume is none or entry.is_flagged { return 0.0 }
  part.variance_share * (exact[part.loss] - to_float(entry.original.liters))
}
