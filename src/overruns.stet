// Judges each spread loss as a whole. What its n parts are permitted adds up to √n times what the
// row itself is, so a slow leak could pass in every one of them.

import ./cellar { Part, Spread }
import ./ledger { Figure, Permit, figure_of }
import ./network { Quantity, outside, to_float }

// A spread loss that's flagged, and the losses of the balances that it falls in.
pub data Overrun { figure: Figure, losses: List<Size> }

pub fn covers(overruns: [Overrun], loss: Size) -> Bool {
  overruns.any(overrun => overrun.losses.has(loss))
}

// This goes by the `exact` volumes, since the roundings of many parts could add up to a flag.
pub fn find_overruns(
  spreads: [Spread],
  figures: [Figure],
  exact: [F64],
  permit: Permit,
) -> List<Overrun> {
  spreads.filter_map(spread => {
    Spread { name, expected, parts } = spread
    total = to_float(expected.liters) + parts.sum(part => absorbed(part, figures, exact))
    volume = total.round().to_int() else panic("a volume is a finite number")
    row = Quantity { from: outside, to: outside, measurements: [expected], is_loss: true, name }
    figure = figure_of(row, volume, permit)
    if not figure.entries[0].is_flagged { return none }
    Overrun { figure, losses: parts.map(part => part.loss) }
  })
}

// The liters beyond what's expected that a part would pass as ordinary loss, if judged alone.
fn absorbed(part: Part, figures: [Figure], exact: [F64]) -> F64 {
  figure = figures[part.loss]
  if figure.volume is none { return 0.0 }
  entry = figure.entries[0]
  expected = to_float(entry.original.liters)
  ordinary = if entry.is_flagged { expected.round() } else { exact[part.loss] }
  part.share * (ordinary - expected)
}
