// How far one instrument is known to have been off, and what that makes of its figures.

import ./network { Liters, Measurement }

pub type Percent = Decimal(3) where -50 <= it <= 50

// It read `percent` high, from `from` until just before `to`. A time that's none is no limit.
pub data Calibration { from: Moment?, to: Moment?, percent: Percent }

pub type Calibrations { rows: List<Calibration> = [] }
  claim every later, row in @rows {
    every earlier in 0..later { not overlap(@rows[earlier], row) }
  }

// The claims' own wording of the rules.
spec fn is_under(time: Moment, row: Calibration) -> Bool {
  not (row.from is some(from) and time < from) and not (row.to is some(to) and time >= to)
}

// It's recorded ÷ (1 + percent / 100), to the nearest milliliter, with halves up.
spec fn is_adjustment(adjusted: Liters, recorded: Liters, percent: Percent) -> Bool {
  divisor = 100_000 + percent.units
  -divisor < 2 * (adjusted.units * divisor - recorded.units * 100_000) <= divisor
}

pub fn Calibrations.new() -> Calibrations { Calibrations {} }

// Returns false, and adds nothing, if it overlaps an earlier row.
pub fn Calibrations.add(edit self, row: Calibration) -> Bool {
  claim result == not (old @rows).any(earlier => overlap(earlier, row))
  claim @rows == if result { old @rows + [row] } else { old @rows }

  if @rows.any(earlier => overlap(earlier, row)) { return false }
  @rows.push(row)
  true
}

pub fn Calibrations.apply(self, take figure: Measurement, time: Moment) -> Measurement {
  require figure.recorded() >= 0

  // The original is kept, and so is its uncertainty.
  claim result.recorded() == figure.recorded()
  claim result.uncertainty == figure.uncertainty and result.source == figure.source

  // Just a figure that's under a row is adjusted, and by that row alone.
  claim if not @rows.any(row => is_under(time, row)) { result == figure }
  claim every row in @rows {
    if is_under(time, row) {
      result.adjusted() == result.liters
        and is_adjustment(result.liters, figure.recorded(), row.percent)
    }
  }

  row = @rows.first_where(each => each.covers(time)) else return figure
  recorded = figure.recorded()
  liters = recorded.mul_div(100_000, 100_000 + row.percent.units, :half_up)
    else panic("a volume can be doubled")
  Measurement { ..figure, liters, unadjusted: recorded }
}

fn Calibration.covers(self, time: Moment) -> Bool {
  (@from else time) <= time and is_before(time, @to)
}

fn overlap(one: Calibration, other: Calibration) -> Bool {
  is_before(one.from, other.to) and is_before(other.from, one.to)
}

pub fn is_before(start: Moment?, end: Moment?) -> Bool {
  (start else return true) < (end else return true)
}
