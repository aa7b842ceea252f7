// Shares out the rows of losses.csv among a vat's balances, by time.

import ./network { Liters, Measurement, to_float }
import ./records { Loss, least_uncertainty }
import ./scope { Scope }

// How many of a period's seconds have passed by the start of a balance, by its end, and in all.
pub type Overlap { before: Int, after: Int, whole: Int }

// A period that's only a moment counts as taking a second.
pub fn Overlap.new(from: Moment, to: Moment, scope: Scope) -> Overlap {
  Overlap {
    before: if scope.from is some(start) { seconds_done(from, to, start) } else { 0 },
    after: seconds_done(from, to, scope.to else to),
    whole: seconds_done(from, to, to),
  }
}

fn seconds_done(from: Moment, to: Moment, time: Moment) -> Int {
  if time >= to { return max((to - from).seconds(), 1) }
  if time <= from { 0 } else { (time - from).seconds() }
}

pub fn Overlap.is_empty(self) -> Bool { @after == @before }

// The balance's share of an amount that's spread evenly over the period.
pub fn Overlap.share_of(self, amount: F64) -> F64 { amount * F64(@after - @before) / F64(@whole) }

pub fn falls_in(row: Loss, scope: Scope) -> Bool { not Overlap(row.from, row.to, scope).is_empty() }

// Rounding the running total puts every milliliter in some balance.
fn liters_in(row: Loss, scope: Scope) -> Liters {
  Overlap { before, after, whole } = Overlap(row.from, row.to, scope)
  liters_by(row, after, whole) - liters_by(row, before, whole)
}

fn liters_by(row: Loss, seconds: Int, whole: Int) -> Liters {
  row.expected.liters.mul_div(seconds, whole, :half_up)
    else panic("a share is no more than the whole")
}

// A row's variance is shared out as its liters are, so that its parts together have the stated
// uncertainty.
pub fn variance_in(row: Loss, scope: Scope) -> F64 {
  Overlap(row.from, row.to, scope).share_of(to_float(row.expected.uncertainty).powi(2))
}

fn uncertainty_of(variance: F64) -> Liters {
  max(Liters.from_float(variance.sqrt(), :half_up) else panic("it's in range"), least_uncertainty)
}

// Adds up the parts of a vat's rows that fall in one balance.
pub fn expected_in(rows: [Loss], scope: Scope) -> Measurement? {
  own = rows.filter(row => falls_in(row, scope))
  if own.is_empty() { return none }
  Measurement {
    liters: own.sum(row => liters_in(row, scope)),
    uncertainty: uncertainty_of(own.sum(row => variance_in(row, scope))),
    source: own.map(row => row.expected.source).join(" + "),
  }
}

// As much of a row as falls in some balances, from its first part there to its last.
pub fn cut_down(row: Loss, scopes: [Scope]) -> Loss {
  own = scopes.filter(scope => falls_in(row, scope))
  Loss {
    vat: row.vat,
    from: max(own[0].from else row.from, row.from),
    to: min(own[own.size - 1].to else row.to, row.to),
    expected: Measurement {
      liters: own.sum(scope => liters_in(row, scope)),
      uncertainty: uncertainty_of(own.sum(scope => variance_in(row, scope))),
      source: row.expected.source,
    },
  }
}
