// Finds the expected losses that overruns.stet judges as a whole, over several balances or rows.
//
// Each is cut down to the balances whose loss is checked. The others can't show a leak, so their
// share of the uncertainty would only hide one.

import ./cellar { Account, Cellar, no_loss }
import ./network { Measurement, combined }
import ./records { Loss }
import ./scope { Scope }
import ./shares { cut_down, falls_in, variance_in }

pub data Spreads {
  rows: List<Spread> = [],      // Each row of losses.csv that falls in several balances.
  totals: List<Spread> = [],    // Each vat's spread rows together.
  unstated: List<Spread> = [],  // Each vat's balances that have no loss stated.
}

pub data Spread { scope: Scope, row_count: Size, expected: Measurement, parts: List<Part> }

// A balance's loss. Where rows overlap, its correction is shared among them by variance.
pub data Part { loss: Size, variance_share: F64 }

pub fn Spread.name(self) -> Text {
  "{if @row_count > 1 { "losses" } else { "loss" }} spread over {@scope.title()}"
}

// One vat's balances whose loss is checked.
type CheckedBalances {
  scopes: List<Scope>,
  losses: List<Size>,
  variances: List<F64>,  // That of all the vat's rows, in each.
}

pub fn find_spreads(cellar: Cellar, is_checked: fn(Size) -> Bool) -> Spreads {
  var spreads = Spreads {}
  for _, timeline in cellar.timelines {
    accounts = cellar.accounts_of(timeline).filter(account => is_checked(account.loss))
    balances = CheckedBalances.new(accounts, timeline.losses)
    var totaled = List<Loss>()
    for row in timeline.losses {
      part_count = balances.scopes.count(scope => falls_in(row, scope))
      if part_count > 1 { spreads.rows.push(balances.spread_of([row])) }

      // Losses that happen at once are left out, or a rough figure for the lees would hide a leak.
      if part_count > 0 and row.to > row.from { totaled.push(row) }
    }

    if totaled.size > 1 { spreads.totals.push(balances.spread_of(totaled)) }
    if balances.unstated() is some(spread) { spreads.unstated.push(spread) }
  }

  spreads
}

fn CheckedBalances.new(accounts: [Account], rows: [Loss]) -> CheckedBalances {
  scopes = accounts.map(account => account.scope)
  losses = accounts.map(account => account.loss)
  CheckedBalances { variances: variances_in(rows, scopes), scopes, losses }
}

fn variances_in(rows: [Loss], scopes: [Scope]) -> List<F64> {
  scopes.map(scope => rows.sum(row => variance_in(row, scope)))
}

// One row, or several added up.
fn CheckedBalances.spread_of(self, whole_rows: [Loss]) -> Spread {
  rows = whole_rows.map(row => cut_down(row, @scopes))
  (from, to) = (rows.map(row => row.from).min(), rows.map(row => row.to).max())
  expected = Measurement {
    liters: rows.sum(row => row.expected.liters),
    uncertainty: combined(rows.map(row => row.expected.uncertainty)),
    source: if rows.size == 1 { rows[0].expected.source } else { "losses.csv, {rows.size} rows" },
  }

  var parts = List<Part>()
  for at, variance in variances_in(whole_rows, @scopes) {
    if variance > 0.0 {
      parts.push(Part { loss: @losses[at], variance_share: variance / @variances[at] })
    }
  }

  Spread { scope: Scope { ..@scopes[0], from, to }, row_count: rows.size, expected, parts }
}

// Every row has some uncertainty, so a balance with no variance is under none of them.
fn CheckedBalances.unstated(self) -> Spread? {
  bare = List.filled_by(@scopes.size, at => at).filter(at => @variances[at] == 0.0)
  if bare.size < 2 { return none }
  scope = Scope { ..@scopes[bare[0]], to: @scopes[bare[bare.size - 1]].to }
  parts = bare.map(at => Part { loss: @losses[at], variance_share: 1.0 })
  Spread { scope, row_count: 0, expected: no_loss, parts }
}
