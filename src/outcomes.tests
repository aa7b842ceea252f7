// Reconciles some rows, and reads the outcome, for the other tests.

import ./ledger { Permit }
import ./reconcile { Reconciliation, reconcile }
import ./samples { cellar_of, usual_instruments }

pub fn reconciled(
  readings: Str,
  transfers: Str = "",
  losses: Str = "",
  instruments: Str = usual_instruments,
  permit: Permit = 3,
) -> Reconciliation {
  reconcile(cellar_of(readings, transfers, losses, instruments), permit)
}

// The quantities that each disagreement names.
pub fn suspect_names(outcome: Reconciliation) -> List<List<Text>> {
  outcome.groups.map(group => group.map(suspect => outcome.figures[suspect.id.quantity].name))
}

// The vats' out, loss and unexplained, added up.
pub fn declared(outcome: Reconciliation) -> List<Int> {
  vats = outcome.balances.map(each => each.balance).filter(each => each.scope.kind == :vat)
  [vats.sum(each => each.outflow), vats.sum(each => each.loss), vats.sum(each => each.unexplained)]
}
