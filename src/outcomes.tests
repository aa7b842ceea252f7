// Reconciles some rows, and reads the outcome, for the other tests.

import ./cellar { Cellar }
import ./ledger { Permit }
import ./reconcile { Published, Reconciliation, reconcile }
import ./samples { cellar_of, usual_instruments }

pub fn reconciled(
  readings: Str,
  transfers: Str = "",
  losses: Str = "",
  instruments: Str = usual_instruments,
  permit: Permit = 3,
) -> Reconciliation {
  reconcile(cellar_of(readings, transfers, losses, instruments), permit)
}

// The quantities that each disagreement names.
pub fn suspect_names(outcome: Reconciliation) -> List<List<Text>> {
  outcome.groups.map(group => group.map(suspect => outcome.figures[suspect.id.quantity].name))
}

// The vats' out, loss and unexplained, added up.
pub fn declared(outcome: Reconciliation) -> List<Int> {
  vats = outcome.balances.map(each => each.balance).filter(each => each.scope.kind == :vat)
  [vats.sum(each => each.outflow), vats.sum(each => each.loss), vats.sum(each => each.unexplained)]
}

// Each vat's published balances lose what the best fit says, and so do all the transfers.
pub fn expect_losses_to_add_up(cellar: Cellar, outcome: Reconciliation, best: [F64]) {
  var errors = Map<Text, F64>()
  for Published { balance, .. } in outcome.balances {
    account =
      cellar.accounts.first_where(each => each.scope == balance.scope) else panic("it has one")
    name = if balance.scope.kind == :vat { balance.scope.name[..] } else { "the transfers" }
    errors.get_or_insert(name, 0.0) += F64(balance.loss + balance.unexplained) - best[account.loss]
  }

  for _, error in errors { expect error.abs() <= 1.0 }
}
