// The stock account: a line for each vat, and one for them all. It only adds up published liters.

import ./cellar { Scope, Vat }
import ./reconcile { Published, Reconciliation }

pub data Stock { vats: List<VatLine>, all_vats: Line }
pub data VatLine { scope: Scope, line: Line }

// A line has no volumes if it's withheld, because it would take in an undetermined quantity.
pub data Line { volumes: Volumes?, is_in_doubt: Bool }

pub type Volumes {
  pub readonly opening: Int,
  pub readonly inflow: Int = 0,
  pub readonly outflow: Int = 0,
  pub readonly loss: Int = 0,
  pub readonly unexplained: Int = 0,
  pub readonly closing: Int,
}
  claim @opening + @inflow - @outflow - @loss - @unexplained == @closing

pub fn Volumes.columns(self) -> List<Int> {
  [@opening, @inflow, @outflow, @loss, @unexplained, @closing]
}

pub fn stock_account(vats: [Vat], outcome: Reconciliation) -> Stock {
  lines = vats.map(vat => vat_line(vat, outcome))
  Stock { vats: lines, all_vats: total_line(lines) }
}

fn vat_line(vat: Vat, outcome: Reconciliation) -> VatLine {
  if vat.only_level is some(level) {
    volumes =
      outcome.figures[level].volume.map(liters => Volumes { opening: liters, closing: liters })
    return VatLine {
      scope: vat.scope,
      line: Line { volumes, is_in_doubt: outcome.is_in_doubt[level] },
    }
  }

  own = outcome.balances.filter(each => {
    each.balance.scope.kind == :vat and each.balance.scope.name == vat.scope.name
  })

  if own.is_empty() {
    return VatLine { scope: vat.scope, line: Line { volumes: none, is_in_doubt: false } }
  }

  (first, last) = (own[0].balance, own[own.size - 1].balance)
  VatLine {
    scope: Scope { ..vat.scope, from: first.scope.from, to: last.scope.to },
    line: Line { volumes: end_to_end(own), is_in_doubt: own.any(each => each.is_in_doubt) },
  }
}

// Returns none if a balance between two of them is withheld. That goes by the times, since wine may
// have come and gone in the gap even if the levels on both sides of it are the same.
fn end_to_end(balances: [Published]) -> Volumes? {
  first = balances[0].balance
  var total = Volumes { opening: first.opening, closing: first.opening }
  for at, Published { balance, .. } in balances {
    if at > 0 and balance.scope.from != balances[at - 1].balance.scope.to { return none }
    if balance.opening != total.closing { panic("a balance opens with what the last closed with") }
    total = Volumes {
      opening: total.opening,
      inflow: total.inflow + balance.inflow,
      outflow: total.outflow + balance.outflow,
      loss: total.loss + balance.loss,
      unexplained: total.unexplained + balance.unexplained,
      closing: balance.closing,
    }
  }

  total
}

fn total_line(vats: [VatLine]) -> Line {
  Line { volumes: side_by_side(vats), is_in_doubt: vats.any(vat => vat.line.is_in_doubt) }
}

// Returns none if any line is withheld, since the sum of the others isn't that of all the vats.
fn side_by_side(vats: [VatLine]) -> Volumes? {
  var total = Volumes { opening: 0, closing: 0 }
  for vat in vats {
    volumes = try vat.line.volumes
    total = Volumes {
      opening: total.opening + volumes.opening,
      inflow: total.inflow + volumes.inflow,
      outflow: total.outflow + volumes.outflow,
      loss: total.loss + volumes.loss,
      unexplained: total.unexplained + volumes.unexplained,
      closing: total.closing + volumes.closing,
    }
  }

  total
}
