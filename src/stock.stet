// The stock account: a line for each vat, and one for them all. It only adds up published liters.

import ./cellar { Vat }
import ./ledger { Balance }
import ./reconcile { Published, Reconciliation }
import ./scope { Scope }

pub data Stock { vats: List<VatLine>, all_vats: Line }
pub data VatLine { scope: Scope, line: Line }

// A line has no volumes if it's withheld, because it would take in an undetermined quantity.
pub data Line { volumes: Volumes?, is_in_doubt: Bool }

pub type Volumes {
  pub readonly opening: Int,
  pub readonly inflow: Int = 0,
  pub readonly outflow: Int = 0,
  pub readonly loss: Int = 0,
  pub readonly unexplained: Int = 0,
  pub readonly closing: Int,
}
  claim @opening + @inflow - @outflow - @loss - @unexplained == @closing

pub fn Volumes.columns(self) -> List<Int> {
  [@opening, @inflow, @outflow, @loss, @unexplained, @closing]
}

fn Volumes.plus(self, other: Volumes) -> Volumes {
  Volumes {
    opening: @opening + other.opening,
    inflow: @inflow + other.inflow,
    outflow: @outflow + other.outflow,
    loss: @loss + other.loss,
    unexplained: @unexplained + other.unexplained,
    closing: @closing + other.closing,
  }
}

// None is missing between the first and the last.
spec fn are_unbroken(balances: [Published]) -> Bool {
  every at in 1..balances.size {
    balances[at].balance.scope.from == balances[at - 1].balance.scope.to
  }
}

// It runs from the first one's `from` to the last one's `to`.
spec fn spans(scope: Scope, balances: [Published]) -> Bool {
  balances.size > 0
    and scope.from == balances[0].balance.scope.from
    and scope.to == balances[balances.size - 1].balance.scope.to
}

spec fn adds_up(volumes: Volumes, balances: [Published]) -> Bool {
  balances.size > 0
    and volumes.opening == balances[0].balance.opening
    and volumes.inflow == balances.sum(each => each.balance.inflow)
    and volumes.outflow == balances.sum(each => each.balance.outflow)
    and volumes.loss == balances.sum(each => each.balance.loss)
    and volumes.unexplained == balances.sum(each => each.balance.unexplained)
    and volumes.closing == balances[balances.size - 1].balance.closing
}

spec fn is_line_of_balances(
  line: Line,
  scope: Scope,
  balances: [Published],
  is_withheld: Bool,
) -> Bool {
  (line.volumes is none) == is_withheld
    and line.is_in_doubt == balances.any(each => each.is_in_doubt)
    and if line.volumes is some(volumes) {
      spans(scope, balances) and are_unbroken(balances) and adds_up(volumes, balances)
    }
}

spec fn is_line_of_level(line: Line, level: Int?, is_in_doubt: Bool) -> Bool {
  line.is_in_doubt == is_in_doubt and match line.volumes {
    some(volumes) => level == volumes.opening
      and level == volumes.closing
      and volumes.inflow == 0
      and volumes.outflow == 0
      and volumes.loss == 0
      and volumes.unexplained == 0
    none => level is none
  }
}

spec fn is_line_of(line: Line, vat: Vat, outcome: Reconciliation) -> Bool {
  is_withheld = outcome.withheld.any(scope => scope.kind == :vat and scope.name == vat.scope.name)
  own = outcome.balances.filter(each => {
    each.balance.scope.kind == :vat and each.balance.scope.name == vat.scope.name
  })

  if not is_withheld and vat.only_level is some(level) {
    level < outcome.figures.size
      and level < outcome.is_in_doubt.size
      and is_line_of_level(line, outcome.figures[level].volume, outcome.is_in_doubt[level])
  } else {
    is_line_of_balances(line, vat.scope, own, is_withheld)
  }
}

spec fn sums_columns(total: Volumes, vats: [VatLine]) -> Bool {
  total.opening == vats.sum(vat => vat.line.volumes?.opening else 0)
    and total.inflow == vats.sum(vat => vat.line.volumes?.inflow else 0)
    and total.outflow == vats.sum(vat => vat.line.volumes?.outflow else 0)
    and total.loss == vats.sum(vat => vat.line.volumes?.loss else 0)
    and total.unexplained == vats.sum(vat => vat.line.volumes?.unexplained else 0)
    and total.closing == vats.sum(vat => vat.line.volumes?.closing else 0)
}

pub fn stock_account(vats: [Vat], outcome: Reconciliation) -> Stock {
  // Each vat gets one line, in order, which is made of its own published liters. It has no numbers
  // if any of the vat's balances is withheld.
  claim result.vats.size == vats.size
  claim every at, vat in vats { is_line_of(result.vats[at].line, vat, outcome) }

  // A line spans all of its vat's records.
  claim every at, vat in vats { result.vats[at].scope == vat.scope }

  // The last line sums the others, and has no numbers exactly when one of them has none.
  claim (result.all_vats.volumes is none) == result.vats.any(vat => vat.line.volumes is none)
  claim if result.all_vats.volumes is some(total) { sums_columns(total, result.vats) }
  claim result.all_vats.is_in_doubt == result.vats.any(vat => vat.line.is_in_doubt)

  lines = vats.map(vat => VatLine { scope: vat.scope, line: vat_line(vat, outcome) })
  Stock { vats: lines, all_vats: total_line(lines) }
}

fn vat_line(vat: Vat, outcome: Reconciliation) -> Line {
  claim is_line_of(result, vat, outcome)

  own = outcome.balances.filter(each => is_of(each.balance.scope, vat))
  is_in_doubt = own.any(each => each.is_in_doubt)
  if outcome.withheld.any(scope => is_of(scope, vat)) { return Line { volumes: none, is_in_doubt } }

  level = vat.only_level else return Line { volumes: end_to_end(vat.scope, own), is_in_doubt }
  volumes =
    outcome.figures[level].volume.map(liters => Volumes { opening: liters, closing: liters })
  Line { volumes, is_in_doubt: outcome.is_in_doubt[level] }
}

fn is_of(scope: Scope, vat: Vat) -> Bool { scope.kind == :vat and scope.name == vat.scope.name }

fn end_to_end(scope: Scope, balances: [Published]) -> Volumes {
  claim spans(scope, balances) and are_unbroken(balances) and adds_up(result, balances)

  (first, last) = (balances[0].balance, balances[balances.size - 1].balance)
  if first.scope.from != scope.from or last.scope.to != scope.to {
    panic("a vat's balances cover all of its records")
  }

  var total = Volumes { opening: first.opening, closing: first.opening }
  for at, Published { balance, .. } in balances {
    if at > 0 and balance.scope.from != balances[at - 1].balance.scope.to {
      panic("a balance begins when the last one ended")
    }

    if balance.opening != total.closing { panic("a balance opens with what the last closed with") }
    Balance { opening, inflow, outflow, loss, unexplained, closing, .. } = balance
    sums = total.plus(Volumes { opening, inflow, outflow, loss, unexplained, closing })
    total = Volumes { ..sums, opening: first.opening, closing }
  }

  total
}

fn total_line(vats: [VatLine]) -> Line {
  Line { volumes: side_by_side(vats), is_in_doubt: vats.any(vat => vat.line.is_in_doubt) }
}

// Returns none if any line is withheld, since the sum of the others isn't that of all the vats.
fn side_by_side(vats: [VatLine]) -> Volumes? {
  claim (result is none) == vats.any(vat => vat.line.volumes is none)
  claim if result is some(volumes) { sums_columns(volumes, vats) }

  var total = Volumes { opening: 0, closing: 0 }
  for vat in vats { total = total.plus(try vat.line.volumes) }
  total
}
