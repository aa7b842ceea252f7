// Takes a cellar through the fit, the search for suspects and the rounding, to what's published.

import ./cellar { Account, Cellar, Scope, Spreads }
import ./fit { Fit }
import ./ledger {
  Balance, Entry, Figure, Permit, balance_of, figure_of, is_drawn_from, is_judged_by, is_known,
  is_permitted, leads_to,
}
import ./network { Liters, MeasurementId }
import ./overruns { Overrun, covers, find_overruns }
import ./rounding { nearest_liter, round_balanced }
import ./suspects { Findings, Pairing, Suspect, investigate }

pub data Reconciliation {
  figures: List<Figure>,    // One for each of the cellar's quantities.
  is_in_doubt: List<Bool>,  // For each of those, whether it has a suspect or a flag.
  overruns: List<Overrun>,
  balances: List<Published>,
  withheld: List<Scope>,  // The balances that have an undetermined quantity.
  groups: List<List<Suspect>>,
  pairings: List<Pairing>,
  standings: Map<MeasurementId, Standing>,
}

// A balance is in doubt if it has a suspect measurement or a flagged correction.
pub data Published { balance: Balance, is_in_doubt: Bool }

pub table Standing | note: Str {
  checked          | ""
  unchecked        | "unchecked"  // Nothing else bears on it, so an error in it wouldn't show.
  held_at_zero     | "held at zero"
  suspect          | "suspect"
  set_aside        | "suspect, set aside"
}

pub spec fn unknown_scopes(accounts: [Account], figures: [Figure]) -> [Scope] {
  accounts.filter(account => not is_known(account, figures)).map(account => account.scope)
}

// There's one balance for each account whose volumes are known, in order.
pub spec fn are_balances_of(
  balances: [Published],
  cellar: Cellar,
  figures: [Figure],
  overruns: [Overrun],
  permit: Int,
) -> Bool {
  known = cellar.accounts.filter(account => is_known(account, figures))
  balances.size == known.size and every at, account in known {
    is_balance_of(balances[at].balance, account, cellar, figures, overruns, permit)
  }
}

// It's made of the account's published volumes, and judged by the account's own expected loss.
pub spec fn is_balance_of(
  balance: Balance,
  account: Account,
  cellar: Cellar,
  figures: [Figure],
  overruns: [Overrun],
  permit: Int,
) -> Bool {
  is_drawn_from(balance, account, figures)
    and account.loss < cellar.quantities.size
    and cellar.quantities[account.loss].measurements.first() is some(expected)
    and is_judged_by(balance, expected, permit, covers(overruns, account.loss))
}

pub fn reconcile(cellar: Cellar, permit: Permit) -> Reconciliation {
  // Every measurement is published, as it was read.
  claim result.figures.size == cellar.quantities.size
  claim every at, figure in result.figures {
    measurements = cellar.quantities[at].measurements
    figure.name == cellar.quantities[at].name
      and figure.entries.size == measurements.size
      and every index, entry in figure.entries { entry.original == measurements[index] }
  }

  // The corrections and flags follow from the published volumes, and from what the caller permits.
  claim every figure in result.figures {
    every entry in figure.entries {
      leads_to(entry, figure.volume)
        and entry.is_flagged
          == (figure.volume is some(v) and not is_permitted(v, entry.original, permit))
    }
  }

  // An account is withheld if it has an undetermined quantity, and otherwise it's published.
  claim result.withheld == unknown_scopes(cellar.accounts, result.figures)
  claim are_balances_of(result.balances, cellar, result.figures, result.overruns, permit)

  // No level or transfer is said to have been less than nothing.
  claim every group in result.groups {
    every suspect in group {
      cellar.quantities[suspect.id.quantity].is_loss or suspect.implied >= 0
    }
  }

  claim every pairing in result.pairings {
    every suspect in pairing.suspects {
      cellar.quantities[suspect.id.quantity].is_loss or suspect.implied >= 0
    }
  }

  network = cellar.network()
  findings = investigate(network)
  standings = find_standings(cellar, findings)
  spreads =
    cellar.spreads(loss => standings.get(MeasurementId { quantity: loss, index: 0 }) != :unchecked)
  sums = sums_to_round(cellar, spreads, findings.fitted, permit)
  whole = round_balanced(network, findings.fitted.volumes, sums)
  volumes: List<Int?> = List.filled_by(whole.size, at => {
    if findings.fitted.is_determined[at] { whole[at] } else { none }
  })

  figures = List.filled_by(
    cellar.quantities.size,
    at => figure_of(cellar.quantities[at], volumes[at], permit),
  )

  var is_in_doubt = figures.map(figure => figure.entries.any(entry => entry.is_flagged))
  for id, standing in standings {
    if standing is :suspect | :set_aside { is_in_doubt[id.quantity] = true }
  }

  overruns = find_overruns(spreads, figures, findings.fitted.volumes, permit)
  var balances = List<Published>(), withheld = List<Scope>(), excesses = Map<Text?, Liters>()
  for account in cellar.accounts {
    expected_loss = cellar.quantities[account.loss].measurements[0]
    is_in_overrun = covers(overruns, account.loss)
    edit excess = excesses.get_or_insert(account.scope.vat(), 0)
    closed = balance_of(account, figures, expected_loss, permit, is_in_overrun, edit excess)
    if closed is some(balance) {
      has_doubtful_term = terms(account).any(at => is_in_doubt[at])
      balances.push(Published { balance, is_in_doubt: is_in_overrun or has_doubtful_term })
    } else {
      withheld.push(account.scope)
    }
  }

  Reconciliation {
    figures,
    is_in_doubt,
    overruns,
    balances,
    withheld,
    groups: findings.groups,
    pairings: findings.pairings,
    standings,
  }
}

// The published losses of each vat and of the transfers. Then the ordinary ones among those, or
// rounding could move liters to them from the unexplained. Which are ordinary depends on the
// rounding, so this goes by a draft in the nearest liters.
fn sums_to_round(
  cellar: Cellar,
  spreads: Spreads,
  fitted: Fit,
  permit: Permit,
) -> List<List<Size>> {
  draft = List.filled_by(cellar.quantities.size, at => {
    volume = if fitted.is_determined[at] { some(nearest_liter(fitted.volumes[at])) } else { none }
    figure_of(cellar.quantities[at], volume, permit)
  })

  overruns = find_overruns(spreads, draft, fitted.volumes, permit)
  published = cellar.accounts.filter(account => terms(account).all(at => fitted.is_determined[at]))
  ordinary = published.filter(account => {
    not draft[account.loss].entries[0].is_flagged and not covers(overruns, account.loss)
  })

  losses_by_vat(published) + losses_by_vat(ordinary)
}

fn losses_by_vat(accounts: [Account]) -> List<List<Size>> {
  var losses = Map<Text?, List<Size>>()
  for account in accounts {
    losses.get_or_insert(account.scope.vat(), []).push(account.loss)
  }

  losses.values()
}

fn terms(account: Account) -> List<Size> {
  levels = [account.opening, account.closing].filter_map(level => level)
  levels + account.inflows + account.outflows + [account.loss]
}

fn find_standings(cellar: Cellar, findings: Findings) -> Map<MeasurementId, Standing> {
  var standings = Map<MeasurementId, Standing>()
  for quantity in 0..cellar.quantities.size {
    for index in 0..cellar.quantities[quantity].measurements.size {
      id = MeasurementId { quantity, index }
      standings[id] = if findings.fitted.held.has(quantity) {
        :held_at_zero
      } else if findings.fitted.checks.has(id) {
        :checked
      } else {
        :unchecked
      }
    }
  }

  for suspects in findings.groups + findings.pairings.map(pairing => pairing.suspects) {
    for suspect in suspects { standings[suspect.id] = :suspect }
  }

  for group in findings.groups { standings[group[0].id] = :set_aside }
  standings
}

pub fn Reconciliation.entry(self, id: MeasurementId) -> read Entry {
  @figures[id.quantity].entries[id.index]
}

pub fn Reconciliation.standing(self, id: MeasurementId) -> Standing {
  @standings.get(id) else panic("every measurement has a standing")
}

pub fn Reconciliation.flagged_count(self) -> Int {
  @figures.sum(figure => figure.entries.count(entry => entry.is_flagged)) + @overruns.size
}

pub fn Reconciliation.needs_attention(self) -> Bool {
  not @groups.is_empty() or @flagged_count() > 0
}
