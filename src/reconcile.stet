// Takes a cellar through the fit, the search for suspects and the rounding, to what's published.

import ./cellar { Account, Cellar }
import ./ledger {
  Balance, Entry, Figure, Permit, balance_of, is_drawn_from, is_judged_by, is_known, is_permitted,
  leads_to,
}
import ./loss_rounding { Rounded, kept_losses, round_fit }
import ./network { MeasurementId }
import ./overruns { Overrun, covers }
import ./scope { Scope }
import ./spreads { find_spreads }
import ./suspects { BothEnds, FaultPair, Findings, Suspect, investigate }

pub data Reconciliation {
  figures: List<Figure>,    // One for each of the cellar's quantities.
  is_in_doubt: List<Bool>,  // For each of those, whether it has a suspect or a flag.
  overruns: List<Overrun>,
  balances: List<Published>,
  withheld: List<Scope>,  // The balances that have an undetermined quantity.
  groups: List<List<Suspect>>,
  pairs: List<FaultPair>,
  both_ends: List<BothEnds>,
  standings: Map<MeasurementId, Standing>,
}

// A balance is in doubt if it has a suspect measurement or a flagged correction.
pub data Published { balance: Balance, is_in_doubt: Bool }

pub table Standing | note: Str {
  checked          | ""
  unchecked        | "unchecked"  // Nothing else bears on it, so an error in it wouldn't show.
  held_at_zero     | "held at zero"
  suspect          | "suspect"
  set_aside        | "suspect, set aside"
}

pub spec fn unknown_scopes(accounts: [Account], figures: [Figure]) -> [Scope] {
  accounts.filter(account => not is_known(account, figures)).map(account => account.scope)
}

// There's one balance for each account whose volumes are known, in order.
pub spec fn are_balances_of(
  balances: [Published],
  cellar: Cellar,
  figures: [Figure],
  overruns: [Overrun],
  permit: Int,
) -> Bool {
  known = cellar.accounts.filter(account => is_known(account, figures))
  balances.size == known.size and every at, account in known {
    is_balance_of(balances[at].balance, account, cellar, figures, overruns, permit)
  }
}

// It's made of the account's published volumes, and judged by the account's own expected loss.
pub spec fn is_balance_of(
  balance: Balance,
  account: Account,
  cellar: Cellar,
  figures: [Figure],
  overruns: [Overrun],
  permit: Int,
) -> Bool {
  is_drawn_from(balance, account, figures)
    and account.loss < cellar.quantities.size
    and cellar.quantities[account.loss].measurements.first() is some(expected)
    and is_judged_by(balance, expected, permit, covers(overruns, account.loss))
}

// Only a loss may be implied to be negative.
pub spec fn are_possible(suspects: [Suspect], cellar: Cellar) -> Bool {
  every suspect in suspects {
    at = suspect.id.quantity
    at < cellar.quantities.size and (cellar.quantities[at].is_loss or suspect.implied >= 0)
  }
}

pub fn reconcile(cellar: Cellar, permit: Permit) -> Reconciliation {
  // Every measurement is published, as it was read.
  claim result.figures.size == cellar.quantities.size
  claim every at, figure in result.figures {
    measurements = cellar.quantities[at].measurements
    figure.name == cellar.quantities[at].name
      and figure.entries.size == measurements.size
      and every index, entry in figure.entries { entry.original == measurements[index] }
  }

  // The corrections and flags follow from the published volumes, and from what the caller permits.
  claim every figure in result.figures {
    every entry in figure.entries {
      leads_to(entry, figure.volume)
        and entry.is_flagged
          == (figure.volume is some(v) and not is_permitted(v, entry.original, permit))
    }
  }

  // An account is withheld if it has an undetermined quantity, and otherwise it's published.
  claim result.withheld == unknown_scopes(cellar.accounts, result.figures)
  claim are_balances_of(result.balances, cellar, result.figures, result.overruns, permit)

  // No level or transfer is said to have been less than nothing.
  claim every group in result.groups { are_possible(group, cellar) }
  claim every pair in result.pairs { are_possible(pair.suspects, cellar) }
  claim every ends in result.both_ends { are_possible(ends.suspects, cellar) }

  network = cellar.network()
  findings = investigate(network)
  standings = find_standings(cellar, findings)
  spreads = find_spreads(cellar, loss => {
    standings.get(MeasurementId { quantity: loss, index: 0 }) != :unchecked
  })

  rounded = round_fit(cellar, network, spreads, findings.fitted, permit)
  is_in_doubt = find_doubts(rounded.figures, standings)
  (balances, withheld) = close_balances(cellar, rounded, is_in_doubt, permit)
  Reconciliation {
    figures: rounded.figures,
    is_in_doubt,
    overruns: rounded.overruns,
    balances,
    withheld,
    groups: findings.groups,
    pairs: findings.pairs,
    both_ends: findings.both_ends,
    standings,
  }
}

// Returns those that are published, and those that are withheld.
fn close_balances(
  cellar: Cellar,
  rounded: Rounded,
  is_in_doubt: [Bool],
  permit: Permit,
) -> (List<Published>, List<Scope>) {
  claim are_balances_of(result.0, cellar, rounded.figures, rounded.overruns, permit)
  claim result.1 == unknown_scopes(cellar.accounts, rounded.figures)

  kept = kept_losses(cellar, rounded)
  var balances = List<Published>(), withheld = List<Scope>()
  for at, account in cellar.accounts {
    expected_loss = cellar.expected_loss(account)
    is_in_overrun = covers(rounded.overruns, account.loss)
    closed = balance_of(account, rounded.figures, expected_loss, kept[at], permit, is_in_overrun)
    if closed is some(balance) {
      has_doubtful_term = account.terms().any(term => is_in_doubt[term])
      balances.push(Published { balance, is_in_doubt: is_in_overrun or has_doubtful_term })
    } else {
      withheld.push(account.scope)
    }
  }

  (balances, withheld)
}

fn find_doubts(figures: [Figure], standings: Map<MeasurementId, Standing>) -> List<Bool> {
  var is_in_doubt = figures.map(figure => figure.entries.any(entry => entry.is_flagged))
  for id, standing in standings {
    if standing is :suspect | :set_aside { is_in_doubt[id.quantity] = true }
  }

  is_in_doubt
}

fn find_standings(cellar: Cellar, findings: Findings) -> Map<MeasurementId, Standing> {
  var standings = Map<MeasurementId, Standing>()
  for quantity in 0..cellar.quantities.size {
    for index in 0..cellar.quantities[quantity].measurements.size {
      id = MeasurementId { quantity, index }
      standings[id] = if findings.fitted.held.has(quantity) {
        :held_at_zero
      } else if findings.fitted.checks.has(id) {
        :checked
      } else {
        :unchecked
      }
    }
  }

  for suspects in findings.suspect_lists() {
    for suspect in suspects { standings[suspect.id] = :suspect }
  }

  for group in findings.groups { standings[group[0].id] = :set_aside }
  standings
}

pub fn Reconciliation.entry(self, id: MeasurementId) -> read Entry {
  @figures[id.quantity].entries[id.index]
}

pub fn Reconciliation.standing(self, id: MeasurementId) -> Standing {
  @standings.get(id) else panic("every measurement has a standing")
}

pub fn Reconciliation.flagged_count(self) -> Int {
  @figures.sum(figure => figure.entries.count(entry => entry.is_flagged)) + @overruns.size
}

pub fn Reconciliation.needs_attention(self) -> Bool {
  not @groups.is_empty() or @flagged_count() > 0
}
