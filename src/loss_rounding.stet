// Takes the fit to whole liters, so that rounding doesn't pile up as loss. Otherwise the same
// fraction, rounded the same way every day, could add up to many liters in a quarter.
//
// A balance's whole loss is published as ordinary loss and unexplained liters. So for each vat, and
// for all the transfers together, three sums are each kept within a liter:
// 1. The whole losses, of the best fit's. That's rule 8 in NOTES.md, and `round_fit` gives it by
//    rounding their sum as one more quantity.
// 2. The whole losses that are all ordinary, of the best fit's, in the same way. Without this, the
//    first sum could be met by moving liters between them and the unexplained ones.
// 3. The ordinary losses of the flagged balances, of what was expected. `kept_losses` gives this.
//    It only divides each whole loss in two, so it can't disturb the other sums.

import ./cellar { Account, Cellar }
import ./fit { Fit }
import ./ledger { Figure, Permit, figure_of, is_rounding_of }
import ./network { Liters, Network }
import ./overruns { Overrun, covers, find_overruns }
import ./rounding { nearest_liter, round_balanced }
import ./spreads { Spreads }

// The fit in whole liters, and what's flagged in those.
pub data Rounded { figures: List<Figure>, overruns: List<Overrun> }

// What becomes of a balance's loss. The last two keep what was expected, and the rest is
// unexplained.
type Treatment = withheld | ordinary | flagged | in_overrun

pub fn round_fit(
  cellar: Cellar,
  network: Network,
  spreads: Spreads,
  fitted: Fit,
  permit: Permit,
) -> Rounded {
  // Which losses are ordinary depends on the rounding, so the sums go by a draft.
  draft = judged(cellar, spreads, fitted, fitted.volumes.map(nearest_liter), permit)
  published = cellar.accounts.filter(account => is_determined(account, draft.figures))
  ordinary = published.filter(account => draft.treatment(account) == :ordinary)
  sums = losses_by_vat(published) + losses_by_vat(ordinary)
  judged(cellar, spreads, fitted, round_balanced(network, fitted.volumes, sums), permit)
}

fn judged(cellar: Cellar, spreads: Spreads, fitted: Fit, whole: [Int], permit: Permit) -> Rounded {
  figures = List.filled_by(cellar.quantities.size, at => {
    volume = if fitted.is_determined[at] { some(whole[at]) } else { none }
    figure_of(cellar.quantities[at], volume, permit)
  })

  overruns = find_overruns(spreads, figures, fitted.volumes, permit)
  Rounded { figures, overruns }
}

fn is_determined(account: Account, figures: [Figure]) -> Bool {
  account.terms().all(at => figures[at].volume is not none)
}

fn Rounded.treatment(self, account: Account) -> Treatment {
  if not is_determined(account, @figures) { return :withheld }
  if covers(@overruns, account.loss) { return :in_overrun }
  if @figures[account.loss].entries[0].is_flagged { :flagged } else { :ordinary }
}

fn losses_by_vat(accounts: [Account]) -> List<List<Size>> {
  var losses = Map<Text?, List<Size>>()
  for account in accounts {
    losses.get_or_insert(account.scope.vat(), []).push(account.loss)
  }

  losses.values()
}

// Each account's expected loss in whole liters, which is what it keeps if it's flagged.
pub fn kept_losses(cellar: Cellar, rounded: Rounded) -> List<Int> {
  claim result.size == cellar.accounts.size
  claim every at, account in cellar.accounts {
    account.loss < cellar.quantities.size
      and cellar.quantities[account.loss].measurements.first() is some(expected)
      and is_rounding_of(result[at], expected.liters)
  }

  var kept = List<Int>(), tallies = Map<Text?, Tally>()
  for account in cellar.accounts {
    edit tally = tallies.get_or_insert(account.scope.vat(), Tally {})
    kept.push(tally.round(cellar.expected_loss(account).liters, rounded.treatment(account)))
  }

  kept
}

// One vat's balances so far, or the transfers.
type Tally {
  expected: Liters = 0,  // What all of them were expected to lose.
  excess: Liters = 0,    // What rounding has added to the expected losses that were kept.
}
  claim -1000 <= @excess.units <= 1000

// Rounds the next balance's expected loss.
fn Tally.round(edit self, expected: Liters, treatment: Treatment) -> Int {
  claim is_rounding_of(result, expected)
  claim @excess.units
    == (old @excess).units
      + if treatment is :flagged | :in_overrun { result * 1000 - expected.units } else { 0 }

  // A flagged loss keeps the nearest liter to what was expected, while the excess leaves room.
  claim if treatment != :in_overrun and -500 <= (old @excess).units <= 500 {
    -500 <= result * 1000 - expected.units <= 500
  }

  earlier = @expected
  @expected += expected
  match treatment {
    :withheld | :ordinary => expected.to_int(:half_up)
    :flagged => @keep(expected, expected.to_int(:half_up))

    // A spread loss's parts follow the running total, so its odd liters fall evenly among them.
    :in_overrun => @keep(expected, @expected.to_int(:half_up) - earlier.to_int(:half_up))
  }
}

// Rounds an expected loss the other way, if the excess would otherwise pass a liter.
fn Tally.keep(edit self, expected: Liters, rounded: Int) -> Int {
  require -1000 < rounded * 1000 - expected.units < 1000
  claim is_rounding_of(result, expected)
  claim @excess.units == (old @excess).units + result * 1000 - expected.units
  claim (result == rounded)
    == (-1000 <= (old @excess).units + rounded * 1000 - expected.units <= 1000)

  if_kept = @excess + Liters.units(rounded * 1000) - expected
  change = if if_kept > 1 { -1 } else if if_kept < -1 { 1 } else { 0 }
  @excess = if_kept + Liters.units(change * 1000)
  rounded + change
}
