// What's published: each quantity beside its measurements, and the balances. Only this module can
// make these, so the claims on them hold for whatever a report prints.

import ./cellar { Account }
import ./network { Liters, Measurement, Quantity }
import ./scope { Scope }

// How many times its uncertainty a measurement may be corrected by.
pub type Permit = Int where 1 <= it <= 100

// The claims' own wording of the rule, in milliliters.
pub spec fn is_permitted(volume: Int, measurement: Measurement, permit: Int) -> Bool {
  correction = volume * 1000 - measurement.liters.units
  limit = permit * measurement.uncertainty.units
  -limit <= correction <= limit or -1000 <= correction <= 1000
}

// A measurement, and what became of it.
pub type Entry {
  pub readonly original: Measurement,
  pub readonly correction: Liters?,
  pub readonly permitted: Liters,
  pub readonly is_flagged: Bool,
}

// A quantity's volume is none if the records can't determine it.
pub type Figure {
  pub readonly name: Text,
  pub readonly volume: Int?,
  pub readonly entries: List<Entry>,
}

pub type Balance {
  pub readonly scope: Scope,
  pub readonly opening: Int,
  pub readonly inflow: Int,
  pub readonly outflow: Int,
  pub readonly loss: Int,
  pub readonly unexplained: Int,  // Wine that's missing, or if it's negative, that has appeared.
  pub readonly closing: Int,
  expected_loss: Measurement,
  permit: Permit,
}
  claim @opening + @inflow - @outflow - @loss - @unexplained == @closing
  // The ordinary loss is never further from what was expected than is permitted.
  claim is_permitted(@loss, @expected_loss, @permit)

// The correction is what takes the original to the volume, and there's none without a volume.
pub spec fn leads_to(entry: Entry, volume: Int?) -> Bool {
  match volume {
    some(v) => entry.correction is some(c) and entry.original.liters.units + c.units == v * 1000
    none => entry.correction is none
  }
}

fn judge(original: Measurement, volume: Int?, permit: Permit) -> Entry {
  claim result.original == original
  claim result.is_flagged == (volume is some(v) and not is_permitted(v, original, permit))
  claim leads_to(result, volume)

  // Publishing whole liters can take a correction of up to one liter by itself.
  permitted = max(original.uncertainty * permit, 1)
  correction = volume.map(liters => Liters.units(liters * 1000) - original.liters)
  is_flagged = correction is some(liters) and liters.abs() > permitted
  Entry { original, correction, permitted, is_flagged }
}

pub fn figure_of(quantity: Quantity, volume: Int?, permit: Permit) -> Figure {
  claim result.name == quantity.name and result.volume == volume
  claim result.entries.size == quantity.measurements.size
  claim every entry in result.entries { leads_to(entry, volume) }
  claim every index, entry in result.entries {
    original = quantity.measurements[index]
    entry.original == original
      and entry.is_flagged == (volume is some(v) and not is_permitted(v, original, permit))
  }

  entries = quantity.measurements.map(original => judge(original, volume, permit))
  Figure { name: quantity.name, volume, entries }
}

pub spec fn has_volume(quantity: Size, figures: [Figure]) -> Bool {
  quantity < figures.size and figures[quantity].volume is not none
}

pub spec fn is_known(account: Account, figures: [Figure]) -> Bool {
  has_volume(account.loss, figures)
    and (if account.opening is some(level) { has_volume(level, figures) })
    and (if account.closing is some(level) { has_volume(level, figures) })
    and (every flow in account.inflows { has_volume(flow, figures) })
    and (every flow in account.outflows { has_volume(flow, figures) })
}

// A quantity's published volume. A transfer has no levels, so it opens and closes with 0.
pub spec fn liters_of(quantity: Size?, figures: [Figure]) -> Int {
  if quantity is some(at) and at < figures.size { figures[at].volume else 0 } else { 0 }
}

// The balance is made of its own account's published volumes.
pub spec fn is_drawn_from(balance: Balance, account: Account, figures: [Figure]) -> Bool {
  balance.scope == account.scope
    and balance.opening == liters_of(account.opening, figures)
    and balance.inflow == account.inflows.sum(flow => liters_of(flow, figures))
    and balance.outflow == account.outflows.sum(flow => liters_of(flow, figures))
    and balance.loss + balance.unexplained == liters_of(account.loss, figures)
    and balance.closing == liters_of(account.closing, figures)
}

// Liters are unexplained exactly when the whole loss is beyond what's permitted, and then the
// ordinary loss is the expected one, rounded down or up. Where a spread loss is flagged, it's that
// whatever the whole loss is.
pub spec fn is_judged_by(
  balance: Balance,
  expected: Measurement,
  permit: Int,
  is_in_overrun: Bool,
) -> Bool {
  if is_in_overrun {
    -1000 <= balance.loss * 1000 - expected.liters.units <= 1000
  } else if is_permitted(balance.loss + balance.unexplained, expected, permit) {
    balance.unexplained == 0
  } else {
    balance.unexplained != 0 and -1000 < balance.loss * 1000 - expected.liters.units < 1000
  }
}

// It's some liters, rounded down or up.
pub spec fn is_rounding_of(whole: Int, liters: Liters) -> Bool {
  -1000 < whole * 1000 - liters.units < 1000
}

// Returns none if the records don't determine every quantity in it. `kept_loss` is the expected
// loss in whole liters, which is all that's ordinary if the balance is flagged or in an overrun.
pub fn balance_of(
  account: Account,
  figures: [Figure],
  expected_loss: Measurement,
  kept_loss: Int,
  permit: Permit,
  is_in_overrun: Bool,
) -> Balance? {
  proved require is_rounding_of(kept_loss, expected_loss.liters)
  claim (result is not none) == is_known(account, figures)
  claim if result is some(balance) {
    is_drawn_from(balance, account, figures)
      and is_judged_by(balance, expected_loss, permit, is_in_overrun)
      and is_permitted(balance.loss, expected_loss, permit)
      and (if is_in_overrun or balance.unexplained != 0 { balance.loss == kept_loss })
  }

  opening = if account.opening is some(level) { try figures[level].volume } else { 0 }
  closing = if account.closing is some(level) { try figures[level].volume } else { 0 }
  inflow = try total(account.inflows, figures)
  outflow = try total(account.outflows, figures)
  whole_loss = try figures[account.loss].volume
  if opening + inflow - outflow - whole_loss != closing { panic("the rounded volumes balance") }

  is_flagged = is_in_overrun or judge(expected_loss, whole_loss, permit).is_flagged
  loss = if is_flagged { kept_loss } else { whole_loss }
  Balance {
    scope: account.scope,
    opening,
    inflow,
    outflow,
    loss,
    unexplained: whole_loss - loss,
    closing,
    expected_loss,
    permit,
  }
}

fn total(quantities: [Size], figures: [Figure]) -> Int? {
  claim (result is not none) == every quantity in quantities { has_volume(quantity, figures) }
  claim if result is some(liters) { liters == quantities.sum(flow => liters_of(flow, figures)) }

  var sum = 0
  for quantity in quantities { sum += try figures[quantity].volume }
  sum
}
