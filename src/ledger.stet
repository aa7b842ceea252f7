// What's published: each quantity beside its measurements, and the balances. Only this module can
// make these, so the claims on them hold for whatever a report prints.

import ./cellar { Account, Scope }
import ./network { Liters, Measurement, Quantity }

// How many times its uncertainty a measurement may be corrected by.
pub type Permit = Int where 1 <= it <= 100

// The claims' own wording of the rule, in milliliters.
pub spec fn is_permitted(volume: Int, measurement: Measurement, permit: Int) -> Bool {
  correction = volume * 1000 - measurement.liters.units
  limit = permit * measurement.uncertainty.units
  -limit <= correction <= limit or -1000 <= correction <= 1000
}

// A measurement, and what became of it.
pub type Entry {
  pub readonly original: Measurement,
  pub readonly correction: Liters?,
  pub readonly permitted: Liters,
  pub readonly is_flagged: Bool,
}

// A quantity's volume is none if the records can't determine it.
pub type Figure {
  pub readonly name: Text,
  pub readonly volume: Int?,
  pub readonly entries: List<Entry>,
}

pub type Balance {
  pub readonly scope: Scope,
  pub readonly opening: Int,
  pub readonly inflow: Int,
  pub readonly outflow: Int,
  pub readonly loss: Int,
  pub readonly unexplained: Int,  // Wine that's missing, or if it's negative, that has appeared.
  pub readonly closing: Int,
  expected_loss: Measurement,
  permit: Permit,
}
  claim @opening + @inflow - @outflow - @loss - @unexplained == @closing
  // The ordinary loss is never further from what was expected than is permitted.
  claim is_permitted(@loss, @expected_loss, @permit)

fn judge(original: Measurement, volume: Int?, permit: Permit) -> Entry {
  claim result.original == original
  claim result.is_flagged == (volume is some(v) and not is_permitted(v, original, permit))
  claim match volume {
    some(v) => result.correction is some(c) and original.liters.units + c.units == v * 1000
    none => result.correction is none
  }

  // Publishing whole liters can take a correction of up to one liter by itself.
  permitted = max(original.uncertainty * permit, 1)
  correction = volume.map(liters => Liters.units(liters * 1000) - original.liters)
  is_flagged = correction is some(liters) and liters.abs() > permitted
  Entry { original, correction, permitted, is_flagged }
}

pub fn figure_of(quantity: Quantity, volume: Int?, permit: Permit) -> Figure {
  claim result.volume == volume and result.entries.size == quantity.measurements.size
  claim every index, entry in result.entries {
    original = quantity.measurements[index]
    entry.original == original
      and entry.is_flagged == (volume is some(v) and not is_permitted(v, original, permit))
  }

  entries = quantity.measurements.map(original => judge(original, volume, permit))
  Figure { name: quantity.name, volume, entries }
}

spec fn has_volume(quantity: Size, volumes: [Int?]) -> Bool {
  quantity < volumes.size and volumes[quantity] is not none
}

spec fn is_known(account: Account, volumes: [Int?]) -> Bool {
  has_volume(account.loss, volumes)
    and (if account.opening is some(level) { has_volume(level, volumes) })
    and (if account.closing is some(level) { has_volume(level, volumes) })
    and (every flow in account.inflows { has_volume(flow, volumes) })
    and (every flow in account.outflows { has_volume(flow, volumes) })
}

// Returns none if the records don't determine every quantity in it.
pub fn balance_of(
  account: Account,
  volumes: [Int?],
  expected_loss: Measurement,
  permit: Permit,
) -> Balance? {
  claim (result is not none) == is_known(account, volumes)

  // Liters are unexplained exactly when the whole loss is beyond what's permitted.
  claim if result is some(balance) and volumes[account.loss] is some(whole_loss) {
    balance.loss + balance.unexplained == whole_loss
      and is_permitted(balance.loss, expected_loss, permit)
      and (balance.unexplained == 0) == is_permitted(whole_loss, expected_loss, permit)
  }

  opening = if account.opening is some(level) { try volumes[level] } else { 0 }
  closing = if account.closing is some(level) { try volumes[level] } else { 0 }
  inflow = try total(account.inflows, volumes)
  outflow = try total(account.outflows, volumes)
  whole_loss = try volumes[account.loss]
  if opening + inflow - outflow - whole_loss != closing { panic("the rounded volumes balance") }

  is_ordinary = not judge(expected_loss, whole_loss, permit).is_flagged
  loss = if is_ordinary { whole_loss } else { expected_loss.liters.to_int(:half_up) }
  Balance {
    scope: account.scope,
    opening,
    inflow,
    outflow,
    loss,
    unexplained: whole_loss - loss,
    closing,
    expected_loss,
    permit,
  }
}

fn total(quantities: [Size], volumes: [Int?]) -> Int? {
  claim (result is not none) == every quantity in quantities { has_volume(quantity, volumes) }

  var sum = 0
  for quantity in quantities { sum += try volumes[quantity] }
  sum
}
