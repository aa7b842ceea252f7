import ./model
import ./network { Measurement, Quantity }
import ./samples { all_ids, cellar_work, id, loss, measured, one_vat, random_network }

fn are_near(actual: [F64], expected: [F64]) -> Bool {
  actual.size == expected.size
    and every index in 0..actual.size { actual[index].is_near(expected[index], 1e-9) }
}

test "a gap is shared in proportion to the squares of the uncertainties" {
  fitted = fit(one_vat(1000, 900), Set())
  expect are_near(fitted.volumes, [960.0, 940.0, 20.0])
  expect are_near(fitted.checks.values().map(each => each.score), [3.0, 3.0, 3.0])
  expect are_near(fitted.checks.values().map(each => each.implied), [910.0, 990.0, 100.0])
}

test "a measurement that's set aside has no say, and leaves the others unchecked" {
  fitted = fit(one_vat(1000, 900), Set.of([id(2)]))
  expect are_near(fitted.volumes, [1000.0, 900.0, 100.0]) and fitted.checks.is_empty()
}

test "two gauges on one level check each other" {
  gauges: List<Measurement> = [
    Measurement { liters: 1000, uncertainty: 3 },
    Measurement { liters: 1025, uncertainty: 4 },
  ]
  level = Quantity { from: 0, to: 1, measurements: gauges }
  cellar = Network {
    node_count: 2,
    quantities: [level, Quantity { from: 1, to: 0 }, loss(1, 9, 1)],
  }

  fitted = fit(cellar, Set())
  expect are_near(fitted.volumes, [1009.0, 1000.0, 9.0])
  expect fitted.checks.keys() == [id(0, 0), id(0, 1)]
  expect are_near(fitted.checks.values().map(each => each.score), [5.0, 5.0])
}

// The sum that the fit is meant to make as small as it can.
fn price(cellar: Network, set_aside: Set<MeasurementId>, volumes: [F64]) -> F64 {
  var total = 0.0
  for quantity, volume in volumes {
    for index, each in cellar.quantities[quantity].measurements {
      if set_aside.has(id(quantity, index)) { continue }
      total += ((volume * 1000.0 - F64(each.liters.units)) / F64(each.uncertainty.units)).powi(2)
    }
  }

  total
}

// How fast the price rises as a quantity grows, and the losses at its ends make up for that. Any
// change that keeps the balances is a sum of such changes.
fn slope(cellar: Network, set_aside: Set<MeasurementId>, volumes: [F64], index: Size) -> F64 {
  quantity = cellar.quantities[index]
  prices = [1.0, -1.0].map(step => {
    var moved = copy volumes
    moved[index] += step
    if quantity.from > 0 { moved[quantity.from - 1] -= step }
    if quantity.to > 0 { moved[quantity.to - 1] += step }
    price(cellar, set_aside, moved)
  })

  (prices[0] - prices[1]) / 2.0
}

fn is_balanced(cellar: Network, volumes: [F64]) -> Bool {
  for node in 1..cellar.node_count {
    var surplus = 0.0
    for index, quantity in cellar.quantities {
      if quantity.to == node { surplus += volumes[index] }
      if quantity.from == node { surplus -= volumes[index] }
    }

    if not surplus.is_near(0.0, 1e-9) { return false }
  }

  true
}

test "the volumes balance, and no other balanced ones are closer" (seed: u64, aside: u8) {
  cellar = random_network(seed)
  set_aside = Set.of([id(Size(aside) % 16)])
  volumes = fit(cellar, set_aside).volumes
  expect is_balanced(cellar, volumes)
  for index in 0..volumes.size { expect slope(cellar, set_aside, volumes, index).abs() < 1e-6 }
}

test "a check says what would happen if its measurement were set aside" (seed: u64) {
  cellar = random_network(seed)
  fitted = fit(cellar, Set())
  for quantity in 0..cellar.quantities.size {
    for index in 0..cellar.quantities[quantity].measurements.size {
      set_aside = Set.of([id(quantity, index)])
      without = fit(cellar, set_aside)
      expect fitted.checks.has(id(quantity, index)) == without.is_determined[quantity]
      found = fitted.checks.get(id(quantity, index)) else continue
      saving = price(cellar, Set(), fitted.volumes) - price(cellar, set_aside, without.volumes)
      expect found.score.powi(2).is_near(saving, 1e-6)
      expect found.implied.is_near(without.volumes[quantity], 1e-6)
    }
  }
}

test "a vat that reads empty isn't corrected to less than nothing" {
  var cellar = one_vat(1000, 0)
  cellar.quantities.push(measured(1, 0, 1020, 10))
  expect fit(cellar, Set()).volumes[1] < -10.0
  expect are_near(fit_nonnegative(cellar, Set()).volumes, [1020.0, 0.0, 5.0, 1015.0])
}

test "no balanced volumes without a negative one are closer" (seed: u64, aside: u8) {
  cellar = random_network(seed)
  set_aside = Set.of([id(Size(aside) % 16)])
  fitted = fit_nonnegative(cellar, set_aside)
  expect is_balanced(cellar, fitted.volumes)
  expect fitted.is_determined == fit(cellar, set_aside).is_determined
  for index, volume in fitted.volumes {
    rise = slope(cellar, set_aside, fitted.volumes, index)
    is_bounded = not cellar.quantities[index].is_loss
    expect volume > -1e-4 or not is_bounded
    expect rise.abs() < 1e-6 or (is_bounded and volume == 0.0 and rise > -1e-4)
  }
}

fn expect_models_fit(cellar: Network, aside: u8) {
  ids = all_ids(cellar)
  set_aside = [ids[Int(aside) % ids.size]]
  fitted = fit_nonnegative(cellar, Set.of(set_aside))
  best = model.best_fit(cellar, set_aside, model.bounds(cellar))
  for at, volume in fitted.volumes {
    expect fitted.is_determined[at] == model.is_determined(cellar, set_aside, at)
    expect volume.is_near(best.volumes[at], 1e-3) or not fitted.is_determined[at]
  }

  // The same volumes can come of holding either end of a transfer, so this holds the model's.
  checks = fit(cellar, Set.of(set_aside), Set.of(best.held)).checks
  for each in ids {
    expect checks.has(each) == best.scores.has(each)
    expect (checks.get(each)?.score else 0.0).is_near(best.score(each), 1e-4)
  }
}

test "in cellar work, the fit is the model's" (seed: u64, slips: u8, aside: u8) {
  expect_models_fit(cellar_work(seed, Size(slips % 3)), aside)
}

test "in any network, the fit is the model's" (seed: u64, aside: u8) {
  expect_models_fit(random_network(seed), aside)
}
