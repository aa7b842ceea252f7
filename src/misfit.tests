import random
import ./model
import ./network { Liters }
import ./samples { all_ids, miscopied, random_network }

fn is_close(found: F64, expected: F64) -> Bool {
  found.is_near(expected, 1e-6 * (1.0 + expected.abs()))
}

test "the fitted volumes and each figure's score are the model's" (seed: u64) {
  network = random_network(seed)
  misfit = Misfit.new(network)
  best = model.best_fit(network, [])
  (fitted, slopes) = (misfit.fitted(misfit.recorded), misfit.slopes(misfit.recorded))
  ids = all_ids(network)
  for at, slip in misfit.slips(ids.map(id => [misfit.figure(id)])) {
    expect is_close(fitted[at], best.volumes[ids[at].quantity])
    expect is_close(slopes[at].abs(), best.score(ids[at]) * slip.weight.sqrt())
  }
}

test "an error of any pattern changes the model's misfit by its slope and its weight" (seed: u64) {
  var rng = random.new(seed), network = random_network(seed), shifts = List<Shift>()
  misfit = Misfit.new(network)
  before = model.best_fit(network, []).misfit
  for id in all_ids(network).filter(_ => rng.chance(0.5)) {
    liters = rng.between(-50, 50)
    network.quantities[id.quantity].measurements[id.index].liters += Liters.units(1000 * liters)
    shifts.push(Shift { figure: misfit.figure(id), liters: F64(liters) })
  }

  change = 2.0 * slope_along(shifts, misfit.slopes(misfit.recorded)) + misfit.pattern(shifts).weight
  expect is_close(before + change, model.best_fit(network, []).misfit)
}

test "both ends of a transfer weigh the same as a slip and as any other pattern" (seed: u64) {
  network = miscopied(seed, 0)
  misfit = Misfit.new(network)
  for slip in misfit.slips(
    network.metered_twice.map(each => each.ends().map(id => misfit.figure(id)))
  ) {
    expect slip.weight.is_near(misfit.pattern(slip.shifts).weight, 1e-9)
  }
}
