import ./fit { fit_nonnegative }
import ./network { Quantity }
import ./samples { random_network }

// The first quantity flows into the one node, and the rest flow out.
fn rounded(volumes: [F64]) -> List<Int> {
  quantities = List.filled_by(volumes.size, index => {
    if index == 0 { Quantity { from: 0, to: 1 } } else { Quantity { from: 1, to: 0 } }
  })

  round_balanced(Network { node_count: 2, quantities }, volumes)
}

test "volumes that balance when rounded to the nearest stay that way" {
  expect rounded([100.2, 60.9, 39.3]) == [100, 61, 39]
}

test "the odd liter goes to the volume that's closest to a half" {
  expect rounded([100.0, 60.25, 30.45, 9.299, 0.001]) == [100, 60, 31, 9, 0]
  expect rounded([100.0, 60.7, 30.55, 8.75, -0.000001]) == [100, 61, 30, 9, 0]
}

test "many small losses add up" {
  var volumes: List<F64> = [100.0, 75.0]
  volumes.grow_by(100, 0.25)
  expect rounded(volumes)[2..].sum() == 25
}

test "whole liters balance, and each volume and sum is within a liter of the fit" (seed: u64) {
  cellar = random_network(seed)
  fitted = fit_nonnegative(cellar, Set())
  losses = List.filled_by(Size(cellar.node_count - 1), at => Size(at))
  nested = [losses, losses.filter(at => at % 2 == 0), losses.filter(at => at % 2 == 1)]
  sums = nested[..each(0, 1, 3)].filter(sum => not sum.is_empty())
  whole = round_balanced(cellar, fitted.volumes, sums)
  for sum in sums {
    expect sum.sum(at => F64(whole[at]) - fitted.volumes[at]).abs() < 1.0
  }

  var surpluses = List.filled(cellar.node_count, 0)
  for index, quantity in cellar.quantities {
    expect fitted.volumes[index].floor() <= F64(whole[index]) <= fitted.volumes[index].ceil()
    expect whole[index] >= 0 or quantity.is_loss
    surpluses[quantity.from] -= whole[index]
    surpluses[quantity.to] += whole[index]
  }

  expect surpluses.all(surplus => surplus == 0)
}
