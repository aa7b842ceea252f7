import random

fn is_gap(gap: Gap, difference: F64, resistance: F64) -> Bool {
  gap.difference.is_near(difference, 1e-12 * difference.abs())
    and gap.resistance.is_near(resistance, 1e-12 * resistance)
}

test "parallel links share a surplus, and a link to itself has no gap" {
  gaps = solve(
    [0.0, 8.0],
    [
      Link { from: 1, to: 0, weight: 1.0 },
      Link { from: 0, to: 1, weight: 3.0 },
      Link { from: 1, to: 1, weight: 5.0 },
    ],
  )
  expect is_gap(gaps[0], 2.0, 0.25) and is_gap(gaps[1], -2.0, 0.25) and is_gap(gaps[2], 0.0, 0.0)
}

test "the ground alone has nothing to solve" { expect solve([0.0], []).is_empty() }

test "no digits are lost when the weights are far apart" {
  gaps = solve(
    [0.0, 0.0, 1e6],
    [
      Link { from: 1, to: 0, weight: 1e-6 },
      Link { from: 2, to: 1, weight: 1e14 },
      Link { from: 2, to: 0, weight: 0.0 },
    ],
  )
  expect is_gap(gaps[0], 1e12, 1e6) and is_gap(gaps[1], 1e-8, 1e-14) and is_gap(gaps[2], 1e12, 1e6)
}

test "every surplus drains, and a resistance is the difference that one unit makes" (seed: u64) {
  var rng = random.new(seed), links = List<Link>()
  count = Size(rng.between(2, 12))
  for node in 1..count {
    links.push(Link { from: node, to: Size(rng.below(node)), weight: 1e-6 + rng.float() })
    for _ in 0..rng.below(4) {
      weight = F64(10.0).powi(rng.between(-6, 10))
      links.push(Link { from: Size(rng.below(count)), to: node, weight })
    }
  }

  var left = List.filled_by(count, _ => 1000.0 * rng.normal())
  gaps = solve(left, links)
  for index, link in links {
    left[link.from] -= link.weight * gaps[index].difference
    left[link.to] += link.weight * gaps[index].difference
  }

  expect left[1..].all(surplus => surplus.abs() < 1e-9)

  chosen = rng.below(links.size)
  var unit = List.filled(count, 0.0)
  unit[links[chosen].from] += 1.0
  unit[links[chosen].to] -= 1.0
  resistance = gaps[chosen].resistance
  expect solve(unit, links)[chosen].difference.is_near(resistance, 1e-9 * resistance)
}
