// Networks for the other tests.

import random
import ./network { Liters, Measurement, MeasurementId, Network, Quantity }

pub fn measured(from: Size, to: Size, liters: Liters, uncertainty: Liters) -> Quantity {
  Quantity { from, to, measurements: [Measurement { liters, uncertainty }] }
}

pub fn loss(node: Size, liters: Liters, uncertainty: Liters) -> Quantity {
  Quantity { ..measured(node, 0, liters, uncertainty), is_loss: true }
}

pub fn id(quantity: Size, index: Size = 0) -> MeasurementId { MeasurementId { quantity, index } }

// One vat, which is read twice. The quantities are its opening, its closing and its loss.
pub fn one_vat(opening: Liters, closing: Liters) -> Network {
  Network {
    node_count: 2,
    quantities: [measured(0, 1, opening, 20), measured(1, 0, closing, 20), loss(1, 10, 10)],
  }
}

// Measurements that have nothing to do with each other. Quantity n - 1 is the loss of node n.
pub fn random_network(seed: u64) -> Network {
  var rng = random.new(seed), quantities = List<Quantity>()
  node_count = Size(rng.between(2, 8))
  for node in 1..node_count {
    quantities.push(loss(node, Liters.units(rng.below(20_000)), random_uncertainty(edit rng)))
  }

  for _ in 0..rng.below(16) {
    from = Size(rng.below(node_count))
    to = Size((from + rng.between(1, node_count - 1)) % node_count)
    measurements = List.filled_by(Size([0, 1, 1, 1, 2, 3][rng.below(6)]), _ => Measurement {
      liters: Liters.units(if rng.chance(0.3) { 0 } else { rng.below(1_000_000) }),
      uncertainty: random_uncertainty(edit rng),
    })

    quantities.push(Quantity { from, to, measurements })
  }

  Network { node_count, quantities }
}

fn random_uncertainty(edit rng: random.Rng) -> Liters { Liters.units(rng.between(500, 50_000)) }
