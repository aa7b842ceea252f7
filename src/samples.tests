// Networks and files for the other tests.

import random
import ./network { Liters, Measurement, MeasurementId, Network, Quantity }
import ./records { Files }

pub fn measured(from: Size, to: Size, liters: Liters, uncertainty: Liters) -> Quantity {
  Quantity { from, to, measurements: [Measurement { liters, uncertainty }] }
}

pub fn loss(node: Size, liters: Liters, uncertainty: Liters) -> Quantity {
  Quantity { ..measured(node, 0, liters, uncertainty), is_loss: true }
}

pub fn id(quantity: Size, index: Size = 0) -> MeasurementId { MeasurementId { quantity, index } }

// One vat, which is read twice. The quantities are its opening, its closing and its loss.
pub fn one_vat(opening: Liters, closing: Liters) -> Network {
  Network {
    node_count: 2,
    quantities: [measured(0, 1, opening, 20), measured(1, 0, closing, 20), loss(1, 10, 10)],
  }
}

// Measurements that have nothing to do with each other. Quantity n - 1 is the loss of node n.
pub fn random_network(seed: u64) -> Network {
  var rng = random.new(seed), quantities = List<Quantity>()
  node_count = Size(rng.between(2, 8))
  for node in 1..node_count {
    quantities.push(loss(node, Liters.units(rng.below(20_000)), random_uncertainty(edit rng)))
  }

  for _ in 0..rng.below(16) {
    from = Size(rng.below(node_count))
    to = Size((from + rng.between(1, node_count - 1)) % node_count)
    measurements = List.filled_by(Size([0, 1, 1, 1, 2, 3][rng.below(6)]), _ => Measurement {
      liters: Liters.units(if rng.chance(0.3) { 0 } else { rng.below(1_000_000) }),
      uncertainty: random_uncertainty(edit rng),
    })

    quantities.push(Quantity { from, to, measurements })
  }

  Network { node_count, quantities }
}

fn random_uncertainty(edit rng: random.Rng) -> Liters { Liters.units(rng.between(500, 50_000)) }

// Adds the headers to some rows. In them, "@3" is short for 3 October, at midnight.
pub fn files(
  readings: Str,
  transfers: Str = "",
  losses: Str = "",
  instruments: Str = "G,10,\nH,10,\nM,5,",
) -> Files {
  transfer_columns = "transfer,time,from,to,sent,sent_by,received,received_by,loss,loss_uncertainty"
  Files {
    instruments: "instrument,liters,percent\n{instruments}",
    readings: "vat,time,liters,instrument\n{with_dates(readings)}",
    transfers: "{transfer_columns}\n{with_dates(transfers)}",
    losses: "vat,from,to,liters,uncertainty\n{with_dates(losses)}",
  }
}

pub fn with_dates(text: Str) -> Text {
  var expanded = copy text
  for day in 1..=9 {
    expanded = expanded.replace("@{day}", "2026-10-0{day} 00:00")
  }

  expanded
}
