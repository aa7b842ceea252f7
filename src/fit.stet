// Finds the volumes that balance every node with the least sum of (correction / uncertainty)².

import ./laplacian { Gap, Link }
import ./network { MeasurementId, Network, to_float }
import ./unmeasured { Forest }

pub data Fit {
  volumes: List<F64>,  // One that isn't determined only serves to balance its nodes.
  is_determined: List<Bool>,
  // For each measurement that other records say something about.
  checks: Map<MeasurementId, Check>,
}

// How a measurement compares with all the other records.
pub data Check {
  implied: F64,  // What they say that it should have been.
  score: F64,    // How many standard deviations it is from that.
}

// A measurement that hasn't been set aside.
data Trusted { id: MeasurementId, liters: F64, variance: F64 }

// What a quantity's trusted measurements say together.
data Mean { liters: F64, variance: F64 }

// The measurements that are set aside have no say.
pub fn fit(network: Network, set_aside: Set<MeasurementId>) -> Fit {
  trusted = List.filled_by(network.quantities.size, index => trusted_of(network, index, set_aside))
  means = trusted.map(measurements => weighted_mean(measurements))
  forest = Forest.new(network, means.map(mean => mean is none))

  var volumes = means.map(mean => mean?.liters else 0.0)
  var surpluses = List.filled(forest.group_count, 0.0), links = List<Link>()
  for node, surplus in network.surpluses(volumes) { surpluses[forest.groups[node]] += surplus }
  for index, quantity in network.quantities {
    weight = means[index]?.variance else 0.0
    links.push(Link { from: forest.groups[quantity.from], to: forest.groups[quantity.to], weight })
  }

  var checks = Map<MeasurementId, Check>()
  for quantity, gap in laplacian.solve(surpluses, links) {
    mean = means[quantity] else continue
    volumes[quantity] += mean.variance * gap.difference
    for own in trusted[quantity] {
      if check_measurement(own, trusted[quantity], mean, gap) is some(found) {
        checks[own.id] = found
      }
    }
  }

  forest.fill(network, edit volumes)
  Fit { volumes, is_determined: forest.is_determined, checks }
}

fn trusted_of(network: Network, quantity: Size, set_aside: Set<MeasurementId>) -> List<Trusted> {
  var trusted = List<Trusted>()
  for index, measurement in network.quantities[quantity].measurements {
    id = MeasurementId { quantity, index }
    if set_aside.has(id) { continue }
    variance = to_float(measurement.uncertainty).powi(2)
    trusted.push(Trusted { id, liters: to_float(measurement.liters), variance })
  }

  trusted
}

fn weighted_mean(measurements: [Trusted]) -> Mean? {
  first = try measurements.first()
  variance = 1.0 / measurements.sum(each => 1.0 / each.variance)
  offset = measurements.sum(each => (each.liters - first.liters) / each.variance)
  Mean { liters: first.liters + offset * variance, variance }
}

// A correction has a part that comes from the balances, and a part that comes from the quantity's
// other measurements. Adding up the two keeps the digits that `volume - liters` would lose.
fn check_measurement(own: Trusted, measurements: [Trusted], mean: Mean, gap: Gap) -> Check? {
  var correction = mean.variance * gap.difference
  var variance = mean.variance.powi(2) * gap.resistance
  for other in measurements {
    if other.id == own.id { continue }
    share = mean.variance / other.variance
    correction += share * (other.liters - own.liters)
    variance += share * own.variance
  }

  if variance == 0.0 { return none }
  Check {
    implied: own.liters + correction * own.variance / variance,
    score: correction.abs() / variance.sqrt(),
  }
}
