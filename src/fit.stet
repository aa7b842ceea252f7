// Finds the volumes that balance every node with the least sum of (correction / uncertainty)².

import ./laplacian { Gap, Link }
import ./network { MeasurementId, Network, to_float }
import ./unmeasured { Forest, lift_negatives }

pub data Fit {
  volumes: List<F64>,  // One that isn't determined only serves to balance its nodes.
  is_determined: List<Bool>,
  misfit: F64,  // The sum of (correction / uncertainty)².
  // For each measurement that other records say something about.
  checks: Map<MeasurementId, Check>,
  // Each quantity that's held at zero, with the volume that it would have if it alone were freed.
  held: Map<Size, F64>,
}

// How a measurement compares with all the other records.
pub data Check {
  implied: F64,  // What they say that it should have been.
  score: F64,    // How many standard deviations it is from that.
}

// A measurement that hasn't been set aside.
data Trusted { id: MeasurementId, liters: F64, variance: F64 }

// What a quantity's trusted measurements say together.
data Mean { liters: F64, variance: F64 }

// In liters. This is far above the arithmetic's errors, and far below what rounding can hide.
pub const tolerance = 1e-5

pub fn find_unmeasured(network: Network, set_aside: Set<MeasurementId>) -> List<Bool> {
  List.filled_by(network.quantities.size, at => trusted_of(network, at, set_aside).is_empty())
}

// Like `fit`, but no level or transfer is negative, not even one that the records don't determine.
// A good guess at which to hold saves rounds.
//
// This is Júdice and Pires's block pivoting. It holds or frees every misplaced quantity at once for
// as long as that makes progress, and otherwise only the last, which can't go round in circles.
pub fn fit_nonnegative(network: Network, set_aside: Set<MeasurementId>, guess: [Size] = []) -> Fit {
  var held = Set.of(guess), fewest = Int.max_value(), rounds_without_progress = 0
  loop {
    var fitted = fit(network, set_aside, held)

    // Most undetermined volumes are only negative by the fit's choice, and holding those would take
    // a round for each.
    is_free =
      List.filled_by(fitted.volumes.size, at => not (fitted.is_determined[at] or held.has(at)))
    lift_negatives(network, is_free, edit fitted.volumes)
    misplaced = find_misplaced(network, fitted)
    if misplaced.is_empty() { return fitted }

    rounds_without_progress = if misplaced.size < fewest { 0 } else { rounds_without_progress + 1 }
    fewest = min(fewest, misplaced.size)
    for quantity in if rounds_without_progress <= 3 {
      misplaced[..]
    } else {
      misplaced.last_items(1)
    } {
      if held.has(quantity) { held.swap_remove(quantity) } else { held.add(quantity) }
    }
  }
}

// The quantities that are negative, and those that are held at zero for no reason.
//
// Any rise counts, however slight. While one end of a transfer is held, the other can only rise by
// what the line may lose, which can be microliters, though the two together would rise by liters.
fn find_misplaced(network: Network, fitted: Fit) -> List<Size> {
  var misplaced = List<Size>()
  for index, quantity in network.quantities {
    if quantity.is_loss { continue }
    wants_to_rise = fitted.held.get(index) is some(if_freed) and if_freed > 0.0
    if wants_to_rise or fitted.volumes[index] < -tolerance { misplaced.push(index) }
  }

  misplaced
}

// The measurements that are set aside have no say, and the quantities that are held are zero.
pub fn fit(network: Network, set_aside: Set<MeasurementId>, held: Set<Size> = Set()) -> Fit {
  count = network.quantities.size
  trusted = List.filled_by(count, index => trusted_of(network, index, set_aside))
  means = List.filled_by(count, index => {
    if held.has(index) {
      Mean { liters: 0.0, variance: 0.0 }
    } else {
      weighted_mean(trusted[index])
    }
  })

  forest = Forest.new(network, means.map(mean => mean is none))

  var volumes = means.map(mean => mean?.liters else 0.0)
  var surpluses = List.filled(forest.group_count, 0.0), links = List<Link>()
  for node, surplus in network.surpluses(volumes) { surpluses[forest.groups[node]] += surplus }
  for index, quantity in network.quantities {
    weight = means[index]?.variance else 0.0
    links.push(Link { from: forest.groups[quantity.from], to: forest.groups[quantity.to], weight })
  }

  var checks = Map<MeasurementId, Check>(), if_freed = Map<Size, F64>()
  for quantity, gap in laplacian.solve(surpluses, links) {
    if held.has(quantity) {
      if_freed[quantity] = volume_if_freed(weighted_mean(trusted[quantity]), gap)
      for own in trusted[quantity] {
        checks[own.id] = Check { implied: 0.0, score: own.liters.abs() / own.variance.sqrt() }
      }

      continue
    }

    mean = means[quantity] else continue
    volumes[quantity] += mean.variance * gap.difference
    for own in trusted[quantity] {
      if check_measurement(own, trusted[quantity], mean, gap) is some(found) {
        checks[own.id] = found
      }
    }
  }

  forest.fill(network, edit volumes)
  misfit = trusted.sum(
    all => all.sum(own => (volumes[own.id.quantity] - own.liters).powi(2) / own.variance)
  )

  // Holding one of two unmeasured transfers at zero is a choice, so it determines neither.
  is_determined = Forest.new(network, trusted.map(each => each.is_empty())).is_determined
  Fit { volumes, is_determined, misfit, checks, held: if_freed }
}

fn volume_if_freed(measured: Mean?, gap: Gap) -> F64 {
  if measured is some(mean) {
    return (mean.liters + mean.variance * gap.difference) / (1.0 + mean.variance * gap.resistance)
  }

  // With no resistance, its ends are in one group, and any volume fits as well as any other.
  if gap.resistance == 0.0 { 0.0 } else { gap.difference / gap.resistance }
}

fn trusted_of(network: Network, quantity: Size, set_aside: Set<MeasurementId>) -> List<Trusted> {
  var trusted = List<Trusted>()
  for index, measurement in network.quantities[quantity].measurements {
    id = MeasurementId { quantity, index }
    if set_aside.has(id) { continue }
    variance = to_float(measurement.uncertainty).powi(2)
    trusted.push(Trusted { id, liters: to_float(measurement.liters), variance })
  }

  trusted
}

fn weighted_mean(measurements: [Trusted]) -> Mean? {
  first = try measurements.first()
  variance = 1.0 / measurements.sum(each => 1.0 / each.variance)
  offset = measurements.sum(each => (each.liters - first.liters) / each.variance)
  Mean { liters: first.liters + offset * variance, variance }
}

// A correction has a part that comes from the balances, and a part that comes from the quantity's
// other measurements. Adding up the two keeps the digits that `volume - liters` would lose.
fn check_measurement(own: Trusted, measurements: [Trusted], mean: Mean, gap: Gap) -> Check? {
  var correction = mean.variance * gap.difference
  var variance = mean.variance.powi(2) * gap.resistance
  for other in measurements {
    if other.id == own.id { continue }
    share = mean.variance / other.variance
    correction += share * (other.liters - own.liters)
    variance += share * own.variance
  }

  if variance == 0.0 { return none }
  Check {
    implied: own.liters + correction * own.variance / variance,
    score: correction.abs() / variance.sqrt(),
  }
}
