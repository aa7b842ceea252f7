// How the misfit, which is the fit's sum of (correction / uncertainty)², depends on the figures.
// It's a quadratic, so after one elimination, any error in them can be tried without a new fit.
//
// Figures are the network's measurements, numbered in one run. Nothing is held at zero here.

import ./laplacian { Circuit, Link }
import ./network { MeasurementId, Network, to_float }
import ./unmeasured { Forest }

// The liters that one unit of an error adds to one figure.
pub data Shift { figure: Size, liters: F64 }

// An error of unknown amount. Its weight is the misfit that one unit would give perfect records.
pub data Pattern {
  shifts: List<Shift>,
  weight: F64,
  least_weight: F64 = 0.0,  // With no more than this left to it, it isn't worth estimating.
}

// `share` is its say in the mean of its quantity's figures.
data Figure { quantity: Size, variance: F64, share: F64 }

pub type Misfit {
  pub readonly recorded: List<F64>,
  figures: List<Figure>,
  starts: List<Size>,  // Where each quantity's figures begin, and then where the last one's end.
  links: List<Link>,   // For each quantity, between the groups that unmeasured wine makes.
  group_count: Size,
  circuit: Circuit,
}

pub fn Misfit.new(network: Network) -> Misfit {
  forest = Forest.new(network, network.quantities.map(each => each.measurements.is_empty()))
  var recorded = List<F64>()
  var figures = List<Figure>()
  var starts: List<Size> = [0]
  var links = List<Link>()
  for quantity, each in network.quantities {
    variances = each.measurements.map(measurement => to_float(measurement.uncertainty).powi(2))
    total = variances.sum(variance => 1.0 / variance)
    recorded.append(each.measurements.map(measurement => to_float(measurement.liters)))
    figures.append(variances.map(variance => Figure {
      quantity,
      variance,
      share: 1.0 / variance / total,
    }))

    starts.push(figures.size)
    weight = if variances.is_empty() { 0.0 } else { 1.0 / total }
    links.push(Link { from: forest.groups[each.from], to: forest.groups[each.to], weight })
  }

  circuit = Circuit.new(forest.group_count, links)
  Misfit { recorded, figures, starts, links, group_count: forest.group_count, circuit }
}

pub fn Misfit.figure(self, id: MeasurementId) -> Size { Size(@starts[id.quantity] + id.index) }

// Half of the misfit's slope along each figure, if the figures were these.
pub fn Misfit.slopes(self, liters: [F64]) -> List<F64> {
  var surpluses = List.filled(@group_count, 0.0)
  for at, figure in @figures {
    link = @links[figure.quantity]
    if link.from == link.to { continue }
    surpluses[link.from] -= figure.share * liters[at]
    surpluses[link.to] += figure.share * liters[at]
  }

  potentials = @circuit.potentials(surpluses)
  List.filled_by(@figures.size, at => {
    Figure { quantity, variance, share } = @figures[at]
    var above_mean = 0.0
    for other in @starts[quantity]..@starts[quantity + 1] {
      above_mean += @figures[other].share * (liters[at] - liters[other])
    }

    above_mean / variance
      + share * (potentials[@links[quantity].to] - potentials[@links[quantity].from])
  })
}

// The volume that the fit would give each figure, if the figures were these.
pub fn Misfit.fitted(self, liters: [F64]) -> List<F64> {
  slopes = @slopes(liters)
  List.filled_by(liters.size, at => liters[at] - slopes[at] * @figures[at].variance)
}

// The slopes that one unit of an error would give perfect records.
pub fn Misfit.slopes_from(self, shifts: [Shift]) -> List<F64> {
  var liters = List.filled(@figures.size, 0.0)
  for shift in shifts { liters[shift.figure] += shift.liters }
  @slopes(liters)
}

pub fn slope_along(shifts: [Shift], slopes: [F64]) -> F64 {
  shifts.sum(shift => shift.liters * slopes[shift.figure])
}

pub fn Misfit.pattern(self, take shifts: List<Shift>) -> Pattern {
  weight = slope_along(shifts, @slopes_from(shifts))
  Pattern { shifts, weight }
}

// The pattern of a liter too many in each figure of a run, which is either one figure, or the two
// ends of a transfer. One solution weighs them all, where `pattern` would need one for each.
pub fn Misfit.slips(self, runs: [List<Size>]) -> List<Pattern> {
  probes = runs.map(run => Link {
    from: @links[@figures[run[0]].quantity].from,
    to: @links[@figures[run[run.size - 1]].quantity].to,
    weight: 0.0,
  })

  gaps = laplacian.solve(List.filled(@group_count, 0.0), probes + @links)
  List.filled_by(runs.size, at => {
    first = runs[at][0]
    Figure { quantity, variance, share } = @figures[first]
    var weight = share.powi(2) * gaps[at].resistance
    for other in @starts[quantity]..@starts[quantity + 1] {
      if other != first { weight += @figures[other].share / variance }
    }

    Pattern { shifts: runs[at].map(figure => Shift { figure, liters: 1.0 }), weight }
  })
}
