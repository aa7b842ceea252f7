// Everything that may be wrong in a cellar's records: each instrument by a percentage, and each
// mistake. Error n is instrument n, whose amount is 1 if it reads 100% high. The mistakes follow.

import ./cellar { Cellar }
import ./misfit { Misfit, Pattern, Shift }
import ./network { MeasurementId, to_float }
import ./regression { Regression }
import ./shares { Overlap }

// The true volumes have settled when none moves by more than this many liters.
const settled_liters = 1e-4

// An instrument that's 10% off takes about 5 rounds, one in gallons 30 and one in hectoliters 900.
const max_rounds = 1000

pub type Errors {
  pub readonly misfit: Misfit,
  pub readonly figures: List<List<Size>>,  // Those that each instrument gave.
  // The figures that may be of nothing, as they were recorded. No figure can be negative, so a
  // sound gauge's chance errors in an empty vat are all upward, and don't average out.
  pub readonly empties: List<Shift>,
  mistakes: List<Pattern>,
}

pub fn Errors.new(cellar: Cellar) -> Errors {
  network = cellar.network()
  misfit = Misfit.new(network)
  var figures = List.filled(cellar.instruments.size, List<Size>()), empties = List<Shift>()
  for quantity, each in network.quantities {
    for index, measurement in each.measurements {
      figure = misfit.figure(MeasurementId { quantity, index })
      figures[measurement.instrument else continue].push(figure)
      if measurement.liters <= measurement.uncertainty * 3 {
        empties.push(Shift { figure, liters: to_float(measurement.liters) })
      }
    }
  }

  singles: List<List<Size>> = List.filled_by(misfit.recorded.size, figure => [Size(figure)])
  both_ends = network.metered_twice.map(transfer => transfer.ends().map(id => misfit.figure(id)))
  steady = steady_losses(cellar, misfit).map(shifts => misfit.pattern(shifts))
  mistakes = misfit.slips(singles + both_ends) + steady
  Errors { misfit, figures, empties, mistakes }
}

// A liter that's spread over several balances, as a vat's leak from its first reading to its last,
// or as an error in one of its rows.
fn steady_losses(cellar: Cellar, misfit: Misfit) -> List<List<Shift>> {
  var spread = List<List<Shift>>()
  for _, timeline in cellar.timelines {
    leak = (timeline.first_reading, timeline.last_reading)
    for (from, to) in Set.of([leak] + timeline.losses.map(row => (row.from, row.to))) {
      shifts = cellar.accounts_of(timeline).filter_map(account => {
        overlap = Overlap(from, to, account.scope)
        if overlap.is_empty() { return none }
        figure = misfit.figure(MeasurementId { quantity: account.loss, index: 0 })
        Shift { figure, liters: overlap.share_of(1.0) }
      })

      if shifts.size > 1 { spread.push(shifts) }
    }
  }

  spread
}

pub fn Errors.is_instrument(self, error: Size) -> Bool { error < @figures.size }

// Fits the chosen errors, leaving out any that the others can mimic.
//
// An instrument's error is a percentage of the true volumes, which depend on the errors in turn.
// A percentage of the recorded figures would be simpler, but shrinking those shrinks their chance
// errors too, so a gauge that's read often, with little wine moving, would seem to read high.
pub fn Errors.explain(self, chosen: [Size]) -> Regression {
  var volumes = @misfit.fitted(@misfit.recorded)
  for _ in 0..max_rounds {
    before = replace(edit volumes, @improved(volumes, chosen))
    if @figures.all(own => own.all(at => volumes[at].is_near(before[at], settled_liters))) { break }
  }

  instruments = List.filled_by(@figures.size, at => @pattern(Size(at), volumes))
  @regression(instruments + @mistakes, chosen)
}

// The true volume behind each figure, going by the chosen errors' fit with the last estimates.
fn Errors.improved(self, volumes: [F64], chosen: [Size]) -> List<F64> {
  patterns = chosen.map(error => @pattern(error, volumes))
  fitted = @regression(patterns, List.filled_by(chosen.size, at => Size(at)))
  amounts = List.filled_by(chosen.size, at => fitted.estimate(Size(at))?.amount else 0.0)
  var cleaned = copy @misfit.recorded
  for at, pattern in patterns {
    for shift in pattern.shifts { cleaned[shift.figure] -= amounts[at] * shift.liters }
  }

  // Whole steps would swing ever wider for an instrument that reads double, and crawl for a low
  // one.
  var better = @misfit.fitted(cleaned)
  for at, error in chosen {
    if not @is_instrument(error) or amounts[at] <= -1.0 { continue }
    step = 2.0 / (2.0 + amounts[at])
    for figure in @figures[error] {
      better[figure] = volumes[figure] + step * (better[figure] - volumes[figure])
    }
  }

  better
}

fn Errors.pattern(self, error: Size, volumes: [F64]) -> Pattern {
  if not @is_instrument(error) { return @mistakes[error - @figures.size] }
  shifts = @figures[error].map(figure => Shift { figure, liters: volumes[figure] })

  // With less weight than this, even reading double wouldn't show.
  Pattern { ..@misfit.pattern(shifts), least_weight: 1.0 }
}

fn Errors.regression(self, take patterns: List<Pattern>, chosen: [Size]) -> Regression {
  var regression = Regression.new(@misfit, patterns)
  for error in chosen { _ = regression.choose(@misfit, error) }
  regression
}
