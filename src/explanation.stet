// Looks for the fewest errors that explain the records. Each has a price, which is the misfit that
// chance could give one of its kind, and the search lowers the sum of those and the misfit that's
// left. It goes a step at a time, so it may miss a cheaper explanation that's far from its own.

import ./errors { Errors }
import ./regression { Estimate, Regression }
import ./statistics { alarming_score }

// An instrument that's further out than this isn't called off. It's 10%, to two decimals.
pub const plausible_amount = 0.10005

// A saving of less than this is a tie.
const least_saving = 0.01

// A fresh start around an error drops a few of those that bear on it most. Dropping more took
// minutes where every gauge was off, and found no more in small cellars.
const max_tangled = 6
const slight_bearing = 0.002

pub fn is_plausible(estimate: Estimate) -> Bool { estimate.amount.abs() <= plausible_amount }

pub data Prices { instrument: F64, mistake: F64 }

pub fn Prices.new(errors: Errors) -> Prices {
  regression = errors.explain([])
  checked = regression.all().filter(error => regression.estimate(error) is not none)
  instrument_count = checked.count(error => errors.is_instrument(error))
  Prices {
    instrument: alarming_score(instrument_count).powi(2),
    mistake: alarming_score(checked.size - instrument_count).powi(2),
  }
}

// A chosen instrument has to be so whether the figures near zero are right, or were of nothing.
pub fn Prices.is_beyond_chance(
  self,
  errors: Errors,
  regression: Regression,
  instrument: Size,
) -> Bool {
  Estimate { amount, deviation } = regression.estimate(instrument) else return false
  if_empty = amount - regression.effect_of(errors.misfit, errors.empties, instrument)
  bar = @instrument.sqrt() * deviation
  min(amount, if_empty) > bar or max(amount, if_empty) < -bar
}

type Search {
  errors: read Errors,
  prices: Prices,
  fixed: Size? = none,  // An error that's neither brought in nor dropped.
}

// What bringing an error in may save, and the chosen one that it would best replace.
data Opening { saving: F64, replaced: Size? = none, left: F64 = F64.infinity() }

pub fn find_explanation(errors: Errors, prices: Prices) -> Regression {
  search = Search { errors, prices }
  var regression = errors.explain([]), seen = Set.of([regression.chosen()])
  loop {
    // The true volumes are estimated again whenever much has been explained, and at the end.
    (cost, half) = (search.cost(regression), regression.unexplained / 2.0)
    is_at_bottom = search.descend(edit regression, half)
    if is_at_bottom { search.reconsider(edit regression) }
    chosen = regression.chosen()
    regression = errors.explain(chosen)
    if not seen.add(chosen) { return regression }

    // Beside an absurd percentage, new volumes can undo the gain, and it would wander for hours.
    if is_at_bottom and search.cost(regression) >= cost { return regression }
  }
}

// Returns true once no step would lower the cost, or false if one takes the misfit below `floor`.
fn Search.descend(self, edit regression: Regression, floor: F64 = -F64.infinity()) -> Bool {
  @drop_needless(edit regression)

  // With absurd figures, rounding errors could make a circle look downhill.
  var seen = Set<List<Size>>()
  while seen.add(regression.chosen()) {
    regression = @step(regression) else break
    if regression.unexplained < floor { return false }
  }

  true
}

fn Search.step(self, regression: Regression) -> Regression? {
  for (error, opening) in @openings(regression) {
    var trial = copy regression
    if opening.replaced is some(other) { trial.drop(other) }
    if not trial.choose(@errors.misfit, error) { continue }
    @drop_needless(edit trial)
    if not @is_better(trial, regression) { continue }
    is_new_instrument = @errors.is_instrument(error) and trial.has(error)
    if not is_new_instrument or @prices.is_beyond_chance(@errors, trial, error) { return trial }
  }

  none
}

// An instrument and a leak that partly cancel can pass for several other mistakes, and no one step
// leads back from those. So this starts again around each error that's chosen, this time without
// it, and around each other that spans many figures, this time with it.
fn Search.reconsider(self, edit regression: Regression) {
  for error in 0..regression.patterns.size {
    is_wide = @errors.is_instrument(error) or regression.patterns[error].shifts.size > 2
    if not is_wide and not regression.has(error) { continue }
    better = @restarted(regression, error) else continue
    for other in regression.chosen() {
      if not better.has(other) { regression.drop(other) }
    }

    for other in better {
      if not regression.has(other) { _ = regression.choose(@errors.misfit, other) }
    }
  }
}

// Returns the errors to choose, if the opposite choice of this one leads to a lower cost.
fn Search.restarted(self, regression: Regression, error: Size) -> List<Size>? {
  var tangled =
    regression.chosen().filter(other => regression.bearing(other, error) > slight_bearing)
  tangled.sort_by(other => -regression.bearing(other, error))
  tangled.truncate(max_tangled)
  if tangled.size < 2 { return none }

  // Leaving out distant mistakes saves most of the time. The instruments keep their numbers.
  kept = regression.all().filter(other => {
    @errors.is_instrument(other)
      or other == error
      or regression.has(other)
      or tangled.any(each => regression.bearing(each, other) > slight_bearing)
  })

  own = kept.find(error) else panic("it's kept")
  before = regression.narrowed(kept)
  var trial = copy before
  for other in tangled { trial.drop(kept.find(other) else panic("it's kept")) }
  if not before.has(own) and not trial.choose(@errors.misfit, own) { return none }
  _ = Search { ..self, fixed: own }.descend(edit trial)
  _ = @descend(edit trial)
  if @is_better(trial, before) { trial.chosen().map(at => kept[at]) } else { none }
}

// Drops the errors that aren't worth their price, weakest first.
fn Search.drop_needless(self, edit regression: Regression) {
  loop {
    free = regression.chosen().filter(error => error != @fixed)
    weakest = free.min_by(error => @worth(regression, error)) else return
    if @worth(regression, weakest) >= 0.0 { return }
    regression.drop(weakest)
  }
}

// The errors that may lower the cost, alone or in place of some that are chosen, best first.
fn Search.openings(self, regression: Regression) -> List<(Size, Opening)> {
  var openings = regression.all().map(error => Opening { saving: @worth(regression, error) })
  for chosen in regression.chosen().filter(error => error != @fixed) {
    price = @price(chosen, regression.estimate(chosen))
    for rival in regression.rivals(chosen, price.sqrt()) {
      if rival.left.powi(2) > price { continue }
      edit opening = openings[rival.error]
      opening.saving += price - rival.left.powi(2)
      if rival.left < opening.left {
        opening = Opening { ..opening, replaced: chosen, left: rival.left }
      }
    }
  }

  hopeful = regression.all().filter(error => {
    openings[error].saving > least_saving and not regression.has(error) and error != @fixed
  })

  hopeful.sorted_by(error => -openings[error].saving).map(error => (error, openings[error]))
}

// Scaling all instruments alike changes nothing but the losses. So if those are understated, two
// absurd percentages can explain them, and would hide a small one between the two instruments.
// That's why an absurd one may not come in by making another absurd.
fn Search.is_better(self, after: Regression, before: Regression) -> Bool {
  newly_absurd = after.chosen().filter(error => {
    @is_absurd(error, after.estimate(error))
      and not (before.has(error) and @is_absurd(error, before.estimate(error)))
  })

  newly_absurd.size < 2 and @cost(after) < @cost(before) - least_saving
}

fn Search.cost(self, regression: Regression) -> F64 {
  regression.unexplained
    + regression.chosen().sum(error => @price(error, regression.estimate(error)))
}

fn Search.worth(self, regression: Regression, error: Size) -> F64 {
  regression.score(error).powi(2) - @price(error, regression.estimate(error))
}

// An absurd percentage only stands in for mistakes in the instrument's figures, so it costs two.
fn Search.price(self, error: Size, estimate: Estimate?) -> F64 {
  if @is_absurd(error, estimate) { return 2.0 * @prices.mistake }
  if @errors.is_instrument(error) { @prices.instrument } else { @prices.mistake }
}

fn Search.is_absurd(self, error: Size, estimate: Estimate?) -> Bool {
  @errors.is_instrument(error) and estimate is some(found) and not is_plausible(found)
}
