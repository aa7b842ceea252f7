// Fits the amounts of some chosen errors, and keeps what each of the others would add to them.
//
// This is the sweep operator of stepwise regression, on the patterns' overlaps with each other and
// with the records. It keeps only the diagonal, the records' row and the chosen patterns' rows.

import ./misfit { Misfit, Pattern, Shift, slope_along }

// An error's amount, when all else that's chosen is allowed for.
pub data Estimate { amount: F64, deviation: F64 }

pub fn Estimate.score(self) -> F64 { @amount.abs() / @deviation }

// The chosen errors can mimic a pattern if they leave it less than this share of its weight.
const least_share = 1e-10

pub type Regression {
  pub readonly patterns: Frozen<List<Pattern>>,
  pub readonly unexplained: F64,  // The misfit that's left.
  weights: List<F64>,  // What's left of each weight. For one that's chosen, minus its variance.
  slopes: List<F64>,  // What's left of each slope. For one that's chosen, its amount.
  rows: Map<Size, List<F64>> = Map(),  // How much of a chosen error each pattern would pass for.
}

// Nothing is chosen at first.
pub fn Regression.new(misfit: Misfit, take patterns: List<Pattern>) -> Regression {
  slopes = misfit.slopes(misfit.recorded)
  var unexplained = 0.0
  for figure, liters in misfit.recorded { unexplained += liters * slopes[figure] }
  Regression {
    unexplained,
    weights: patterns.map(pattern => pattern.weight),
    slopes: patterns.map(pattern => slope_along(pattern.shifts, slopes)),
    patterns: Frozen.of(patterns),
  }
}

pub fn Regression.all(self) -> List<Size> { List.filled_by(@patterns.size, error => Size(error)) }

pub fn Regression.chosen(self) -> List<Size> { @rows.keys().sorted() }

pub fn Regression.has(self, error: Size) -> Bool { @rows.has(error) }

// This is none if the records can't tell it from the errors that are chosen, or from no error.
pub fn Regression.estimate(self, error: Size) -> Estimate? {
  if @weights[error] < 0.0 and @has(error) {
    return Estimate { amount: @slopes[error], deviation: (-@weights[error]).sqrt() }
  }

  @estimate_from(error, @weights[error], @slopes[error])
}

pub fn Regression.score(self, error: Size) -> F64 { @estimate(error)?.score() else 0.0 }

fn Regression.estimate_from(self, error: Size, weight: F64, slope: F64) -> Estimate? {
  pattern = @patterns[error]
  if weight <= max(least_share * pattern.weight, pattern.least_weight) { return none }
  Estimate { amount: slope / weight, deviation: 1.0 / weight.sqrt() }
}

// An error that could take a chosen one's place.
pub data Rival {
  error: Size,
  estimate: Estimate,  // Its own, in that place.
  behind: F64,         // How much more misfit it would leave.
  // The score that the chosen one would have beside it, which is at least the root of that.
  left: F64,
}

// Those that are no more than `limit` squared behind.
pub fn Regression.rivals(self, chosen: Size, limit: F64) -> List<Rival> {
  (amount, variance) = (@slopes[chosen], -@weights[chosen])
  var rivals = List<Rival>()
  for error, overlap in @row(chosen) {
    weight = @weights[error] + overlap.powi(2) / variance
    slope = @slopes[error] + overlap * amount / variance

    // Two errors lower the misfit by the same amount in either order.
    behind = amount.powi(2) / variance - slope.powi(2) / weight
    if behind > limit.powi(2) or @has(error) { continue }
    estimate = @estimate_from(error, weight, slope) else continue
    left = max(behind + @score(error).powi(2), 0.0).sqrt()
    rivals.push(Rival { error, estimate, behind, left })
  }

  rivals
}

// How much these shifts would add to a chosen error's amount.
pub fn Regression.effect_of(self, misfit: Misfit, shifts: [Shift], chosen: Size) -> F64 {
  slopes = misfit.slopes_from(shifts)
  @chosen().sum(other => {
    covariance = if other == chosen { -@weights[chosen] } else { -@row(chosen)[other] }
    covariance * slope_along(@patterns[other].shifts, slopes)
  })
}

// How much a chosen error bears on another's estimate, from 0 to 1.
pub fn Regression.bearing(self, chosen: Size, error: Size) -> F64 {
  if chosen == error { return 1.0 }
  scale = if @has(error) { -@weights[error] } else { @patterns[error].weight }
  if scale <= 0.0 { 0.0 } else { @row(chosen)[error].powi(2) / (scale * -@weights[chosen]) }
}

// The same regression, of just these errors, which have to include all that are chosen. Error n of
// the result is kept[n].
pub fn Regression.narrowed(self, kept: [Size]) -> Regression {
  var rows = Map<Size, List<F64>>()
  for at, error in kept {
    if @rows.get(error) is some(row) { rows[at] = kept.map(other => row[other]) }
  }

  Regression {
    patterns: Frozen.of(kept.map(error => @patterns[error])),
    unexplained: @unexplained,
    weights: kept.map(error => @weights[error]),
    slopes: kept.map(error => @slopes[error]),
    rows,
  }
}

fn Regression.row(self, chosen: Size) -> [F64] { @rows.get(chosen) else panic("it's chosen") }

// Returns false, and changes nothing, if the error has no estimate.
pub fn Regression.choose(edit self, misfit: Misfit, error: Size) -> Bool {
  require not @has(error)

  if @estimate(error) is none { return false }
  slopes = misfit.slopes_from(@patterns[error].shifts)
  overlaps = @patterns.map(pattern => slope_along(pattern.shifts, slopes))
  var own = copy overlaps
  for other, row in @rows {
    for at, edit entry in own { entry -= overlaps[other] * row[at] }
  }

  for other, row in @rows { own[other] = row[error] }
  @sweep(error, own, 1.0)
  @rows[error] = own.map(entry => entry * -@weights[error])
  true
}

pub fn Regression.drop(edit self, error: Size) {
  own = @rows.swap_remove(error) else panic("it's chosen")
  @sweep(error, own, -1.0)
}

// `own` is the error's row, and `sign` is 1 to choose it or -1 to drop it.
fn Regression.sweep(edit self, error: Size, own: [F64], sign: F64) {
  pivot = @weights[error]
  @unexplained -= @slopes[error].powi(2) / pivot
  for other, edit row in @rows { sweep_row(edit row, own, error, own[other] / pivot, sign) }
  sweep_row(edit @slopes, own, error, @slopes[error] / pivot, sign)
  for at, edit weight in @weights { weight -= own[at].powi(2) / pivot }
  @weights[error] = -1.0 / pivot
}

fn sweep_row(edit row: [F64], own: [F64], error: Size, factor: F64, sign: F64) {
  for at, edit entry in row { entry -= factor * own[at] }
  row[error] = sign * factor
}
