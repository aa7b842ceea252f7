// Says of each instrument whether it's off by one percentage throughout.

import ./cellar { Cellar }
import ./errors { Errors }
import ./explanation { Prices, find_explanation, plausible_amount }
import ./regression { Estimate, Regression, Rival }
import ./suspects { ordinary_score }

// How many percent high an instrument reads.
pub type Offset = Decimal(2) where -10 <= it <= 10

// One that's off names the others that may be off in its place.
pub type Verdict = off(percent: Offset, rivals: List<Text>) | no_sign | unchecked

pub data Assessment { name: Text, figure_count: Size, verdict: Verdict }

// One of the instruments that could be behind the same error. It has no percent if it can't be
// called off itself, though it keeps the others from being called off alone.
data Contender { instrument: Size, percent: Offset? }

pub fn assess_instruments(cellar: Cellar) -> List<Assessment> {
  errors = Errors.new(cellar)
  prices = Prices.new(errors)
  regression = preferring_mistakes(errors, find_explanation(errors, prices))
  contests = regression.chosen()
    .filter(
      error => errors.is_instrument(error) and regression.score(error).powi(2) > prices.instrument
    )
    .map(instrument => contenders(errors, regression, instrument))

  List.filled_by(cellar.instruments.size, at => {
    instrument = Size(at)
    verdict = off_verdict(cellar.instruments, contests, instrument)
      else quiet_verdict(regression.estimate(instrument))
    Assessment { name: cellar.instruments[at], figure_count: errors.figures[at].size, verdict }
  })
}

// Puts a mistake in the place of each instrument that one would clear.
fn preferring_mistakes(errors: Errors, take regression: Regression) -> Regression {
  for instrument in regression.chosen().filter(error => errors.is_instrument(error)) {
    mistake = clearing_mistake(errors, regression, instrument) else continue
    return preferring_mistakes(errors, exchanged(errors, regression, instrument, mistake.error))
  }

  regression
}

// Of the mistakes that would bring an instrument within chance, this is the one that fits best.
fn clearing_mistake(errors: Errors, regression: Regression, instrument: Size) -> Rival? {
  regression.rivals(instrument, ordinary_score)
    .filter(rival => not errors.is_instrument(rival.error))
    .max_by(rival => rival.estimate.score())
}

fn exchanged(errors: Errors, regression: Regression, chosen: Size, rival: Size) -> Regression {
  errors.explain(regression.chosen().filter(error => error != chosen) + [rival])
}

// A chosen instrument, and the others that would bring it within chance.
fn contenders(errors: Errors, regression: Regression, chosen: Size) -> List<Contender> {
  rivals =
    regression.rivals(chosen, ordinary_score).filter(rival => errors.is_instrument(rival.error))
  others = rivals.map(rival => {
    contender(errors, exchanged(errors, regression, chosen, rival.error), rival.error, rival.left)
  })

  ([contender(errors, regression, chosen, 0.0)] + others).filter_map(each => each)
}

// `left` is the score that it leaves its rival. Stopping its percentage at the limit adds to that.
fn contender(errors: Errors, regression: Regression, instrument: Size, left: F64) -> Contender? {
  if not regression.has(instrument) { return none }
  Estimate { amount, deviation } = try regression.estimate(instrument)
  excess = max(amount.abs() - plausible_amount, 0.0) / deviation
  if left.powi(2) + excess.powi(2) > ordinary_score.powi(2) { return none }

  hundredths = (10_000.0 * amount).round().to_int(-1000, 1000)
  is_cleared = clearing_mistake(errors, regression, instrument) is not none
  Contender {
    instrument,
    percent: if is_cleared { none } else { hundredths.map(units => Offset.units(units)) },
  }
}

// Returns none if it isn't off.
fn off_verdict(names: [Text], contests: [List<Contender>], instrument: Size) -> Verdict? {
  met = contests.filter(contest => contest.any(each => each.instrument == instrument)).join([])
  percent =
    try met.filter(each => each.instrument == instrument).filter_map(each => each.percent).first()
  rivals = Set.of(met.map(each => each.instrument)).keys().filter(other => other != instrument)
  :off(percent, rivals.sorted().map(other => names[other]))
}

fn quiet_verdict(estimate: Estimate?) -> Verdict {
  Estimate { amount, deviation } = estimate else return :unchecked
  if amount.abs() + ordinary_score * deviation <= plausible_amount { :no_sign } else { :unchecked }
}
