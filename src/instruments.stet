// Says of each instrument whether it's off by one percentage throughout.

import ./cellar { Cellar }
import ./errors { Errors }
import ./explanation { Prices, find_explanation, is_plausible, plausible_amount }
import ./regression { Estimate, Regression, Rival }
import ./statistics { ordinary_score }

// How many percent high an instrument reads.
pub type Offset = Decimal(2) where -10 <= it <= 10

// One that's off names the others that may be off in its place.
pub type Verdict = off(percent: Offset, rivals: List<Text>) | no_sign | unchecked

pub data Assessment { name: Text, figure_count: Size, verdict: Verdict }

// One of the instruments that could be behind the same error. It has no percent if it can't be
// called off itself, though it keeps the others from being called off alone.
data Contender { instrument: Size, percent: Offset? }

type Judge { errors: read Errors, prices: Prices }

pub fn assess_instruments(cellar: Cellar) -> List<Assessment> {
  errors = Errors.new(cellar)
  prices = Prices.new(errors)
  judge = Judge { errors, prices }
  regression = judge.without_cleared(find_explanation(errors, prices))
  contests = judge.chosen_instruments(regression).map(each => judge.contenders(regression, each))
  List.filled_by(cellar.instruments.size, at => {
    instrument = Size(at)
    verdict = off_verdict(cellar.instruments, contests, instrument)
      else quiet_verdict(regression.estimate(instrument))
    Assessment { name: cellar.instruments[at], figure_count: errors.figures[at].size, verdict }
  })
}

fn Judge.chosen_instruments(self, regression: Regression) -> List<Size> {
  regression.chosen().filter(error => @errors.is_instrument(error))
}

// Takes out each instrument that a mistake would clear, for that mistake, or that chance would.
fn Judge.without_cleared(self, take regression: Regression) -> Regression {
  loop {
    instruments = @chosen_instruments(regression)
    cleared = instruments.first_where(each => {
      @clearing_mistake(regression, each) is not none
        or not @prices.is_beyond_chance(@errors, regression, each)
    }) else return regression

    regression = @exchanged(regression, cleared, @clearing_mistake(regression, cleared)?.error)
  }
}

// The mistake that fits best, of those that bring an instrument within an ordinary score. One that
// fits at least as well as the instrument only has to leave it short of being off.
fn Judge.clearing_mistake(self, regression: Regression, instrument: Size) -> Rival? {
  clearing = regression.rivals(instrument, ordinary_score).filter(rival => {
    limit = if rival.behind <= 0.0 { @prices.instrument.sqrt() } else { ordinary_score }
    not @errors.is_instrument(rival.error) and rival.left <= limit
  })

  clearing.min_by(rival => rival.behind)
}

fn Judge.exchanged(self, regression: Regression, chosen: Size, rival: Size?) -> Regression {
  var errors = regression.chosen().filter(error => error != chosen)
  if rival is some(other) { errors.push(other) }
  @errors.explain(errors)
}

// A chosen instrument, and the others that would bring it within an ordinary score.
fn Judge.contenders(self, regression: Regression, chosen: Size) -> List<Contender> {
  others = regression.rivals(chosen, ordinary_score).filter_map(rival => {
    if not @errors.is_instrument(rival.error) { return none }

    // Beside each other, two that compare only with each other can both go far beyond the limit, to
    // explain understated losses. That says nothing about which is off, so just their fits count.
    runs_away = regression.estimate(rival.error) is some(beside)
      and not is_plausible(beside)
      and is_plausible(rival.estimate)
    left = if runs_away { max(rival.behind, 0.0).sqrt() } else { rival.left }
    if left > ordinary_score { return none }
    @contender(@exchanged(regression, chosen, rival.error), rival.error, left)
  })

  if @contender(regression, chosen, 0.0) is some(own) { [own] + others } else { others }
}

// `left` is the score that it leaves its rival. Stopping its percentage at the limit adds to that.
fn Judge.contender(self, regression: Regression, instrument: Size, left: F64) -> Contender? {
  if not regression.has(instrument) { return none }
  Estimate { amount, deviation } = try regression.estimate(instrument)
  excess = max(amount.abs() - plausible_amount, 0.0) / deviation
  if left.powi(2) + excess.powi(2) > ordinary_score.powi(2) { return none }

  hundredths = (10_000.0 * amount).round().to_int(-1000, 1000)
  is_cleared = @clearing_mistake(regression, instrument) is not none
  Contender {
    instrument,
    percent: if is_cleared { none } else { hundredths.map(units => Offset.units(units)) },
  }
}

// Returns none if it isn't off.
fn off_verdict(names: [Text], contests: [List<Contender>], instrument: Size) -> Verdict? {
  met = contests.filter(contest => contest.any(each => each.instrument == instrument)).join([])
  percent =
    try met.filter(each => each.instrument == instrument).filter_map(each => each.percent).first()
  rivals = Set.of(met.map(each => each.instrument)).keys().filter(other => other != instrument)
  :off(percent, rivals.sorted().map(other => names[other]))
}

fn quiet_verdict(estimate: Estimate?) -> Verdict {
  Estimate { amount, deviation } = estimate else return :unchecked
  if amount.abs() + ordinary_score * deviation <= plausible_amount { :no_sign } else { :unchecked }
}
