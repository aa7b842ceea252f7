// Names each disagreement's causes, by setting its rivals aside one at a time.

part of suspects

// A rival that explains its disagreement, and the fit without it.
data Trial { cause: Cause, fitted: Fit }

// A group that was found early was judged while other faults were still in the fit. So this judges
// each again, with only the others set aside, which may clear it, or put another cause first.
// What's left stays sound, and `fitted` stays its fit. Returns true if that changed what's set
// aside.
fn Investigation.review(edit self, network: Network, edit fitted: Fit) -> Bool {
  at_first = @set_aside()
  for _ in 0..@groups.size {
    @tried.push_unique(@set_aside())
    first = @groups.remove(0).first
    before = match take @examine(network, @set_aside()) {
      :suspect(found) => found
      :sound(without) => {
        fitted = without
        continue
      }
    }

    var rivals = @find_rivals(network, before)
    if not before.held.is_empty() {
      rivals.append(@hidden_rivals(network, first, before, fitted))
    }

    trials =
      @try_rivals(network, worth_trying(network, rivals, first, before), first, before, fitted)
    var chosen = choose(network, trials.map(trial => trial.cause))
    if chosen.id != first {
      if @try_instead(network, with_one(@set_aside(), chosen.id)) is some(changed) {
        fitted = changed
      } else {
        chosen = trial_of(trials, first).cause
      }
    }

    @groups.push(Group {
      first: chosen.id,
      rivals: ids_of(rivals),
      causes: rank(trials, chosen, fitted),
      held: before.held.keys(),
    })
  }

  @set_aside() != at_first
}

// Sets each rival aside in place of `first`, and keeps those that leave no suspect when nothing may
// be negative. `before` is the fit with `first`, and `sound` is the one without it.
fn Investigation.try_rivals(
  self,
  network: Network,
  causes: [Cause],
  first: MeasurementId,
  before: Fit,
  sound: Fit,
) -> List<Trial> {
  // Starting from what `before` holds also stops a volume that's free to move at its nearest bound.
  guess = if before.held.is_empty() { sound.held.keys() } else { before.held.keys() }
  centers = causes.map(cause => cause.id.quantity)
  part = around(network, centers, find_unmeasured(network, @set_aside()), @part_size)
  causes.filter_map(cause => {
    set_aside = with_one(@set_aside(), cause.id)
    var fitted = fit_nonnegative(part, set_aside, guess)
    if is_close_call(fitted, first) { fitted = fit_nonnegative(network, set_aside, guess) }
    if cause.id != first and has_suspect(fitted) { return none }
    Trial { cause: with_implied_from_trial(network, cause, fitted), fitted }
  })
}

// The balances that a part leaves out can move a score by a few deviations. So a part only settles
// that a rival plainly fails, or that it leaves nothing to check `first` against.
fn is_close_call(part: Fit, first: MeasurementId) -> Bool {
  if has_suspect(part) { top_score(part) < certain_score } else { part.checks.has(first) }
}

fn trial_of(trials: [Trial], id: MeasurementId) -> read Trial {
  trials.first_where(trial => trial.cause.id == id) else panic("what's set aside is always tried")
}

// A check supposes that just the same quantities stay at zero. Where that has made it wrong by more
// than its own uncertainty explains, what the trial found takes its place.
fn with_implied_from_trial(network: Network, cause: Cause, trial: Fit) -> Cause {
  recorded = to_float(network.quantities[cause.id.quantity].measurements[cause.id.index].liters)
  volume = trial.volumes[cause.id.quantity]
  drift = (volume - cause.implied).abs() * cause.score
  is_near = drift < ordinary_score * (recorded - cause.implied).abs()
  if is_near { cause } else { Cause { ..cause, implied: volume } }
}

// If `first` scores highest, a rival has to come near to clearing it. Otherwise any may replace it.
fn worth_trying(
  network: Network,
  rivals: [RivalCause],
  first: MeasurementId,
  before: Fit,
) -> List<Cause> {
  is_top = worst(network, before).id == first
  var causes = Map<MeasurementId, Cause>()
  for RivalCause { cause, left } in rivals {
    if left <= hopeful_score or not is_top { _ = causes.get_or_insert(cause.id, cause) }
  }

  // With a score of 0, its trial says what's implied.
  check = before.checks.get(first) else Check { implied: 0.0, score: 0.0 }
  _ = causes.get_or_insert(first, Cause { id: first, score: check.score, implied: check.implied })
  causes.values()
}

// Whether a trial leaves `first` looking sound, or fits as well as `sound`, the fit without it.
fn explains(trial: Fit, first: MeasurementId, sound: Fit) -> Bool {
  score_of(trial, first) <= ordinary_score or fits_as_well(trial, sound)
}

fn fits_as_well(one: Fit, other: Fit) -> Bool { one.misfit <= other.misfit + 1e-6 }

// The cause to set aside, and then by their scores, the others that explain it.
fn rank(trials: [Trial], chosen: Cause, sound: Fit) -> List<Cause> {
  top = trials.map(trial => trial.cause.score).max() else panic("there's a cause")
  others = trials.filter_map(trial => {
    is_rival = trial.cause.id != chosen.id and explains(trial.fitted, chosen.id, sound)
    if is_rival { trial.cause } else { none }
  })

  [chosen]
    + others.sorted_by(cause => (extra_misfit(top, cause.score), cause.id.quantity, cause.id.index))
}
