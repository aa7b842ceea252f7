// Finds the measurements that may explain a disagreement in place of the worst one. This mostly
// goes by scores, which are cheap, and leaves the trials that decide it to the review.

part of suspects

// A score that may yet turn out to be ordinary, once other volumes are held at zero.
const hopeful_score = 4.0

// A measurement that, if it were set aside, would leave the top one of a fit with only `left`.
data RivalCause { cause: Cause, left: F64 }

fn ids_of(rivals: [RivalCause]) -> List<MeasurementId> {
  Set.of(rivals.map(rival => rival.cause.id)).keys()
}

// The measurements that may explain a disagreement. One may be listed twice.
fn Investigation.find_rivals(edit self, network: Network, before: Fit) -> List<RivalCause> {
  after = @fit_without_worst(network, before)
  var rivals = rivals_of_worst(before, after)

  // A level that's held at zero for some other reason hides the rivals on its far side.
  held = after.held.filter_map((at, if_freed) => if if_freed < -tolerance { none } else { at })
  if held.size < before.held.size {
    looser = @fit_holding(network, @set_aside(), Set.of(held))
    if has_suspect(looser) {
      rivals.append(rivals_of_worst(looser, @fit_without_worst(network, looser)))
    }
  }

  rivals
}

// Checks suppose that what's held stays held, so they miss a rival whose removal would free it.
// This tries each measurement in `first`'s balances, or in any that unmeasured wine joins to them.
fn Investigation.hidden_rivals(
  self,
  network: Network,
  first: MeasurementId,
  before: Fit,
  sound: Fit,
) -> List<RivalCause> {
  is_unmeasured = find_unmeasured(network, @set_aside())
  joined = measured_beside(network, [first.quantity], is_unmeasured)
  part = around(network, [first.quantity], is_unmeasured, @part_size)
  held = Set.of(fit_nonnegative(part, @set_aside(), before.held.keys()).held.keys())
  top = worst(network, before)
  before.checks.filter_map((id, _) => {
    if not joined.has(id.quantity) { return none }

    // Much unmeasured wine can join thousands, so one plain fit weeds out those that free nothing.
    set_aside = with_one(@set_aside(), id)
    as_held = fit(part, set_aside, held)
    frees_some = as_held.held.any((_, if_freed) => if_freed > 0.0)
    if not frees_some and score_of(as_held, top.id) > hopeful_score { return none }

    trial = fit_nonnegative(part, set_aside, before.held.keys())
    left = score_of(trial, top.id)
    if left > hopeful_score { return none }

    score = score_from_trial(top.score, score_of(sound, id), left)
    cause = Cause { id, score, implied: trial.volumes[id.quantity] }
    RivalCause { cause, left }
  })
}

fn Investigation.fit_without_worst(edit self, network: Network, before: Fit) -> Fit {
  set_aside = with_one(@set_aside(), worst(network, before).id)
  @fit_holding(network, set_aside, Set.of(before.held.keys()))
}

// The measurements that, if they were set aside, would clear the worst one, which is among them.
fn rivals_of_worst(before: Fit, after: Fit) -> List<RivalCause> {
  top = top_score(before)
  all = checks_as_causes(before).map(cause => {
    RivalCause { cause, left: score_left(top, cause.score, score_of(after, cause.id)) }
  })

  var rivals = List<RivalCause>()
  for at, chance in chances(all.map(rival => rival.left)) {
    if not is_alarming(chance, before.checks.size) { rivals.push(all[at]) }
  }

  rivals
}

// The score that the top measurement would be left with, if a rival were set aside in its place.
//
// That needs no fit. Setting a measurement aside lowers the misfit by the square of its score, and
// setting two aside lowers it by the same amount in either order. So if `rival_after` is the
// rival's score without the top one, then top² + rival_after² = rival² + left².
fn score_left(top: F64, rival: F64, rival_after: F64) -> F64 {
  (extra_misfit(top, rival) + rival_after.powi(2)).sqrt()
}

// Solves the same equation for the rival's score, where a trial has found what's left.
fn score_from_trial(top: F64, rival_after: F64, left: F64) -> F64 {
  max(top.powi(2) + rival_after.powi(2) - left.powi(2), 0.0).sqrt()
}
