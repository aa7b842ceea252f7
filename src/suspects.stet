// Finds the measurements that disagree with the rest by more than chance explains. The worst is set
// aside and the fit is made again, until none is left, so that one bad figure doesn't spread into
// the good ones around it. Each is then reviewed, to name all that could be the cause in its place.

import ./fit { Check, Fit, find_unmeasured, fit, fit_nonnegative, tolerance }
import ./neighborhood { around, measured_beside }
import ./network { Measurement, MeasurementId, MeteredTwice, Network, Quantity, combined, to_float }
import ./records { least_uncertainty }
import ./rounding { nearest_liter }
import ./statistics { certain_score, chances, is_alarming, ordinary_score }
import ./unmeasured { Forest }

part pairs, both_ends

pub data Suspect {
  id: MeasurementId,
  implied: Int,  // The liters that the other records say, if this is the one that's wrong.
  score: F64,    // How many standard deviations it is from that.
  chance: F64,   // How often a sound measurement would be that far off.
}

pub data Findings {
  // Each group is one disagreement, and any one of its suspects would explain it. The first of them
  // was set aside. The worst group comes first.
  groups: List<List<Suspect>>,
  pairings: List<Pairing>,
  fitted: Fit,  // The fit of what's left.
}

// A score that may yet turn out to be ordinary, once other volumes are held at zero.
const hopeful_score = 4.0

// How many balances around a disagreement its rivals are first tried against. Whole fits for all of
// them would make a season several times as slow.
const usual_part_size = 100

pub spec fn is_possible(network: Network, suspect: Suspect) -> Bool {
  at = suspect.id.quantity
  at < network.quantities.size and (network.quantities[at].is_loss or suspect.implied >= 0)
}

pub fn investigate(network: Network, part_size: Size = usual_part_size) -> Findings {
  claim every group in result.groups {
    every suspect in group { is_possible(network, suspect) }
  }

  claim every pairing in result.pairings {
    every suspect in pairing.suspects { is_possible(network, suspect) }
  }

  var investigation = Investigation { part_size }
  fitted = investigation.run(network)
  groups = investigation.groups.sorted_by(group => -group.causes[0].score)
  pairs = find_pairings(network, groups.map(group => group.first))
  pairings = pairs + find_miscopied(network, groups, pairs, fitted, part_size)
  Findings { groups: groups.map(group => describe(network, group.causes)), pairings, fitted }
}

// The groups that have been found so far. Each has one measurement set aside.
type Investigation {
  part_size: Size,
  groups: List<Group> = [],
  tried: List<Set<MeasurementId>> = [],          // The search never goes back to these, so it ends.
  recent: List<(Set<MeasurementId>, Fit)> = [],  // The last two fits, which are often needed again.
}

data Group {
  first: MeasurementId,         // The one that's set aside.
  rivals: List<MeasurementId>,  // Those that may explain it too, though most haven't been tried.
  causes: List<Cause> = [],     // Those to name, once it has been reviewed.
  held: List<Size> = [],        // What the review had to hold at zero, for it to show.
}

// Whether the records still have a suspect without some measurements, and the fit that says so.
type Examination = suspect(Fit) | sound(Fit)

data Cause { id: MeasurementId, score: F64, implied: F64 }

// A measurement that, if it were set aside, would leave the top one of a fit with only `left`.
data RivalCause { cause: Cause, left: F64 }

// A rival that explains its disagreement, and the fit without it.
data Trial { cause: Cause, fitted: Fit }

fn Investigation.set_aside(self) -> Set<MeasurementId> { Set.of(@groups.map(group => group.first)) }

// Leaves every group reviewed, and returns the fit without their firsts.
fn Investigation.run(edit self, network: Network) -> Fit {
  var fitted = @add_groups(network)

  // This needs the rivals that were found with nothing set aside, which a review would replace.
  @merge_all(network, edit fitted)

  // A review names a group's causes with the other groups set aside, so a merge after it would
  // leave those out of date. That's why merging comes first.
  _ = @merge_shared(network, edit fitted)

  // But a review finds new rivals, which two groups may share, and it may change what's set aside.
  // After either, the causes have to be named again.
  loop {
    is_changed = @review(network, edit fitted)
    is_merged = @merge_shared(network, edit fitted)
    if not is_changed and not is_merged { return fitted }
  }
}

// Goes on until what's left is sound, and returns its fit.
fn Investigation.add_groups(edit self, network: Network) -> Fit {
  loop {
    match take @examine(network, @set_aside()) {
      :suspect(before) => {
        rivals = @find_rivals(network, before)
        @groups.push(Group { first: worst(network, before).id, rivals: ids_of(rivals) })
      }
      :sound(fitted) => return fitted
    }
  }
}

// Puts one measurement in place of all the groups, if it explains the whole records. It has to be a
// rival in the first, which was found with nothing set aside. It needn't be one in the others,
// since which suspect is set aside can decide whether a chance error is just enough for a group.
fn Investigation.merge_all(edit self, network: Network, edit fitted: Fit) {
  if @groups.size < 2 { return }
  for id in @groups[0].rivals.filter(rival => rival != @groups[0].first) {
    fitted = @try_merging(network, @set_aside(), id) else continue
    @groups.truncate(1)
    @groups[0].first = id
    return
  }
}

// Merges two groups at a time, for as long as it can. Returns true if it merged any.
fn Investigation.merge_shared(edit self, network: Network, edit fitted: Fit) -> Bool {
  count = @groups.size
  while @merge_two(network, edit fitted) {}
  @groups.size < count
}

// Setting aside the wrong one of a slip's suspects leaves some of the trouble, such as a vat that
// gave more than it held, and that becomes a second group. So this puts a measurement that two
// groups share in place of both, if it explains both. Returns true if it found one.
fn Investigation.merge_two(edit self, network: Network, edit fitted: Fit) -> Bool {
  current = @set_aside()
  var sharing = Map<MeasurementId, List<Size>>()
  for later in 0..@groups.size {
    for id in copy @groups[later].rivals {
      if current.has(id) { continue }
      for earlier in sharing.get_or_insert(id, []) {
        both = Set.of([@groups[earlier].first, @groups[later].first])
        fitted = @try_merging(network, both, id) else continue
        @groups[earlier].first = id
        @groups.remove(later)
        return true
      }

      sharing.get_or_insert(id, []).push(later)
    }
  }

  false
}

// Returns the fit with `id` set aside in place of some suspects, if it's enough to explain them. It
// isn't if two of them each fit better alone, though it may bring all the scores under the bar.
fn Investigation.try_merging(
  edit self,
  network: Network,
  suspects: Set<MeasurementId>,
  id: MeasurementId,
) -> Fit? {
  others = @set_aside().difference(suspects)
  merged = try @try_instead(network, with_one(others, id))
  better_count = suspects.count(suspect => {
    alone = fit_nonnegative(network, with_one(copy others, suspect), merged.held.keys())
    not fits_as_well(merged, alone)
  })

  if better_count < 2 { merged } else { none }
}

// Returns the fit without these measurements, if it's sound, and they haven't been tried before.
fn Investigation.try_instead(edit self, network: Network, set_aside: Set<MeasurementId>) -> Fit? {
  if @tried.has(set_aside) { return none }
  @tried.push(set_aside)
  if take @examine(network, set_aside) is :sound(fitted) { fitted } else { none }
}

// A group that was found early was judged while other faults were still in the fit. So this judges
// each again, with only the others set aside, which may clear it, or put another cause first.
// What's left stays sound, and `fitted` stays its fit. Returns true if that changed what's set
// aside.
fn Investigation.review(edit self, network: Network, edit fitted: Fit) -> Bool {
  at_first = @set_aside()
  for _ in 0..@groups.size {
    @tried.push_unique(@set_aside())
    first = @groups.remove(0).first
    before = match take @examine(network, @set_aside()) {
      :suspect(found) => found
      :sound(without) => {
        fitted = without
        continue
      }
    }

    var rivals = @find_rivals(network, before)
    if not before.held.is_empty() {
      rivals.append(@hidden_rivals(network, first, before, fitted))
    }

    trials =
      @try_rivals(network, worth_trying(network, rivals, first, before), first, before, fitted)
    var chosen = choose(network, trials.map(trial => trial.cause))
    if chosen.id != first {
      if @try_instead(network, with_one(@set_aside(), chosen.id)) is some(changed) {
        fitted = changed
      } else {
        chosen = trial_of(trials, first).cause
      }
    }

    @groups.push(Group {
      first: chosen.id,
      rivals: ids_of(rivals),
      causes: rank(trials, chosen, fitted),
      held: before.held.keys(),
    })
  }

  @set_aside() != at_first
}

fn with_one(take ids: Set<MeasurementId>, id: MeasurementId) -> Set<MeasurementId> {
  ids.add(id)
  ids
}

fn Investigation.examine(
  edit self,
  network: Network,
  set_aside: Set<MeasurementId>,
) -> Examination {
  var fitted = @fit_holding(network, set_aside, Set())

  // Holding at zero comes last, since a bad figure can drag sound ones below zero. It then finds
  // what only shows as a negative volume, such as a vat that gave more than it held.
  if not has_suspect(fitted) { fitted = fit_nonnegative(network, set_aside) }
  if has_suspect(fitted) { :suspect(fitted) } else { :sound(fitted) }
}

fn Investigation.fit_holding(
  edit self,
  network: Network,
  set_aside: Set<MeasurementId>,
  held: Set<Size>,
) -> Fit {
  if not held.is_empty() { return fit(network, set_aside, held) }
  found = @recent.find_where(((key, _)) => key == set_aside)
  fitted = if found is some(at) { @recent.remove(at).1 } else { fit(network, set_aside) }
  @recent.insert(0, (set_aside, fitted))
  @recent.truncate(2)
  fitted
}

// Sets each rival aside in place of `first`, and keeps those that leave no suspect when nothing may
// be negative. `before` is the fit with `first`, and `sound` is the one without it.
fn Investigation.try_rivals(
  self,
  network: Network,
  causes: [Cause],
  first: MeasurementId,
  before: Fit,
  sound: Fit,
) -> List<Trial> {
  // Starting from what `before` holds also stops a volume that's free to move at its nearest bound.
  guess = if before.held.is_empty() { sound.held.keys() } else { before.held.keys() }
  centers = causes.map(cause => cause.id.quantity)
  part = around(network, centers, find_unmeasured(network, @set_aside()), @part_size)
  causes.filter_map(cause => {
    set_aside = with_one(@set_aside(), cause.id)
    var fitted = fit_nonnegative(part, set_aside, guess)
    if is_close_call(fitted, first) { fitted = fit_nonnegative(network, set_aside, guess) }
    if cause.id != first and has_suspect(fitted) { return none }
    Trial { cause: with_implied_from_trial(network, cause, fitted), fitted }
  })
}

// The balances that a part leaves out can move a score by a few deviations. So a part only settles
// that a rival plainly fails, or that it leaves nothing to check `first` against.
fn is_close_call(part: Fit, first: MeasurementId) -> Bool {
  if has_suspect(part) { top_score(part) < certain_score } else { part.checks.has(first) }
}

fn trial_of(trials: [Trial], id: MeasurementId) -> read Trial {
  trials.first_where(trial => trial.cause.id == id) else panic("what's set aside is always tried")
}

// A check supposes that just the same quantities stay at zero. Where that has made it wrong by more
// than its own uncertainty explains, what the trial found takes its place.
fn with_implied_from_trial(network: Network, cause: Cause, trial: Fit) -> Cause {
  recorded = to_float(network.quantities[cause.id.quantity].measurements[cause.id.index].liters)
  volume = trial.volumes[cause.id.quantity]
  drift = (volume - cause.implied).abs() * cause.score
  is_near = drift < ordinary_score * (recorded - cause.implied).abs()
  if is_near { cause } else { Cause { ..cause, implied: volume } }
}

// If `first` scores highest, a rival has to come near to clearing it. Otherwise any may replace it.
fn worth_trying(
  network: Network,
  rivals: [RivalCause],
  first: MeasurementId,
  before: Fit,
) -> List<Cause> {
  is_top = worst(network, before).id == first
  var causes = Map<MeasurementId, Cause>()
  for RivalCause { cause, left } in rivals {
    if left <= hopeful_score or not is_top { _ = causes.get_or_insert(cause.id, cause) }
  }

  // With a score of 0, its trial says what's implied.
  check = before.checks.get(first) else Check { implied: 0.0, score: 0.0 }
  _ = causes.get_or_insert(first, Cause { id: first, score: check.score, implied: check.implied })
  causes.values()
}

fn ids_of(rivals: [RivalCause]) -> List<MeasurementId> {
  Set.of(rivals.map(rival => rival.cause.id)).keys()
}

// The measurements that may explain a disagreement. One may be listed twice.
fn Investigation.find_rivals(edit self, network: Network, before: Fit) -> List<RivalCause> {
  after = @fit_without_worst(network, before)
  var rivals = rivals_of_worst(before, after)

  // A level that's held at zero for some other reason hides the rivals on its far side.
  held = after.held.filter_map((at, if_freed) => if if_freed < -tolerance { none } else { at })
  if held.size < before.held.size {
    looser = @fit_holding(network, @set_aside(), Set.of(held))
    if has_suspect(looser) {
      rivals.append(rivals_of_worst(looser, @fit_without_worst(network, looser)))
    }
  }

  rivals
}

// Checks suppose that what's held stays held, so they miss a rival whose removal would free it.
// This tries each measurement in `first`'s balances, or in any that unmeasured wine joins to them.
fn Investigation.hidden_rivals(
  self,
  network: Network,
  first: MeasurementId,
  before: Fit,
  sound: Fit,
) -> List<RivalCause> {
  is_unmeasured = find_unmeasured(network, @set_aside())
  joined = measured_beside(network, [first.quantity], is_unmeasured)
  part = around(network, [first.quantity], is_unmeasured, @part_size)
  held = Set.of(fit_nonnegative(part, @set_aside(), before.held.keys()).held.keys())
  top = worst(network, before)
  before.checks.filter_map((id, _) => {
    if not joined.has(id.quantity) { return none }

    // Much unmeasured wine can join thousands, so one plain fit weeds out those that free nothing.
    set_aside = with_one(@set_aside(), id)
    as_held = fit(part, set_aside, held)
    frees_some = as_held.held.any((_, if_freed) => if_freed > 0.0)
    if not frees_some and score_of(as_held, top.id) > hopeful_score { return none }

    trial = fit_nonnegative(part, set_aside, before.held.keys())
    left = score_of(trial, top.id)
    if left > hopeful_score { return none }

    score = score_from_trial(top.score, score_of(sound, id), left)
    cause = Cause { id, score, implied: trial.volumes[id.quantity] }
    RivalCause { cause, left }
  })
}

fn Investigation.fit_without_worst(edit self, network: Network, before: Fit) -> Fit {
  set_aside = with_one(@set_aside(), worst(network, before).id)
  @fit_holding(network, set_aside, Set.of(before.held.keys()))
}

// The measurements that, if they were set aside, would clear the worst one, which is among them.
fn rivals_of_worst(before: Fit, after: Fit) -> List<RivalCause> {
  top = top_score(before)
  all = checks_as_causes(before).map(cause => {
    RivalCause { cause, left: score_left(top, cause.score, score_of(after, cause.id)) }
  })

  var rivals = List<RivalCause>()
  for at, chance in chances(all.map(rival => rival.left)) {
    if not is_alarming(chance, before.checks.size) { rivals.push(all[at]) }
  }

  rivals
}

// The score that the top measurement would be left with, if a rival were set aside in its place.
//
// That needs no fit. Setting a measurement aside lowers the misfit by the square of its score, and
// setting two aside lowers it by the same amount in either order. So if `rival_after` is the
// rival's score without the top one, then top² + rival_after² = rival² + left².
fn score_left(top: F64, rival: F64, rival_after: F64) -> F64 {
  (extra_misfit(top, rival) + rival_after.powi(2)).sqrt()
}

// Solves the same equation for the rival's score, where a trial has found what's left.
fn score_from_trial(top: F64, rival_after: F64, left: F64) -> F64 {
  max(top.powi(2) + rival_after.powi(2) - left.powi(2), 0.0).sqrt()
}

// Whether a trial leaves `first` looking sound, or fits as well as `sound`, the fit without it.
fn explains(trial: Fit, first: MeasurementId, sound: Fit) -> Bool {
  score_of(trial, first) <= ordinary_score or fits_as_well(trial, sound)
}

fn fits_as_well(one: Fit, other: Fit) -> Bool { one.misfit <= other.misfit + 1e-6 }

// The cause to set aside, and then by their scores, the others that explain it.
fn rank(trials: [Trial], chosen: Cause, sound: Fit) -> List<Cause> {
  top = trials.map(trial => trial.cause.score).max() else panic("there's a cause")
  others = trials.filter_map(trial => {
    is_rival = trial.cause.id != chosen.id and explains(trial.fitted, chosen.id, sound)
    if is_rival { trial.cause } else { none }
  })

  [chosen]
    + others.sorted_by(cause => (extra_misfit(top, cause.score), cause.id.quantity, cause.id.index))
}

fn score_of(fitted: Fit, id: MeasurementId) -> F64 { fitted.checks.get(id)?.score else 0.0 }

fn top_score(fitted: Fit) -> F64 {
  var top = 0.0
  for _, each in fitted.checks { top = max(top, each.score) }
  top
}

fn has_suspect(fitted: Fit) -> Bool {
  not fitted.checks.is_empty() and is_alarming(chances([top_score(fitted)])[0], fitted.checks.size)
}

// Measurements that are in just the same balances score the same, but for rounding errors.
fn is_tied(score: F64, top: F64) -> Bool { score >= top * (1.0 - 1e-12) }

// How much more misfit is left by setting aside one with this score, in place of the top one.
fn extra_misfit(top: F64, score: F64) -> F64 {
  if is_tied(score, top) { 0.0 } else { top.powi(2) - score.powi(2) }
}

fn checks_as_causes(fitted: Fit) -> List<Cause> {
  fitted.checks.map((id, each) => Cause { id, score: each.score, implied: each.implied })
}

fn worst(network: Network, fitted: Fit) -> Cause { choose(network, checks_as_causes(fitted)) }

// Of those that tie for the top score, this takes a loss, so that no reading is rewritten on a
// guess, and otherwise the least accurate.
fn choose(network: Network, causes: [Cause]) -> Cause {
  top = causes.map(cause => cause.score).max() else panic("there's a cause")
  causes.filter(cause => is_tied(cause.score, top)).min_by(cause => {
    quantity = network.quantities[cause.id.quantity]
    (not quantity.is_loss, -quantity.measurements[cause.id.index].uncertainty.units)
  }) else panic("some measurement has the top score")
}

fn describe(network: Network, causes: [Cause]) -> List<Suspect> {
  claim every suspect in result { is_possible(network, suspect) }

  var suspects = List<Suspect>()
  for at, chance in chances(causes.map(cause => cause.score)) {
    Cause { id, score, implied } = causes[at]
    liters = nearest_liter(implied)

    // It has passed its trial, so it's below zero only within the uncertainties, where 0 fits best.
    possible = if network.quantities[id.quantity].is_loss { liters } else { max(liters, 0) }
    suspects.push(Suspect { id, implied: possible, score, chance })
  }

  suspects
}
