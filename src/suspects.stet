// Finds the measurements that disagree with the rest by more than chance explains. The worst is set
// aside and the fit is made again, until none is left, so that one bad figure doesn't spread into
// the good ones around it. Each is then reviewed, to name all that could be the cause in its place.

import ./fit { Check, Fit, find_unmeasured, fit, fit_nonnegative, tolerance }
import ./neighborhood { around, measured_beside }
import ./network { Measurement, MeasurementId, MeteredTwice, Network, Quantity, combined, to_float }
import ./records { least_uncertainty }
import ./rounding { nearest_liter }
import ./statistics { certain_score, chances, is_alarming, ordinary_score }
import ./unmeasured { Forest }

part merging, rivals, review, pairs, both_ends

pub data Suspect {
  id: MeasurementId,
  implied: Int,  // The liters that the other records say, if this is the one that's wrong.
  score: F64,    // How many standard deviations it is from that.
  chance: F64,   // How often a sound measurement would be that far off.
}

pub data Findings {
  // Each group is one disagreement, and any one of its suspects would explain it. The first of them
  // was set aside. The worst group comes first.
  groups: List<List<Suspect>>,
  pairs: List<FaultPair>,
  both_ends: List<BothEnds>,
  fitted: Fit,  // The fit of what's left.
}

// Every list of suspects, whatever it would explain.
pub fn Findings.suspect_lists(self) -> List<List<Suspect>> {
  @groups + @pairs.map(pair => pair.suspects) + @both_ends.map(ends => ends.suspects)
}

// How many balances around a disagreement its rivals are first tried against. Whole fits for all of
// them would make a season several times as slow.
const usual_part_size = 100

pub spec fn is_possible(network: Network, suspect: Suspect) -> Bool {
  at = suspect.id.quantity
  at < network.quantities.size and (network.quantities[at].is_loss or suspect.implied >= 0)
}

pub fn investigate(network: Network, part_size: Size = usual_part_size) -> Findings {
  claim every group in result.groups {
    every suspect in group { is_possible(network, suspect) }
  }

  claim every pair in result.pairs {
    every suspect in pair.suspects { is_possible(network, suspect) }
  }

  claim every ends in result.both_ends {
    every suspect in ends.suspects { is_possible(network, suspect) }
  }

  var investigation = Investigation { part_size }
  fitted = investigation.run(network)
  groups = investigation.groups.sorted_by(group => -group.causes[0].score)
  pairs = find_pairs(network, groups.map(group => group.first))
  both_ends = find_both_ends(network, groups, pairs, fitted, part_size)
  Findings {
    groups: groups.map(group => describe(network, group.causes)),
    pairs,
    both_ends,
    fitted,
  }
}

// The groups that have been found so far. Each has one measurement set aside.
type Investigation {
  part_size: Size,
  groups: List<Group> = [],
  tried: List<Set<MeasurementId>> = [],          // The search never goes back to these, so it ends.
  recent: List<(Set<MeasurementId>, Fit)> = [],  // The last two fits, which are often needed again.
}

data Group {
  first: MeasurementId,         // The one that's set aside.
  rivals: List<MeasurementId>,  // Those that may explain it too, though most haven't been tried.
  causes: List<Cause> = [],     // Those to name, once it has been reviewed.
  held: List<Size> = [],        // What the review had to hold at zero, for it to show.
}

// Whether the records still have a suspect without some measurements, and the fit that says so.
type Examination = suspect(Fit) | sound(Fit)

data Cause { id: MeasurementId, score: F64, implied: F64 }

fn Investigation.set_aside(self) -> Set<MeasurementId> { Set.of(@groups.map(group => group.first)) }

// Leaves every group reviewed, and returns the fit without their firsts.
fn Investigation.run(edit self, network: Network) -> Fit {
  var fitted = @add_groups(network)

  // This needs the rivals that were found with nothing set aside, which a review would replace.
  @merge_all(network, edit fitted)

  // A review names a group's causes with the other groups set aside, so a merge after it would
  // leave those out of date. That's why merging comes first.
  _ = @merge_shared(network, edit fitted)

  // But a review finds new rivals, which two groups may share, and it may change what's set aside.
  // After either, the causes have to be named again.
  loop {
    is_changed = @review(network, edit fitted)
    is_merged = @merge_shared(network, edit fitted)
    if not is_changed and not is_merged { return fitted }
  }
}

// Goes on until what's left is sound, and returns its fit.
fn Investigation.add_groups(edit self, network: Network) -> Fit {
  loop {
    match take @examine(network, @set_aside()) {
      :suspect(before) => {
        rivals = @find_rivals(network, before)
        @groups.push(Group { first: worst(network, before).id, rivals: ids_of(rivals) })
      }
      :sound(fitted) => return fitted
    }
  }
}

// Returns the fit without these measurements, if it's sound, and they haven't been tried before.
fn Investigation.try_instead(edit self, network: Network, set_aside: Set<MeasurementId>) -> Fit? {
  if @tried.has(set_aside) { return none }
  @tried.push(set_aside)
  if take @examine(network, set_aside) is :sound(fitted) { fitted } else { none }
}

fn with_one(take ids: Set<MeasurementId>, id: MeasurementId) -> Set<MeasurementId> {
  ids.add(id)
  ids
}

fn Investigation.examine(
  edit self,
  network: Network,
  set_aside: Set<MeasurementId>,
) -> Examination {
  var fitted = @fit_holding(network, set_aside, Set())

  // Holding at zero comes last, since a bad figure can drag sound ones below zero. It then finds
  // what only shows as a negative volume, such as a vat that gave more than it held.
  if not has_suspect(fitted) { fitted = fit_nonnegative(network, set_aside) }
  if has_suspect(fitted) { :suspect(fitted) } else { :sound(fitted) }
}

fn Investigation.fit_holding(
  edit self,
  network: Network,
  set_aside: Set<MeasurementId>,
  held: Set<Size>,
) -> Fit {
  if not held.is_empty() { return fit(network, set_aside, held) }
  found = @recent.find_where(((key, _)) => key == set_aside)
  fitted = if found is some(at) { @recent.remove(at).1 } else { fit(network, set_aside) }
  @recent.insert(0, (set_aside, fitted))
  @recent.truncate(2)
  fitted
}

fn score_of(fitted: Fit, id: MeasurementId) -> F64 { fitted.checks.get(id)?.score else 0.0 }

fn top_score(fitted: Fit) -> F64 {
  var top = 0.0
  for _, each in fitted.checks { top = max(top, each.score) }
  top
}

fn has_suspect(fitted: Fit) -> Bool {
  not fitted.checks.is_empty() and is_alarming(chances([top_score(fitted)])[0], fitted.checks.size)
}

// Measurements that are in just the same balances score the same, but for rounding errors.
fn is_tied(score: F64, top: F64) -> Bool { score >= top * (1.0 - 1e-12) }

// How much more misfit is left by setting aside one with this score, in place of the top one.
fn extra_misfit(top: F64, score: F64) -> F64 {
  if is_tied(score, top) { 0.0 } else { top.powi(2) - score.powi(2) }
}

fn checks_as_causes(fitted: Fit) -> List<Cause> {
  fitted.checks.map((id, each) => Cause { id, score: each.score, implied: each.implied })
}

fn worst(network: Network, fitted: Fit) -> Cause { choose(network, checks_as_causes(fitted)) }

// Of those that tie for the top score, this takes a loss, so that no reading is rewritten on a
// guess, and otherwise the least accurate.
fn choose(network: Network, causes: [Cause]) -> Cause {
  top = causes.map(cause => cause.score).max() else panic("there's a cause")
  causes.filter(cause => is_tied(cause.score, top)).min_by(cause => {
    quantity = network.quantities[cause.id.quantity]
    (not quantity.is_loss, -quantity.measurements[cause.id.index].uncertainty.units)
  }) else panic("some measurement has the top score")
}

fn describe(network: Network, causes: [Cause]) -> List<Suspect> {
  claim every suspect in result { is_possible(network, suspect) }

  var suspects = List<Suspect>()
  for at, chance in chances(causes.map(cause => cause.score)) {
    Cause { id, score, implied } = causes[at]
    liters = nearest_liter(implied)

    // It has passed its trial, so it's below zero only within the uncertainties, where 0 fits best.
    possible = if network.quantities[id.quantity].is_loss { liters } else { max(liters, 0) }
    suspects.push(Suspect { id, implied: possible, score, chance })
  }

  suspects
}
