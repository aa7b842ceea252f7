// Finds the measurements that disagree with the rest by more than chance explains. The worst is set
// aside and the fit is made again, until none is left, so that one bad figure doesn't spread into
// the good ones around it.

import ./fit { Fit, fit, fit_nonnegative }
import ./libm { Libm }
import ./network { MeasurementId, Network }

pub data Suspect {
  id: MeasurementId,
  implied: F64,  // What the other records say, if this is the one that's wrong.
  score: F64,    // How many standard deviations it is from that.
  chance: F64,   // How often a sound measurement would be that far off.
}

pub fn Suspect.implied_liters(self) -> Int {
  @implied.round().to_int() else panic("a volume is a finite number")
}

pub data Findings {
  // Each group is one disagreement, and any one of its suspects would explain it. The first of them
  // was set aside. The worst group comes first.
  groups: List<List<Suspect>>,
  fitted: Fit,  // The fit of what's left.
}

// How often records with nothing wrong in them may have a suspect, however many there are.
const false_alarm_rate = 0.01

// A sound measurement scores less than this 99 times in 100.
const ordinary_score = 2.576

pub fn investigate(network: Network) -> Findings {
  var search = Search {}
  loop {
    fitted = search.add_groups(network)
    if search.groups.size > 1 and search.review(network) { continue }
    return Findings { groups: search.groups.sorted_by(group => -group[0].score), fitted }
  }
}

type Search {
  groups: List<List<Suspect>> = [],
  abandoned: List<Set<MeasurementId>> = [],  // A review never goes back to these, so reviews end.
  recent: List<(Set<MeasurementId>, Fit)> = [],  // The last two fits, which are often needed again.
}

type Verdict = suspects(List<Suspect>) | sound(Fit)

fn Search.set_aside(self) -> Set<MeasurementId> { Set.of(@groups.map(group => group[0].id)) }

// Goes on until what's left is sound, and returns its fit.
fn Search.add_groups(edit self, network: Network) -> Fit {
  loop {
    match take @examine(network) {
      :suspects(group) => @groups.push(group)
      :sound(fitted) => return fitted
    }
  }
}

// A group that was found early was judged while other faults were still in the fit. So this judges
// each again, with only the others set aside, which may clear it, or show that it has more rivals.
// Returns true if that changed what's set aside.
fn Search.review(edit self, network: Network) -> Bool {
  at_first = @set_aside()
  for _ in 0..@groups.size {
    current = @set_aside()
    earlier = @groups.remove(0)
    :suspects(group) = take @examine(network) else continue
    @groups.push(group)
    if @set_aside() == current { continue }

    if @examine(network) is :suspects(_) {
      // The new one scores higher but explains less, as when it needs a negative volume.
      @groups[@groups.size - 1] = earlier
    } else if @abandoned.has(@set_aside()) {
      more = group.filter(suspect => not earlier.any(each => each.id == suspect.id))
      @groups[@groups.size - 1] = earlier + more
    } else {
      @abandoned.push(current)
    }
  }

  @set_aside() != at_first
}

// Finds the worst disagreement among the measurements that aren't set aside.
fn Search.examine(edit self, network: Network) -> Verdict {
  var set_aside = @set_aside()
  var before = @plain_fit(network, set_aside)

  // Holding at zero comes last, since a bad figure can drag sound ones below zero. It then finds
  // what only shows as a negative volume, such as a vat that gave more than it held.
  if not has_suspect(before) { before = fit_nonnegative(network, set_aside) }
  if not has_suspect(before) { return :sound(before) }

  chosen = choose(network, before)
  set_aside.add(chosen)
  held = Set.of(before.held.keys())
  after = if held.is_empty() {
    @plain_fit(network, set_aside)
  } else {
    fit(network, set_aside, held)
  }

  :suspects(describe([chosen] + find_rivals(chosen, before, after), before))
}

fn Search.plain_fit(edit self, network: Network, set_aside: Set<MeasurementId>) -> Fit {
  found = @recent.find_where(((key, _)) => key == set_aside)
  fitted = if found is some(at) { @recent.remove(at).1 } else { fit(network, set_aside) }
  @recent.insert(0, (set_aside, fitted))
  @recent.truncate(2)
  fitted
}

// How often a normal error is at least so many standard deviations, in either direction.
fn chances(scores: [F64]) -> List<F64> { Libm.erfc(scores.map(score => score / F64(2.0).sqrt())) }

fn top_score(fitted: Fit) -> F64 {
  var top = 0.0
  for _, each in fitted.checks { top = max(top, each.score) }
  top
}

fn has_suspect(fitted: Fit) -> Bool {
  not fitted.checks.is_empty()
    and chances([top_score(fitted)])[0] * F64(fitted.checks.size) < false_alarm_rate
}

// Measurements that are in just the same balances score the same, but for rounding errors.
fn is_tied(score: F64, top: F64) -> Bool { score >= top * (1.0 - 1e-12) }

// Of those that tie for the top score, this takes a loss, so that no reading is rewritten on a
// guess, and otherwise the least accurate.
fn choose(network: Network, fitted: Fit) -> MeasurementId {
  top = top_score(fitted)
  tied = fitted.checks.filter_map((id, each) => if is_tied(each.score, top) { id } else { none })
  tied.min_by(id => {
    quantity = network.quantities[id.quantity]
    (not quantity.is_loss, -quantity.measurements[id.index].uncertainty.units)
  }) else panic("some measurement has the top score")
}

// The measurements that, if they were set aside instead, would leave the chosen one looking sound.
//
// That needs no fit for each. Setting a measurement aside lowers the sum of squares by the square
// of its score, and setting two aside lowers it by the same amount in either order.
fn find_rivals(chosen: MeasurementId, before: Fit, after: Fit) -> List<MeasurementId> {
  top = top_score(before)
  var rivals = List<(F64, MeasurementId)>()
  for id, each in before.checks {
    lead = if is_tied(each.score, top) { 0.0 } else { top.powi(2) - each.score.powi(2) }
    left_in_chosen = lead + (after.checks.get(id)?.score else 0.0).powi(2)
    if id != chosen and left_in_chosen <= ordinary_score.powi(2) { rivals.push((lead, id)) }
  }

  rivals.sorted_by(((lead, _)) => lead).map(((_, id)) => id)
}

fn describe(ids: [MeasurementId], fitted: Fit) -> List<Suspect> {
  checks = ids.map(id => fitted.checks.get(id) else panic("a suspect has been checked"))
  odds = chances(checks.map(each => each.score))
  List.filled_by(ids.size, at => Suspect {
    id: ids[at],
    implied: checks[at].implied,
    score: checks[at].score,
    chance: odds[at],
  })
}
