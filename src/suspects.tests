import random
import ./libm { Libm }
import ./model
import ./network { Liters, Measurement, Quantity }
import ./samples {
  all_ids, cellar_work, id, loss, measured, miscopied, one_vat, racking, random_network,
}
import ./statistics { alarming_score }

fn named(cellar: Network) -> List<List<MeasurementId>> {
  investigate(cellar).groups.map(group => group.map(suspect => suspect.id))
}

// A vat that's read once a day, and shouldn't lose anything. The readings are the first quantities.
fn daily(readings: [Liters], uncertainty: Liters = 5) -> Network {
  count = readings.size
  levels =
    List.filled_by(count, day => measured(day, Size((day + 1) % count), readings[day], uncertainty))
  losses = List.filled_by(Size(count - 1), day => loss(Size(day + 1), 0, 1))
  Network { node_count: count, quantities: levels + losses }
}

// Three checks share the 1%, which takes a score of 2.935. The gap's deviation is 30 liters.
test "a disagreement is a suspect only when chance doesn't explain it" {
  expect named(one_vat(1000, 902)).is_empty()
  expect named(one_vat(1000, 901.9)).size == 1
}

test "a vat with two readings can't tell them from its loss, and keeps its readings" {
  findings = investigate(one_vat(1000, 870))
  expect named(one_vat(1000, 870)) == [[id(2), id(0), id(1)]]
  expect findings.fitted.volumes == [1000.0, 870.0, 130.0]
  expect findings.groups[0].all(suspect => suspect.chance.is_near(6.334248e-5, 1e-11))
}

test "a tie is seen however large the scores are" {
  expect named(daily([99_999_999.9, 0.7], 0.003)) == [[id(2), id(0), id(1)]]
}

test "a misread gauge is named alone, and doesn't move its neighbors" {
  cellar = daily([1000, 1000, 1300, 1000, 1000])
  expect named(cellar) == [[id(2)]]
  expect investigate(cellar).fitted.volumes[..5].all(volume => volume.is_near(1000.0, 1e-9))
}

test "a leak is told from a misread gauge" {
  expect named(daily([1000, 1000, 1000, 700, 700, 700])) == [[id(8)]]
}

test "a suspect that fits nearly as well is named too" {
  var cellar = daily([1000, 1000, 700, 700])
  cellar.quantities[3].measurements[0].uncertainty = 200
  expect named(cellar) == [[id(5), id(2)]]
}

test "two faults are two groups, the worse one first" {
  expect named(daily([1000, 1000, 1100, 1000, 1000, 500, 1000, 1000])) == [[id(5)], [id(2)]]
}

test "of two gauges that nothing else checks, the less accurate is set aside" {
  var cellar = one_vat(1000, 0)
  cellar.quantities[0].measurements.push(Measurement { liters: 1500, uncertainty: 30 })
  cellar.quantities[1].measurements.clear()
  expect named(cellar) == [[id(0, 1), id(0, 0)]]
}

test "a vat that gave more than it held has suspects, though it wasn't read afterward" {
  quantities: List<Quantity> = [
    measured(0, 1, 1000, 5),
    measured(1, 0, 1500, 5),
    loss(1, 0, 1),
    Quantity { from: 1, to: 0 },
  ]
  expect named(Network { node_count: 2, quantities }) == [[id(2), id(0), id(1)]]
}

// The vat held 1000, and two transfers took 500 and 3000. It wasn't read again, so without the
// smaller one nothing would be determined, and yet no size of that one would make it right.
test "a measurement isn't named just because the trouble can't be seen without it" {
  quantities: List<Quantity> = [
    measured(0, 1, 1000, 5),
    measured(1, 0, 500, 5),
    measured(1, 0, 3000, 5),
    loss(1, 0, 1),
    Quantity { from: 1, to: 0 },
  ]
  expect named(Network { node_count: 2, quantities }) == [[id(3), id(0), id(2)]]
}

// A vat gives one transfer before a level that wasn't read, and another after it.
fn drained_twice(opening: Liters, first: Liters, second: Liters) -> Network {
  quantities: List<Quantity> = [
    measured(0, 1, opening, 10),
    measured(1, 0, first, 1),
    measured(2, 0, second, 100),
    loss(1, 0, 1),
    loss(2, 0, 1),
    Quantity { from: 1, to: 2 },
    Quantity { from: 2, to: 0 },
  ]
  Network { node_count: 3, quantities }
}

test "what's implied leaves no later level below zero" {
  [group] = investigate(drained_twice(1000, 2000, 1500)).groups else panic("there's one")
  expect group.map(suspect => (suspect.id, suspect.implied)) == [(id(3), -2500), (id(0), 3500)]
}

// A vat reads 3000 and then 2000. What left it wasn't metered, and went to an empty vat, which gave
// 1500 and wasn't read again. So from 1500 to 3000 may have left the first.
test "of the figures that would do, the one that's implied is nearest to what was recorded" {
  quantities: List<Quantity> = [
    measured(0, 1, 3000, 10),
    measured(1, 0, 2000, 10),
    Quantity { from: 1, to: 2 },
    measured(2, 0, 1500, 10),
    Quantity { from: 2, to: 0 },
    loss(1, 0, 1),
    loss(2, 0, 1),
  ]
  [group] = investigate(Network { node_count: 3, quantities }).groups else panic("there's one")
  expect group.map(suspect => suspect.implied) == [-500, 3500, 1500, 1000, -500]
}

// A vat of 2960 is racked into another, which reads 3000 and then 2000. If the 3000 is right, the
// first gave 40 liters more than it held, which is 2.8 deviations, and no suspect.
test "a tie goes to the loss, though a reading would also explain what chance does" {
  quantities: List<Quantity> = [
    measured(0, 1, 2960, 10),
    Quantity { from: 1, to: 0 },
    Quantity { from: 1, to: 2 },
    measured(2, 3, 3000, 10),
    measured(3, 0, 2000, 10),
    loss(1, 0, 1),
    loss(2, 0, 1),
    loss(3, 0, 1),
  ]
  expect named(Network { node_count: 4, quantities }) == [[id(7), id(3), id(4)]]
}

// Those before it fit a little better, since they also explain its 20 liters.
test "a level that's just below zero doesn't hide the suspects before it" {
  expect named(drained_twice(1000, 1020, 900)) == [[id(3), id(0), id(1), id(2), id(4)]]
}

// The middle reading is the worst at first, but two losses would explain the readings as well.
test "a suspect isn't blamed alone when a second fault leaves it with rivals" {
  cellar = daily([1000, 1500, 1100])
  expect named(cellar) == [[id(3), id(0), id(1)], [id(4), id(1), id(2)]]
  expect investigate(cellar).fitted.volumes[..3] == [1000.0, 1500.0, 1100.0]
}

// At first, the sound reading between the two bad ones is the furthest from its neighbors.
test "a suspect is cleared when later ones explain it" {
  cellar = daily([1000, 1000, 1500, 1000, 1400, 1000, 1000])
  expect named(cellar) == [[id(2)], [id(4)]]
}

fn paired(cellar: Network) -> List<List<(MeasurementId, Int)>> {
  investigate(cellar).pairs.map(each => each.suspects.map(suspect => (suspect.id, suspect.implied)))
}

test "two losses are named beside two readings only if those are off by the same amount" {
  expect paired(daily([1000, 1000, 1300, 1300, 1000, 1000])) == [[(id(7), -300), (id(9), 300)]]
  expect paired(daily([1000, 1000, 1300, 1500, 1000, 1000])).is_empty()
}

fn bounded(cellar: Network, set_aside: [MeasurementId]) -> Fit {
  fit_nonnegative(cellar, Set.of(set_aside))
}

fn examined(cellar: Network, set_aside: [MeasurementId]) -> Fit {
  plain = fit(cellar, Set.of(set_aside))
  if has_suspect(plain) { plain } else { bounded(cellar, set_aside) }
}

// Judges each group by a fit without each measurement in turn.
fn expect_sound_groups(cellar: Network) {
  groups = named(cellar)
  firsts = groups.map(group => group[0])
  published = examined(cellar, firsts)
  expect not has_suspect(published)
  for group in groups {
    others = firsts.filter(first => first != group[0])
    before = examined(cellar, others)
    expect has_suspect(before)
    top = worst(cellar, before).id
    if top != group[0] {
      expect group.has(top) or has_suspect(examined(cellar, others + [top]))
    }

    for other, each in before.checks {
      expect each.score <= score_of(before, top) + 1e-6
      without = bounded(cellar, others + [other])
      could_be_cause = not has_suspect(without)
        and (score_of(without, group[0]) <= 2.576 or without.misfit <= published.misfit + 1e-6)
      linear = fit(cellar, Set.of(others + [other]), Set.of(before.held.keys()))
      if top != group[0] or score_of(linear, top) <= 2.576 {
        expect group.has(other) == could_be_cause
      } else if group.has(other) {
        expect could_be_cause
      }
    }
  }
}

test "every group is needed, and has just those that would clear its first" (seed: u64) {
  expect_sound_groups(random_network(seed))
}

test "a review doesn't trade a suspect for one that explains less" {
  expect_sound_groups(random_network(50000))
}

test "reviews end when explanations take turns at scoring highest, and name them together" {
  expect_sound_groups(random_network(784))
}

// Another way to set measurements aside, which uses the program's fit but not its search. They stay
// in the records, all but worthless, so every level and transfer is still kept from below zero.
fn doubting(take cellar: Network, ids: [MeasurementId]) -> Network {
  for each in ids {
    cellar.quantities[each.quantity].measurements[each.index].uncertainty = 10_000_000
  }

  cellar
}

// A measurement can't be the cause if a suspect is left without it, and has to be named if all
// that's left is ordinary. Between the two, it depends on which suspect it's compared with.
fn expect_possible_causes(cellar: Network) {
  groups = investigate(cellar).groups
  firsts = groups.map(group => group[0].id)
  for group in groups {
    others = firsts.filter(first => first != group[0].id)
    for each in all_ids(cellar) {
      rest = doubting(cellar, others + [each])
      if group.first_where(suspect => suspect.id == each) is some(suspect) {
        expect not has_suspect(fit_nonnegative(rest, Set()))
        expect cellar.quantities[each.quantity].is_loss or suspect.implied >= 0
      } else {
        expect top_score(fit(rest, Set())) > 2.576
          or top_score(fit_nonnegative(rest, Set())) > 2.576
      }
    }
  }
}

// Has the model try every measurement in place of each group's first.
fn expect_models_suspects(cellar: Network, groups: [List<MeasurementId>]) {
  firsts = groups.map(group => group[0])
  bounds = model.bounds(cellar)
  expect not model.best_fit(cellar, firsts).has_suspect()
  published = model.best_fit(cellar, firsts, bounds)
  expect not published.has_suspect()
  for group in groups {
    others = firsts.filter(first => first != group[0])
    expect not is_sound_without(cellar, others)
    for each in all_ids(cellar).filter(each => not others.has(each)) {
      rest = model.best_fit(cellar, others + [each], bounds)
      explains = rest.score(group[0]) <= 2.576 or rest.misfit <= published.misfit + 1e-6
      if group.has(each) {
        expect explains and not rest.has_suspect()
      } else {
        expect not (explains and is_sound_without(cellar, others + [each]))
      }
    }
  }
}

fn is_sound_without(cellar: Network, set_aside: [MeasurementId]) -> Bool {
  model.best_fit(cellar, set_aside).is_sound()
    and model.best_fit(cellar, set_aside, model.bounds(cellar)).is_sound()
}

test "a suspect is named if it clears the first only once a volume is held at zero" {
  expect_models_findings(cellar_work(1904, 2))
  expect_models_findings(cellar_work(302, 2))
  expect_models_findings(racking(1881, 1))
}

test "when the best scorer can't be set aside, the rest are judged against the one that is" {
  expect_models_findings(cellar_work(2977, 3))
}

// The slip is in what left a vat that wasn't read again, and it drags other unread vats to zero.
test "a loss isn't blamed alone because other volumes are held at zero too" {
  expect named(racking(4084, 2))[0] == [id(20), id(10), id(12), id(27)]
  expect_models_findings(racking(4084, 2))
  expect_models_findings(random_network(each(666, 1109, 3484, 6312)))
}

// The loss would leave a misfit of 14.1, and the meter 2.7 deviations off. The meter leaves 15.3.
test "a meter isn't blamed alone when a loss fits the records better" {
  cellar = racking(19304, 3)
  expect named(cellar)[1].map(each => cellar.quantities[each.quantity].name)
    == ["T12 leaving V1", "loss in V1 from 2026-10-08 08:00 to 2026-10-15 08:00"]
}

test "whatever the model finds to fit as well is named" {
  expect_models_findings(racking(18088, 2))
  expect_models_findings(cellar_work(each(13802, 14690), 3))
}

type SlipCount = Size where 1 <= it <= 3

test "in racking, the suspects are those that could be the cause" (seed: u64, slips: SlipCount) {
  expect_possible_causes(racking(seed, slips))
}

test "in any network, the suspects are those that could be the cause" (seed: u64) {
  expect_possible_causes(random_network(seed))
}

// Whether, by the model, a measurement fits worse than each of two suspects does alone.
fn is_outdone(
  cellar: Network,
  one: MeasurementId,
  suspects: [MeasurementId],
  set_aside: [MeasurementId] = [],
) -> Bool {
  misfits = ([one] + suspects).map(each => {
    model.best_fit(cellar, set_aside + [each], model.bounds(cellar)).misfit
  })

  misfits.count(misfit => misfit < misfits[0] - 1e-6) >= 2
}

// Tries each measurement in place of all the disagreements, and in place of each two of them.
fn expect_no_simpler_answer(cellar: Network) {
  firsts = named(cellar).map(group => group[0])
  if firsts.size < 2 { return }
  check_counts = firsts.map(own => examined(cellar, firsts.filter(id => id != own)).checks.size)
  for each in all_ids(cellar) {
    expect has_suspect(examined(cellar, [each])) or is_outdone(cellar, each, firsts)
    for one in 0..firsts.size {
      for other in 0..one {
        rest = firsts.filter(first => first != firsts[one] and first != firsts[other])
        left = examined(cellar, rest + [each])

        // A fit with more checks has a higher bar, but raising the bar doesn't explain anything.
        check_count = min(check_counts[one], check_counts[other])
        expect has_suspect(left)
          or is_alarming(chances([top_score(left)])[0], check_count)
          or is_outdone(cellar, each, [firsts[one], firsts[other]], rest)
      }
    }
  }
}

test "a disagreement isn't explained by a measurement that only adds to the checks" {
  expect_no_simpler_answer(random_network(8755077061618305138))
}

test "in racking, no measurement explains two disagreements" (seed: u64, slips: SlipCount) {
  expect_no_simpler_answer(racking(seed, slips))
}

test "in any network, no measurement explains two disagreements" (seed: u64) {
  expect_no_simpler_answer(random_network(seed))
}

// Doubting a measurement leaves it the nearest figure to its own that the rest allow.
fn expect_nearest_implied(cellar: Network) {
  groups = investigate(cellar).groups
  firsts = groups.map(group => group[0].id)
  for group in groups {
    others = Set.of(firsts.filter(first => first != group[0].id))
    for Suspect { id, implied, score, .. } in group {
      nearest = fit_nonnegative(doubting(cellar, [id]), others).volumes[id.quantity]
      recorded = to_float(cellar.quantities[id.quantity].measurements[id.index].liters)
      deviation = (F64(implied) - recorded).abs() / score
      expect (F64(implied) - nearest).abs() <= 0.5 + 4.0 * deviation
    }
  }
}

test "in racking, what's implied is the nearest figure that would do" (
  seed: u64,
  slips: SlipCount,
) {
  expect_nearest_implied(racking(seed, slips))
}

test "in any network, what's implied is the nearest figure that would do" (seed: u64) {
  expect_nearest_implied(random_network(seed))
}

// Has the model try every measurement in place of all the disagreements.
fn expect_no_single_cause(cellar: Network, groups: [List<Suspect>]) {
  if groups.size < 2 { return }
  for each in all_ids(cellar) {
    expect not is_sound_without(cellar, [each])
      or is_outdone(cellar, each, groups.map(group => group[0].id))
  }
}

// What's implied is an estimate, with a deviation that its score gives. Written in its suspect's
// place, it has to fit within 4 of those.
fn expect_implied_to_fit(cellar: Network, groups: [List<Suspect>]) {
  bounds = model.bounds(cellar)
  for group in groups {
    others = groups.map(other => other[0].id).filter(first => first != group[0].id)
    for Suspect { id, implied, score, .. } in group {
      var mended = copy cellar
      edit written = mended.quantities[id.quantity].measurements[id.index]
      deviation = max((F64(implied) - to_float(written.liters)).abs(), 1.0) / score
      written.liters = Liters.units(1000 * implied)
      written.uncertainty = Liters.from_float(deviation, :half_up) else panic("it's in range")
      blank = model.best_fit(cellar, others + [id], bounds)
      expect model.best_fit(mended, others, bounds).misfit <= blank.misfit + 16.0
    }
  }
}

// Has the model look for a partner with which each suspect clears both disagreements.
fn expect_models_pairs(cellar: Network, firsts: [MeasurementId], pairs: [FaultPair]) {
  for FaultPair { disagreements, suspects } in pairs {
    both = disagreements.map(at => firsts[at])
    others = firsts.filter(first => not both.has(first))
    for suspect in suspects {
      has_partner = suspects.any(partner => {
        rest = model.best_fit(cellar, others + [suspect.id, partner.id], model.bounds(cellar))
        not rest.has_suspect() and both.all(first => rest.score(first) <= 2.576)
      })

      expect has_partner
    }
  }
}

// Written in their places, the ends that are implied have to fit about as well as the best shift.
fn expect_ends_to_fit(
  take cellar: Network,
  others: [MeasurementId],
  ends: [Suspect],
  shifted: model.Answer,
) {
  for Suspect { id, implied, .. } in ends {
    cellar.quantities[id.quantity].measurements[id.index].liters = Liters.units(1000 * implied)
  }

  expect model.best_fit(cellar, others, model.bounds(cellar)).misfit <= shifted.misfit + 1.0
}

// Has the model try each transfer that one instrument measured, in place of each group's first.
fn expect_models_transfers(cellar: Network, findings: Findings) {
  Findings { groups, pairs, both_ends, .. } = findings
  firsts = groups.map(group => group[0].id)
  bounds = model.bounds(cellar)
  published = model.best_fit(cellar, firsts, bounds)
  expect pairs.map(pair => (pair.disagreements[0], pair.disagreements[1])).is_sorted()
  expect both_ends.map(each => each.disagreement).is_sorted()
  for at, first in firsts {
    others = firsts.filter(other => other != first)
    paired = pairs.filter(each => each.disagreements.has(at)).flat_map(each => each.suspects)
    skipped = (groups[at] + paired).map(suspect => suspect.id)
    listed = both_ends.filter(each => each.disagreement == at).flat_map(each => each.suspects)
    var expected = List<MeasurementId>()
    for ends in model.ends_by_one_meter(cellar).filter(ends => not ends.any(x => skipped.has(x))) {
      rest = model.best_fit(cellar, others, bounds, ends)
      could_be_cause = rest.score(first) <= 2.576 or rest.misfit <= published.misfit + 1e-6
      if listed.any(suspect => suspect.id == ends[0]) {
        expect could_be_cause and not rest.has_suspect()
        expect_ends_to_fit(cellar, others, listed.filter(suspect => ends.has(suspect.id)), rest)
        expected.extend(ends)
      } else if could_be_cause and rest.is_sound() {
        expect not model.best_fit(cellar, others, [], ends).is_sound()
      }
    }

    expect listed.map(suspect => suspect.id) == expected
  }
}

fn expect_models_findings(cellar: Network) {
  findings = investigate(cellar)
  groups = findings.groups
  expect_models_transfers(cellar, findings)
  expect_models_pairs(cellar, groups.map(group => group[0].id), findings.pairs)
  expect_models_suspects(cellar, groups.map(group => group.map(suspect => suspect.id)))
  expect_no_single_cause(cellar, groups)
  expect_implied_to_fit(cellar, groups)
}

test "in cellar work, the model agrees with the findings" (seed: u64, slips: SlipCount) {
  expect_models_findings(cellar_work(seed, slips))
}

test "in racking, the model agrees with the findings" (seed: u64, slips: SlipCount) {
  expect_models_findings(racking(seed, slips))
}

test "in any network, the model agrees with the findings" (seed: u64) {
  expect_models_findings(random_network(seed))
}

// A vat stands still for a few days, and up to three gauges read it on each. Two or three figures
// are wrong, by amounts that put each just past the bar for a suspect. Returns those too.
fn doubtful(seed: u64) -> (Network, List<MeasurementId>) {
  var rng = random.new(seed), cellar = daily(List.filled(Size(rng.between(2, 4)), 10_000), 10)
  for edit level in cellar.quantities {
    for _ in 0..if level.is_loss { 0 } else { rng.below(3) } {
      uncertainty = Liters.units(rng.between(5000, 40_000))
      level.measurements.push(Measurement { liters: 10_000, uncertainty })
    }
  }

  slips = rng.sample(all_ids(cellar), Size(rng.between(2, 3)))
  exact = copy cellar
  for slip in slips {
    var probe = copy exact
    probe.quantities[slip.quantity].measurements[slip.index].liters += 1
    per_liter = model.best_fit(probe, slips.filter(other => other != slip))
    score = per_liter.scores.get(slip) else continue
    error = alarming_score(per_liter.scores.size) * (1.001 + 0.1 * rng.float().powi(2)) / score
    cellar.quantities[slip.quantity].measurements[slip.index].liters += Liters.from_float(
      if rng.chance(0.5) { error } else { -error },
      :half_up,
    ) else panic("it's in range")
  }

  (cellar, slips)
}

fn expect_no_scapegoat(seed: u64) {
  (cellar, slips) = doubtful(seed)
  groups = named(cellar)
  unnamed = slips.filter(slip => not groups.any(group => group.has(slip)))
  for group in groups {
    others = groups.map(each => each[0]).filter(first => first != group[0])
    expect not is_outdone(cellar, group[0], unnamed, others)
  }
}

test "nothing that fits worse is blamed for two doubtful figures" (seed: u64) {
  expect_no_scapegoat(seed)
}

test "a measurement isn't blamed just because it brings every score under the bar" {
  expect_no_scapegoat(2901473806452033009)
}

type OtherSlips = Size where it <= 2

fn expect_miscopied_found(seed: u64, slips: OtherSlips) {
  cellar = miscopied(seed, slips)
  expect_models_transfers(cellar, investigate(cellar))
}

test "a transfer is named if one mistake at both ends explains a disagreement" (
  seed: u64,
  slips: OtherSlips,
) {
  expect_miscopied_found(seed, slips)
}

test "a miscopied transfer is named if it only explains a disagreement by freeing what's held" {
  expect_miscopied_found(10644, 0)
}

test "a miscopied transfer is named if it fits as well, though it doesn't clear what's blamed" {
  expect_miscopied_found(7539, 0)
}

// Another score is just under the bar, which would be lower if the two ends counted as one check.
test "a miscopied transfer that ties with what's blamed is held to the same bar" {
  expect_miscopied_found(4730, 2)
  findings = investigate(miscopied(4730, 2))
  expect findings.both_ends.size == 1 and findings.pairs.is_empty()
}

// In a test, a large fit would spend nearly all of its time crossing into the C library's sandbox.
type LocalSums {}

LocalSums is Libm {
  forward erfc

  fn add_products(self, edit triangle: [F64], column: [F64], row: [F64]) {
    var at = 0
    for i in 0..row.size {
      for j in i + 1..row.size {
        triangle[at] += column[i] * row[j]
        at += 1
      }
    }
  }

  fn multiply(self, triangle: [F64], mirror: F64, vector: [F64]) -> List<F64> {
    var product = List.filled(vector.size, 0.0), at = 0
    for i in 0..vector.size {
      for j in i + 1..vector.size {
        product[i] += triangle[at] * vector[j]
        product[j] += mirror * triangle[at] * vector[i]
        at += 1
      }
    }

    product
  }
}

// A month of 50 vats, with 10 slips, has more than three times as many balances as a part.
fn expect_same_as_whole(seed: u64) {
  cellar = cellar_work(seed, 10, vat_count: 50, weeks: 4)
  expect cellar.node_count > 3 * usual_part_size
  whole = investigate(cellar, part_size: cellar.node_count)
  expect all_named(investigate(cellar)) == all_named(whole)
}

fn all_named(findings: Findings) -> List<List<MeasurementId>> {
  findings.suspect_lists().map(suspects => suspects.map(suspect => suspect.id))
}

test "a part of large records names the same suspects as the whole" (seed: u64)
    with Libm = LocalSums {} {
  expect_same_as_whole(seed)
}

test "a rival isn't named if only the balances beyond its part rule it out"
    with Libm = LocalSums {} {
  expect_same_as_whole(each(775, 791))
}
