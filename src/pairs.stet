// Finds two measurements that explain two disagreements together, though neither explains one
// alone, as when a transfer is wrong by the same amount at both ends. That happens when the four
// make a ring of balances, since wine that goes round it moves the errors from one pair to the
// other.

part of suspects

// Each suspect would explain both disagreements, together with another of them.
pub data FaultPair { disagreements: [Size; 2], suspects: List<Suspect> }

// The two balances that a measurement joins, in order. Those that unmeasured wine joins count as
// one.
type Ends = List<Size>

data Ring { one_side: List<MeasurementId>, other_side: List<MeasurementId> }

// The two measurements to be cleared, and the others that are set aside.
data Exchange { both: [MeasurementId; 2], others: Set<MeasurementId> }

// `firsts` has the measurement that each group sets aside.
fn find_pairs(network: Network, firsts: [MeasurementId]) -> List<FaultPair> {
  claim every pair in result {
    every suspect in pair.suspects { is_possible(network, suspect) }
  }

  is_unmeasured = find_unmeasured(network, Set.of(firsts))
  beside = firsts.map(first => measured_beside(network, [first.quantity], is_unmeasured))
  var pairs = List<FaultPair>()
  for earlier in 0..firsts.size {
    near = measured_beside(network, beside[earlier].keys(), is_unmeasured)
    for later in earlier + 1..firsts.size {
      if not near.has_any(beside[later]) { continue }
      both = [firsts[earlier], firsts[later]]
      causes = Exchange { both, others: Set.of(firsts).difference(Set.of(both)) }.causes(network)
      if causes.is_empty() { continue }
      pairs.push(FaultPair { disagreements: [earlier, later], suspects: describe(network, causes) })
    }
  }

  pairs
}

fn Exchange.causes(self, network: Network) -> List<Cause> {
  @rings(network).flat_map(ring => {
    // Unless the two errors are the same size, no pair from the ring will do.
    plain = fit(network, @setting_aside([ring.one_side[0], ring.other_side[0]]))
    if has_suspect(plain) { return List<Cause>() }

    ones = @hopeful(network, ring.one_side, ring.other_side)
    others = @hopeful(network, ring.other_side, ones)
    @partnered(network, ones, others) + @partnered(network, others, ones)
  })
}

fn Exchange.rings(self, network: Network) -> List<Ring> {
  forest = Forest.new(network, find_unmeasured(network, @others))
  ends =
    network.quantities.map(each => loose_ends([forest.groups[each.from], forest.groups[each.to]]))
  var sides = Map<Ends, List<MeasurementId>>()
  for quantity, each in network.quantities {
    ids = List.filled_by(each.measurements.size, index => MeasurementId { quantity, index })
    [id] = ids.filter(other => not @others.has(other)) else continue

    // One that has the same ends as a suspect has been tried alone.
    if ends[quantity].is_empty() or @both.any(own => ends[own.quantity] == ends[quantity]) {
      continue
    }

    sides.get_or_insert(ends[quantity], []).push(id)
  }

  sides.filter_map((own_ends, one_side) => {
    missing = loose_ends(@both.flat_map(own => ends[own.quantity]) + own_ends)
    if missing <= own_ends { return none }  // Each ring is met from both sides.
    Ring { one_side, other_side: try sides.get(missing) }
  })
}

// The balances that are listed an odd number of times.
fn loose_ends(balances: [Size]) -> Ends {
  var loose = balances.filter(own => balances.count(other => other == own) % 2 == 1).sorted()
  loose.dedup()
  loose
}

// One that leaves a suspect when all of its partners are set aside needn't be tried with each.
fn Exchange.hopeful(
  self,
  network: Network,
  ids: [MeasurementId],
  partners: [MeasurementId],
) -> List<MeasurementId> {
  ids.filter(
    id => not has_suspect(fit_nonnegative(network, with_one(@setting_aside(partners), id)))
  )
}

// Those that, with some partner, leave no suspect and clear both, as a lone cause has to.
fn Exchange.partnered(
  self,
  network: Network,
  ids: [MeasurementId],
  partners: [MeasurementId],
) -> List<Cause> {
  ids.filter_map(id => {
    for partner in partners {
      before = fit_nonnegative(network, @setting_aside([partner]))
      trial = fit_nonnegative(network, @setting_aside([partner, id]), before.held.keys())
      if has_suspect(trial) or @both.any(own => score_of(trial, own) > ordinary_score) { continue }
      return Cause { id, score: score_of(before, id), implied: trial.volumes[id.quantity] }
    }

    none
  })
}

fn Exchange.setting_aside(self, ids: [MeasurementId]) -> Set<MeasurementId> {
  @others.union(Set.of(ids))
}
