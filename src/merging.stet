// Makes one disagreement of several, where one measurement explains them.

part of suspects

// Puts one measurement in place of all the groups, if it explains the whole records. It has to be a
// rival in the first, which was found with nothing set aside. It needn't be one in the others,
// since which suspect is set aside can decide whether a chance error is just enough for a group.
fn Investigation.merge_all(edit self, network: Network, edit fitted: Fit) {
  if @groups.size < 2 { return }
  for id in @groups[0].rivals.filter(rival => rival != @groups[0].first) {
    fitted = @try_merging(network, @set_aside(), id) else continue
    @groups.truncate(1)
    @groups[0].first = id
    return
  }
}

// Merges two groups at a time, for as long as it can. Returns true if it merged any.
fn Investigation.merge_shared(edit self, network: Network, edit fitted: Fit) -> Bool {
  count = @groups.size
  while @merge_two(network, edit fitted) {}
  @groups.size < count
}

// Setting aside the wrong one of a slip's suspects leaves some of the trouble, such as a vat that
// gave more than it held, and that becomes a second group. So this puts a measurement that two
// groups share in place of both, if it explains both. Returns true if it found one.
fn Investigation.merge_two(edit self, network: Network, edit fitted: Fit) -> Bool {
  current = @set_aside()
  var sharing = Map<MeasurementId, List<Size>>()
  for later in 0..@groups.size {
    for id in copy @groups[later].rivals {
      if current.has(id) { continue }
      for earlier in sharing.get_or_insert(id, []) {
        both = Set.of([@groups[earlier].first, @groups[later].first])
        fitted = @try_merging(network, both, id) else continue
        @groups[earlier].first = id
        @groups.remove(later)
        return true
      }

      sharing.get_or_insert(id, []).push(later)
    }
  }

  false
}

// Returns the fit with `id` set aside in place of some suspects, if it's enough to explain them. It
// isn't if two of them each fit better alone, though it may bring all the scores under the bar.
fn Investigation.try_merging(
  edit self,
  network: Network,
  suspects: Set<MeasurementId>,
  id: MeasurementId,
) -> Fit? {
  others = @set_aside().difference(suspects)
  merged = try @try_instead(network, with_one(others, id))
  better_count = suspects.count(suspect => {
    alone = fit_nonnegative(network, with_one(copy others, suspect), merged.held.keys())
    not fits_as_well(merged, alone)
  })

  if better_count < 2 { merged } else { none }
}
