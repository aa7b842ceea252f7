// Finds the transfers that would explain a disagreement by being wrong by the same amount at both
// ends. Where one instrument measured both, that's one mistake, and so a rival to the one that's
// set aside.

part of suspects

// The two ends of each transfer that would explain a disagreement, in turn.
pub data BothEnds { disagreement: Size, suspects: List<Suspect> }

// An error at both ends is the same as wine that passes neither. So each transfer gets a bypass,
// which is measured to carry nothing, and then one fit scores the mistake in every transfer.
data Bypassed { network: Network, candidates: List<Candidate> }

data Candidate { transfer: MeteredTwice, bypass: MeasurementId }

// One disagreement, what's set aside for the others, and the transfers that may yet explain it.
data Inquiry {
  at: Size,
  group: Group,
  others: Set<MeasurementId>,
  candidates: List<Candidate>,
  part_size: Size,
}

// `pairs` have been named already, and `sound` is the fit without the groups' firsts.
fn find_both_ends(
  network: Network,
  groups: [Group],
  pairs: [FaultPair],
  sound: Fit,
  part_size: Size,
) -> List<BothEnds> {
  claim every ends in result {
    every suspect in ends.suspects { is_possible(network, suspect) }
  }

  firsts = Set.of(groups.map(group => group.first))
  bypassed = with_bypasses(network)
  var inquiries = List<Inquiry>()
  for at, group in groups {
    // With one end set aside for another group, the mistake is just the other end's, tried alone.
    paired = pairs.filter(pair => pair.disagreements.has(at)).flat_map(pair => pair.suspects)
    named = firsts.keys() + group.causes.map(cause => cause.id) + paired.map(each => each.id)
    candidates =
      bypassed.candidates.filter(each => not each.transfer.ends().any(end => named.has(end)))
    others = firsts.difference(Set.of([group.first]))
    var inquiry = Inquiry { at, group, others, candidates, part_size }
    inquiry.drop_plain_failures(bypassed.network)
    if not inquiry.candidates.is_empty() { inquiries.push(inquiry) }
  }

  var found = List<BothEnds>()
  if inquiries.is_empty() { return found }
  after = fit(bypassed.network, firsts)
  for edit inquiry in inquiries {
    inquiry.keep_hopeful(bypassed.network, after)
    causes = inquiry.causes(network, after, sound)
    if causes.is_empty() { continue }
    found.push(BothEnds { disagreement: inquiry.at, suspects: describe(network, causes) })
  }

  found
}

fn with_bypasses(network: Network) -> Bypassed {
  var quantities = copy network.quantities, candidates = List<Candidate>()
  for transfer in network.metered_twice {
    bypass = MeasurementId { quantity: quantities.size, index: 0 }
    candidates.push(Candidate { transfer, bypass })
    quantities.push(Quantity {
      from: network.quantities[transfer.sent].from,
      to: network.quantities[transfer.received].to,
      measurements: [Measurement { liters: 0, uncertainty: least_uncertainty }],
    })
  }

  Bypassed { network: Network { node_count: network.node_count, quantities }, candidates }
}

// The nearest balances usually rule out every transfer, which saves a fit of the whole.
fn Inquiry.drop_plain_failures(edit self, bypassed: Network) {
  if @candidates.is_empty() { return }
  first = @group.first
  part = around(bypassed, [first.quantity], find_unmeasured(bypassed, @others), @part_size)
  before = fit(part, @others, Set.of(@group.held))
  hidden = @hidden(bypassed)
  @candidates.retain(each => {
    behind = extra_misfit(score_of(before, first), score_of(before, each.bypass))
    behind < certain_score.powi(2) or hidden.has(each.bypass.quantity)
  })
}

// Keeps those that fit as well as the first, or come near to clearing it. `after` is the fit
// without the first.
fn Inquiry.keep_hopeful(edit self, bypassed: Network, after: Fit) {
  first = @group.first
  before = fit(bypassed, @others, Set.of(@group.held))
  hidden = @hidden(bypassed)
  @candidates.retain(each => {
    (top, rival) = (score_of(before, first), score_of(before, each.bypass))
    is_tied(rival, top)
      or score_left(top, rival, score_of(after, each.bypass)) <= hopeful_score
      or hidden.has(each.bypass.quantity)
  })
}

// Where a score can miss that the mistake would free what's held, as in `hidden_rivals`.
fn Inquiry.hidden(self, bypassed: Network) -> Set<Size> {
  if @group.held.is_empty() { return Set() }
  measured_beside(bypassed, [@group.first.quantity], find_unmeasured(bypassed, @others))
}

// Both ends of each transfer that leaves no suspect, and explains the first as a lone cause has to.
fn Inquiry.causes(self, network: Network, after: Fit, sound: Fit) -> List<Cause> {
  first = @group.first
  guess = if @group.held.is_empty() { sound.held.keys() } else { @group.held }
  centers = @candidates.flat_map(each => each.transfer.ends().map(end => end.quantity))
  size = Size(@part_size + centers.size)  // Many transfers could fill a part by themselves.
  part = around(network, centers + [first.quantity], find_unmeasured(network, @others), size)
  @candidates.flat_map(each => {
    var fitted = @trial(part, each.transfer, guess)
    if is_close_call(fitted, first) { fitted = @trial(network, each.transfer, guess) }
    if has_suspect(fitted) or not explains(fitted, first, sound) { return List<Cause>() }

    top = @group.causes[0].score
    score = score_from_trial(top, score_of(after, each.bypass), score_of(fitted, first))
    each.transfer.ends().map(id => Cause { id, score, implied: fitted.volumes[id.quantity] })
  })
}

// The fit if both ends are wrong by one amount. Their difference still measures the line's loss.
// A bypass wouldn't do here, since it would let the transfer as a whole be negative.
fn Inquiry.trial(self, take network: Network, transfer: MeteredTwice, guess: [Size]) -> Fit {
  sent = network.quantities[transfer.sent].measurements.remove(0)
  received = network.quantities[transfer.received].measurements.remove(0)
  network.quantities[transfer.loss].measurements.push(Measurement {
    liters: sent.liters - received.liters,
    uncertainty: combined([sent.uncertainty, received.uncertainty]),
  })

  plain = counting_both_ends(fit(network, @others), transfer)
  if has_suspect(plain) { return plain }
  counting_both_ends(fit_nonnegative(network, @others, guess), transfer)
}

// The difference's check is one for each end. Counting it once would lower the bar for a suspect,
// and could rule out a transfer that ties with what's blamed.
fn counting_both_ends(take fitted: Fit, transfer: MeteredTwice) -> Fit {
  if fitted.checks.swap_remove(MeasurementId { quantity: transfer.loss, index: 1 }) is some(check) {
    for end in transfer.ends() { fitted.checks[end] = check }
  }

  fitted
}
