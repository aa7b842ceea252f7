// Turns the records into a network. There's a balance for each vat from one reading to the next,
// and one for each transfer, whose line may lose some wine too.

import ./network {
  Liters, Measurement, MeteredTwice, Network, Quantity, combined, outside, to_float,
}
import ./records { Loss, Records, Transfer, least_uncertainty }
import ./sheet { time_text }

pub type Kind = vat | transfer

// What a balance is of. A vat's `from` is none before its first reading, and `to` after its last.
pub data Scope { kind: Kind, name: Text, from: Moment?, to: Moment? }

// The quantities in one balance. A transfer's line holds nothing, so it has no levels.
pub data Account {
  scope: Scope,
  opening: Size? = none,
  inflows: List<Size> = [],
  outflows: List<Size> = [],
  loss: Size,
  closing: Size? = none,
}

pub fn Account.terms(self) -> List<Size> {
  levels = [@opening, @closing].filter_map(level => level)
  levels + @inflows + @outflows + [@loss]
}

// Its scope covers all of its records. It has an `only_level` if it has no accounts, which is when
// it was read at just one time and nothing happened to it.
pub data Vat { scope: Scope, only_level: Size? }

// An expected loss that's judged as a whole, over several balances or rows.
pub data Spread { name: Text, expected: Measurement, parts: List<Part> }

pub data Spreads {
  rows: List<Spread> = [],      // Each row of losses.csv that falls in several balances.
  totals: List<Spread> = [],    // Each vat's spread rows together.
  unstated: List<Spread> = [],  // Each vat's balances that have no loss stated.
}

// A balance's loss, and a share. In a Spread, that's the spread's share of its correction, by
// variance.
pub data Part { loss: Size, share: F64 }

// Account n is node n + 1 of the network.
pub type Cellar {
  pub readonly instruments: List<Text>,
  pub readonly vats: List<Vat> = [],  // In the order in which readings.csv first names them.
  pub readonly quantities: List<Quantity> = [],
  pub readonly accounts: List<Account> = [],
  // Each balance's share, by time, of a vat's leak or of an error in a spread row.
  pub readonly steady_losses: List<List<Part>> = [],
  metered_twice: List<MeteredTwice> = [],
  timelines: Map<Text, Timeline> = Map(),
}

// A vat's accounts are in a row.
data Timeline {
  first_account: Size,
  account_count: Int,
  ends: List<Moment>,  // The times at which they end, where there is one.
  losses: List<Loss>,
}

// When anything happens to a vat, apart from its readings.
data Activity { times: List<Moment> = [], losses: List<Loss> = [] }

const no_loss = Measurement { liters: 0, uncertainty: least_uncertainty, source: "none expected" }

pub fn Cellar.new(records: Records) -> Cellar {
  var activities = Map<Text, Activity>(), cellar = Cellar { instruments: records.instruments }
  for transfer in records.transfers {
    for end in [transfer.sent, transfer.received] {
      activities.get_or_insert(end.vat else continue, Activity {}).times.push(transfer.time)
    }
  }

  for loss in records.losses {
    edit activity = activities.get_or_insert(loss.vat, Activity {})
    activity.times.extend([loss.from, loss.to])
    activity.losses.push(loss)
  }

  for vat, levels in records.readings {
    cellar.add_vat(vat, levels, activities.get_or_insert(vat, Activity {}))
  }

  for transfer in records.transfers { cellar.add_transfer(transfer) }
  cellar
}

pub fn Cellar.network(self) -> Network {
  Network { node_count: @accounts.size + 1, quantities: @quantities, metered_twice: @metered_twice }
}

pub fn Cellar.expected_loss(self, account: Account) -> read Measurement {
  @quantities[account.loss].measurements[0]
}

pub fn Scope.start_text(self) -> Text {
  if @from is some(from) { time_text(from) } else { "the start" }
}

pub fn Scope.end_text(self) -> Text {
  if @to is some(to) { time_text(to) } else { "the end" }
}

// Losses are added up for each vat, and for all the transfers together, whose vat is none.
pub fn Scope.vat(self) -> Text? {
  if @kind == :vat { @name } else { none }
}

pub fn Scope.title(self) -> Text {
  match @kind {
    :vat => "{@name} from {@start_text()} to {@end_text()}"
    :transfer => "transfer {@name}"
  }
}

fn Cellar.add(edit self, take quantity: Quantity) -> Size {
  @quantities.push(quantity)
  @quantities.size - 1
}

fn Cellar.add_vat(edit self, vat: Str, levels: Map<Moment, List<Measurement>>, activity: Activity) {
  // What happens before the first reading or after the last gets a balance with an unread level.
  times = levels.keys().sorted()
  var bounds: List<Moment?> = times.map(time => some(time))
  if activity.times.any(time => time < times[0]) { bounds.insert(0, none) }
  if activity.times.any(time => time > times[times.size - 1]) { bounds.push(none) }

  first_account = @accounts.size
  var opening: Size = 0
  for index, bound in bounds {
    is_last = index == bounds.size - 1
    when = if bound is some(time) {
      time_text(time)
    } else if is_last {
      "the end"
    } else {
      "the start"
    }

    level = @add(Quantity {
      from: if index == 0 { outside } else { first_account + index },
      to: if is_last { outside } else { first_account + index + 1 },
      measurements: if bound is some(time) {
        levels.get(time) else panic("it's a key")
      } else {
        []
      },
      name: "{vat} at {when}",
    })

    if index > 0 {
      scope = Scope { kind: :vat, name: vat, from: bounds[index - 1], to: bound }
      loss = @add_loss(scope, expected_loss(activity.losses, scope))
      @accounts.push(Account { scope, opening, loss, closing: level })
    }

    opening = level
  }

  @vats.push(Vat {
    scope: Scope { kind: :vat, name: vat, from: bounds[0], to: bounds[bounds.size - 1] },
    only_level: if bounds.size == 1 { opening } else { none },
  })

  ends = @accounts[first_account..].filter_map(account => account.scope.to)
  account_count = bounds.size - 1
  @timelines[vat] = Timeline { first_account, account_count, ends, losses: activity.losses }

  periods = [(times[0], times[times.size - 1])] + activity.losses.map(loss => (loss.from, loss.to))
  for (from, to) in Set.of(periods) {
    parts = parts_by_time(from, to, @accounts[first_account..])
    if parts.size > 1 { @steady_losses.push(parts) }
  }
}

fn parts_by_time(from: Moment, to: Moment, accounts: [Account]) -> List<Part> {
  accounts.filter_map(account => {
    within = min(account.scope.to else to, to) - max(account.scope.from else from, from)
    if within <= 0s { return none }
    Part { loss: account.loss, share: within.float_seconds() / (to - from).float_seconds() }
  })
}

// The spread losses, cut down to the accounts whose loss is checked. The others can't show a leak,
// so their share of the uncertainty would only hide one.
pub fn Cellar.spreads(self, is_checked: fn(Size) -> Bool) -> Spreads {
  var spreads = Spreads {}
  for _, timeline in @timelines {
    own = @accounts[timeline.first_account..][..timeline.account_count]
    accounts = own.filter(account => is_checked(account.loss))
    losses = timeline.losses.filter(loss => accounts.any(account => falls_in(loss, account.scope)))
    spreads.rows.append(find_spreads(losses, accounts))
    if find_total(losses, accounts) is some(total) { spreads.totals.push(total) }
    if find_unstated(losses, accounts) is some(rest) { spreads.unstated.push(rest) }
  }

  spreads
}

fn find_spreads(losses: [Loss], accounts: [Account]) -> List<Spread> {
  variances = variances_in(losses, accounts)
  losses.filter_map(loss => {
    parts = parts_of([loss], accounts, variances)
    if parts.size < 2 { return none }
    Loss { vat, from, to, expected } = cut_down(loss, accounts)
    scope = Scope { kind: :vat, name: vat, from, to }
    Spread { name: "loss spread over {scope.title()}", expected, parts }
  })
}

// Losses that happen at once are left out, or a rough figure for the lees would hide a leak.
fn find_total(losses: [Loss], accounts: [Account]) -> Spread? {
  whole_rows = losses.filter(loss => loss.to > loss.from)
  if whole_rows.size < 2 { return none }
  rows = whole_rows.map(row => cut_down(row, accounts))
  expected = Measurement {
    liters: rows.sum(row => row.expected.liters),
    uncertainty: combined(rows.map(row => row.expected.uncertainty)),
    source: "losses.csv, {rows.size} rows",
  }

  (from, to) = (rows.map(row => row.from).min(), rows.map(row => row.to).max())
  scope = Scope { kind: :vat, name: rows[0].vat, from, to }
  parts = parts_of(whole_rows, accounts, variances_in(losses, accounts))
  Spread { name: "losses spread over {scope.title()}", expected, parts }
}

fn find_unstated(losses: [Loss], accounts: [Account]) -> Spread? {
  bare = accounts.filter(account => not losses.any(loss => falls_in(loss, account.scope)))
  if bare.size < 2 { return none }
  scope = Scope { ..bare[0].scope, to: bare[bare.size - 1].scope.to }
  parts = bare.map(account => Part { loss: account.loss, share: 1.0 })
  Spread { name: "loss spread over {scope.title()}", expected: no_loss, parts }
}

// As much of a loss as falls in some accounts, from its first part there to its last.
fn cut_down(loss: Loss, accounts: [Account]) -> Loss {
  scopes = accounts.filter(account => falls_in(loss, account.scope)).map(account => account.scope)
  Loss {
    vat: loss.vat,
    from: max(scopes[0].from else loss.from, loss.from),
    to: min(scopes[scopes.size - 1].to else loss.to, loss.to),
    expected: Measurement {
      liters: scopes.sum(scope => liters_in(loss, scope)),
      uncertainty: uncertainty_of(scopes.sum(scope => variance_in(loss, scope))),
      source: loss.expected.source,
    },
  }
}

// `variances` are those of all the vat's losses, in each account.
fn parts_of(rows: [Loss], accounts: [Account], variances: [F64]) -> List<Part> {
  var parts = List<Part>()
  for at, variance in variances_in(rows, accounts) {
    if variance > 0.0 {
      parts.push(Part { loss: accounts[at].loss, share: variance / variances[at] })
    }
  }

  parts
}

fn variances_in(losses: [Loss], accounts: [Account]) -> List<F64> {
  accounts.map(account => losses.sum(loss => variance_in(loss, account.scope)))
}

fn Cellar.add_transfer(edit self, transfer: Transfer) {
  line: Size = @accounts.size + 1
  from = @node_at(transfer.sent.vat, transfer.time)
  to = @node_at(transfer.received.vat, transfer.time)
  sent = @add(Quantity {
    from,
    to: line,
    measurements: if transfer.sent.measurement is some(metered) { [metered] } else { [] },
    name: "{transfer.name} leaving {transfer.sent.vat else "outside"}",
  })

  received = @add(Quantity {
    from: line,
    to,
    measurements: if transfer.received.measurement is some(metered) { [metered] } else { [] },
    name: "{transfer.name} reaching {transfer.received.vat else "outside"}",
  })

  if from != outside { @accounts[from - 1].outflows.push(sent) }
  if to != outside { @accounts[to - 1].inflows.push(received) }

  scope = Scope { kind: :transfer, name: transfer.name, from: transfer.time, to: transfer.time }
  loss = @add_loss(scope, transfer.loss)
  @accounts.push(Account { scope, inflows: [sent], outflows: [received], loss })
  if transfer.is_metered_twice { @metered_twice.push(MeteredTwice { sent, received, loss }) }
}

fn Cellar.node_at(self, vat: Text?, time: Moment) -> Size {
  timeline = @timelines.get(vat else return outside) else panic("the vat has readings")
  timeline.first_account + timeline.ends.partition_point(end => end < time) + 1
}

// Adds the loss of the next account. Where none is expected there's still a figure of 0, so that a
// leak can be a suspect, and isn't blamed on the gauges.
fn Cellar.add_loss(edit self, scope: Scope, expected: Measurement?) -> Size {
  @add(Quantity {
    from: @accounts.size + 1,
    to: outside,
    measurements: [expected else no_loss],
    is_loss: true,
    name: "loss in {scope.title()}",
  })
}

// Adds up the parts of a vat's losses that fall in one balance.
fn expected_loss(losses: [Loss], scope: Scope) -> Measurement? {
  own = losses.filter(loss => falls_in(loss, scope))
  if own.is_empty() { return none }
  Measurement {
    liters: own.sum(loss => liters_in(loss, scope)),
    uncertainty: uncertainty_of(own.sum(loss => variance_in(loss, scope))),
    source: own.map(loss => loss.expected.source).join(" + "),
  }
}

fn uncertainty_of(variance: F64) -> Liters {
  max(Liters.from_float(variance.sqrt(), :half_up) else panic("it's in range"), least_uncertainty)
}

fn falls_in(loss: Loss, scope: Scope) -> Bool {
  (before, after, _) = progress(loss, scope)
  after != before
}

fn liters_in(loss: Loss, scope: Scope) -> Liters {
  (before, after, whole) = progress(loss, scope)
  share(loss.expected.liters, after, whole) - share(loss.expected.liters, before, whole)
}

// A loss's variance is shared out as its liters are, so that its parts together have the stated
// uncertainty.
fn variance_in(loss: Loss, scope: Scope) -> F64 {
  (before, after, whole) = progress(loss, scope)
  to_float(loss.expected.uncertainty).powi(2) * F64(after - before) / F64(whole)
}

// A loss's seconds by the start of a balance, by its end, and in all.
fn progress(loss: Loss, scope: Scope) -> (Int, Int, Int) {
  before = if scope.from is some(from) { seconds_done(loss, from) } else { 0 }
  (before, seconds_done(loss, scope.to else loss.to), seconds_done(loss, loss.to))
}

// How long a loss has gone on by some time. One that happens at once counts as taking a second.
fn seconds_done(loss: Loss, time: Moment) -> Int {
  if time >= loss.to { return max((loss.to - loss.from).seconds(), 1) }
  if time <= loss.from { 0 } else { (time - loss.from).seconds() }
}

fn share(liters: Liters, part: Int, whole: Int) -> Liters {
  liters.mul_div(part, whole, :half_up) else panic("a share is no more than the whole")
}
