// Turns the records into a network. There's a balance for each vat from one reading to the next,
// and one for each transfer, whose line may lose some wine too.

import ./network { Measurement, MeteredTwice, Network, Quantity, outside }
import ./records { Loss, Records, Transfer, least_uncertainty }
import ./scope { Scope }
import ./shares { expected_in }
import ./sheet { time_text }

// The quantities in one balance. A transfer's line holds nothing, so it has no levels.
pub data Account {
  scope: Scope,
  opening: Size? = none,
  inflows: List<Size> = [],
  outflows: List<Size> = [],
  loss: Size,
  closing: Size? = none,
}

pub fn Account.terms(self) -> List<Size> {
  levels = [@opening, @closing].filter_map(level => level)
  levels + @inflows + @outflows + [@loss]
}

// Its scope covers all of its records. It has an `only_level` if it has no accounts, which is when
// it was read at just one time and nothing happened to it.
pub data Vat { scope: Scope, only_level: Size? }

// Account n is node n + 1 of the network.
pub type Cellar {
  pub readonly instruments: List<Text>,
  pub readonly vats: List<Vat> = [],  // In the order in which readings.csv first names them.
  pub readonly quantities: List<Quantity> = [],
  pub readonly accounts: List<Account> = [],
  metered_twice: List<MeteredTwice> = [],
  pub readonly timelines: Map<Text, Timeline> = Map(),
}

// What's known of one vat over time. Its accounts are in a row.
pub type Timeline {
  pub readonly first_reading: Moment,
  pub readonly last_reading: Moment,
  pub readonly losses: List<Loss>,
  first_account: Size,
  account_count: Int,
  ends: List<Moment>,  // The times at which its accounts end, where there is one.
}

// When anything happens to a vat, apart from its readings.
data Activity { times: List<Moment> = [], losses: List<Loss> = [] }

pub const no_loss = Measurement {
  liters: 0,
  uncertainty: least_uncertainty,
  source: "none expected",
}

pub fn Cellar.new(records: Records) -> Cellar {
  var activities = Map<Text, Activity>(), cellar = Cellar { instruments: records.instruments }
  for transfer in records.transfers {
    for end in [transfer.sent, transfer.received] {
      activities.get_or_insert(end.vat else continue, Activity {}).times.push(transfer.time)
    }
  }

  for loss in records.losses {
    edit activity = activities.get_or_insert(loss.vat, Activity {})
    activity.times.extend([loss.from, loss.to])
    activity.losses.push(loss)
  }

  for vat, levels in records.readings {
    cellar.add_vat(vat, levels, activities.get_or_insert(vat, Activity {}))
  }

  for transfer in records.transfers { cellar.add_transfer(transfer) }
  cellar
}

pub fn Cellar.network(self) -> Network {
  Network { node_count: @accounts.size + 1, quantities: @quantities, metered_twice: @metered_twice }
}

pub fn Cellar.accounts_of(self, timeline: Timeline) -> [Account] {
  @accounts[timeline.first_account..][..timeline.account_count]
}

pub fn Cellar.expected_loss(self, account: Account) -> read Measurement {
  @quantities[account.loss].measurements[0]
}

fn Cellar.add(edit self, take quantity: Quantity) -> Size {
  @quantities.push(quantity)
  @quantities.size - 1
}

fn Cellar.add_vat(edit self, vat: Str, levels: Map<Moment, List<Measurement>>, activity: Activity) {
  // What happens before the first reading or after the last gets a balance with an unread level.
  times = levels.keys().sorted()
  var bounds: List<Moment?> = times.map(time => some(time))
  if activity.times.any(time => time < times[0]) { bounds.insert(0, none) }
  if activity.times.any(time => time > times[times.size - 1]) { bounds.push(none) }

  first_account = @accounts.size
  var opening: Size = 0
  for index, bound in bounds {
    is_last = index == bounds.size - 1
    when = if bound is some(time) {
      time_text(time)
    } else if is_last {
      "the end"
    } else {
      "the start"
    }

    level = @add(Quantity {
      from: if index == 0 { outside } else { first_account + index },
      to: if is_last { outside } else { first_account + index + 1 },
      measurements: if bound is some(time) {
        levels.get(time) else panic("it's a key")
      } else {
        []
      },
      name: "{vat} at {when}",
    })

    if index > 0 {
      scope = Scope { kind: :vat, name: vat, from: bounds[index - 1], to: bound }
      loss = @add_loss(scope, expected_in(activity.losses, scope))
      @accounts.push(Account { scope, opening, loss, closing: level })
    }

    opening = level
  }

  @vats.push(Vat {
    scope: Scope { kind: :vat, name: vat, from: bounds[0], to: bounds[bounds.size - 1] },
    only_level: if bounds.size == 1 { opening } else { none },
  })

  @timelines[vat] = Timeline {
    first_reading: times[0],
    last_reading: times[times.size - 1],
    losses: activity.losses,
    first_account,
    account_count: bounds.size - 1,
    ends: @accounts[first_account..].filter_map(account => account.scope.to),
  }
}

fn Cellar.add_transfer(edit self, transfer: Transfer) {
  line: Size = @accounts.size + 1
  from = @node_at(transfer.sent.vat, transfer.time)
  to = @node_at(transfer.received.vat, transfer.time)
  sent = @add(Quantity {
    from,
    to: line,
    measurements: if transfer.sent.measurement is some(metered) { [metered] } else { [] },
    name: "{transfer.name} leaving {transfer.sent.vat else "outside"}",
  })

  received = @add(Quantity {
    from: line,
    to,
    measurements: if transfer.received.measurement is some(metered) { [metered] } else { [] },
    name: "{transfer.name} reaching {transfer.received.vat else "outside"}",
  })

  if from != outside { @accounts[from - 1].outflows.push(sent) }
  if to != outside { @accounts[to - 1].inflows.push(received) }

  scope = Scope { kind: :transfer, name: transfer.name, from: transfer.time, to: transfer.time }
  loss = @add_loss(scope, transfer.loss)
  @accounts.push(Account { scope, inflows: [sent], outflows: [received], loss })
  if transfer.is_metered_twice { @metered_twice.push(MeteredTwice { sent, received, loss }) }
}

fn Cellar.node_at(self, vat: Text?, time: Moment) -> Size {
  timeline = @timelines.get(vat else return outside) else panic("the vat has readings")
  timeline.first_account + timeline.ends.partition_point(end => end < time) + 1
}

// Adds the loss of the next account. Where none is expected there's still a figure of 0, so that a
// leak can be a suspect, and isn't blamed on the gauges.
fn Cellar.add_loss(edit self, scope: Scope, expected: Measurement?) -> Size {
  @add(Quantity {
    from: @accounts.size + 1,
    to: outside,
    measurements: [expected else no_loss],
    is_loss: true,
    name: "loss in {scope.title()}",
  })
}
