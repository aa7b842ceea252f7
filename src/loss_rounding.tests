import random
import ./network { to_float }
import ./outcomes { declared, expect_losses_to_add_up, reconciled }
import ./reconcile { Reconciliation, reconcile }
import ./samples { DayCount, cellar_of, day_text, falling, hour_text }
import ./scope { Kind }

// What a vat's balances keep, if each should lose 0.4 liters.
fn kept_in(treatments: [Treatment]) -> List<Int> {
  var tally = Tally {}
  treatments.map(treatment => tally.round(0.4, treatment))
}

test "flagged losses keep the nearest liter, until they'd be over a liter off in all" {
  expect kept_in(List.filled(5, Treatment.flagged)) == [0, 0, 1, 0, 0]
}

test "a spread loss's parts follow the running total of all the vat's balances" {
  expect kept_in(List.filled(5, Treatment.in_overrun)) == [0, 1, 0, 1, 0]
  first = each(Treatment.withheld, Treatment.ordinary)
  expect kept_in([first, :in_overrun, :in_overrun])[1..] == [1, 0]
}

// A metered shipment from A on each day.
fn shipments(days: Size, liters: Liters) -> Text {
  List
    .filled_by(days, day => "T{day},{hour_text(24 * day + 2)},A,outside,{liters},M,,,,")
    .join("\n")
}

// A ships the same metered liters on each day of a quarter, and falls by the same amount.
fn bottled(shipped: Liters, fall: Liters, expected_loss: Int) -> Reconciliation {
  row = "A,{day_text(0)},{day_text(90)},{expected_loss},2"
  reconciled(falling(List.filled(90, fall)), shipments(90, shipped), row, "G,10,\nM,0.5,")
}

test "bottled wine isn't rounded into loss, nor loss into bottled wine" {
  large = bottled(100.4, 100.8, 36)
  expect declared(large) == [9036, 36, 0] and not large.needs_attention()

  small = bottled(7.5, 8, 45)
  expect declared(small) == [675, 45, 0] and not small.needs_attention()
}

// Three vats do the same jobs and lose the same liters every day, so the same fractions recur.
// Every figure is exact. On a few days, unmetered wine passes through a vat, whose balance is
// withheld.
fn daily_routine(seed: u64, days: DayCount) -> Cellar {
  var rng = random.new(seed), readings = "", transfers = "", losses = ""
  places = ["V0", "V1", "V2", "outside"]
  jobs = List.filled_by(Size(rng.between(1, 3)), _ => {
    ends = rng.sample([0, 1, 2, 3], 2)
    (ends[0], ends[1], Liters.units(rng.between(2000, 99_000)), Liters.units(rng.below(2000)))
  })

  evaporation = List.filled_by(3, _ => Liters.units(100 * rng.below(20)))
  var levels = List.filled_by(4, _ => Liters.units(rng.between(9_000_000, 9_001_000)))
  for day in 0..=days {
    for vat in 0..3 { readings.add("V{vat},{day_text(day)},{levels[vat]},G\n") }
    if day == days { break }
    time = hour_text(24 * day + 12)
    for at, (from, to, sent, lost) in jobs {
      levels[from] -= sent
      levels[to] += sent - lost
      figures = "{sent},M,{sent - lost},M,{lost},1"
      transfers.add("T{day}.{at},{time},{places[from]},{places[to]},{figures}\n")
    }

    for vat, liters in evaporation {
      levels[vat] -= liters
      if rng.chance(0.9) { continue }
      transfers.add("I{day}.{vat},{time},outside,V{vat},,,,,0.4,1\n")
      transfers.add("O{day}.{vat},{time},V{vat},outside,,,,,0.6,1\n")
    }
  }

  for vat, liters in evaporation {
    losses.add("V{vat},{day_text(0)},{day_text(days)},{liters * days},2\n")
  }

  cellar_of(readings, transfers, losses)
}

test "rounding doesn't pile up in a vat's losses, or in the transfers'" (
  seed: u64,
  days: DayCount,
) {
  cellar = daily_routine(seed, days)
  outcome = reconcile(cellar, 3)
  exact = cellar.quantities.map(each => to_float(each.measurements.first()?.liters else 0))
  expect_losses_to_add_up(cellar, outcome, exact)
  expect not outcome.needs_attention()
  for figure in outcome.figures {
    for entry in figure.entries { expect entry.correction is some(liters) and liters.abs() < 1 }
  }
}

// On each of 20 days, A ships 10 liters and loses 200, so every day is flagged.
fn leaking_heavily(expected_loss: Int, uncertainty: Int) -> Reconciliation {
  row = "A,{day_text(0)},{day_text(20)},{expected_loss},{uncertainty}"
  reconciled(falling(List.filled(20, 210)), shipments(20, 10), row, "G,10,\nM,0.5,")
}

test "half a liter a day isn't rounded up on each day that's flagged" {
  outcome = leaking_heavily(10, 20)
  expect (declared(outcome)[1] - 10).abs() <= 1
}

test "a row isn't flagged for how its flagged days are rounded" {
  outcome = leaking_heavily(8, 1)
  expect (declared(outcome)[1] - 8).abs() <= 1 and outcome.overruns.is_empty()
}

// The vat should lose 0.6 liters a day. From day 20 it loses 2.4, which flags the second row.
test "a leak's odd liters aren't rounded into the ordinary loss of other days" {
  rows = "A,{day_text(0)},{day_text(20)},12,1\nA,{day_text(20)},{day_text(40)},12,5"
  falls = List.filled(20, Liters(101.2)) + List.filled(20, Liters(103))
  outcome = reconciled(falling(falls), shipments(40, 100.6), rows, "G,0.01,\nM,0.01,")
  expect declared(outcome) == [4024, 24, 36]
}

// A ships the same metered liters every day, and from some day on it leaks slowly. On some days
// wine is stolen from the vat or the line, or more is shipped with no meter. Every figure is exact.
// Returns what each balance really lost, too.
fn leaky_routine(seed: u64, days: DayCount) -> (Cellar, List<Liters>) {
  var rng = random.new(seed), transfers = "", losses = ""
  var falls = List<Liters>(), vat_losses = List<Liters>(), line_losses = List<Liters>()
  [shipped, in_vat, in_line, leak] = [300_000, 0, 0, 3000].map(
    least => Liters.units(least + rng.below(1900))
  ) else panic("there are four")
  (first_leaky, theft_rate) = (rng.below(days), 0.4 * rng.float())
  for day in 0..days {
    is_unmetered = day % 2 == 1 and rng.chance(0.5)
    stolen: Liters = if rng.chance(theft_rate) { 200 } else { 0 }
    missing: Liters = if is_unmetered {
      0
    } else if day < first_leaky {
      stolen
    } else {
      stolen + leak
    }

    spilled = if rng.chance(theft_rate) { in_line + leak + 50 } else { in_line }
    time = hour_text(24 * day + 12)
    transfers.add("T{day},{time},A,outside,{shipped},M,{shipped - spilled},N,{in_line},1\n")
    line_losses.push(spilled)
    vat_losses.push(in_vat + missing)
    falls.push(shipped + in_vat + missing)
    if is_unmetered {
      transfers.add("U{day},{time},A,outside,,,,,,\n")
      line_losses.push(0)
      falls[day] += 50
    }
  }

  for (from, to) in [(0, first_leaky), (first_leaky, days)].filter(((from, to)) => from < to) {
    uncertainty = (2.0 * F64(to - from).sqrt()).to_fixed(3)
    losses.add("A,{day_text(from)},{day_text(to)},{in_vat * (to - from)},{uncertainty}\n")
  }

  (
    cellar_of(falling(falls), transfers, losses, "G,0.001,\nM,0.001,\nN,0.001,"),
    vat_losses + line_losses,
  )
}

// The balances that keep their expected loss may be a liter off in all, and so may the rest.
test "rounding doesn't move liters between ordinary loss and unexplained" (
  seed: u64,
  days: DayCount,
) {
  (cellar, lost) = leaky_routine(seed, days)
  outcome = reconcile(cellar, 3)
  var errors = Map<(Kind, Bool), Liters>()
  for at, Account { scope, loss, .. } in cellar.accounts {
    entry = outcome.figures[loss].entries[0]
    is_kept = entry.is_flagged or covers(outcome.overruns, loss)
    ordinary = if is_kept { entry.original.liters } else { lost[at] }
    errors.get_or_insert((scope.kind, is_kept), 0) += Liters.units(
      1000 * outcome.balances[at].balance.loss
    ) - ordinary
  }

  for _, error in errors { expect error.abs() <= 1 }
}
