// Slow leaks, which only show when several balances are judged together.

import random
import ./network { Liters }
import ./outcomes { declared, reconciled }
import ./reconcile { Reconciliation }
import ./samples { DayCount, day_text, falling, hour_text, with_dates }

// The quarter should lose 130 liters, give or take 36, and it loses 390.
test "a slow leak isn't passed off as ordinary loss because the vat is read weekly" {
  readings = List.filled_by(14, week => "A,{day_text(7 * week)},{10_000 - 30 * week},G").join("\n")
  outcome = reconciled(readings, "", "A,{day_text(0)},{day_text(91)},130,36")
  expect outcome.flagged_count() == 1 and outcome.needs_attention()
  expect outcome.balances.all(each => each.balance.loss == 10 and each.is_in_doubt)
  expect outcome.balances.sum(each => each.balance.unexplained) == 235
}

type RowCount = Size where 1 <= it <= 30

// A vat is read daily, and some rows give its loss for all of those days. It loses steadily, and in
// all by so many of their total's standard deviations more. Returns that total's two figures too.
fn leaking(
  seed: u64,
  days: DayCount,
  deviations: F64,
  permit: Permit,
  row_count: RowCount = 1,
) -> (Reconciliation, Int, Int) {
  var rng = random.new(seed)
  stated = rng.below(if rng.chance(0.5) { 20 } else { 500 })
  uncertainty = [1, 5, 40][rng.below(3)]
  daily = (F64(stated) + deviations * F64(uncertainty)) / F64(days)
  readings = List.filled_by(Size(days + 1), day => {
    "A,{day_text(day)},{(9000.0 - daily * F64(day)).to_fixed(3)},G"
  })

  gauge = "G,{["0.1", "2", "10"][rng.below(3)]},"
  rows = divided(edit rng, days, F64(stated), F64(uncertainty), row_count)
  (reconciled(readings.join("\n"), "", rows, gauge, permit), stated, uncertainty)
}

// Divides a loss and its variance among rows, in any order, which needn't end at a reading.
fn divided(
  edit rng: random.Rng,
  days: DayCount,
  liters: F64,
  uncertainty: F64,
  row_count: RowCount,
) -> Text {
  cuts = List.filled_by(Size(row_count - 1), _ => 6 * rng.between(0, 4 * days))
  hours = Set.of(cuts + [0, 24 * days]).keys().sorted()
  var rows = List.filled_by(Size(hours.size - 1), at => {
    share = F64(hours[at + 1] - hours[at]) / F64(24 * days)
    times = "{hour_text(hours[at])},{hour_text(hours[at + 1])}"
    "A,{times},{(liters * share).to_fixed(3)},{(uncertainty * share.sqrt()).to_fixed(3)}"
  })

  rng.shuffle(edit rows)
  rows.join("\n")
}

type Deviations = Int where -20 <= it <= 20

test "however a vat's readings and rows fall, its ordinary loss stays within what's permitted" (
  seed: u64,
  days: DayCount,
  deviations: Deviations,
  row_count: RowCount,
) {
  permit = Permit(2 + Int(seed % 3))
  (outcome, stated, uncertainty) = leaking(seed, days, F64(deviations), permit, each(1, row_count))

  // Rounding can move the level at each end of a run of ordinary balances by a liter.
  var are_ordinary = outcome.balances.map(each => each.balance.unexplained == 0)
  are_ordinary.dedup()
  rounding = 1 + 2 * are_ordinary.count(is_ordinary => is_ordinary)
  ordinary = outcome.balances.sum(each => each.balance.loss)
  expect (ordinary - stated).abs() <= permit * uncertainty + rounding
  for each in outcome.balances {
    expect each.balance.unexplained == 0 or (each.is_in_doubt and outcome.flagged_count() > 0)
  }
}

test "a steady leak that's flagged under one row is flagged when that row is divided" (
  seed: u64,
  days: DayCount,
  deviations: Deviations,
  row_count: RowCount,
) {
  (whole, _, _) = leaking(seed, days, F64(deviations) / 2.0, 3)
  (in_periods, _, _) = leaking(seed, days, F64(deviations) / 2.0, 3, row_count)
  expect whole.flagged_count() == 0 or in_periods.flagged_count() > 0
}

// No balance is flagged by itself, since 4 deviations over n balances are 4 / √n in each.
test "a leak of 4 deviations is flagged once, over any number of balances and rows" {
  (days, row_count) = (each(2..=12), each(1, 2, 30))
  var rng = random.new(1)
  readings = List.filled_by(Size(days + 1), day => "A,{day_text(day)},{9000 - 500 * day / days},G")
  rows = divided(edit rng, days, 100.0, 100.0, row_count)
  outcome = reconciled(readings.join("\n"), "", rows, "G,0.1,")
  expect outcome.flagged_count() == 1 and outcome.overruns.size == 1
}

test "a steady loss that's within its uncertainty isn't flagged as a whole" (
  seed: u64,
  days: DayCount,
  row_count: RowCount,
) {
  (outcome, _, _) = leaking(seed, days, each(-1.0, 0.0, 1.0), 3, each(1, row_count))
  expect outcome.flagged_count() == outcome.figures.count(figure => figure.entries[0].is_flagged)
  expect outcome.groups.is_empty()
}

fn overrun_volumes(levels: [Int]) -> List<Int?> {
  readings = List.filled_by(levels.size, at => "A,@{2 * at + 1},{levels[at]},G").join("\n")
  reconciled(readings, "", "A,@1,@9,40,20\nA,@4,,500,200", "G,0.1,").overruns
    .map(overrun => overrun.figure.volume)
}

test "a rough figure for the lees neither hides a slow leak nor makes one" {
  expect overrun_volumes([3000, 2965, 2430, 2395, 2360]) == [115]
  expect overrun_volumes([3000, 2990, 2180, 2170, 2160]).is_empty()
}

type Overdraft = Int where 300 <= it <= 100_000

// A vat gives more than it held, after its last reading, so the loss since then is undetermined.
test "an undetermined loss adds nothing to a spread loss or a total" (
  overdraft: Overdraft,
  is_leaking: Bool,
) {
  daily = if is_leaking { 29 } else { 10 }
  readings = List.filled_by(7, day => "A,@{day + 1},{3000 - daily * day},G").join("\n")
  shipment = "T,@8,A,outside,{3000 + overdraft},M,,,,"
  rows = each("A,@1,@9,80,28", "A,@1,@3,20,14\nA,@3,@5,20,14\nA,@5,@7,20,14\nA,@7,@9,20,14")
  outcome = reconciled(readings, shipment, rows, "G,0.1,\nM,1,")
  expect outcome.withheld.size == 1
  expect outcome.flagged_count() == outcome.overruns.size
  expect outcome.overruns.map(overrun => overrun.figure.volume)
    == if is_leaking { [some(80 + 6 * 19)] } else { [] }
}

// Each vat loses 30 liters a day, and is read daily.
fn flagged_spreads(losses: Str) -> List<(Text, Int?, Text)> {
  readings = ["A", "B"].flat_map(vat => {
    List.filled_by(9, day => "{vat},@{day + 1},{1000 - 30 * day},G")
  })

  reconciled(readings.join("\n"), "", losses, "G,0.1,").overruns.map(overrun => {
    (overrun.figure.name, overrun.figure.volume, overrun.figure.entries[0].original.source)
  })
}

test "what's unexplained under a flagged row isn't counted again in its vat's total" {
  expect flagged_spreads("A,@1,@5,40,20\nA,@5,@9,120,1")
    == [(with_dates("loss spread over A from @1 to @5"), 120, "losses.csv:2")]
}

// B's first row is flagged. The next two absorb 50 liters each, where its total permits 92.
test "totals come after every flagged row, and span their rows whatever the order" {
  rows = "A,@5,@7,10,20\nA,@7,@9,10,20\nA,@1,@3,10,20\nA,@3,@5,10,20\n"
    + "B,@1,@3,0,19\nB,@3,@5,10,17\nB,@5,@7,10,17\nB,@7,@9,60,1"
  expect flagged_spreads(rows) == [
    (with_dates("loss spread over B from @1 to @3"), 60, "losses.csv:6"),
    (with_dates("losses spread over A from @1 to @9"), 240, "losses.csv, 4 rows"),
    (with_dates("losses spread over B from @1 to @9"), 180, "losses.csv, 4 rows"),
  ]
}

// A vat should lose 10.5 ± 8 liters a day. Its rows may begin before its first reading and end
// after its last, and on some days it ships wine with no meter. Over the other days, it loses so
// many of their own standard deviations more. Returns the times at which those days begin, too.
fn partly_checked(
  seed: u64,
  days: DayCount,
  deviations: F64,
  row_count: RowCount,
) -> (Reconciliation, List<Text>) {
  var rng = random.new(seed), readings = "", transfers = "", level = 9000.0
  (first, last) = (rng.between(0, days / 3), days - rng.between(0, days / 3))
  checked = List.filled_by(Size(last - first), at => first + at).filter(_ => rng.chance(0.6))
  for day in first..=last {
    readings.add("A,{day_text(day)},{level.to_fixed(3)},G\n")
    if checked.has(day) {
      level -= 10.5 + 8.0 * deviations / F64(checked.size).sqrt()
    } else if day < last {
      transfers.add("T{day},{hour_text(24 * day + 2)},A,outside,,,,,,\n")
      level -= 200.0
    }
  }

  rows = divided(edit rng, days, 10.5 * F64(days), 8.0 * F64(days).sqrt(), row_count)
  (reconciled(readings, transfers, rows, "G,0.01,"), checked.map(day_text))
}

test "the days that are checked are permitted just their own share of a vat's rows" (
  seed: u64,
  days: DayCount,
  deviations: Deviations,
  row_count: RowCount,
) {
  (outcome, starts) = partly_checked(seed, days, F64(deviations) / 2.0, row_count)
  checked = outcome.balances.filter(each => starts.has(each.balance.scope.start_text()))
  if checked.is_empty() or deviations.abs() < 6 { expect outcome.overruns.is_empty() }
  if not checked.is_empty() and deviations.abs() > 6 { expect outcome.flagged_count() > 0 }

  // A suspect reading puts the balances on both sides of it in doubt.
  for each in outcome.balances.filter(each => not starts.has(each.balance.scope.start_text())) {
    expect each.balance.unexplained == 0
    expect not each.is_in_doubt or not outcome.groups.is_empty()
  }
}

type Deciliters = Int where -25 <= it <= 25

// A barrel is weighed daily, and leaks or gains the same on each day that has no row. A few days
// have one, and a few have an unmetered shipment.
test "however a leak is divided, it isn't ordinary loss where none is expected" (
  seed: u64,
  drip: Deciliters,
) {
  var rng = random.new(seed), falls = List<Liters>(), transfers = "", losses = ""
  var leaky_days = List<Text>()
  for day in 0..rng.between(1, 10) {
    if rng.chance(0.15) {
      falls.push(20)
      losses.add("A,{hour_text(24 * day + 2)},{["", day_text(day + 1)][rng.below(2)]},20,50\n")
    } else if rng.chance(0.15) {
      falls.push(20)
      transfers.add("T{day},{hour_text(24 * day + 2)},A,outside,,,,,,\n")
    } else {
      falls.push(Liters.units(100 * drip))
      leaky_days.push(day_text(day))
    }
  }

  outcome = reconciled(falling(falls), transfers, losses, "G,0.01,")
  balances = outcome.balances.map(each => each.balance)
  leaky = balances.filter(each => leaky_days.has(each.scope.start_text()))

  // One liter is permitted, and rounding may add another.
  expect leaky.sum(each => each.loss).abs() <= 2
  expect balances.all(each => each.unexplained == 0 or leaky_days.has(each.scope.start_text()))
  leaked = (drip * leaky.size).abs()
  if leaked <= 10 { expect outcome.flagged_count() == 0 }
  if leaked >= 20 { expect outcome.flagged_count() > 0 }
}

test "a barrel that loses a liter a day for a quarter has 90 unexplained" {
  outcome = reconciled(falling(List.filled(90, 1)), "", "", "G,0.1,")
  expect declared(outcome) == [0, 0, 90] and outcome.flagged_count() == 1
}

test "a flag where none is expected comes after the totals" {
  readings = "A,@1,225,G\nA,@2,224,G\nA,@3,223,G\nB,@1,900,G\nB,@2,862,G\nB,@3,824,G"
  expect reconciled(readings, "", "B,@1,@2,10,10\nB,@2,@3,10,10", "G,0.1,").overruns
      .map(each => each.figure.entries[0].original.source)
    == ["losses.csv, 2 rows", "none expected"]
}
