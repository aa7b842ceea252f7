import random
import ./instruments { assess_instruments }
import ./model
import ./outcomes { expect_losses_to_add_up, reconciled, suspect_names }
import ./samples { cellar_of, misread_records, with_dates }

// Opening, in, out, loss, unexplained and closing.
fn Reconciliation.rows(self) -> List<[Int; 6]> {
  @balances.map(published => {
    each = published.balance
    [each.opening, each.inflow, each.outflow, each.loss, each.unexplained, each.closing]
  })
}

const racking = "A,@1,1000,G\nA,@3,400,G\nB,@1,0,G\nB,@3,590,G"

// By hand, A goes from 1000.32 to 399.68, 600.64 leaves it, 11.28 is lost and 589.36 reaches B.
test "meters that nearly agree are reconciled, with the loss in the line" {
  outcome = reconciled(racking, "T,@2,A,B,602,M,588,M,10,5")
  expect outcome.rows()
    == [[1000, 0, 600, 0, 0, 400], [0, 589, 0, 0, 0, 589], [0, 600, 589, 11, 0, 0]]
  expect not outcome.needs_attention()
}

test "a mistyped meter is named alone, flagged and put right" {
  outcome = reconciled(racking, "T,@2,A,B,900,M,590,M,10,5")
  expect suspect_names(outcome) == [["T leaving A"]] and outcome.flagged_count() == 1
  expect outcome.rows()[2] == [0, 600, 590, 10, 0, 0]
  expect outcome.balances.map(each => each.is_in_doubt) == [true, false, true]
}

test "wine that never reached the next vat is unexplained" {
  outcome = reconciled(racking.replace("590", "400"), "T,@2,A,B,600,M,400,M,10,5")
  expect suspect_names(outcome) == [["loss in transfer T"]]
  expect outcome.rows()[2] == [0, 600, 400, 10, 190, 0]
}

test "a correction that isn't permitted is flagged even if it's no suspect" {
  outcome = reconciled("A,@1,1000,G\nA,@3,900,G", "", "A,@1,@3,19,50", permit: 1)
  expect outcome.groups.is_empty() and outcome.flagged_count() == 1 and outcome.needs_attention()
  expect outcome.rows() == [[997, 0, 0, 19, 75, 903]]
}

test "one unmetered transfer is worked out, and two side by side aren't" {
  expect reconciled(racking, "T,@2,A,B,,,,,10,5").rows()[2] == [0, 600, 590, 10, 0, 0]

  outcome = reconciled(racking, "T,@2,A,B,,,,,5,5\nU,@2,A,B,,,,,5,5")
  expect outcome.figures.filter(each => each.volume is none).map(each => each.name)
    == ["T leaving A", "T reaching B", "U leaving A", "U reaching B"]
  expect outcome.balances.is_empty() and outcome.withheld.size == 4
}

test "a vat's last level follows from a transfer, which nothing then checks" {
  outcome = reconciled("A,@1,1000,G", "T,@2,A,outside,300,M,,,,")
  expect outcome.rows()[0] == [1000, 0, 300, 0, 0, 700]
  expect outcome.standings.values().all(standing => standing == :unchecked)
}

test "an unmetered transfer that was written backward isn't given a negative volume" {
  outcome = reconciled(racking, "T,@2,B,A,,,,,,")
  expect outcome.needs_attention() and outcome.figures.all(figure => {
    figure.name.starts_with("loss") or (figure.volume else 0) >= 0
  })
}

test "a vat that's read once has a figure, and no balance" {
  outcome = reconciled("A,@1,1000.4,G")
  expect outcome.figures[0].volume == 1000 and outcome.balances.is_empty()
}

test "two gauges on a vat that's read once each imply the other's figure" {
  outcome = reconciled("A,@1,1000,G\nA,@1,1500,H")
  expect outcome.groups[0].map(suspect => suspect.implied) == [1500, 1000]
}

// Three vats, read on odd days, with a transfer on each even day. Every figure is within half of
// its uncertainty of the truth, but `stolen` liters leave one vat on day 4 or 6, with no record.
fn with_theft(seed: u64, stolen: Int) -> (Reconciliation, Text) {
  var rng = random.new(seed), levels = [9000, 9000, 9000], readings = "", transfers = ""
  (robbed, theft_day) = (rng.below(3), 4 + 2 * rng.below(2))
  for day in 1..=9 {
    if day % 2 == 1 {
      for vat, level in levels {
        readings.add("V{vat},@{day},{level + rng.between(-5, 5)},G\n")
      }

      continue
    }

    from = rng.below(3)
    to = (from + 1 + rng.below(2)) % 3
    liters = rng.between(10, 2000)
    levels[from] -= liters
    levels[to] += liters
    for edit level in levels { level -= 10 }
    if day == theft_day { levels[robbed] -= stolen }
    (sent, received) = (liters + rng.between(-2, 2), liters + rng.between(-2, 2))
    transfers.add("T{day},@{day},V{from},V{to},{sent},M,{received},M,,\n")
  }

  outcome = reconciled(readings, transfers, "V0,@1,@9,40,8\nV1,@1,@9,40,8\nV2,@1,@9,40,8")
  (outcome, with_dates("V{robbed} from @{theft_day - 1} to @{theft_day + 1}"))
}

test "sound records raise no alarm" (seed: u64) {
  (outcome, _) = with_theft(seed, 0)
  expect not outcome.needs_attention() and outcome.balances.size == 16
}

type Stolen = Int where 150 <= it <= 900

test "stolen wine is unexplained, in the vat and the days that it left" (
  seed: u64,
  stolen: Stolen,
) {
  (outcome, place) = with_theft(seed, stolen)
  expect suspect_names(outcome) == [["loss in {place}"]]
  for published in outcome.balances {
    balance = published.balance
    is_robbed = balance.scope.title() == place
    expect if is_robbed {
      (balance.unexplained - stolen).abs() <= 20
    } else {
      balance.unexplained == 0
    }

    expect (balance.loss - if balance.scope.kind == :vat { 10 } else { 0 }).abs() <= 3
  }
}

// Records that are nonsense, with the least and the greatest figures that the files may have.
fn nonsense(seed: u64) -> Cellar {
  var rng = random.new(seed), readings = "", transfers = "", losses = ""
  amounts = ["0", "0.001", "0.5", "7.25", "1000", "1000", "1003", "99999999.499", "100000000"]
  places = ["V0", "V1", "V2", "outside"]
  measure = List.filled_by(60, _ => {
    if rng.chance(0.25) { "," } else { "{amounts[rng.below(9)]},I{rng.below(4)}" }
  })

  for vat in 0..3 {
    for day in 3..=7 by 2 { readings.add("V{vat},@{day},{measure[vat * 10 + day]}\n") }
    if rng.chance(0.5) { readings.add("V{vat},@5,{amounts[rng.below(9)]},spare\n") }
    if rng.chance(0.5) {
      losses.add("V{vat},@2,@6,{amounts[rng.below(9)]},{amounts[rng.below(9)]}\n")
    }
  }

  for n in 0..rng.below(10) {
    from = rng.below(4)
    ends = "{places[from]},{places[(from + rng.between(1, 3)) % 4]}"
    transfers.add("T{n},@{2 * rng.between(1, 4)},{ends},{measure[30 + n]},{measure[40 + n]},,\n")
  }

  instruments = "I0,0.001,\nI1,,0.5\nI2,10,\nI3,100000000,100\nspare,3,"
  cellar_of(readings, transfers, losses, instruments)
}

test "any records that are accepted have their instruments assessed" (seed: u64) {
  expect assess_instruments(nonsense(seed)).size == 5
}

test "any records that are accepted can be reconciled" (seed: u64) {
  outcome = reconcile(nonsense(seed), 3)
  for published in outcome.balances {
    each = published.balance
    expect min(min(each.opening, each.closing), min(each.inflow, each.outflow)) >= 0
    expect each.unexplained == 0 or published.is_in_doubt
  }
}

// V5 was empty at first. With its loss set aside, chance errors in V2 are just enough for a
// suspect.
test "a slip that explains everything is preferred to a loss that leaves a slight disagreement" {
  readings = "V0,@1,7707.9,G\nV1,@1,7338,G\nV2,@1,15.2,G\nV3,@1,2918.9,G\nV4,@1,3326.8,G\n"
    + "V5,@1,993.4,G\nV2,@3,15012.1,G\nV4,@3,3314.6,G\nV5,@3,2886.4,G\n"
    + "V1,@5,3340.9,G\nV5,@5,17949.9,G"
  transfers = "T0,@2,V0,V2,7713.5,M,,,5,3\nT1,@2,V1,V2,7308.9,M,7341.3,M,5,3\n"
    + "T2,@2,V3,V5,2921.9,M,2915.3,M,5,3\nT3,@4,V5,V2,1591.3,M,1583.7,M,5,3\n"
    + "T4,@4,V4,V1,3327.7,M,3308.2,M,5,3\nT5,@4,V2,V5,16683.2,M,,,5,3"
  outcome = reconciled(readings, transfers, "", "G,10,\nM,1,0.2")
  expect suspect_names(outcome) == [[with_dates("V5 at @1")]]
}

// The fit holds both ends of the transfer at zero on its way, and neither can rise far by itself.
test "a small transfer from a vat that dips empty isn't corrected to nothing" {
  outcome =
    reconciled("A,@1,0,G\nA,@3,0,G", "T,@4,A,outside,20,M,,,,", "A,@1,@5,10,1", "G,25,\nM,2,")
  expect outcome.rows() == [[30, 0, 0, 5, 0, 25], [25, 0, 20, 5, 0, 0], [0, 20, 20, 0, 0, 0]]
  expect not outcome.needs_attention()
}

test "a reading is named beside an unmetered transfer that it makes slightly negative" {
  readings = "A,@1,5000,G\nA,@3,{each(5000, 5005)},G\nA,@5,4100,G"
  outcome = reconciled(readings, "T,@2,A,outside,,,,,,")
  expect suspect_names(outcome)
    == [["loss in A from @3 to @5", "A at @3", "A at @5"].map(with_dates)]
  expect outcome.groups[0][1].implied == 4100
}

// The gauge is so much the better instrument that the best fit takes all 500 liters off the
// transfer.
test "a measurement that's held at zero can still be a suspect" {
  outcome = reconciled("A,@1,0,G", "T,@2,A,outside,500,M,,,,", "A,@1,@3,2,1", "G,1,\nM,25,")
  expect suspect_names(outcome)
    == [["loss in A from @1 to the end", "A at @1", "T leaving A"].map(with_dates)]
  expect outcome.groups[0].map(suspect => suspect.implied) == [-500, 502, 0]
}

test "just what the model determines is published, within a liter of its fit" (seed: u64) {
  cellar = Cellar.new(misread_records(seed))
  network = cellar.network()
  outcome = reconcile(cellar, 3)
  set_aside = outcome.groups.map(group => group[0].id)
  best = model.best_fit(network, set_aside, model.bounds(network))
  for at, figure in outcome.figures {
    expect (figure.volume is not none) == model.is_determined(network, set_aside, at)
    volume = figure.volume else continue
    expect F64(volume).is_near(best.volumes[at], 1.001)
    expect volume >= 0 or network.quantities[at].is_loss
  }

  expect_losses_to_add_up(cellar, outcome, best.volumes)
}

test "an unmetered transfer doesn't hide that a vat gave more than it held" {
  outcome = reconciled("A,@1,1000,G", "T,@2,A,outside,5000,M,,,,\nU,@3,A,outside,,,,,,")
  expect suspect_names(outcome)
    == [["loss in A from @1 to the end", "A at @1", "T leaving A"].map(with_dates)]
  expect outcome.groups[0].map(suspect => suspect.implied) == [-4000, 5000, 1000]
  expect outcome.balances.map(each => each.is_in_doubt) == [true]
}

test "two unmetered deliveries don't hide that wine has left a vat" {
  outcome = reconciled("A,@1,5000,G\nA,@4,1000,G", "T,@2,outside,A,,,,,,\nU,@3,outside,A,,,,,,")
  expect suspect_names(outcome)
    == [["loss in A from @1 to @4", "A at @1", "A at @4"].map(with_dates)]
  expect outcome.groups[0].map(suspect => suspect.implied) == [4000, 1000, 5000]
  expect outcome.balances.is_empty()
}

// Three vats are read on five days, with a transfer between each two. Every figure is right, but
// for two of the same size, which may be a leak or a gain. Returns the quantities that are wrong.
fn with_twin_faults(seed: u64) -> (Cellar, List<Text>) {
  var rng = random.new(seed), errors = Map<Text, Int>()
  size = rng.between(300, 900) * [-1, 1][rng.below(2)]
  ends = List.filled_by(10, _ => rng.sample([0, 1, 2], 2))
  when = 2 * rng.between(2, 3)  // The first or last two readings would look like just one leak.
  (giver, taker) = (ends[when][0], ends[when][1])
  twins: List<(Text, Text, Int)> = [
    ("T{when} leaving V{giver}", "T{when} reaching V{taker}", size),
    ("V{giver} at @{when - 1}", "V{giver} at @{when + 1}", size),
    (loss_name(giver, when), loss_name(taker, when), -size),
    (loss_name(giver, when), loss_name(giver, (when + 2) % 8 + 2), -size),
  ]
  (one, other, other_size) = twins[rng.below(4)]
  errors[one] = size
  errors[other] = other_size

  var levels = [20_000, 20_000, 20_000], readings = "", transfers = ""
  for day in 1..=9 {
    if day % 2 == 1 {
      for vat, level in levels {
        readings.add("V{vat},@{day},{level + (errors.get("V{vat} at @{day}") else 0)},G\n")
      }

      continue
    }

    (from, to, liters) = (ends[day][0], ends[day][1], rng.between(1000, 3000))
    levels[from] -= liters
    levels[to] += liters
    for vat, edit level in levels { level -= errors.get(loss_name(vat, day)) else 0 }
    sent = liters + (errors.get("T{day} leaving V{from}") else 0)
    received = liters + (errors.get("T{day} reaching V{to}") else 0)
    transfers.add("T{day},@{day},V{from},V{to},{sent},M,{received},M,,\n")
  }

  (
    cellar_of(readings, transfers, "", "G,10,\nM,{[1, 5, 20][rng.below(3)]},"),
    errors.keys().map(name => with_dates(name)),
  )
}

fn loss_name(vat: Int, day: Int) -> Text { "loss in V{vat} from @{day - 1} to @{day + 1}" }

test "of two faults of the same size, neither is published as sound" (seed: u64) {
  (cellar, faults) = with_twin_faults(seed)
  outcome = reconcile(cellar, 3)
  for id, standing in outcome.standings {
    if faults.has(outcome.figures[id.quantity].name) { expect standing is :suspect | :set_aside }
  }
}

// The suspects that are named beside the disagreements' own, and what's implied for them.
fn Reconciliation.paired(self) -> List<List<(Text, Int)>> {
  lists = @pairs.map(pair => pair.suspects) + @both_ends.map(ends => ends.suspects)
  lists.map(suspects => suspects.map(end => (@figures[end.id.quantity].name, end.implied)))
}

test "a miscopied shipment from a vat that wasn't read again is implied to be all that it held" {
  outcome = reconciled("A,@1,1000,G", "T,@2,A,outside,1900,M,1895,M,5,3")
  expect outcome.paired() == [[("T leaving A", 1000), ("T reaching outside", 995)]]
}

test "a transfer isn't named again where one of its ends is a suspect alone" {
  outcome = reconciled("A,@1,3000,G\nA,@3,2000,G", "T,@2,A,outside,1900,M,1900,M,0,1000")
  expect suspect_names(outcome)[0].has("T leaving A") and outcome.paired().is_empty()
}

test "an end that's blank isn't measured, though its instrument is given" {
  outcome = reconciled("A,@1,3000,G\nA,@3,2000,G", "T,@2,A,outside,1900,M,,M,,")
  expect suspect_names(outcome)[0].has("T leaving A") and outcome.paired().is_empty()
}

// The gap is 60 liters, and its deviation is the root of 10² + 10² + 5² / 2, so the score is 4.116.
test "a mistake at both ends has the odds of the gap that it would close" {
  outcome = reconciled("A,@1,3000,G\nA,@3,2000,G", "T,@2,A,outside,1060,M,1060,M,,")
  expect outcome.both_ends[0].suspects.all(end => end.chance.is_near(3.856e-5, 1e-8))
}

test "a miscopied shipment is found among more than a part of the records holds" {
  small = List.filled_by(150, n => "S{n},@2,A,outside,10,M,10,H,,")
  shipments = (small + ["T,@2,A,outside,1900,M,1900,M,,"]).join("\n")
  outcome = reconciled("A,@1,9000,G\nA,@3,6500,G", shipments)
  expect outcome.paired() == [[("T leaving A", 1000), ("T reaching outside", 1000)]]
}
