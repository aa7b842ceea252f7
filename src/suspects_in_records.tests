// Who is named when records are reconciled. suspects.tests tries the search itself, on networks.

import random
import ./cellar { Cellar }
import ./outcomes { reconciled, suspect_names }
import ./reconcile { Reconciliation, reconcile }
import ./samples { cellar_of, with_dates }

test "two gauges on a vat that's read once each imply the other's figure" {
  outcome = reconciled("A,@1,1000,G\nA,@1,1500,H")
  expect outcome.groups[0].map(suspect => suspect.implied) == [1500, 1000]
}

// V5 was empty at first. With its loss set aside, chance errors in V2 are just enough for a
// suspect.
test "a slip that explains everything is preferred to a loss that leaves a slight disagreement" {
  readings = "V0,@1,7707.9,G\nV1,@1,7338,G\nV2,@1,15.2,G\nV3,@1,2918.9,G\nV4,@1,3326.8,G\n"
    + "V5,@1,993.4,G\nV2,@3,15012.1,G\nV4,@3,3314.6,G\nV5,@3,2886.4,G\n"
    + "V1,@5,3340.9,G\nV5,@5,17949.9,G"
  transfers = "T0,@2,V0,V2,7713.5,M,,,5,3\nT1,@2,V1,V2,7308.9,M,7341.3,M,5,3\n"
    + "T2,@2,V3,V5,2921.9,M,2915.3,M,5,3\nT3,@4,V5,V2,1591.3,M,1583.7,M,5,3\n"
    + "T4,@4,V4,V1,3327.7,M,3308.2,M,5,3\nT5,@4,V2,V5,16683.2,M,,,5,3"
  outcome = reconciled(readings, transfers, "", "G,10,\nM,1,0.2")
  expect suspect_names(outcome) == [[with_dates("V5 at @1")]]
}

test "a reading is named beside an unmetered transfer that it makes slightly negative" {
  readings = "A,@1,5000,G\nA,@3,{each(5000, 5005)},G\nA,@5,4100,G"
  outcome = reconciled(readings, "T,@2,A,outside,,,,,,")
  expect suspect_names(outcome)
    == [["loss in A from @3 to @5", "A at @3", "A at @5"].map(with_dates)]
  expect outcome.groups[0][1].implied == 4100
}

// The gauge is so much the better instrument that the best fit takes all 500 liters off the
// transfer.
test "a measurement that's held at zero can still be a suspect" {
  outcome = reconciled("A,@1,0,G", "T,@2,A,outside,500,M,,,,", "A,@1,@3,2,1", "G,1,\nM,25,")
  expect suspect_names(outcome)
    == [["loss in A from @1 to the end", "A at @1", "T leaving A"].map(with_dates)]
  expect outcome.groups[0].map(suspect => suspect.implied) == [-500, 502, 0]
}

test "an unmetered transfer doesn't hide that a vat gave more than it held" {
  outcome = reconciled("A,@1,1000,G", "T,@2,A,outside,5000,M,,,,\nU,@3,A,outside,,,,,,")
  expect suspect_names(outcome)
    == [["loss in A from @1 to the end", "A at @1", "T leaving A"].map(with_dates)]
  expect outcome.groups[0].map(suspect => suspect.implied) == [-4000, 5000, 1000]
  expect outcome.balances.map(each => each.is_in_doubt) == [true]
}

test "two unmetered deliveries don't hide that wine has left a vat" {
  outcome = reconciled("A,@1,5000,G\nA,@4,1000,G", "T,@2,outside,A,,,,,,\nU,@3,outside,A,,,,,,")
  expect suspect_names(outcome)
    == [["loss in A from @1 to @4", "A at @1", "A at @4"].map(with_dates)]
  expect outcome.groups[0].map(suspect => suspect.implied) == [4000, 1000, 5000]
  expect outcome.balances.is_empty()
}

// Three vats are read on five days, with a transfer between each two. Every figure is right, but
// for two of the same size, which may be a leak or a gain. Returns the quantities that are wrong.
fn with_twin_faults(seed: u64) -> (Cellar, List<Text>) {
  var rng = random.new(seed), errors = Map<Text, Int>()
  size = rng.between(300, 900) * [-1, 1][rng.below(2)]
  ends = List.filled_by(10, _ => rng.sample([0, 1, 2], 2))
  when = 2 * rng.between(2, 3)  // The first or last two readings would look like just one leak.
  (giver, taker) = (ends[when][0], ends[when][1])
  twins: List<(Text, Text, Int)> = [
    ("T{when} leaving V{giver}", "T{when} reaching V{taker}", size),
    ("V{giver} at @{when - 1}", "V{giver} at @{when + 1}", size),
    (loss_name(giver, when), loss_name(taker, when), -size),
    (loss_name(giver, when), loss_name(giver, (when + 2) % 8 + 2), -size),
  ]
  (one, other, other_size) = twins[rng.below(4)]
  errors[one] = size
  errors[other] = other_size

  var levels = [20_000, 20_000, 20_000], readings = "", transfers = ""
  for day in 1..=9 {
    if day % 2 == 1 {
      for vat, level in levels {
        readings.add("V{vat},@{day},{level + (errors.get("V{vat} at @{day}") else 0)},G\n")
      }

      continue
    }

    (from, to, liters) = (ends[day][0], ends[day][1], rng.between(1000, 3000))
    levels[from] -= liters
    levels[to] += liters
    for vat, edit level in levels { level -= errors.get(loss_name(vat, day)) else 0 }
    sent = liters + (errors.get("T{day} leaving V{from}") else 0)
    received = liters + (errors.get("T{day} reaching V{to}") else 0)
    transfers.add("T{day},@{day},V{from},V{to},{sent},M,{received},M,,\n")
  }

  (
    cellar_of(readings, transfers, "", "G,10,\nM,{[1, 5, 20][rng.below(3)]},"),
    errors.keys().map(name => with_dates(name)),
  )
}

fn loss_name(vat: Int, day: Int) -> Text { "loss in V{vat} from @{day - 1} to @{day + 1}" }

test "of two faults of the same size, neither is published as sound" (seed: u64) {
  (cellar, faults) = with_twin_faults(seed)
  outcome = reconcile(cellar, 3)
  for id, standing in outcome.standings {
    if faults.has(outcome.figures[id.quantity].name) { expect standing is :suspect | :set_aside }
  }
}

// The suspects that are named beside the disagreements' own, and what's implied for them.
fn paired(outcome: Reconciliation) -> List<List<(Text, Int)>> {
  lists = outcome.pairs.map(pair => pair.suspects) + outcome.both_ends.map(ends => ends.suspects)
  lists.map(suspects => suspects.map(end => (outcome.figures[end.id.quantity].name, end.implied)))
}

test "a miscopied shipment from a vat that wasn't read again is implied to be all that it held" {
  outcome = reconciled("A,@1,1000,G", "T,@2,A,outside,1900,M,1895,M,5,3")
  expect paired(outcome) == [[("T leaving A", 1000), ("T reaching outside", 995)]]
}

test "a transfer isn't named again where one of its ends is a suspect alone" {
  outcome = reconciled("A,@1,3000,G\nA,@3,2000,G", "T,@2,A,outside,1900,M,1900,M,0,1000")
  expect suspect_names(outcome)[0].has("T leaving A") and paired(outcome).is_empty()
}

test "an end that's blank isn't measured, though its instrument is given" {
  outcome = reconciled("A,@1,3000,G\nA,@3,2000,G", "T,@2,A,outside,1900,M,,M,,")
  expect suspect_names(outcome)[0].has("T leaving A") and paired(outcome).is_empty()
}

// The gap is 60 liters, and its deviation is the root of 10² + 10² + 5² / 2, so the score is 4.116.
test "a mistake at both ends has the odds of the gap that it would close" {
  outcome = reconciled("A,@1,3000,G\nA,@3,2000,G", "T,@2,A,outside,1060,M,1060,M,,")
  expect outcome.both_ends[0].suspects.all(end => end.chance.is_near(3.856e-5, 1e-8))
}

test "a miscopied shipment is found among more than a part of the records holds" {
  small = List.filled_by(150, n => "S{n},@2,A,outside,10,M,10,H,,")
  shipments = (small + ["T,@2,A,outside,1900,M,1900,M,,"]).join("\n")
  outcome = reconciled("A,@1,9000,G\nA,@3,6500,G", shipments)
  expect paired(outcome) == [[("T leaving A", 1000), ("T reaching outside", 1000)]]
}
