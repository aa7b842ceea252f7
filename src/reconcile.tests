import random
import ./model
import ./outcomes { expect_losses_to_add_up, reconciled, suspect_names }
import ./samples { misread_records, nonsense, with_dates }

// Opening, in, out, loss, unexplained and closing.
fn Reconciliation.rows(self) -> List<[Int; 6]> {
  @balances.map(published => {
    each = published.balance
    [each.opening, each.inflow, each.outflow, each.loss, each.unexplained, each.closing]
  })
}

const racking = "A,@1,1000,G\nA,@3,400,G\nB,@1,0,G\nB,@3,590,G"

// By hand, A goes from 1000.32 to 399.68, 600.64 leaves it, 11.28 is lost and 589.36 reaches B.
test "meters that nearly agree are reconciled, with the loss in the line" {
  outcome = reconciled(racking, "T,@2,A,B,602,M,588,M,10,5")
  expect outcome.rows()
    == [[1000, 0, 600, 0, 0, 400], [0, 589, 0, 0, 0, 589], [0, 600, 589, 11, 0, 0]]
  expect not outcome.needs_attention()
}

test "a mistyped meter is named alone, flagged and put right" {
  outcome = reconciled(racking, "T,@2,A,B,900,M,590,M,10,5")
  expect suspect_names(outcome) == [["T leaving A"]] and outcome.flagged_count() == 1
  expect outcome.rows()[2] == [0, 600, 590, 10, 0, 0]
  expect outcome.balances.map(each => each.is_in_doubt) == [true, false, true]
}

test "wine that never reached the next vat is unexplained" {
  outcome = reconciled(racking.replace("590", "400"), "T,@2,A,B,600,M,400,M,10,5")
  expect suspect_names(outcome) == [["loss in transfer T"]]
  expect outcome.rows()[2] == [0, 600, 400, 10, 190, 0]
}

test "a correction that isn't permitted is flagged even if it's no suspect" {
  outcome = reconciled("A,@1,1000,G\nA,@3,900,G", "", "A,@1,@3,19,50", permit: 1)
  expect outcome.groups.is_empty() and outcome.flagged_count() == 1 and outcome.needs_attention()
  expect outcome.rows() == [[997, 0, 0, 19, 75, 903]]
}

test "one unmetered transfer is worked out, and two side by side aren't" {
  expect reconciled(racking, "T,@2,A,B,,,,,10,5").rows()[2] == [0, 600, 590, 10, 0, 0]

  outcome = reconciled(racking, "T,@2,A,B,,,,,5,5\nU,@2,A,B,,,,,5,5")
  expect outcome.figures.filter(each => each.volume is none).map(each => each.name)
    == ["T leaving A", "T reaching B", "U leaving A", "U reaching B"]
  expect outcome.balances.is_empty() and outcome.withheld.size == 4
}

test "a vat's last level follows from a transfer, which nothing then checks" {
  outcome = reconciled("A,@1,1000,G", "T,@2,A,outside,300,M,,,,")
  expect outcome.rows()[0] == [1000, 0, 300, 0, 0, 700]
  expect outcome.standings.values().all(standing => standing == :unchecked)
}

test "an unmetered transfer that was written backward isn't given a negative volume" {
  outcome = reconciled(racking, "T,@2,B,A,,,,,,")
  expect outcome.needs_attention() and outcome.figures.all(figure => {
    figure.name.starts_with("loss") or (figure.volume else 0) >= 0
  })
}

test "a vat that's read once has a figure, and no balance" {
  outcome = reconciled("A,@1,1000.4,G")
  expect outcome.figures[0].volume == 1000 and outcome.balances.is_empty()
}

// Three vats, read on odd days, with a transfer on each even day. Every figure is within half of
// its uncertainty of the truth, but `stolen` liters leave one vat on day 4 or 6, with no record.
fn with_theft(seed: u64, stolen: Int) -> (Reconciliation, Text) {
  var rng = random.new(seed), levels = [9000, 9000, 9000], readings = "", transfers = ""
  (robbed, theft_day) = (rng.below(3), 4 + 2 * rng.below(2))
  for day in 1..=9 {
    if day % 2 == 1 {
      for vat, level in levels {
        readings.add("V{vat},@{day},{level + rng.between(-5, 5)},G\n")
      }

      continue
    }

    from = rng.below(3)
    to = (from + 1 + rng.below(2)) % 3
    liters = rng.between(10, 2000)
    levels[from] -= liters
    levels[to] += liters
    for edit level in levels { level -= 10 }
    if day == theft_day { levels[robbed] -= stolen }
    (sent, received) = (liters + rng.between(-2, 2), liters + rng.between(-2, 2))
    transfers.add("T{day},@{day},V{from},V{to},{sent},M,{received},M,,\n")
  }

  outcome = reconciled(readings, transfers, "V0,@1,@9,40,8\nV1,@1,@9,40,8\nV2,@1,@9,40,8")
  (outcome, with_dates("V{robbed} from @{theft_day - 1} to @{theft_day + 1}"))
}

test "sound records raise no alarm" (seed: u64) {
  (outcome, _) = with_theft(seed, 0)
  expect not outcome.needs_attention() and outcome.balances.size == 16
}

type Stolen = Int where 150 <= it <= 900

test "stolen wine is unexplained, in the vat and the days that it left" (
  seed: u64,
  stolen: Stolen,
) {
  (outcome, place) = with_theft(seed, stolen)
  expect suspect_names(outcome) == [["loss in {place}"]]
  for published in outcome.balances {
    balance = published.balance
    is_robbed = balance.scope.title() == place
    expect if is_robbed {
      (balance.unexplained - stolen).abs() <= 20
    } else {
      balance.unexplained == 0
    }

    expect (balance.loss - if balance.scope.kind == :vat { 10 } else { 0 }).abs() <= 3
  }
}

test "any records that are accepted can be reconciled" (seed: u64) {
  outcome = reconcile(nonsense(seed), 3)
  for published in outcome.balances {
    each = published.balance
    expect min(min(each.opening, each.closing), min(each.inflow, each.outflow)) >= 0
    expect each.unexplained == 0 or published.is_in_doubt
  }
}

// The fit holds both ends of the transfer at zero on its way, and neither can rise far by itself.
test "a small transfer from a vat that dips empty isn't corrected to nothing" {
  outcome =
    reconciled("A,@1,0,G\nA,@3,0,G", "T,@4,A,outside,20,M,,,,", "A,@1,@5,10,1", "G,25,\nM,2,")
  expect outcome.rows() == [[30, 0, 0, 5, 0, 25], [25, 0, 20, 5, 0, 0], [0, 20, 20, 0, 0, 0]]
  expect not outcome.needs_attention()
}

test "just what the model determines is published, within a liter of its fit" (seed: u64) {
  cellar = Cellar.new(misread_records(seed))
  network = cellar.network()
  outcome = reconcile(cellar, 3)
  set_aside = outcome.groups.map(group => group[0].id)
  best = model.best_fit(network, set_aside, model.bounds(network))
  for at, figure in outcome.figures {
    expect (figure.volume is not none) == model.is_determined(network, set_aside, at)
    volume = figure.volume else continue
    expect F64(volume).is_near(best.volumes[at], 1.001)
    expect volume >= 0 or network.quantities[at].is_loss
  }

  expect_losses_to_add_up(cellar, outcome, best.volumes)
}
