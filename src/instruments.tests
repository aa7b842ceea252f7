import random
import ./model
import ./samples { cellar_of, hour_text, nonsense }
import ./trials { Mistake, Trial }

fn verdicts(readings: Str, transfers: Str, losses: Str = "") -> List<Verdict> {
  assess_instruments(cellar_of(readings, transfers, losses)).map(each => each.verdict)
}

// 5000 liters go from A to B, 3000 come back, and 8000 go again. M reads them at `scale`.
fn shuttled(scale: F64) -> Text {
  [first, second, third] = [5000.0, 3000.0, 8000.0].map(liters => (scale * liters).to_fixed(3))
    else panic("there are three")
  "T,@2,A,B,{first},M,,,,\nU,@4,B,A,{second},M,,,,\nV,@6,A,B,{third},M,,,,"
}

const gauged = """
  A,@1,20000,G\nA,@3,15000,G\nA,@5,18000,G\nA,@7,10000,G
  B,@1,9000,H\nB,@3,14000,H\nB,@5,11000,H\nB,@7,19000,H
  """

fn meter_verdict(scale: F64) -> Verdict {
  found = verdicts(gauged, shuttled(scale))
  expect found[..2] == [:no_sign, :no_sign]
  found[2]
}

test meter_verdict {
  1.0    => :no_sign
  1.002  => :no_sign
  1.01   => :off(1, [])
  0.9875 => :off(-1.25, [])
  1.1    => :off(10, [])
  0.9    => :off(-10, [])
  1.1001 => :unchecked
  0.8999 => :unchecked
  0.264  => :unchecked
  0.01   => :unchecked
  100.0  => :unchecked
  3.785  => :unchecked
}

fn with_one_gauge(scale: F64) -> List<Verdict> {
  verdicts(gauged.replace("H", "G"), shuttled(scale))
}

// In the third, the meter at 10% would still do.
test with_one_gauge {
  1.05   => [:off(-4.76, ["M"]), :unchecked, :off(5, ["G"])]
  1.1    => [:off(-9.09, ["M"]), :unchecked, :off(10, ["G"])]
  1.1005 => [:off(-9.13, ["M"]), :unchecked, :unchecked]
  1.11   => [:off(-9.91, []), :unchecked, :unchecked]
  0.905  => [:unchecked, :unchecked, :off(-9.5, [])]
  1.2    => [:unchecked, :unchecked, :unchecked]
}

test "each of three instruments that could be off names the other two" {
  readings = "A,@1,20000,G\nA,@3,15000,G\nA,@5,18000,G\nA,@7,10000,G"
  transfers = "T,@2,A,outside,5050,M,,,,\nU,@4,outside,A,3030,M,,,,\nV,@6,A,outside,8080,M,,,,\n"
    + "W,@2,A,outside,1000,H,,,,\nX,@4,outside,A,600,H,,,,\nY,@6,A,outside,1600,H,,,,"
  levels = readings.replace("15000", "14000").replace("18000", "17600").replace("10000", "8000")
  expect verdicts(levels, transfers)
    == [:off(-0.83, ["H", "M"]), :off(5.26, ["G", "M"]), :off(1, ["G", "H"])]
}

test "a steady leak or gain clears an instrument" {
  daily = each(5050, 4950)
  readings = List.filled_by(5, at => "A,@{2 * at + 1},{30_000 - daily * at},G").join("\n")
  transfers = List.filled_by(4, at => "T{at},@{2 * at + 2},A,outside,5000,M,,,,").join("\n")
  expect verdicts(readings, transfers) == [:unchecked, :unchecked, :unchecked]
}

test "one wrong row of losses clears an instrument, though it falls in several balances" {
  readings = "A,@1,30000,G\nA,@3,25000,G\nA,@5,20000,G\nA,@7,20000,G\nA,@9,20000,G"
  transfers = "T,@2,A,outside,5000,M,,,,\nU,@4,A,outside,5000,M,,,,"
  expect verdicts(readings, transfers, "A,@1,@5,400,2") == [:unchecked, :unchecked, :unchecked]
  expect verdicts(readings, transfers, "A,@1,@3,200,2\nA,@3,@5,200,2")[2] == :off(4.17, ["G"])
}

test "records with no balances leave every instrument unchecked" {
  expect verdicts(each("A,@1,,", "A,@1,1000,G", "A,@1,1000,G\nA,@1,1050,H"), "")
    == [:unchecked, :unchecked, :unchecked]
}

test "any records that are accepted have their instruments assessed" (seed: u64) {
  expect assess_instruments(nonsense(seed)).size == 5
}

// So few vats and days that mistakes and instruments can often pass for each other.
fn small_trial(edit rng: random.Rng, noise: F64) -> Trial {
  Trial { vat_count: Size(rng.between(1, 3)), day_count: Size(rng.between(1, 5)), noise }
}

test "no instrument is off when one mistake is all that's wrong" (seed: u64, mistake: Mistake) {
  var rng = random.new(seed)
  trial = Trial { ..small_trial(edit rng, 0.0), mistakes: [mistake] }
  expect not assess_instruments(trial.cellar(rng.next())).any(each => each.verdict is :off(_, _))
}

// The model's scores are for the recorded figures, so they can differ by the percentage itself.
fn is_plainly_ordinary(score: F64) -> Bool { score < 2.576 / 1.1 }
fn is_plainly_beyond(score: F64) -> Bool { score > 2.576 * 1.1 }

test "when one instrument is all that's wrong, the verdicts are the model's" (seed: u64) {
  var rng = random.new(seed)
  wrong = ["G0", "M0"][rng.below(2)]
  percent = [0.2, 1.0, 8.0][rng.below(3)] * (2.0 * rng.float() - 1.0)
  cellar = Trial { ..small_trial(edit rng, 0.0), offsets: [(wrong, percent)] }.cellar(rng.next())
  left = model.leftovers(cellar.network())
  for Assessment { name, verdict, .. } in assess_instruments(cellar) {
    own = left.instruments.get(name) else {
      expect verdict == :unchecked
      continue
    }

    with_a_mistake =
      left.mistakes.map(each => left.score(own, [each])).min() else panic("there's one")
    :off(found, rivals) = verdict else {
      is_plain = is_plainly_beyond(with_a_mistake)
        and model.is_beyond_chance(left.score(own) / 1.1, left.instruments.size)
      expect name != wrong or not is_plain
      continue
    }

    expect not is_plainly_ordinary(with_a_mistake) and (name == wrong or rivals.has(wrong))
    expect left.percent(own) is some(best) and best.is_near(F64(found.units) / 100.0, 0.03)
    for other, theirs in left.instruments {
      if other == name { continue }
      is_plausible = left.percent(theirs) is some(needed) and needed.abs() <= 10.0
      expect rivals.has(other)
        or not (is_plausible and is_plainly_ordinary(left.score(own, [theirs])))
      expect not rivals.has(other) or not is_plainly_beyond(left.score(left.records, [theirs]))
    }
  }
}

// Two vats each lose twice what's expected, which is still too little to be a leak.
test "losses that are understated don't get one of two rivals called off alone" {
  levels = [20000, 15000, 18000, 10000, 16000]
  readings = List.filled_by(5, at => {
    "A,@{2 * at + 1},{levels[at] - 15 * at},G\nB,@{2 * at + 1},{29000 - levels[at] - 15 * at},G"
  })

  transfers = "{shuttled(1.01)}\nW,@8,B,A,6060,M,,,,"
  [:off(_, of_gauge), _, :off(_, of_meter)] = verdicts(
    readings.join("\n"),
    transfers,
    "A,@1,@9,28,2\nB,@1,@9,28,2",
  ) else panic("both are off")
  expect of_gauge == ["M"] and of_meter == ["G"]
}

// The gaps are 6.9 and 2.7 deviations. A slip in the first leaves 2.7², and a percentage leaves 3².
test "an instrument isn't off where one mistake fits better, and leaves no more than chance" {
  readings = "A,@1,1000,G\nA,@3,11000,G\nB,@1,1000,G\nB,@3,11000,G"
  transfers = "T,@2,outside,A,,,10103.5,M,,\nU,@2,outside,B,,,10040.5,M,,"
  expect verdicts(readings, transfers) == [:no_sign, :unchecked, :no_sign]
}

test "a meter that's off isn't hidden because every vat loses far more than expected" {
  levels = [20000, 15000, 18000, 10000, 16000]
  var readings = "", transfers = "", losses = ""
  for pair in 0..3 {
    for at, level in levels {
      readings.add(
        "A{pair},@{2 * at + 1},{level - 60 * at},G\nB{pair},@{2 * at + 1},{29000 - level - 60 * at},G\n"
      )
    }

    rows =
      "{shuttled(1.01)}\nW,@8,B,A,6060,M,,,,".replace("A,", "A{pair},").replace("B,", "B{pair},")
    for row in rows.lines() { transfers.add("{pair}{row}\n") }
    losses.add("A{pair},@1,@9,120,2\nB{pair},@1,@9,120,2\n")
  }

  expect verdicts(readings, transfers, losses) == [:off(-0.99, ["M"]), :unchecked, :off(1, ["G"])]
}

// A vat is filled with 2000 liters and emptied again, 120 times. Empty, it reads 0 or 10 in turn.
fn filled_and_emptied(metered: Int) -> List<Verdict> {
  readings = List.filled_by(241, at => "A,{hour_text(2 * at)},{[0, 2000, 10, 2000][at % 4]},G")
  transfers = List.filled_by(240, at => {
    "T{at},{hour_text(2 * at + 1)},{["outside,A", "A,outside"][at % 2]},{metered},M,,,,"
  })

  verdicts(readings.join("\n"), transfers.join("\n"))
}

test "a gauge isn't off just because it can't read an empty vat low" {
  expect filled_and_emptied(2000) == [:no_sign, :unchecked, :no_sign]
  expect filled_and_emptied(2040) == [:off(-2.2, ["M"]), :unchecked, :off(2.25, ["G"])]
}
