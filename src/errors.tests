import random
import ./samples { cellar_of, day_text, hour_text }

fn errors_of(readings: Str, transfers: Str = "", losses: Str = "") -> Errors {
  Errors.new(cellar_of(readings, transfers, losses))
}

// The last mistakes' shares of their liters, in each balance.
fn Errors.last_shares(self, count: Size) -> List<List<F64>> {
  @mistakes.last_items(count).map(mistake => mistake.shifts.map(shift => shift.liters))
}

test "a leak runs from the first reading to the last, and a wrong row over its own times" {
  readings = "A,@2,900,G\nA,@3,900,G\nA,@5,900,H\nA,@6,900,G"
  errors = errors_of(readings, "T,@1,outside,A,9,M,9,M,,\nU,@7,A,outside,9,M,9,H,,", "A,@4,@8,8,1")
  expect errors.figures.map(own => own.size) == [3, 2, 3]
  expect errors.last_shares(3) == [[1.0, 1.0], [0.25, 0.5, 0.25], [0.25, 0.25, 0.5]]
}

type Reads = Int where 30 <= it <= 400

test "an instrument's amount is its percentage of the true volumes" (percent: Reads) {
  transfers = "T,@2,A,outside,{50 * percent},M,,,,\nU,@4,outside,A,{20 * percent},M,,,,"
  errors = errors_of("A,@1,9000,G\nA,@3,4000,G\nA,@5,6000,G", transfers)
  reads = F64(percent) / 100.0
  expect errors.explain([2]).estimate(2) is some(meter) and meter.amount.is_near(reads - 1.0, 1e-6)
  expect errors.explain([0]).estimate(0) is some(gauge)
    and gauge.amount.is_near(1.0 / reads - 1.0, 1e-6)
}

test "chance errors in a quiet vat don't make its gauge seem to read high" {
  var rng = random.new(1)
  readings = List.filled_by(1000, day => {
    "A,{day_text(day)},{((if day < 500 { 5000.0 } else { 4900.0 }) + 10.0 * rng.normal()).to_fixed(1)},G"
  })

  shipment = "T,{hour_text(24 * 499 + 12)},A,outside,100,M,,,,"
  expect errors_of(readings.join("\n"), shipment).explain([0]).score(0) < 1.0
  expect errors_of(readings[..500].join("\n")).explain([]).estimate(0) is none
}
