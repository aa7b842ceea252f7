import ./cellar { Cellar }
import ./samples { cellar_of }

fn expected_losses(cellar: Cellar) -> List<(Liters, Liters)> {
  cellar.accounts.map(account => {
    expected = cellar.expected_loss(account)
    (expected.liters, expected.uncertainty)
  })
}

const three_readings = "A,@2,0,G\nA,@3,0,G\nA,@6,0,G"

test "a loss is spread by time, and losses in one balance add up" {
  expect expected_losses(cellar_of(three_readings, "", "A,@2,@6,40,8")) == [(10, 4), (30, 6.928)]
  expect expected_losses(cellar_of(three_readings, "", "A,@4,,7,3\nA,@3,@6,20,4"))
    == [(0, 0.001), (27, 5)]
}

type Day = Int where 1 <= it <= 9

test "every milliliter of an expected loss is in some balance" (first: Day, last: Day, units: u16) {
  if first == last and first is 2 | 3 | 6 { return }  // That's refused, as it's at a reading.
  liters = Liters.units(Int(units))
  cellar = cellar_of(three_readings, "", "A,@{min(first, last)},@{max(first, last)},{liters},1")
  expect expected_losses(cellar).sum(((part, _)) => part) == liters
}
