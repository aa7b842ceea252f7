// What a vat's balances keep, if each should lose 0.4 liters.
fn kept_in(treatments: [Treatment]) -> List<Int> {
  var tally = Tally {}
  treatments.map(treatment => tally.round(0.4, treatment))
}

test "flagged losses keep the nearest liter, until they'd be over a liter off in all" {
  expect kept_in(List.filled(5, Treatment.flagged)) == [0, 0, 1, 0, 0]
}

test "a spread loss's parts follow the running total of all the vat's balances" {
  expect kept_in(List.filled(5, Treatment.in_overrun)) == [0, 1, 0, 1, 0]
  first = each(Treatment.withheld, Treatment.ordinary)
  expect kept_in([first, :in_overrun, :in_overrun])[1..] == [1, 0]
}
