import ./samples { cellar_of, with_dates }

fn totals_of(losses: Str) -> List<Spread> {
  find_spreads(cellar_of("A,@2,0,G\nA,@3,0,G\nA,@6,0,G", "", losses), _ => true).totals
}

test "a vat's total has its spread rows, if there are two, and only the balances they fall in" {
  [total] = totals_of("A,@1,@2,1,1\nA,@3,@4,2.5,2\nA,@5,,100,100") else panic("there's one")
  expect total.expected
    == Measurement { liters: 3.5, uncertainty: 2.236, source: "losses.csv, 2 rows" }
  expect total.parts.map(part => part.variance_share.to_fixed(4)) == ["1.0000", "0.0004"]
  expect totals_of("A,@2,@6,40,8\nA,@5,,100,100").is_empty()
}

fn Spread.outline(self) -> Text {
  "{@name()}: {@expected.liters} ± {@expected.uncertainty}, {@expected.source}"
}

test "a row that's cut down keeps its own times, where those are within its balances" {
  readings = "A,@1,0,G\nA,@3,0,G\nA,@4,0,G\nA,@5,0,G\nA,@8,0,G"
  cellar = cellar_of(readings, "", "A,@2,@7,50,10\nA,@3,@4,9,9\nA,@7,@9,8,4")
  spreads = find_spreads(cellar, loss => [0, 2, 3].any(at => cellar.accounts[at].loss == loss))
  expect (spreads.rows + spreads.totals).map(spread => spread.outline()) == [
    with_dates("loss spread over A from @2 to @7: 40.000 ± 8.944, losses.csv:2"),
    with_dates("losses spread over A from @2 to @8: 44.000 ± 9.380, losses.csv, 2 rows"),
  ]
}
