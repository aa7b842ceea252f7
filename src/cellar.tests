import ./network { Liters }
import ./records { read_records }
import ./samples { files, with_dates }

fn cellar_of(readings: Str, transfers: Str = "", losses: Str = "") -> Cellar {
  Cellar.new(read_records(files(readings, transfers, losses)))
}

fn outline(cellar: Cellar) -> Text {
  cellar.quantities.map(each => "{each.from}>{each.to} {each.name}").join("\n")
}

fn expected_losses(cellar: Cellar) -> List<(Liters, Liters)> {
  cellar.accounts.map(account => {
    expected = cellar.expected_loss(account)
    (expected.liters, expected.uncertainty)
  })
}

test "a transfer joins the balances that its time falls in, however the rows are ordered" {
  cellar = cellar_of("A,@5,0,G\nA,@1,0,G\nA,@3,0,G\nB,@5,0,G", "T,@4,A,B,,,,,,")
  expect outline(cellar) == with_dates("""
    0>1 A at @1
    1>2 A at @3
    1>0 loss in A from @1 to @3
    2>0 A at @5
    2>0 loss in A from @3 to @5
    0>3 B at the start
    3>0 B at @5
    3>0 loss in B from the start to @5
    2>4 T leaving A
    4>3 T reaching B
    4>0 loss in transfer T
    """)
  expect cellar.accounts.map(account => account.inflows) == [[], [], [9], [8]]
  expect cellar.accounts.map(account => account.outflows) == [[], [8], [], [9]]
}

test "a transfer after the last reading leads to an unread level" {
  expect outline(cellar_of("A,@1,0,G", "T,@2,A,outside,,,,,,")) == with_dates("""
    0>1 A at @1
    1>0 A at the end
    1>0 loss in A from @1 to the end
    1>2 T leaving A
    2>0 T reaching outside
    2>0 loss in transfer T
    """)
}

test "a vat that's read once, and left alone, has no balance" {
  cellar = cellar_of("A,@1,0,G")
  expect outline(cellar) == with_dates("0>0 A at @1") and cellar.accounts.is_empty()
}

const three_readings = "A,@2,0,G\nA,@3,0,G\nA,@6,0,G"

test "a loss is spread by time, and losses in one balance add up" {
  expect expected_losses(cellar_of(three_readings, "", "A,@2,@6,40,8")) == [(10, 4), (30, 6.928)]
  expect expected_losses(cellar_of(three_readings, "", "A,@4,,7,3\nA,@3,@6,20,4"))
    == [(0, 0.001), (27, 5)]
}

test "a vat's total has its spread rows, if there are two, and only the balances they fall in" {
  losses = "A,@1,@2,1,1\nA,@3,@4,2.5,2\nA,@5,,100,100"
  [total] =
    cellar_of(three_readings, "", losses).spreads(_ => true).totals else panic("there's one")
  expect total.expected
    == Measurement { liters: 3.5, uncertainty: 2.236, source: "losses.csv, 2 rows" }
  expect total.parts.map(part => part.share.to_fixed(4)) == ["1.0000", "0.0004"]
  expect cellar_of(three_readings, "", "A,@2,@6,40,8\nA,@5,,100,100")
    .spreads(_ => true).totals
    .is_empty()
}

fn Spread.outline(self) -> Text {
  "{@name}: {@expected.liters} ± {@expected.uncertainty}, {@expected.source}"
}

test "a row that's cut down keeps its own times, where those are within its balances" {
  readings = "A,@1,0,G\nA,@3,0,G\nA,@4,0,G\nA,@5,0,G\nA,@8,0,G"
  cellar = cellar_of(readings, "", "A,@2,@7,50,10\nA,@3,@4,9,9\nA,@7,@9,8,4")
  spreads = cellar.spreads(loss => [0, 2, 3].any(at => cellar.accounts[at].loss == loss))
  expect (spreads.rows + spreads.totals).map(spread => spread.outline()) == [
    with_dates("loss spread over A from @2 to @7: 40.000 ± 8.944, losses.csv:2"),
    with_dates("losses spread over A from @2 to @8: 44.000 ± 9.380, losses.csv, 2 rows"),
  ]
}

type Day = Int where 1 <= it <= 9

test "every milliliter of an expected loss is in some balance" (first: Day, last: Day, units: u16) {
  if first == last and first is 2 | 3 | 6 { return }  // That's refused, as it's at a reading.
  liters = Liters.units(Int(units))
  cellar = cellar_of(three_readings, "", "A,@{min(first, last)},@{max(first, last)},{liters},1")
  expect expected_losses(cellar).sum(((part, _)) => part) == liters
}
