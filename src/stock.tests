import ./ledger { Permit }
import ./reconcile { reconcile }
import ./samples { cellar_of }

fn Line.outline(self) -> Text {
  liters = if @volumes is some(volumes) { "{volumes.columns()}" } else { "withheld" }
  if @is_in_doubt { "{liters} in doubt" } else { liters }
}

// Each line's opening, in, out, loss, unexplained and closing. Its times are shortened, as in "@3".
fn stock_of(
  readings: Str,
  transfers: Str = "",
  losses: Str = "",
  permit: Permit = 3,
) -> List<Text> {
  cellar = cellar_of(readings, transfers, losses)
  stock = stock_account(cellar.vats, reconcile(cellar, permit))
  lines = stock.vats.map(vat => {
    "{vat.scope.title().replace("2026-10-0", "@").replace(" 08:00", "")}: {vat.line.outline()}"
  })

  lines + ["all: {stock.all_vats.outline()}"]
}

test "each vat's balances are added up, without a transfer that has its name" {
  readings = "B,@5,590,G\nA,@1,1000,G\nA,@3,395,G\nA,@5,390,G\nB,@1,0,G"
  expect stock_of(readings, "A,@2,A,B,600,M,590,M,10,5", "A,@1,@5,10,2") == [
    "B from @1 to @5: [0, 590, 0, 0, 0, 590]",
    "A from @1 to @5: [1000, 0, 600, 10, 0, 390]",
    "all: [1000, 590, 600, 10, 0, 980]",
  ]
}

test "unexplained liters that cancel leave the line in doubt" {
  readings = "A,@1,900,G\nA,@2,900,G\nA,@3,600,G\nA,@4,600,G\nA,@5,900,G\nA,@6,900,G"
  expect stock_of(readings)
    == ["A from @1 to @6: [900, 0, 0, 0, 0, 900] in doubt", "all: [900, 0, 0, 0, 0, 900] in doubt"]
}

test "a level that's read once is in doubt for a flag alone, or for a suspect alone" {
  expect stock_of("A,@1,1000,G\nA,@1,1030,H")[0] == "A from @1 to @1: [1015, 0, 0, 0, 0, 1015]"
  expect stock_of("A,@1,1000,G\nA,@1,1030,H", permit: 1)[0].ends_with("1015] in doubt")
  expect stock_of("A,@1,1000,G\nA,@1,1200,H", permit: 100)[0].ends_with("in doubt")
}

// Nothing says how much came in and went out again.
const in_and_out = "T,@4,outside,A,,,,,,\nU,@4,A,outside,,,,,,"

test "a withheld balance in the middle withholds the line, even if the rest would close" {
  level = each(1000, 700)
  readings = "A,@1,1000,G\nA,@3,1000,G\nA,@5,{level},G\nA,@6,{level},G\nB,@1,50,G\nB,@6,50,G"
  expect stock_of(readings, in_and_out)
    == ["A from @1 to @6: withheld", "B from @1 to @6: [50, 0, 0, 0, 0, 50]", "all: withheld"]
}

test "a withheld line is still in doubt if one of its balances is" {
  readings = "A,@1,1300,G\nA,@2,1000,G\nA,@3,1000,G\nA,@5,700,G\nA,@6,700,G"
  expect stock_of(readings, in_and_out)
    == ["A from @1 to @6: withheld in doubt", "all: withheld in doubt"]
}

test "a withheld balance at either end withholds the line, which still spans it" {
  expect stock_of("A,@1,1000,G\nA,@3,1000,G\nA,@5,700,G", in_and_out)
    == ["A from @1 to @5: withheld", "all: withheld"]
  expect stock_of("A,@5,700,G\nA,@6,700,G", in_and_out)
    == ["A from the start to @6: withheld", "all: withheld"]
}

test "a withheld transfer doesn't withhold a vat that has its name" {
  transfers = in_and_out.replace("T,", "B,")
  expect stock_of("A,@1,1000,G\nB,@1,50,G\nB,@6,50,G", transfers)[1]
    == "B from @1 to @6: [50, 0, 0, 0, 0, 50]"
}

test "a vat with no published balance isn't taken to have stood still" {
  expect stock_of("A,@3,1000,G\nA,@5,1000,G", in_and_out)
    == ["A from @3 to @5: withheld", "all: withheld"]
  expect stock_of("A,@3,1000,G", in_and_out) == ["A from @3 to the end: withheld", "all: withheld"]
}

test "a vat that's only declared isn't taken to be empty" {
  expect stock_of("A,@1,,\nB,@1,50,G")
    == ["A from @1 to @1: withheld", "B from @1 to @1: [50, 0, 0, 0, 0, 50]", "all: withheld"]
}
