import ./samples { cellar_of, with_dates }

fn outline(cellar: Cellar) -> Text {
  cellar.quantities.map(each => "{each.from}>{each.to} {each.name}").join("\n")
}

test "a transfer joins the balances that its time falls in, however the rows are ordered" {
  cellar = cellar_of("A,@5,0,G\nA,@1,0,G\nA,@3,0,G\nB,@5,0,G", "T,@4,A,B,,,,,,")
  expect outline(cellar) == with_dates("""
    0>1 A at @1
    1>2 A at @3
    1>0 loss in A from @1 to @3
    2>0 A at @5
    2>0 loss in A from @3 to @5
    0>3 B at the start
    3>0 B at @5
    3>0 loss in B from the start to @5
    2>4 T leaving A
    4>3 T reaching B
    4>0 loss in transfer T
    """)
  expect cellar.accounts.map(account => account.inflows) == [[], [], [9], [8]]
  expect cellar.accounts.map(account => account.outflows) == [[], [8], [], [9]]
}

test "a transfer after the last reading leads to an unread level" {
  expect outline(cellar_of("A,@1,0,G", "T,@2,A,outside,,,,,,")) == with_dates("""
    0>1 A at @1
    1>0 A at the end
    1>0 loss in A from @1 to the end
    1>2 T leaving A
    2>0 T reaching outside
    2>0 loss in transfer T
    """)
}

test "a vat that's read once, and left alone, has no balance" {
  cellar = cellar_of("A,@1,0,G")
  expect outline(cellar) == with_dates("0>0 A at @1") and cellar.accounts.is_empty()
}
