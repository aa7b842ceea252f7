fn row_of(cell: Str) -> Row { read_rows("a.csv", "x,y\n{cell},1\n", ["x"])[0] }

test "a spreadsheet's export is read, with its mark, spaces, notes and empty rows" {
  rows = read_rows("a.csv", "\u{feff}Note, Vat \r\n,\r\n\"a, b\", Cuvée 1 \r\n", ["vat"])
  expect rows.size == 1 and rows[0].name("vat") == "Cuvée 1" and rows[0].place == "a.csv:3"
}

test "other columns may share a name, and an empty row may have any number of cells" {
  text = each("note,vat,Note\na,V1,b\n", "vat,note\nV1,a\n \n", "vat,note\n,,,\nV1,a\n")
  expect read_rows("a.csv", text, ["vat"]).map(row => row.name("vat")) == ["V1"]
}

test "no spare columns or empty rows change what's read" (spares: List<u8>, blanks: List<u8>) {
  headings = spares.map(pick => "{["", " ", "note", "Note"][Int(pick) % 4]},").join("")
  empty_row = blanks.map(pick => ["", " ", "\t", "\u{a0}"][Int(pick) % 4]).join(",")
  text = "{empty_row}\n{headings}vat\n{empty_row}\n{"x,".repeat(spares.size)}V1\n{empty_row}"
  expect read_rows("a.csv", text, ["vat"]).map(row => (row.place, row.name("vat")))
    == [("a.csv:4", "V1")]
}

test "a column that's needed can't be there twice" {
  expect read_rows("a.csv", "vat,Vat\nV1,V2\n", ["vat"]) fails Mistake { place: "a.csv:1", .. }
}

test "a missing column or a broken row is refused" {
  expect read_rows("a.csv", each("", "vats\n"), ["vat"]) fails Mistake {
    place: "a.csv",
    problem: "there's no column named vat",
  }

  expect read_rows("a.csv", "vat,liters\nV1,1,5\n", ["vat"]) fails Mistake { place: "a.csv:2", .. }
}

test "a name can't be blank or move the cursor" {
  expect row_of(each(" ", "a\u{1b}[2J", "\"a\nb\"")).name("x") fails Mistake { .. }
}

test "a number is read exactly, or not at all" {
  expect row_of("1250.125").number("x") == 1250.125
  expect row_of("100000000").number("x") == 100_000_000
  expect row_of(each("", "-1", "100000000.001", "0.0001", "NaN", "1 200"))
    .number("x") fails Mistake { place: "a.csv:2", .. }
}

test "a time is written as it was read" {
  written = each("2026-10-01 08:00", "2026-10-01 08:00:30", "0001-01-01 00:00", "9999-12-31 23:59")
  expect time_text(row_of(written).time("x")) == written
  expect row_of(written.replace(" ", "T")).time("x") == row_of(written).time("x")
}

test "a time needs a real date and an hour" {
  expect row_of(each("", "2026-10-01", "2026-02-30 08:00", "2026-10-01 25:00"))
    .time("x") fails Mistake { .. }
}
