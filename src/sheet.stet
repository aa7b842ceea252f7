// Reads the rows of a CSV file, and says exactly where a cell is wrong.

import csv
import printf
import time
import unicode
import ./network { Liters }

// Far more than any vat holds, and small enough that floats keep a millionth of a liter.
const max_liters: Liters = 100_000_000

pub data Mistake { place: Text, problem: Text }

pub type Row {
  pub readonly place: Text,  // Such as "readings.csv:3".
  cells: Map<Text, Text>,
}

// The header has to have every one of the columns, so that a misspelled one can't pass for blanks.
// Other columns are ignored, and so are rows with nothing in them.
pub fn read_rows(file: Str, text: Str, columns: [Str]) -> List<Row> {
  var rows = List<Row>()
  {
    var reader = csv.named_reader(text, ',')
    reader.rename_columns(name => unicode.name_key(name))
    for column in columns {
      if not reader.names.has(column) {
        fail Mistake { place: file, problem: "there's no column named {column}" }
      }
    }

    while reader.next() {
      if reader.row.all(cell => cell.is_blank()) { continue }
      var cells = Map<Text, Text>()
      for index, cell in reader.row { cells[reader.names[index]] = unicode.trim(cell) }
      rows.push(Row { place: "{file}:{reader.line}", cells })
    }
  } catch csv.ParseError(e) {
    fail Mistake { place: "{file}:{e.line}", problem: "{e.kind.message()}" }
  }

  rows
}

pub fn Row.mistake(self, problem: Str) -> Mistake { Mistake { place: @place, problem } }

fn Row.cell(self, column: Str) -> Str { @cells.get(column) else panic("the header was checked") }

pub fn Row.is_blank(self, column: Str) -> Bool { @cell(column).is_empty() }

pub fn Row.name(self, column: Str) -> Text {
  name = @cell(column)
  if name.is_empty() { fail @mistake("{column} is blank") }
  if printf.replace_control_chars(name) != name {
    fail @mistake("{column} has a control character")
  }

  name
}

pub fn Row.number(self, column: Str, limit: Liters = max_liters) -> Liters {
  if Liters.read(@cell(column)) is some(number) and 0 <= number <= limit { return number }
  range = "from 0 to {limit.text().without_trailing_zeros()}"
  fail @mistake("{column} must be a number {range}, with at most 3 decimal places")
}

// A time on the cellar's own clock. It's kept as if it were UTC.
pub fn Row.time(self, column: Str) -> Moment {
  written = @cell(column).replace(" ", "T")
  stamp = match written.size {
    16 => "{written}:00Z"
    19 => "{written}Z"
    else => ""
  }

  time.parse(stamp) else fail @mistake("{column} must be a time such as 2026-10-01 08:00")
}

// Writes a time in the way that `Row.time` reads one.
pub fn time_text(moment: Moment) -> Text {
  time.format(moment).first_bytes(19).trim_suffix(":00").replace("T", " ")
}
