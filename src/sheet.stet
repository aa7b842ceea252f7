// Reads the rows of a CSV file, and says exactly where a cell is wrong.

import csv
import printf
import time
import unicode
import ./network { Liters }

// Far more than any vat holds, and small enough that floats keep a millionth of a liter.
const max_liters: Liters = 100_000_000

pub data Mistake { place: Text, problem: Text }

pub type Row {
  pub readonly place: Text,  // Such as "readings.csv:3".
  cells: Map<Text, Text>,
}

// The header has to have every one of the columns, so that a misspelled one can't pass for blanks.
// Other columns are ignored, and so are rows with nothing in them.
pub fn read_rows(file: Str, text: Str, columns: [Str]) -> List<Row> {
  lines = read_lines(file, text)
  header = lines.first() else Line { place: file, cells: [] }
  names = header.cells.map(name => unicode.name_key(name))
  positions = columns.map(column => {
    if names.count(name => name == column) > 1 {
      fail Mistake { place: header.place, problem: "two columns have the same name" }
    }

    names.find_where(name => name == column)
      else fail Mistake { place: file, problem: "there's no column named {column}" }
  })

  lines[1..].map(line => {
    if line.cells.size != names.size {
      problem = "a row has a different number of cells than the header"
      fail Mistake { place: line.place, problem }
    }

    Row { place: line.place, cells: Map.of(positions, at => (names[at], line.cells[at])) }
  })
}

data Line { place: Text, cells: List<Text> }

// The rows that have something in them, with their cells trimmed.
fn read_lines(file: Str, text: Str) -> List<Line> {
  var reader = csv.reader(text, ','), lines = List<Line>()
  {
    while reader.next() {
      cells = reader.row.map(cell => "{unicode.trim(cell)}")
      if cells.all(cell => cell.is_empty()) { continue }
      lines.push(Line { place: "{file}:{reader.line}", cells })
    }
  } catch e {
    fail Mistake { place: "{file}:{e.line}", problem: "{e.kind.message()}" }
  }

  lines
}

pub fn Row.mistake(self, problem: Str) -> Mistake { Mistake { place: @place, problem } }

fn Row.cell(self, column: Str) -> Str { @cells.get(column) else panic("the header was checked") }

pub fn Row.is_blank(self, column: Str) -> Bool { @cell(column).is_empty() }

pub fn Row.name(self, column: Str) -> Text {
  name = @cell(column)
  if name.is_empty() { fail @mistake("{column} is blank") }
  if printf.replace_control_chars(name) != name {
    fail @mistake("{column} has a control character")
  }

  name
}

pub fn Row.number(self, column: Str, limit: Liters = max_liters, least: Liters = 0) -> Liters {
  if Liters.read(@cell(column)) is some(number) and least <= number <= limit { return number }
  range = "from {least.text().without_trailing_zeros()} to {limit.text().without_trailing_zeros()}"
  fail @mistake("{column} must be a number {range}, with at most 3 decimal places")
}

// A time on the cellar's own clock. It's kept as if it were UTC.
pub fn Row.time(self, column: Str) -> Moment {
  written = @cell(column).replace(" ", "T")
  stamp = match written.size {
    16 => "{written}:00Z"
    19 => "{written}Z"
    else => ""
  }

  time.parse(stamp) else fail @mistake("{column} must be a time such as 2026-10-01 08:00")
}

// Writes a time in the way that `Row.time` reads one.
pub fn time_text(moment: Moment) -> Text {
  time.format(moment).first_bytes(19).trim_suffix(":00").replace("T", " ")
}
