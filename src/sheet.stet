// The rules for reading a CSV file, whatever its rows are about.
import csv
import system
import unicode

// Other columns may share a heading. `check_header` sees that a row's own don't.
const file_format = csv.Options {
  leniency: csv.Leniency { trim_around_quotes: true },
  header_rules: csv.HeaderRules { duplicate_names: :first },
  max_row_bytes: system.no_limit,
}

const cell_format = csv.RecordOptions { trim_cells: true }

// What decoding trims from a heading or a cell.
const padding = ascii_set(" \t")

// What's wrong with one line of a file. It's worded as the csv library's own failures are.
pub data Mistake { line: Int, problem: Text, hint: Text? = none }

Mistake is Shown {
  fn text(self) -> Text {
    "{@problem}, on line {@line}{if @hint is some(hint) { " ({hint})" } else { "" }}"
  }
}

pub fn reader() -> csv.LineReader { csv.named_line_reader_with(file_format) }

// Returns true if the line is a row, and false if it's the header or is empty.
pub fn add_line<Row: csv.Csv>(edit lines: csv.LineReader, line: Str) -> Bool {
  had_header = not lines.names.is_empty()
  match lines.add_line(line) {
    :row => true
    :need_input => {
      // Two stray quotes, such as ditto marks, would make one cell of all the rows between them,
      // and nobody could tell that from a long note. So a row is one line, and so is the header.
      if lines.is_mid_row() {
        fail Mistake {
          line: lines.line,
          problem: "a quote isn't closed",
          hint: "a cell can't run over several lines",
        }
      }

      if not had_header and not lines.names.is_empty() {
        check_header<Row>(lines.names, lines.line)
      }

      false
    }
    :invalid(kind) => fail csv_error(kind, lines.error_line())
  }
}

// The csv library reads 900.00 and 900.0000 as whole numbers, but not 900.000, whatever its decimal
// mark is. So a row with such a cell in one of `whole_columns` is read again, with one more zero.
pub fn decode<Row: csv.Csv + Owned>(lines: csv.LineReader, whole_columns: [Str]) -> Row {
  var to_lengthen = List<Int>()
  for column, cell in lines.row {
    if not cell.trim_chars(padding).ends_with(".000") { continue }
    heading = lines.names.get(column) else panic("a row has a cell for each heading")
    if whole_columns.has(heading.trim_chars(padding)) { to_lengthen.push(column) }
  }

  if to_lengthen.is_empty() { return lines.decode<Row>(cell_format) }
  var cells = copy lines.row
  for column, edit cell in cells {
    if to_lengthen.has(column) { cell = "{cell.trim_chars(padding)}0" }
  }

  var again = reader()
  _ = again.add_line(line_of(lines.names))
  :row = again.add_line(line_of(cells)) else panic("a row that's written out reads back")
  again.decode<Row>(cell_format) catch e { fail csv.RecordError { ..e, line: lines.line } }
}

fn line_of(cells: [Text]) -> Text {
  var line = ""
  csv.add_exact_row(edit line, cells, ',')
  line
}

// Decoding only trims spaces and tabs, and a cell that looks blank may hold a no-break space.
pub fn name_in(cell: Text?) -> Text? {
  name = unicode.trim(cell else "")
  if name.is_empty() { none } else { name }
}

fn check_header<Row: csv.Csv>(headings: [Text], line: Int) {
  names = csv.column_names<Row>()
  missing = names.filter(name => not headings.any(heading => heading.trim_chars(padding) == name))
  if not missing.is_empty() {
    columns = if missing.size == 1 { "column" } else { "columns" }
    fail Mistake { line, problem: "the header lacks the {columns} {missing.join(", ")}" }
  }

  for name in names {
    if headings.count(heading => heading.trim() == name) > 1 {
      fail csv_error(:duplicate_column, line)
    }
  }
}

fn csv_error(kind: csv.ErrorKind, line: Int) -> csv.ParseError {
  csv.ParseError { kind, line: Size.of(line) else panic("a line's number is within the text") }
}
