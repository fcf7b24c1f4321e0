// The rules for reading a CSV file, whatever its rows are about.
import csv
import system
import unicode

// Other columns may share a heading. `check_header` sees that a row's own don't.
const file_format = csv.Options {
  leniency: csv.Leniency { trim_around_quotes: true },
  header_rules: csv.HeaderRules { duplicate_names: :first },
  max_row_bytes: system.no_limit,
}

const cell_ends = ascii_set(",\n")

// The subject is what each row stands for, such as "pool".
pub data HiddenRow { subject: Literal, line: Int }

HiddenRow is Shown {
  fn text(self) -> LogLine {
    "a quote runs on over the next {@subject}'s row, on line {@line}"
  }
}

pub fn reader() -> csv.LineReader { csv.named_line_reader_with(file_format) }

// Returns true if the line ends a row. `is_like_row` says whether some pieces of text could be the
// cells of one.
pub fn add_line<Row: csv.Csv>(
  edit lines: csv.LineReader,
  line: Str,
  subject: Literal,
  is_like_row: fn([Str]) -> Bool,
) -> Bool {
  had_header = not lines.names.is_empty()
  match lines.add_line(line) {
    :row => {
      if hides_a_row(lines.row, is_like_row) { fail HiddenRow { subject, line: lines.line } }
      true
    }
    :need_input => {
      if had_header { return false }
      if hides_a_row(lines.names, is_like_row) { fail HiddenRow { subject, line: lines.line } }
      check_header<Row>(lines.names, lines.line)
      false
    }
    :invalid(kind) => fail csv_error(kind, lines.error_line())
  }
}

pub fn finish(edit lines: csv.LineReader) {
  if lines.end() is :invalid(kind) { fail csv_error(kind, lines.error_line()) }
}

pub fn decode<Row: csv.Csv + Owned>(lines: csv.LineReader) -> Row {
  lines.decode<Row>(csv.RecordOptions { trim_cells: true })
}

// Decoding only trims spaces and tabs, and a cell that looks blank may hold a no-break space.
pub fn name_in(cell: Text?) -> Text? {
  name = unicode.trim(cell else "")
  if name.is_empty() { none } else { name }
}

fn check_header<Row: csv.Csv>(headings: [Text], line: Int) {
  for name in csv.column_names<Row>() {
    if headings.count(heading => heading.trim() == name) > 1 {
      fail csv_error(:duplicate_column, line)
    }
  }
}

fn csv_error(kind: csv.ErrorKind, line: Int) -> csv.ParseError {
  csv.ParseError { kind, line: Size.of(line) else panic("a line's number is within the text") }
}

// Two stray quotes, such as ditto marks, make one cell of all that's between them. If they're in
// the same column, that's valid CSV, and the cell has a whole row's commas and values.
fn hides_a_row(cells: [Text], is_like_row: fn([Str]) -> Bool) -> Bool {
  cells.any(cell => {
    cell.has('\n') and cell.count(",") >= cells.size - 1 and is_like_row(pieces_of(cell))
  })
}

pub fn pieces_of(cell: Str) -> List<Str> { cell.split_in(cell_ends).map(piece => piece.trim()) }
