// Reads a CSV file a row at a time, by the rules that hold whatever its rows are about. Only this
// module drives the csv library's reader.
import csv
import format
import system
import unicode

// Other columns may share a heading. `check_header` sees that a row's own don't.
const file_format = csv.Options {
  leniency: csv.Leniency { trim_around_quotes: true },
  header_rules: csv.HeaderRules { duplicate_names: :first },
  max_row_bytes: system.no_limit,
}

const cell_format = csv.RecordOptions { trim_cells: true }

// What decoding trims from a heading or a cell.
const padding = ascii_set(" \t")

// What's wrong with one line of a file. It's worded as the csv library's own failures are.
pub data Mistake { line: Int, problem: Text, hint: Text? = none }

Mistake is Shown {
  fn text(self) -> Text {
    "{@problem}, on line {@line}{if @hint is some(hint) { " ({hint})" } else { "" }}"
  }
}

// A cell that holds a name, or none if it's blank. Decoding only trims spaces and tabs, and a cell
// that looks blank may hold a no-break space.
pub data NameCell { name: Text? }

pub NameCell is Shown {
  fn text(self) -> Text { @name else "" }
}

pub NameCell is FromText {
  fn read(text: Str) -> NameCell? {
    name = unicode.trim(text)
    NameCell { name: if name.is_empty() { none } else { name } }
  }
}

// A file whose header has all of the columns that `Row` declares.
pub type Sheet<Row> {
  lines: List<Str>,
  lines_read: Size = 0,
  reader: csv.LineReader,
  whole_number_columns: List<Int> = [],
}

type LineKind = row | header_or_empty | end_of_file

// Reads as far as the header. Returns none if the file has only empty lines.
pub fn open<Row: csv.Csv>(text: Str) -> Sheet<Row>? {
  var sheet = Sheet<Row> { lines: text.lines(), reader: new_reader() }
  while sheet.reader.names.is_empty() {
    if sheet.read_line() is :end_of_file { return none }
  }

  check_header<Row>(sheet.reader.names, sheet.line())
  sheet.whole_number_columns = whole_number_columns<Row>(sheet.reader.names)
  sheet
}

// Returns none at the end of the file.
pub fn Sheet.next_row<Row: csv.Csv + Owned>(edit self) -> Row? {
  loop {
    match @read_line() {
      :row => return decode<Row>(@reader, @whole_number_columns)
      :header_or_empty => continue
      :end_of_file => return none
    }
  }
}

// The number of the line that was read last.
pub fn Sheet.line(self) -> Int { @reader.line }

fn Sheet.read_line(edit self) -> LineKind {
  line = @lines.get(@lines_read) else return :end_of_file
  @lines_read += 1
  match @reader.add_line(line) {
    :row => :row

    // Two stray quotes, such as ditto marks, would make one cell of all the rows between them, and
    // nobody could tell that from a long note. So a row is one line, and so is the header.
    :need_input if @reader.is_mid_row() => fail Mistake {
      line: @line(),
      problem: "a quote isn't closed",
      hint: "a cell can't run over several lines",
    }
    :need_input => :header_or_empty
    :invalid(kind) => fail csv_error(kind, @reader.error_line())
  }
}

fn decode<Row: csv.Csv + Owned>(reader: csv.LineReader, whole_numbers: [Int]) -> Row {
  for column in whole_numbers {
    cell = reader.row.get(column) else panic("a row has a cell for each heading")
    if has_three_zeros(cell) { return decode_with_fourth_zeros<Row>(reader, whole_numbers) }
  }

  reader.decode<Row>(cell_format)
}

fn check_header<Row: csv.Csv>(headings: [Text], line: Int) {
  // A column is there only if decoding will find it, so this trims just what decoding does.
  names = csv.column_names<Row>()
  missing = names.filter(name => not headings.any(heading => heading.trim_chars(padding) == name))
  if not missing.is_empty() {
    columns = if missing.size == 1 { "column" } else { "columns" }
    fail Mistake { line, problem: "the header lacks the {columns} {missing.join(", ")}" }
  }

  // This trims a form feed or a CR too. A heading with one looks the same as the column's own, so
  // nobody could tell which of the two would be read.
  for name in names {
    if headings.count(heading => heading.trim() == name) > 1 {
      fail csv_error(:duplicate_column, line)
    }
  }
}

fn new_reader() -> csv.LineReader { csv.named_line_reader_with(file_format) }

fn csv_error(kind: csv.ErrorKind, line: Int) -> csv.ParseError {
  csv.ParseError { kind, line: Size.of(line) else panic("a line's number is within the text") }
}

// The rest works around the csv library, which reads 900.00 and 900.0000 as whole numbers, but not
// 900.000, whatever its decimal mark is. A row with such a cell is read again, with one more zero.
fn decode_with_fourth_zeros<Row: csv.Csv + Owned>(reader: csv.LineReader, columns: [Int]) -> Row {
  var cells = copy reader.row
  for column, edit cell in cells {
    if columns.has(column) and has_three_zeros(cell) { cell = "{cell.trim_chars(padding)}0" }
  }

  var again = new_reader()
  _ = again.add_line(line_of(reader.names))
  :row = again.add_line(line_of(cells)) else panic("a row that's written out reads back")
  again.decode<Row>(cell_format) catch e { fail csv.RecordError { ..e, line: reader.line } }
}

fn has_three_zeros(cell: Str) -> Bool { cell.trim_chars(padding).ends_with(".000") }

// Returns the positions of the columns that `Row` declares as integers.
fn whole_number_columns<Row: csv.Csv>(headings: [Text]) -> List<Int> {
  :record(fields) = format.layout<Row, csv.Format>.shape() else panic("a row is a record")
  fields
    .filter(field => is_whole_number(field.shape))
    .filter_map(field => headings.find_where(heading => heading.trim_chars(padding) == field.name))
}

fn is_whole_number(shape: format.Shape) -> Bool {
  match shape {
    :int | :within(_, _) | :uint => true
    :checked(inner, _) | :optional(inner) => is_whole_number(inner)
    else => false
  }
}

fn line_of(cells: [Text]) -> Text {
  var line = ""
  csv.add_exact_row(edit line, cells, ',')
  line
}
