// These rules hold for both files, so each test tries both.
import ./canal
import ./orders

table File    | header: Str                           | good_row: Str            | bad_row: Str {
  canal_file  | "turnout,length_m,storage_m2,routing" | "Ash,900,5000,10"        | ",900 m,5000,10"
  orders_file | "turnout,change_ls,wanted"            | "Ash,5,2027-06-14 08:00" | "Ash,5 L/s,8:00"
}

// How many pools or orders a file has, or else why it's refused.
type Reading = rows(Int) | refused(Text)

fn File.read(self, text: Str) -> Reading {
  one_pool = "{File.canal_file.header}\n{File.canal_file.good_row}"
  count = match self {
    :canal_file => canal.parse(text, 1.5).chain.size
    :orders_file => orders.parse(text, canal.parse(one_pool, 1.5)).size
  }

  :rows(count)
}

fn File.reading(self, text: Str) -> Reading {
  @read(text) catch e { :refused("{e}") }
}

pub fn open_quote(line: Int) -> Text {
  "a quote isn't closed, on line {line} (a cell can't run over several lines)"
}

// What follows a row's own cells, where the header has two more columns.
table Notes    | text: Str {
  plain        | ",Smith,"
  quoted       | `,"Smith, J", "6"" pipe"`
  ditto_first  | `,",call first`
  ditto_last   | `,Smith,"`
  spaced_ditto | `,Smith, " `
  both_dittos  | `,","`
  short_ditto  | `,"`
  opened       | `,Smith,"call`
  closed       | `,Smith,first"`
}

type Line = good(Notes) | bad(Notes) | empty

fn File.text_of(self, line: Line) -> Text {
  match line {
    :good(notes) => "{@good_row}{notes.text}"
    :bad(notes) => "{@bad_row}{notes.text}"
    :empty => ""
  }
}

fn any_line() -> Line {
  each(Notes.all.flat_map(notes => [Line.good(notes), Line.bad(notes)]) + [Line.empty])
}

// A line means the same whatever is on the others, so a file is refused just as its first bad line
// would be alone.
fn expect_a_row_for_each_line(file: File, lines: [Line], line_end: Str) {
  header = "{file.header},farm,note{line_end}"
  texts = lines.map(line => file.text_of(line))
  found = file.reading(header + texts.join(line_end))
  for above, text in texts {
    if text.is_empty() { continue }
    alone = file.reading("{header}{line_end.repeat(above)}{text}")
    if alone is :refused(_) {
      expect found == alone
      return
    }
  }

  expect found == :rows(texts.count(text => not text.is_empty()))
}

test "whatever two lines hold, each that isn't empty is one row, or the file is refused" {
  expect_a_row_for_each_line(each(File.all), [any_line(), any_line(), :good(:plain)], "\n")
}

test "every line after the header that isn't empty is one row, or the file is refused" (
  first: Notes,
  rest: List<Line>,
) {
  expect_a_row_for_each_line(each(File.all), [Line.good(first)] + rest, each("\n", "\r\n"))
}

test "whichever columns a header lacks, they're named with its line, whatever follows it" {
  file = each(File.all)
  typo = each("s", "\u{a0}", "\u{c}")  // Only spaces and tabs around a heading don't count.
  var headings = List<Text>(), lacking = List<Text>()
  for name in file.header.split(',') {
    if each(true, false) {
      headings.push(" {name}\t")
    } else {
      headings.push("{name}{typo}")
      lacking.push(name)
    }
  }

  if lacking.is_empty() { return }
  above = each(0, 2)
  below = each("", "\n\n{file.good_row}", "\n{file.bad_row}", "\nshort", "\n\"")
  columns = if lacking.size == 1 { "column" } else { "columns" }
  expect file.reading("{"\n".repeat(above)}{headings.join(",")}{below}")
    == :refused("the header lacks the {columns} {lacking.join(", ")}, on line {above + 1}")
}

// The columns that hold numbers.
type Column = length_m | storage_m2 | routing | change_ls

// Reads a canal and an order that have this cell in the column, on line 3. The turnout's name and
// a note look like numbers too.
fn read_with(column: Column, cell: Str) -> (canal.Canal, List<orders.Order>) {
  [length, storage, routing, change] = Column.all.map(other => {
    if other == column { "{cell}" } else if other == :routing { "1" } else { "2000" }
  }) else panic("there are four columns")

  pools = canal.parse(
    "note, {File.canal_file.header}\n\n\"a,\"\"1.000\",7.000,{length},{storage},{routing}",
    1.5,
  )
  ordered = orders.parse(
    "{File.orders_file.header},note,note\n\n7.000,{change},2027-06-14 08:00,,1.000",
    pools,
  )
  expect pools.turnouts[0].name == "7.000"
  (pools, ordered)
}

fn outcome(column: Column, cell: Str) -> Text {
  (pools, ordered) = read_with(column, cell) catch e { return "{e}" }
  "{pools.chain} {ordered}"
}

type Digits = Int where -1_100_000 <= it <= 1_100_000

test "zeros after a number's point never count, whether it's read or refused" (whole: Digits) {
  column = each(Column.all)
  fraction = each("", "5", "25", "001")
  plain = outcome(column, if fraction == "" { "{whole}" } else { "{whole}.{fraction}" })
  for zeros in [1, 2, 3, 4, 6, 30] {
    number = "{whole}.{fraction}{"0".repeat(zeros)}"
    for cell in [number, " {number}\t", "\"{number} \""] { expect outcome(column, cell) == plain }
  }
}

test "a point never marks thousands" {
  column = each(Column.length_m, Column.storage_m2, Column.change_ls)
  expect read_with(column, each("1.000", "+1.000", "001.000")) == read_with(column, "1")
  expect outcome(column, each("1.500", "1.001", "1.000.000", "\"1,000.000\"", "1e+02.000", "x.000"))
    == "{column.name}: must be a whole number, on line 3"
}

test "a whole number may have an exponent" {
  column = each(Column.length_m, Column.storage_m2, Column.change_ls)
  expect read_with(column, each("1e+03", "1.000e+03")) == read_with(column, "1000")
}

test "a heading that only a form feed or a CR sets apart from a column's own is a repeat" {
  file = each(File.all)
  twin = each("\u{c}turnout", "\"turnout\r\"")
  expect file.reading("{file.header},{twin}\n{file.good_row},Birch")
    == :refused("two columns have the same name, on line 1")
}
