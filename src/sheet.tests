// Every test of how a CSV file is read belongs here, and should try both files. What a pool's or an
// order's values may be is tested in canal.tests and orders.tests.
import server/scenarios { run_command }
import ./canal { Canal }
import ./main { highline, quick_pools, refused, run_plan, with_tool }
import ./orders { Order, noon, read_orders }

table File    | header: Str                           | good_row: Str            | bad_row: Str {
  canal_file  | "turnout,length_m,storage_m2,routing" | "Ash,900,5000,10"        | ",900 m,5000,10"
  orders_file | "turnout,change_ls,wanted"            | "Ash,5,2027-06-14 08:00" | "Ash,5 L/s,8:00"
}

type Contents = pools(Canal) | orders(List<Order>)

fn File.read(self, text: Str) -> Contents {
  match self {
    :canal_file => :pools(canal.parse(text, 1.5))
    :orders_file => :orders(read_orders(text))
  }
}

// How many pools or orders a file has, or else why it's refused.
type Reading = rows(Int) | refused(Text)

fn File.reading(self, text: Str) -> Reading {
  contents = @read(text) catch e { return :refused("{e}") }
  match contents {
    :pools(found) => :rows(found.chain.size)
    :orders(found) => :rows(found.size)
  }
}

// Lines and quotes

fn open_quote(line: Int) -> Text {
  "a quote isn't closed, on line {line} (a cell can't run over several lines)"
}

// What follows a row's own cells, where the header has two more columns.
table Notes    | text: Str {
  plain        | ",Smith,"
  quoted       | `,"Smith, J", "6"" pipe"`
  ditto_first  | `,",call first`
  ditto_last   | `,Smith,"`
  spaced_ditto | `,Smith, " `
  both_dittos  | `,","`
  short_ditto  | `,"`
  opened       | `,Smith,"call`
  closed       | `,Smith,first"`
}

type Line = good(Notes) | bad(Notes) | empty

fn File.text_of(self, line: Line) -> Text {
  match line {
    :good(notes) => "{@good_row}{notes.text}"
    :bad(notes) => "{@bad_row}{notes.text}"
    :empty => ""
  }
}

fn any_line() -> Line {
  each(Notes.all.flat_map(notes => [Line.good(notes), Line.bad(notes)]) + [Line.empty])
}

// A line means the same whatever is on the others, so a file is refused just as its first bad line
// would be alone.
fn expect_a_row_for_each_line(file: File, lines: [Line], line_end: Str) {
  header = "{file.header},farm,note{line_end}"
  texts = lines.map(line => file.text_of(line))
  found = file.reading(header + texts.join(line_end))
  for above, text in texts {
    if text.is_empty() { continue }
    alone = file.reading("{header}{line_end.repeat(above)}{text}")
    if alone is :refused(_) {
      expect found == alone
      return
    }
  }

  expect found == :rows(texts.count(text => not text.is_empty()))
}

test "whatever two lines hold, each that isn't empty is one row, or the file is refused" {
  expect_a_row_for_each_line(each(File.all), [any_line(), any_line(), :good(:plain)], "\n")
}

test "every line after the header that isn't empty is one row, or the file is refused" (
  first: Notes,
  rest: List<Line>,
) {
  expect_a_row_for_each_line(each(File.all), [Line.good(first)] + rest, each("\n", "\r\n"))
}

test "two ditto marks don't hide the row between them, even if it has a mistake" {
  pools = """
    turnout,length_m,storage_m2,routing,notes
    Mill,2400,14400,12,lined
    Orchard,3100,18600,11.5,"
    ,900,5000,10,"
    Sand Hollow,4200,21000,9,earth
    """
  expect File.canal_file.reading(pools) == :refused(open_quote(3))

  hidden = each("Ash,7,{noon}", "Elm,7,{noon}", "Ash,,{noon}", "Ash,7,noon")
  expect File.orders_file.reading("turnout,change_ls,wanted,notes\nAsh,5,{noon},\"\n{hidden},\"")
    == :refused(open_quote(2))
}

// Turns each line's cells round, so that any column can come first or last.
fn rotated(lines: [Text], places: Size) -> Text {
  lines
    .map(line => {
      cells = line.split(',').list()
      (cells[places..].map(cell => "{cell}") + cells[..places].map(cell => "{cell}")).join(",")
    })
    .join("\n")
}

// Quotes can change a turnout's name, so only a canal's pools are compared.
fn Contents.has_same_rows(self, other: Contents) -> Bool {
  if self is :pools(mine) and other is :pools(theirs) { return mine.chain == theirs.chain }
  self == other
}

test "wherever two stray quotes fall, the file is refused or keeps all of its rows" {
  file = each(File.all)
  text = match file {
    :canal_file => {
      lines: List<Text> = ["{file.header},notes", "A,3,4,.5,", ",6, 9,1e-3,x", "B,9,2,1,y"]
      rotated(lines, each(0..5)).replace(",", each(",", " , "))
    }
    :orders_file => {
      lines: List<Text> = ["{file.header},notes", "Ash,+5,{noon},x", "Ash,-7,{noon},"]
      rotated(lines[..each(2, 3)], each(0..4))
    }
  }

  expected = file.read(text)
  for close in 0..=text.size {
    for open in 0..=close {
      found = file.read("{text[..open]}\"{text[open..close]}\"{text[close..]}") catch _ { continue }
      expect found.has_same_rows(expected)
    }
  }
}

fn either_file_with_a_row() -> (File, Text) {
  if each(true, false) { (:canal_file, "A,3,4,1") } else { (:orders_file, "Ash,5,{noon}") }
}

test "a note may have commas, numbers and doubled quotes" {
  (file, row) = either_file_with_a_row()
  note = each("lined 1998, 2004, 2011, 2019, 2026", "Ash, 5, {noon}, again", `6"" pipe, ""new""`)
  expect file.read("{file.header},notes\n{row},\"{note}\"") == file.read("{file.header}\n{row}")
}

test "no cell may run over several lines, even in the header, and even if no rows follow" {
  (file, row) = either_file_with_a_row()
  cell = each(
    "1998\n2004\n2011",
    "Ann, Bo, Cy,\nDi, or Ed",
    "\r\n",
    "gates 3, 4, and 5,\ncall first",
    "Ash\n5\n{noon}",
  )
  after_name = row[row.find_or_end(',')..]
  expect file.reading("{file.header},notes\n{row},\"{cell}\"") == :refused(open_quote(2))
  expect file.reading("{file.header}\n\n\"{cell}\"{after_name}") == :refused(open_quote(3))
  expect file.reading("\"{cell}\",{file.header}\nx,{row}") == :refused(open_quote(1))
  expect file.reading("\u{feff}\n\"{cell}\",{file.header}\n") == :refused(open_quote(2))
}

test "a quote on its own is refused, with its line" {
  (pools, ordered) = (File.canal_file, File.orders_file)
  expect pools.reading("{pools.header}\nA,1,1,1\n\"B,1,1,1\nC,1,1,1\n") == :refused(open_quote(3))
  expect ordered.reading("{ordered.header}\nAsh,5,{noon}\n\"Ash,5,{noon}")
    == :refused(open_quote(3))
  expect pools.reading("{pools.header}\n\"A\",1,1,1\n\n12\" pipe,1,1,1\n") is :refused(reason)
    and reason.starts_with("an unquoted cell contains a quote, on line 4")
}

test "ditto marks don't lose an order, though the row above it is a comma short" with scenarios {
  rows = """
    turnout,change_ls,wanted,farm,note
    Orchard,150,2027-06-14 06:00,Smith,
    Orchard,-150,2027-06-15 06:00,"
    Tail End,200,2027-06-14 08:00,",call first

    """
  with_tool(() => {
    expect run_plan(highline, rows, "--flow 1000") == refused("in the orders, {open_quote(3)}")
  })
}

test "ditto marks don't lose a pool, though it has a mistake of its own" with scenarios {
  input = """
    turnout,length_m,storage_m2,routing,note
    Mill Lateral,2400,14400,12,"lined, 6"" pipe"
    Orchard,3100,18600,11.5,"
    ,900 m,5000,10,"
    Tail End,3600,12600,5,

    """
  with_tool(() => {
    expect run_command("table - --to 100", input: input) == refused(open_quote(3))
  })
}

test "even an honest note can't run over several lines" with scenarios {
  rows = "turnout,change_ls,wanted,note\nAsh,50,2027-06-14 09:00,\"call\nfirst\"\n"
  with_tool(() => {
    expect run_plan(quick_pools, rows, "--flow 100") == refused("in the orders, {open_quote(2)}")
  })
}

test "whichever columns a header lacks, they're named with its line, whatever follows it" {
  file = each(File.all)
  typo = each("s", "\u{a0}", "\u{c}")  // Only spaces and tabs around a heading don't count.
  var headings = List<Text>(), lacking = List<Text>()
  for name in file.header.split(',') {
    if each(true, false) {
      headings.push(" {name}\t")
    } else {
      headings.push("{name}{typo}")
      lacking.push(name)
    }
  }

  if lacking.is_empty() { return }
  above = each(0, 2)
  below = each("", "\n\n{file.good_row}", "\n{file.bad_row}", "\nshort", "\n\"")
  columns = if lacking.size == 1 { "column" } else { "columns" }
  expect file.reading("{"\n".repeat(above)}{headings.join(",")}{below}")
    == :refused("the header lacks the {columns} {lacking.join(", ")}, on line {above + 1}")
}

// The columns that hold numbers.
type Column = length_m | storage_m2 | routing | change_ls

// Reads a canal and an order that have this cell in the column, on line 3. The turnout's name and
// a note look like numbers too.
fn read_with(column: Column, cell: Str) -> (Canal, List<Order>) {
  [length, storage, routing, change] = Column.all.map(other => {
    if other == column { "{cell}" } else if other == :routing { "1" } else { "2000" }
  }) else panic("there are four columns")

  pools = canal.parse(
    "note, {File.canal_file.header}\n\n\"a,\"\"1.000\",7.000,{length},{storage},{routing}",
    1.5,
  )
  ordered = orders.parse(
    "{File.orders_file.header},note,note\n\n7.000,{change},2027-06-14 08:00,,1.000",
    pools,
  )
  expect pools.turnouts[0].name == "7.000"
  (pools, ordered)
}

fn outcome(column: Column, cell: Str) -> Text {
  (pools, ordered) = read_with(column, cell) catch e { return "{e}" }
  "{pools.chain} {ordered}"
}

type Digits = Int where -1_100_000 <= it <= 1_100_000

test "zeros after a number's point never count, whether it's read or refused" (whole: Digits) {
  column = each(Column.all)
  fraction = each("", "5", "25", "001")
  plain = outcome(column, if fraction == "" { "{whole}" } else { "{whole}.{fraction}" })
  for zeros in [1, 2, 3, 4, 6, 30] {
    number = "{whole}.{fraction}{"0".repeat(zeros)}"
    for cell in [number, " {number}\t", "\"{number} \""] { expect outcome(column, cell) == plain }
  }
}

test "a point never marks thousands" {
  column = each(Column.length_m, Column.storage_m2, Column.change_ls)
  expect read_with(column, each("1.000", "+1.000", "001.000")) == read_with(column, "1")
  expect outcome(column, each("1.500", "1.001", "1.000.000", "\"1,000.000\"", "1e+02.000", "x.000"))
    == "{column.name}: must be a whole number, on line 3"
}

test "a whole number may have an exponent" {
  column = each(Column.length_m, Column.storage_m2, Column.change_ls)
  expect read_with(column, each("1e+03", "1.000e+03")) == read_with(column, "1000")
}

test "a heading that only a form feed or a CR sets apart from a column's own is a repeat" {
  file = each(File.all)
  twin = each("\u{c}turnout", "\"turnout\r\"")
  expect file.reading("{file.header},{twin}\n{file.good_row},Birch")
    == :refused("two columns have the same name, on line 1")
}
