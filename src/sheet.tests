// Every test of how a CSV file is read belongs here, whichever file it tries. What a pool's or an
// order's own values may be is tested in canal.tests and orders.tests.
import server/scenarios { CommandResult, run_command }
import ./canal { Canal }
import ./main { highline, quick_pools, refused, run_plan, with_tool }
import ./orders { Order, noon, read_orders }

table File    | header: Str                           | good_row: Str            | bad_row: Str {
  canal_file  | "turnout,length_m,storage_m2,routing" | "Ash,900,5000,10"        | ",900 m,5000,10"
  orders_file | "turnout,change_ls,wanted"            | "Ash,5,2027-06-14 08:00" | "Ash,5 L/s,8:00"
}

type Contents = pools(Canal) | orders(List<Order>)

fn File.read(self, text: Str) -> Contents {
  match self {
    :canal_file => :pools(canal.parse(text, 1.5))
    :orders_file => :orders(read_orders(text))
  }
}

// How many pools or orders a file has, or else why it's refused.
type Reading = rows(Int) | refused(Text)

fn File.reading(self, text: Str) -> Reading {
  contents = @read(text) catch e { return :refused("{e}") }
  match contents {
    :pools(found) => :rows(found.chain.size)
    :orders(found) => :rows(found.size)
  }
}

// Lines and quotes

fn open_quote(line: Int) -> Text {
  "a quote isn't closed, on line {line} (a cell can't run over several lines)"
}

// What follows a row's own cells, where the header has two more columns.
table Notes    | text: Str {
  plain        | ",Smith,"
  quoted       | `,"Smith, J", "6"" pipe"`
  ditto_first  | `,",call first`
  ditto_last   | `,Smith,"`
  spaced_ditto | `,Smith, " `
  both_dittos  | `,","`
  short_ditto  | `,"`
  opened       | `,Smith,"call`
  closed       | `,Smith,first"`
}

type Line = good(Notes) | bad(Notes) | empty

fn File.text_of(self, line: Line) -> Text {
  match line {
    :good(notes) => "{@good_row}{notes.text}"
    :bad(notes) => "{@bad_row}{notes.text}"
    :empty => ""
  }
}

fn any_line() -> Line {
  each(Notes.all.flat_map(notes => [Line.good(notes), Line.bad(notes)]) + [Line.empty])
}

// A line means the same whatever is on the others, so a file is refused just as its first bad line
// would be alone.
fn expect_a_row_for_each_line(file: File, lines: [Line], line_end: Str) {
  header = "{file.header},farm,note{line_end}"
  texts = lines.map(line => file.text_of(line))
  found = file.reading(header + texts.join(line_end))
  for above, text in texts {
    if text.is_empty() { continue }
    alone = file.reading("{header}{line_end.repeat(above)}{text}")
    if alone is :refused(_) {
      expect found == alone
      return
    }
  }

  expect found == :rows(texts.count(text => not text.is_empty()))
}

test "whatever two lines hold, each that isn't empty is one row, or the file is refused" {
  expect_a_row_for_each_line(each(File.all), [any_line(), any_line(), :good(:plain)], "\n")
}

test "every line after the header that isn't empty is one row, or the file is refused" (
  first: Notes,
  rest: List<Line>,
) {
  expect_a_row_for_each_line(each(File.all), [Line.good(first)] + rest, each("\n", "\r\n"))
}

test "two ditto marks don't hide the row between them, even if it has a mistake" {
  pools = """
    turnout,length_m,storage_m2,routing,notes
    Mill,2400,14400,12,lined
    Orchard,3100,18600,11.5,"
    ,900,5000,10,"
    Sand Hollow,4200,21000,9,earth
    """
  expect File.canal_file.reading(pools) == :refused(open_quote(3))

  hidden = each("Ash,7,{noon}", "Elm,7,{noon}", "Ash,,{noon}", "Ash,7,noon")
  expect File.orders_file.reading("turnout,change_ls,wanted,notes\nAsh,5,{noon},\"\n{hidden},\"")
    == :refused(open_quote(2))
}

// Turns each line's cells round, so that any column can come first or last.
fn rotated(lines: [Text], places: Size) -> Text {
  lines
    .map(line => {
      cells = line.split(',').list()
      (cells[places..].map(cell => "{cell}") + cells[..places].map(cell => "{cell}")).join(",")
    })
    .join("\n")
}

// Quotes can change a turnout's name, so only a canal's pools are compared.
fn Contents.has_same_rows(self, other: Contents) -> Bool {
  if self is :pools(mine) and other is :pools(theirs) { return mine.chain == theirs.chain }
  self == other
}

test "wherever two stray quotes fall, the file is refused or keeps all of its rows" {
  file = each(File.all)
  text = match file {
    :canal_file => {
      lines: List<Text> = ["{file.header},notes", "A,3,4,.5,", ",6, 9,1e-3,x", "B,9,2,1,y"]
      rotated(lines, each(0..5)).replace(",", each(",", " , "))
    }
    :orders_file => {
      lines: List<Text> = ["{file.header},notes", "Ash,+5,{noon},x", "Ash,-7,{noon},"]
      rotated(lines[..each(2, 3)], each(0..4))
    }
  }

  expected = file.read(text)
  for close in 0..=text.size {
    for open in 0..=close {
      found = file.read("{text[..open]}\"{text[open..close]}\"{text[close..]}") catch _ { continue }
      expect found.has_same_rows(expected)
    }
  }
}

fn either_file_with_a_row() -> (File, Text) {
  if each(true, false) { (:canal_file, "A,3,4,1") } else { (:orders_file, "Ash,5,{noon}") }
}

test "a note may have commas, numbers and doubled quotes" {
  (file, row) = either_file_with_a_row()
  note = each("lined 1998, 2004, 2011, 2019, 2026", "Ash, 5, {noon}, again", `6"" pipe, ""new""`)
  expect file.read("{file.header},notes\n{row},\"{note}\"") == file.read("{file.header}\n{row}")
}

test "no cell may run over several lines, even in the header, and even if no rows follow" {
  (file, row) = either_file_with_a_row()
  cell = each(
    "1998\n2004\n2011",
    "Ann, Bo, Cy,\nDi, or Ed",
    "\r\n",
    "gates 3, 4, and 5,\ncall first",
    "Ash\n5\n{noon}",
  )
  after_name = row[row.find_or_end(',')..]
  expect file.reading("{file.header},notes\n{row},\"{cell}\"") == :refused(open_quote(2))
  expect file.reading("{file.header}\n\n\"{cell}\"{after_name}") == :refused(open_quote(3))
  expect file.reading("\"{cell}\",{file.header}\nx,{row}") == :refused(open_quote(1))
  expect file.reading("\u{feff}\n\"{cell}\",{file.header}\n") == :refused(open_quote(2))
}

test "a quote on its own is refused, with its line" {
  (pools, ordered) = (File.canal_file, File.orders_file)
  expect pools.reading("{pools.header}\nA,1,1,1\n\"B,1,1,1\nC,1,1,1\n") == :refused(open_quote(3))
  expect ordered.reading("{ordered.header}\nAsh,5,{noon}\n\"Ash,5,{noon}")
    == :refused(open_quote(3))
  expect pools.reading("{pools.header}\n\"A\",1,1,1\n\n12\" pipe,1,1,1\n") is :refused(reason)
    and reason.starts_with("an unquoted cell contains a quote, on line 4")
}

test "ditto marks don't lose an order, though the row above it is a comma short" with scenarios {
  rows = """
    turnout,change_ls,wanted,farm,note
    Orchard,150,2027-06-14 06:00,Smith,
    Orchard,-150,2027-06-15 06:00,"
    Tail End,200,2027-06-14 08:00,",call first

    """
  with_tool(() => {
    expect run_plan(highline, rows, "--flow 1000") == refused("in the orders, {open_quote(3)}")
  })
}

test "ditto marks don't lose a pool, though it has a mistake of its own" with scenarios {
  input = """
    turnout,length_m,storage_m2,routing,note
    Mill Lateral,2400,14400,12,"lined, 6"" pipe"
    Orchard,3100,18600,11.5,"
    ,900 m,5000,10,"
    Tail End,3600,12600,5,

    """
  with_tool(() => {
    expect run_command("table - --to 100", input: input) == refused(open_quote(3))
  })
}

test "even an honest note can't run over several lines" with scenarios {
  rows = "turnout,change_ls,wanted,note\nAsh,50,2027-06-14 09:00,\"call\nfirst\"\n"
  with_tool(() => {
    expect run_plan(quick_pools, rows, "--flow 100") == refused("in the orders, {open_quote(2)}")
  })
}

// The header

test "whichever columns a header lacks, they're named with its line, whatever follows it" {
  file = each(File.all)
  typo = each("s", "\u{a0}", "\u{c}")  // Only spaces and tabs around a heading don't count.
  var headings = List<Text>(), lacking = List<Text>()
  for name in file.header.split(',') {
    if each(true, false) {
      headings.push(" {name}\t")
    } else {
      headings.push("{name}{typo}")
      lacking.push(name)
    }
  }

  if lacking.is_empty() { return }
  above = each(0, 2)
  below = each("", "\n\n{file.good_row}", "\n{file.bad_row}", "\nshort", "\n\"")
  columns = if lacking.size == 1 { "column" } else { "columns" }
  expect file.reading("{"\n".repeat(above)}{headings.join(",")}{below}")
    == :refused("the header lacks the {columns} {lacking.join(", ")}, on line {above + 1}")
}

test "a header that lacks a column is refused, even if it's an order or has no rows" {
  expect File.orders_file.reading("\nAsh,5,{noon}\n\n")
    == :refused("the header lacks the columns turnout, change_ls, wanted, on line 2")
  expect File.orders_file.reading("\nturnout,change,wanted\n\n")
    == :refused("the header lacks the column change_ls, on line 2")
}

test "a header that lacks a column is blamed, and not the row below it" with scenarios {
  rows = "Ash,50,2027-06-14 09:00\nBirch,60,2027-06-14 10:00\n"
  with_tool(() => {
    expect run_plan(quick_pools, "turnout,change,wanted\n{rows}", "--flow 100")
      == refused("in the orders, the header lacks the column change_ls, on line 1")
    expect run_plan(quick_pools, rows, "--flow 100") == refused(
      "in the orders, the header lacks the columns turnout, change_ls, wanted, on line 1"
    )
    expect run_command("table -", input: "turnout,length,storage_m2,routing\nAsh,899,1,1\n")
      == refused("the header lacks the column length_m, on line 1")
  })
}

test "a header on one line hides no row, whatever its other columns are called" {
  expect File.orders_file.reading("turnout,change_ls,wanted,Ash,2027\n") == :rows(0)
}

test "a file's own columns can't be given twice" {
  repeated = Reading.refused("two columns have the same name, on line 1")
  (file, row) = either_file_with_a_row()
  name = each(file.header.split(',').list())
  header = "{file.header},{each("", " ")}{name}"
  expect file.reading(each(header, "{header}\n{row},2")) == repeated
}

test "a heading that only a form feed or a CR sets apart from a column's own is a repeat" {
  file = each(File.all)
  twin = each("\u{c}turnout", "\"turnout\r\"")
  expect file.reading("{file.header},{twin}\n{file.good_row},Birch")
    == :refused("two columns have the same name, on line 1")
}

// Columns and cells

// The text is read just as these rows are, under the plain header.
fn File.expect_rows(self, text: Str, plain_rows: Str) {
  expect @read(text) == @read("{@header}\n{plain_rows}")
}

test "columns are found by name, and spaces and other columns don't count" {
  File.canal_file.expect_rows(
    "routing, notes, storage_m2, turnout, length_m\r\n8, lined, 8192, Mill , 3000\r\n1,,9, ,9",
    "Mill,3000,8192,8\n,9,9,1\n",
  )
  File.orders_file.expect_rows(
    "\u{feff}farm, wanted ,farm,change_ls,turnout\r\nx, \"{noon}\" ,y,\t5.0 ,\u{a0}Ash \r\n",
    "Ash,5,{noon}",
  )
}

test "other columns are ignored, even if they have the same name" {
  File.canal_file.expect_rows(
    "turnout,notes,length_m,storage_m2,routing,{each("notes,", " , ")}\nA,x,3,4,1,y,z",
    "A,3,4,1",
  )
}

test "spaces around a quoted cell don't count" {
  File.canal_file.expect_rows(
    "length_m, turnout,      storage_m2, routing\n3,        \"Ash, east\" , 4,          1",
    "\"Ash, east\",3,4,1",
  )
}

test "a name that's only white space, of any kind, is no turnout" {
  space = each("\u{a0}", "\u{3000}", " \u{a0}\t", "\u{2028}")
  File.canal_file.expect_rows(
    "{File.canal_file.header}\n\"{space}\",3,4,1\n\"{space}Mill{space}\",9,9,1",
    ",3,4,1\nMill,9,9,1",
  )
}

table OtherHeading | text: Str {
  notes            | "notes"
  capital          | "Routing"
  field            | "length"
  blank            | ""
}

table Padding | text: Str {
  tight       | ""
  space       | " "
  mixed       | " \t "
}

data OtherColumn { heading: OtherHeading, place: u8 }
data CellStyle { left: Padding, right: Padding, is_quoted: Bool }

// Writes the cells in each of the styles in turn.
fn styled(rows: [List<Text>], styles: [CellStyle]) -> Text {
  var text = "", written = 0
  for row in rows {
    for column, cell in row {
      style = styles[written % styles.size]
      quote = if style.is_quoted { "\"" } else { "" }
      text.add("{style.left.text}{quote}{cell}{quote}{style.right.text}")
      text.add(if column < row.size - 1 { "," } else { "\n" })
      written += 1
    }
  }

  text
}

test "neither other columns nor the cells' style changes the canal" (
  others: List<OtherColumn>,
  style: CellStyle,
  more_styles: List<CellStyle>,
) {
  var rows: List<List<Text>> = [
    ["turnout", "length_m", "storage_m2", "routing"],
    ["Mill Lateral", "3000", "8192", "8"],
    ["", "150", "16", "0.5"],
  ]
  for other in others {
    at = Int(other.place) % (rows[0].size + 1)
    for line, edit row in rows {
      row.insert(at, if line == 0 { "{other.heading.text}" } else { "7" })
    }
  }

  File.canal_file.expect_rows(
    styled(rows, [style] + more_styles),
    "Mill Lateral,3000,8192,8\n,150,16,0.5",
  )
}

// Numbers

// The columns that hold numbers.
type Column = length_m | storage_m2 | routing | change_ls

// Reads a canal and an order that have this cell in the column, on line 3. The turnout's name and
// a note look like numbers too.
fn read_with(column: Column, cell: Str) -> (Canal, List<Order>) {
  [length, storage, routing, change] = Column.all.map(other => {
    if other == column { "{cell}" } else if other == :routing { "1" } else { "2000" }
  }) else panic("there are four columns")

  pools = canal.parse(
    "note, {File.canal_file.header}\n\n\"a,\"\"1.000\",7.000,{length},{storage},{routing}",
    1.5,
  )
  ordered = orders.parse(
    "{File.orders_file.header},note,note\n\n7.000,{change},2027-06-14 08:00,,1.000",
    pools,
  )
  expect pools.turnouts[0].name == "7.000"
  (pools, ordered)
}

fn outcome(column: Column, cell: Str) -> Text {
  (pools, ordered) = read_with(column, cell) catch e { return "{e}" }
  "{pools.chain} {ordered}"
}

type Digits = Int where -1_100_000 <= it <= 1_100_000

test "zeros after a number's point never count, whether it's read or refused" (whole: Digits) {
  column = each(Column.all)
  fraction = each("", "5", "25", "001")
  plain = outcome(column, if fraction == "" { "{whole}" } else { "{whole}.{fraction}" })
  for zeros in [1, 2, 3, 4, 6, 30] {
    number = "{whole}.{fraction}{"0".repeat(zeros)}"
    for cell in [number, " {number}\t", "\"{number} \""] { expect outcome(column, cell) == plain }
  }
}

test "a point never marks thousands" {
  column = each(Column.length_m, Column.storage_m2, Column.change_ls)
  expect read_with(column, each("1.000", "+1.000", "001.000")) == read_with(column, "1")
  expect outcome(column, each("1.500", "1.001", "1.000.000", "\"1,000.000\"", "1e+02.000", "x.000"))
    == "{column.name}: must be a whole number, on line 3"
}

test "a whole number may have an exponent" {
  column = each(Column.length_m, Column.storage_m2, Column.change_ls)
  expect read_with(column, each("1e+03", "1.000e+03")) == read_with(column, "1000")
}

test "plans from sheets that were exported to three places" with scenarios {
  canal_text = "turnout,length_m,storage_m2,routing\nA,900.000,5000.000,10.000\n"
  rows = """
    turnout,change_ls,wanted
    A,150.000,2027-06-14 06:00
    A,-85.000,2027-06-14 12:00
    A,0.000,2027-06-14 13:00
    A,1.000,2027-06-14 18:00

    """
  stdout = """
    move                change     flow
    2027-06-14 05:30  +150 L/s  250 L/s
    2027-06-14 12:00   -85 L/s  165 L/s
    2027-06-14 17:45    +1 L/s  166 L/s

    turnout    change            wanted              move              arrives
    A        +150 L/s  2027-06-14 06:00  2027-06-14 05:30  2027-06-14 05:58:54
    A         -85 L/s  2027-06-14 12:00  2027-06-14 12:00  2027-06-14 12:10:53
    A           0 L/s  2027-06-14 13:00              none                 none
    A          +1 L/s  2027-06-14 18:00  2027-06-14 17:45  2027-06-14 17:59:10

    """
  with_tool(() => {
    expect run_plan(canal_text, rows, "--flow 100") == CommandResult { stdout }
  })
}

test "prints the table for a sheet with every oddity that's allowed" with scenarios {
  input = "\u{feff}note,routing, storage_m2 ,note,turnout,length_m\r\n"
    + "\"lined, 6\"\" pipe\",12.000,1e+04,,\"Mill, east\" ,\t2400.000\r\n"
    + "\r\n"
    + ",9.5,5000.00,x,\u{a0},900\r\n"
    + "1.000,1.00E-01,60,,7.000,15\r\n"
  stdout = """
    turnout     +100 L/s  +200 L/s  +300 L/s
    Mill, east   0:28:04   0:27:21   0:27:07
    7.000        0:48:24   0:45:26   0:44:08

    """
  with_tool(() => {
    expect run_command("table - --to 300 --hours 2 --stepper reference", input: input)
      == CommandResult { stdout }
  })
}
