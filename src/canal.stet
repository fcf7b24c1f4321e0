// Reads a canal from CSV, which has a row for each pool, from the headgate down.
import csv
import system
import unicode
import ./pools { Length, Pool, Routing, Storage, WaveSpeed }

pub type Canal { pub readonly chain: List<Pool>, pub readonly turnouts: List<Turnout> }
  claim every turnout in @turnouts { turnout.pool < @chain.size }

  // The turnouts are in the order of their pools.
  claim every below in 0..@turnouts.size {
    every above in 0..below { @turnouts[above].pool < @turnouts[below].pool }
  }

// A turnout is just above the check at the end of its pool, which is a position in the chain.
pub data Turnout { name: Text, pool: Size }

data Row { turnout: Text?, length: Length, storage: Storage, routing: Routing }

Row is csv.Csv { length as "length_m", storage as "storage_m2" }

// Other columns may share a heading. `check_header` sees that a Row's own don't.
const file_format = csv.Options {
  leniency: csv.Leniency { trim_around_quotes: true },
  header_rules: csv.HeaderRules { duplicate_names: :first },
  max_row_bytes: system.no_limit,
}

const numbers_per_pool = 3
const cell_ends = ascii_set(",\n")

pub type Problem = drains_too_fast(line: Int) | hides_a_row(line: Int) | no_turnouts

Problem is Shown {
  fn text(self) -> LogLine {
    match self {
      :drains_too_fast(line) =>
        "routing: must be at most storage_m2, or the pool drains within a step, on line {line}"
      :hides_a_row(line) => "a quote runs on over the next pool's row, on line {line}"
      :no_turnouts => "no pool has a turnout"
    }
  }
}

pub fn Canal.new() -> Canal { Canal { chain: [], turnouts: [] } }

// Adds a pool at the downstream end, with the name of its turnout if it has one.
pub fn Canal.add_pool(edit self, pool: Pool, turnout: Text?) {
  claim @chain == old @chain + [pool]
  claim @turnouts
    == if turnout is some(name) {
      old @turnouts + [Turnout { name, pool: old @chain.size }]
    } else {
      old @turnouts
    }

  position = @chain.size
  @chain.push(pool)
  if turnout is some(name) { @turnouts.push(Turnout { name, pool: position }) }
}

pub fn parse(text: Str, speed: WaveSpeed) -> Canal {
  // Each row that's read becomes the next pool, with that row's own numbers and turnout.
  claim if succeeds {
    result.is_made_of(read_row.calls, speed) and result.turnouts.size > 0
  }

  claim before Canal.add_pool(_, pool, turnout) {
    last read_row returned row
      and turnout == row.turnout
      and Pool.of(row.length, row.storage, row.routing, speed) == pool
  }

  var canal = Canal.new(), reader = csv.named_line_reader_with(file_format)
  for line in text.lines() {
    if not add_line(edit reader, line) { continue }
    row = read_row(reader)
    pool = Pool.of(row.length, row.storage, row.routing, speed)
      else fail Problem.drains_too_fast(reader.line)
    canal.add_pool(pool, row.turnout)
  }

  if reader.end() is :invalid(kind) { fail csv_error(kind, reader.error_line()) }
  if canal.turnouts.is_empty() { fail Problem.no_turnouts }
  canal
}

spec fn Canal.is_made_of(self, reads: [CallOf<read_row>], speed: WaveSpeed) -> Bool {
  @chain.size == reads.size
    and every at, call in reads {
      call.result is some(row)
        and Pool.of(row.length, row.storage, row.routing, speed) == @chain[at]
        and if row.turnout is some(name) { @turnouts.has(Turnout { name, pool: at }) }
    }
    and every turnout in @turnouts {
      turnout.pool < reads.size
        and reads[turnout.pool].result is some(row)
        and row.turnout == turnout.name
    }
}

// Returns true if the line ends a pool's row.
fn add_line(edit reader: csv.LineReader, line: Str) -> Bool {
  had_header = not reader.names.is_empty()
  match reader.add_line(line) {
    :row => {
      if hides_a_row(reader.row) { fail Problem.hides_a_row(reader.line) }
      true
    }
    :need_input => {
      if not had_header { check_header(reader.names, reader.line) }
      false
    }
    :invalid(kind) => fail csv_error(kind, reader.error_line())
  }
}

fn check_header(headings: [Text], line: Int) {
  if hides_a_row(headings) { fail Problem.hides_a_row(line) }
  for name in csv.column_names<Row>() {
    if headings.count(heading => heading.trim() == name) > 1 {
      fail csv_error(:duplicate_column, line)
    }
  }
}

fn csv_error(kind: csv.ErrorKind, line: Int) -> csv.ParseError {
  csv.ParseError { kind, line: Size.of(line) else panic("a line's number is within the text") }
}

fn read_row(reader: csv.LineReader) -> Row {
  row = reader.decode<Row>(csv.RecordOptions { trim_cells: true })

  // That only trims spaces and tabs, and a cell that looks blank may hold a no-break space.
  name = unicode.trim(row.turnout else "")
  Row { ..row, turnout: if name.is_empty() { none } else { name } }
}

// Two stray quotes, such as ditto marks, make one cell of all that's between them. If they're in
// the same column, that's valid CSV, and the cell has a whole row's commas and its pool's numbers.
fn hides_a_row(cells: [Text]) -> Bool {
  cells.any(cell => {
    cell.has('\n')
      and cell.count(",") >= cells.size - 1
      and cell.split_in(cell_ends).filter(piece => piece.trim().to_float() is not none).size
        >= numbers_per_pool
  })
}
