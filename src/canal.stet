// Reads a canal from CSV, which has a row for each pool, from the headgate down.
import csv
import ./pools { Length, Pool, Routing, Storage, WaveSpeed }

pub type Canal { pub readonly chain: List<Pool>, pub readonly turnouts: List<Turnout> }
  claim every turnout in @turnouts { turnout.pool < @chain.size }

  // The turnouts are in the order of their pools.
  claim every below in 0..@turnouts.size {
    every above in 0..below { @turnouts[above].pool < @turnouts[below].pool }
  }

// A turnout is just above the check at the end of its pool, which is a position in the chain.
pub data Turnout { name: Text, pool: Size }

data Row { turnout: Text?, length: Length, storage: Storage, routing: Routing }

Row is csv.Csv { length as "length_m", storage as "storage_m2" }

const numbers_per_pool = 3
const cell_ends = ascii_set(",\n")

pub type Problem = drains_too_fast(line: Size) | hides_a_row(line: Size) | no_turnouts

Problem is Shown {
  fn text(self) -> LogLine {
    match self {
      :drains_too_fast(line) =>
        "routing: must be at most storage_m2, or the pool drains within a step, on line {line}"
      :hides_a_row(line) => "a quote runs on over the next pool's row, on line {line}"
      :no_turnouts => "no pool has a turnout"
    }
  }
}

pub fn Canal.new() -> Canal { Canal { chain: [], turnouts: [] } }

// Adds a pool at the downstream end, with the name of its turnout if it has one.
pub fn Canal.add_pool(edit self, pool: Pool, turnout: Text?) {
  claim @chain == old @chain + [pool]
  claim @turnouts
    == if turnout is some(name) {
      old @turnouts + [Turnout { name, pool: old @chain.size }]
    } else {
      old @turnouts
    }

  position = @chain.size
  @chain.push(pool)
  if turnout is some(name) { @turnouts.push(Turnout { name, pool: position }) }
}

pub fn parse(text: Str, speed: WaveSpeed) -> Canal {
  // Each row that's read becomes the next pool, with that row's own numbers and turnout.
  claim if succeeds {
    result.chain.size == read_row.calls.size and result.turnouts.size > 0
  }

  claim before Canal.add_pool(_, pool, turnout) {
    last read_row returned row
      and turnout == row.turnout
      and Pool.of(row.length, row.storage, row.routing, speed) == pool
  }

  var canal = Canal.new(), reader = csv.named_reader(text, ',')
  reader.rename_columns(name => name.trim())
  if hides_a_row(reader.names) { fail Problem.hides_a_row(reader.line) }
  while reader.next() {
    if hides_a_row(reader.row) { fail Problem.hides_a_row(reader.line) }
    row = read_row(reader)
    pool = Pool.of(row.length, row.storage, row.routing, speed)
      else fail Problem.drains_too_fast(reader.line)
    canal.add_pool(pool, row.turnout)
  }

  if canal.turnouts.is_empty() { fail Problem.no_turnouts }
  canal
}

fn read_row(reader: csv.Reader) -> Row {
  reader.decode<Row>(csv.RecordOptions { trim_cells: true })
}

// Two stray quotes, such as ditto marks, make one cell of all that's between them. If they're in
// the same column, that's valid CSV, and the cell has a whole row's commas and its pool's numbers.
fn hides_a_row(cells: [Text]) -> Bool {
  cells.any(cell => {
    cell.has('\n')
      and cell.count(",") >= cells.size - 1
      and cell.split_in(cell_ends).filter(piece => piece.trim().to_float() is not none).size
        >= numbers_per_pool
  })
}
