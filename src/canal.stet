// Reads a canal from CSV, which has a row for each pool, from the headgate down.
import csv
import ./pools { Length, Pool, Routing, Storage, WaveSpeed }

pub data Canal { chain: List<Pool>, turnouts: List<Turnout> }

// A turnout is just above the check at the end of its pool, which is a position in the chain.
pub data Turnout { name: Text, pool: Size }

data Row { turnout: Text?, length: Length, storage: Storage, routing: Routing }

Row is csv.Csv { length as "length_m", storage as "storage_m2" }

pub type Problem = drains_too_fast(line: Size) | no_turnouts

Problem is Shown {
  fn text(self) -> LogLine {
    match self {
      :drains_too_fast(line) =>
        "routing: must be at most storage_m2, or the pool drains within a step, on line {line}"
      :no_turnouts => "no pool has a turnout"
    }
  }
}

pub fn parse(text: Str, speed: WaveSpeed) -> Canal {
  var canal = Canal { chain: [], turnouts: [] }, reader = csv.named_reader(text, ',')
  reader.rename_columns(name => name.trim())
  while reader.next() {
    row = reader.decode<Row>(csv.RecordOptions { trim_cells: true })
    pool = Pool.of(row.length, row.storage, row.routing, speed)
      else fail Problem.drains_too_fast(reader.line)
    if row.turnout is some(name) {
      canal.turnouts.push(Turnout { name, pool: canal.chain.size })
    }

    canal.chain.push(pool)
  }

  if canal.turnouts.is_empty() { fail Problem.no_turnouts }
  canal
}
