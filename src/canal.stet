// Reads a canal from CSV, which has a row for each pool, from the headgate down.
import csv
import ./pools { Length, Pool, Routing, Storage, WaveSpeed }
import ./sheet { Mistake }

pub type Canal { pub readonly chain: List<Pool>, pub readonly turnouts: List<Turnout> }
  claim every turnout in @turnouts { turnout.pool < @chain.size }

  // The turnouts are in the order of their pools.
  claim every below in 0..@turnouts.size {
    every above in 0..below { @turnouts[above].pool < @turnouts[below].pool }
  }

// A turnout is just above the check at the end of its pool, which is a position in the chain.
pub data Turnout { name: Text, pool: Size }

data Row { turnout: Text?, length: Length, storage: Storage, routing: Routing }

Row is csv.Csv { length as "length_m", storage as "storage_m2" }

pub data NoTurnouts {}

NoTurnouts is Shown {
  fn text(self) -> LogLine { "no pool has a turnout" }
}

pub fn Canal.new() -> Canal { Canal { chain: [], turnouts: [] } }

// Adds a pool at the downstream end, with the name of its turnout if it has one.
pub fn Canal.add_pool(edit self, pool: Pool, turnout: Text?) {
  claim @chain == old @chain + [pool]
  claim @turnouts
    == if turnout is some(name) {
      old @turnouts + [Turnout { name, pool: old @chain.size }]
    } else {
      old @turnouts
    }

  position = @chain.size
  @chain.push(pool)
  if turnout is some(name) { @turnouts.push(Turnout { name, pool: position }) }
}

pub fn parse(text: Str, speed: WaveSpeed) -> Canal {
  // Each row that's read becomes the next pool, with that row's own numbers and turnout.
  claim if succeeds {
    result.is_made_of(read_row.calls, speed) and result.turnouts.size > 0
  }

  claim before Canal.add_pool(_, pool, turnout) {
    last read_row returned row
      and turnout == row.turnout
      and Pool.of(row.length, row.storage, row.routing, speed) == pool
  }

  var canal = Canal.new(), reader = sheet.reader()
  for line in text.lines() {
    if not sheet.add_line<Row>(edit reader, line) { continue }
    row = read_row(reader)
    pool = Pool.of(row.length, row.storage, row.routing, speed) else fail Mistake {
      line: reader.line,
      problem: "routing: must be at most storage_m2, or the pool drains within a step",
    }

    canal.add_pool(pool, row.turnout)
  }

  if canal.turnouts.is_empty() { fail NoTurnouts {} }
  canal
}

spec fn Canal.is_made_of(self, reads: [CallOf<read_row>], speed: WaveSpeed) -> Bool {
  @chain.size == reads.size
    and every at, call in reads {
      call.result is some(row)
        and Pool.of(row.length, row.storage, row.routing, speed) == @chain[at]
        and if row.turnout is some(name) { @turnouts.has(Turnout { name, pool: at }) }
    }
    and every turnout in @turnouts {
      turnout.pool < reads.size
        and reads[turnout.pool].result is some(row)
        and row.turnout == turnout.name
    }
}

fn read_row(reader: csv.LineReader) -> Row {
  row = sheet.decode<Row>(reader, whole_columns: ["length_m", "storage_m2"])
  Row { ..row, turnout: sheet.name_in(row.turnout) }
}
