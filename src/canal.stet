// Reads a canal from CSV, which has a row for each pool, from the headgate down.
import csv
import ./pools { Length, Pool, Routing, Storage, WaveSpeed }
import ./sheet { Mistake, NameCell }

pub type Canal { pub readonly chain: List<Pool>, pub readonly turnouts: List<Turnout> }
  claim every turnout in @turnouts { turnout.pool < @chain.size }

  // The turnouts are in the order of their pools.
  claim every below in 0..@turnouts.size {
    every above in 0..below { @turnouts[above].pool < @turnouts[below].pool }
  }

// A turnout is just above the check at the end of its pool, which is a position in the chain.
pub data Turnout { name: Text, pool: Size }

data PoolRow { turnout: NameCell, length: Length, storage: Storage, routing: Routing }

PoolRow is csv.Csv { length as "length_m", storage as "storage_m2" }

pub data NoTurnouts {}

NoTurnouts is Shown {
  fn text(self) -> LogLine { "no pool has a turnout" }
}

pub fn Canal.new() -> Canal { Canal { chain: [], turnouts: [] } }

// Adds a pool at the downstream end, with the name of its turnout if it has one.
pub fn Canal.add_pool(edit self, pool: Pool, turnout: Text?) {
  claim @chain == old @chain + [pool]
  claim @turnouts
    == if turnout is some(name) {
      old @turnouts + [Turnout { name, pool: old @chain.size }]
    } else {
      old @turnouts
    }

  position = @chain.size
  @chain.push(pool)
  if turnout is some(name) { @turnouts.push(Turnout { name, pool: position }) }
}

pub fn parse(text: Str, speed: WaveSpeed) -> Canal {
  // Each row that's read becomes the next pool, with that row's own numbers and turnout.
  claim if succeeds {
    result.is_made_of(sheet.decode<PoolRow>.calls, speed) and result.turnouts.size > 0
  }

  claim before Canal.add_pool(_, pool, turnout) {
    last sheet.decode<PoolRow> returned row
      and turnout == row.turnout.name
      and Pool.of(row.length, row.storage, row.routing, speed) == pool
  }

  var rows = sheet.open<PoolRow>(text) else fail NoTurnouts {}
  var canal = Canal.new()
  while rows.next_row() is some(row) {
    pool = Pool.of(row.length, row.storage, row.routing, speed) else fail Mistake {
      line: rows.line(),
      problem: "routing: must be at most storage_m2, or the pool drains within a step",
    }

    canal.add_pool(pool, row.turnout.name)
  }

  if canal.turnouts.is_empty() { fail NoTurnouts {} }
  canal
}

spec fn Canal.is_made_of(self, reads: [CallOf<sheet.decode<PoolRow>>], speed: WaveSpeed) -> Bool {
  @chain.size == reads.size
    and every at, call in reads {
      call.result is some(row)
        and Pool.of(row.length, row.storage, row.routing, speed) == @chain[at]
        and if row.turnout.name is some(name) { @turnouts.has(Turnout { name, pool: at }) }
    }
    and every turnout in @turnouts {
      turnout.pool < reads.size
        and reads[turnout.pool].result is some(row)
        and row.turnout.name == turnout.name
    }
}
