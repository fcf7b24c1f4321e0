// Builds the lag table, and lays it out for people to read.
import parallel
import unicode
import ./canal { Canal }
import ./fast
import ./pools {
  FlowChange, Lag, Pool, Step, Watch, allows_for_travel, is_in_order, steps_per_hour,
}
import ./reference

pub type Stepper = fast | reference

// One flow change's lags, with an entry for each pool.
pub data Column { change: FlowChange, lags: List<Lag> }

pub fn build(stepper: Stepper, chain: [Pool], changes: [FlowChange], watch: Watch) -> List<Column> {
  // Whichever stepper builds it, it's the reference's table.
  claim result.size == changes.size
  claim every i, column in result {
    column.change == changes[i] and column.lags == reference.lags(chain, changes[i], watch)
  }

  claim every column in result { column.lags.size == chain.size and is_in_order(column.lags) }
  claim every column in result { allows_for_travel(column.lags, chain) }
  claim every column in result {
    if column.change == 0 {
      every lag in column.lags { lag is none }
    }
  }

  parallel.map(changes, change => build_column(stepper, chain, change, watch))
}

fn build_column(stepper: Stepper, chain: [Pool], change: FlowChange, watch: Watch) -> Column {
  lags = match stepper {
    :fast => fast.lags(chain, change, watch)
    :reference => reference.lags(chain, change, watch)
  }

  Column { change, lags }
}

// Has a row for each turnout.
pub fn render(canal: Canal, columns: [Column], watch: Watch) -> Text {
  var rows: List<List<Text>> = [["turnout"] + columns.map(column => heading(column.change))]
  for turnout in canal.turnouts {
    rows.push([turnout.name] + columns.map(column => entry(column, turnout.pool, watch)))
  }

  var alignments = List.filled(columns.size + 1, unicode.Align.right)
  alignments[0] = :left
  unicode.format_table(rows, alignments)
}

fn heading(change: FlowChange) -> Text {
  if change > 0 { "+{change} L/s" } else { "{change} L/s" }
}

// A change that will arrive after the horizon mustn't look like one that never will.
fn entry(column: Column, pool: Size, watch: Watch) -> Text {
  if column.lags[pool] is some(step) { return clock(step) }
  if column.change.abs() < watch.threshold { "none" } else { ">{clock(watch.horizon)}" }
}

fn clock(step: Step) -> Text {
  "{step / steps_per_hour}:{(step / 60 % 60).zero_pad(2)}:{(step % 60).zero_pad(2)}"
}
