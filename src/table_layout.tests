import ./lag { Watch }
import ./lag_table
import ./pools { Pool, Step, Travel, max_hours, one }

fn render(canal: Canal, lags: Table) -> Text {
  var bytes = List<u8>()
  write(canal, lags, piece => bytes.extend(piece))
  bytes.utf8_lossy()
}

test "a lag is written in hours, minutes and seconds" {
  expect [0, 59, 60, 3599, 3600, 90_061].map(step => clock(step).utf8_lossy())
    == ["0:00:00", "0:00:59", "0:01:00", "0:59:59", "1:00:00", "25:01:01"]
}

test "there's a row for each turnout, and a column for each change" {
  // Each of these pools delays a change by its travel time and one step.
  var canal = Canal.new()
  canal.add_pool(Pool { travel_steps: 59, drain_rate: one }, none)
  canal.add_pool(Pool { travel_steps: 119, drain_rate: one }, "Peña")
  canal.add_pool(Pool { travel_steps: 599, drain_rate: one }, "Tail")
  watch = Watch { threshold: 10, horizon: 600 }
  expect render(
    canal,
    lag_table.build(each(lag_table.Stepper.all), canal.chain, [-10, 0, 9, 10], watch),
  ) == """
    turnout   -10 L/s  0 L/s  +9 L/s   +10 L/s
    Peña      0:03:00   none    none   0:03:00
    Tail     >0:10:00   none    none  >0:10:00

    """
}

test "a turnout's name can't break the table or reach the terminal" {
  var canal = Canal.new()
  canal.add_pool(Pool { travel_steps: 0, drain_rate: one }, "a\n\u{1b}b")
  watch = Watch { threshold: 1, horizon: 9 }
  expect render(canal, lag_table.build(:fast, canal.chain, [1], watch)).lines()[1]
    == "a\u{fffd}\u{fffd}b     0:00:01"
}

// Makes a Text for each cell, and leaves the whole layout to the library.
fn plain_render(canal: Canal, lags: Table) -> Text {
  var rows: List<List<Text>> = [["turnout"]]
  for change in lags.changes {
    rows[0].push("{if change > 0 { "+" } else { "" }}{change} L/s")
  }

  for turnout in canal.turnouts {
    rows.push([turnout.name] + lags.changes.map(change => plain_entry(lags, change, turnout.pool)))
  }

  var alignments = List.filled(lags.changes.size + 1, unicode.Align.right)
  alignments[0] = :left
  unicode.format_table(rows, alignments)
}

fn plain_entry(lags: Table, change: FlowChange, pool: Size) -> Text {
  if lags.column(change)[pool] is some(step) { return plain_clock(step) }
  if change.abs() < lags.watch.threshold { "none" } else { ">{plain_clock(lags.watch.horizon)}" }
}

fn plain_clock(step: Step) -> Text {
  "{step / 3600}:{(step / 60 % 60).zero_pad(2)}:{(step % 60).zero_pad(2)}"
}

test "a lag gains a digit at 10, 100 and 1,000 hours" {
  step = each(10, 100, 1000, max_hours) * 3600 - each(0, 1)
  expect clock(step).utf8_lossy() == plain_clock(step)
}

data NamedPool { name: Text?, travel_steps: Travel }

test "the layout is the plain one, for any names, lags and changes" (
  named: List<NamedPool>,
  change: FlowChange,
  more: List<FlowChange>,
  watch: Watch,
) {
  var canal = Canal.new()
  for pool in named {
    canal.add_pool(Pool { travel_steps: pool.travel_steps, drain_rate: one }, pool.name)
  }

  lags = lag_table.build(:fast, canal.chain, [change] + more, watch)
  expect render(canal, lags) == plain_render(canal, lags)
}
