import ./canal { Turnout }
import ./pools { one }
import ./samples { QuickCanal, SmallChange, SmallThreshold }

test "a lag is written in hours, minutes and seconds" {
  expect [0, 59, 60, 3599, 3600, 90_061].map(step => clock(step))
    == ["0:00:00", "0:00:59", "0:01:00", "0:59:59", "1:00:00", "25:01:01"]
}

test "there's a row for each turnout, and a column for each change" {
  // Each of these pools delays a change by its travel time and one step.
  canal = Canal {
    chain: [59, 119, 599].map(travel_steps => Pool { travel_steps, drain_rate: one }),
    turnouts: [Turnout { name: "Peña", pool: 1 }, Turnout { name: "Tail", pool: 2 }],
  }

  watch = Watch { threshold: 10, horizon: 600 }
  expect render(canal, build(each(Stepper.all), canal.chain, [-10, 0, 9, 10], watch)) == """
    turnout   -10 L/s  0 L/s  +9 L/s   +10 L/s
    Peña      0:03:00   none    none   0:03:00
    Tail     >0:10:00   none    none  >0:10:00

    """
}

test "a turnout's name can't break the table or reach the terminal" {
  canal = Canal {
    chain: [Pool { travel_steps: 0, drain_rate: one }],
    turnouts: [Turnout { name: "a\n\u{1b}b", pool: 0 }],
  }

  watch = Watch { threshold: 1, horizon: 9 }
  expect render(canal, build(:fast, canal.chain, [1], watch)).lines()[1]
    == "a\u{fffd}\u{fffd}b     0:00:01"
}

test "each column is the reference's, though changes repeat, mirror or are out of order" (
  canal: QuickCanal,
  some_changes: List<SmallChange>,
  threshold: SmallThreshold,
  horizon: u8,
) {
  var changes: List<FlowChange> = [threshold, 0, 1 - threshold]
  for change in some_changes.first_items(4) { changes.extend([change, -change, change]) }
  watch = Watch { threshold, horizon }
  built = build(each(Stepper.all), canal.chain(), changes, watch)
  for change in changes {
    expect built.column(change) == reference.lags(canal.chain(), change, watch)
  }
}
