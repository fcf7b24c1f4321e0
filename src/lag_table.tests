import ./pools { one }
import ./samples { QuickCanal, SmallChange, SmallThreshold }

test "each column is the reference's, though changes repeat, mirror or are out of order" (
  canal: QuickCanal,
  some_changes: List<SmallChange>,
  threshold: SmallThreshold,
  horizon: u8,
) {
  var changes: List<FlowChange> = [threshold, 0, 1 - threshold]
  for change in some_changes.first_items(4) { changes.extend([change, -change, change]) }
  watch = Watch { threshold, horizon }
  built = build(each(Stepper.all), canal.chain(), changes, watch)
  for change in changes {
    expect built.column(change) == reference.lags(canal.chain(), change, watch)
  }
}

test "a table can have a whole batch, part of one, and one that doesn't fit in the lanes" {
  set_time_limit(120s)
  chain = [300, 100, 200].map(seconds => Pool { travel_steps: 50, drain_rate: one / seconds })
  changes = List<FlowChange>.filled_by(3 * lanes - 5, i => if i == 0 { 40_000 } else { 1500 + i })
  watch = Watch { threshold: 1000, horizon: 1100 }
  expect batch.is_worthwhile(chain, List.filled(lanes - 5, 1500))
  built = build(:fast, chain, changes, watch)
  for change in changes {
    expect built.column(change) == fast.lags(chain, change, watch)
  }
}

test "with no pools, each of many columns is empty" {
  changes = List<FlowChange>.filled_by(lanes + 1, i => i + 1)
  expect build(:fast, [], changes, Watch { threshold: 1, horizon: 0 }).column(1) == []
}
