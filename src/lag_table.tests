import ./samples { QuickCanal, SmallChange, SmallThreshold }

test "each column is the reference's, though changes repeat, mirror or are out of order" (
  canal: QuickCanal,
  some_changes: List<SmallChange>,
  threshold: SmallThreshold,
  horizon: u8,
) {
  var changes: List<FlowChange> = [threshold, 0, 1 - threshold]
  for change in some_changes.first_items(4) { changes.extend([change, -change, change]) }
  watch = Watch { threshold, horizon }
  built = build(each(Stepper.all), canal.chain(), changes, watch)
  for change in changes {
    expect built.column(change) == reference.lags(canal.chain(), change, watch)
  }
}
