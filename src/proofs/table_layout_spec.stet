// What the table's lines have to say, for the claims in table_layout.stet.
part of table_layout

spec fn entry_text(lag: PackedLag, can_arrive: Bool, horizon: Step) -> [u8] {
  if unpack(lag) is some(step) { return clock_text(step) }
  if can_arrive { ">" + clock_text(horizon) } else { "none" }
}

spec fn right_aligned(text: [u8], width: Int) -> [u8] {
  repeated_byte(' ', width - text.size) + text
}

spec fn headings_of(changes: [FlowChange], columns: [Column]) -> [u8] {
  opaque

  require columns.size <= changes.size

  if columns.size == 0 { return [] }
  last = columns.size - 1
  headings_of(changes, columns[..last])
    + right_aligned(spelled_change(changes[last]), columns[last].width)
}

spec fn entries_at(pool: Size, columns: [Column], horizon: Step) -> [u8] {
  opaque

  if columns.size == 0 { return [] }
  last = columns.size - 1
  entries_at(pool, columns[..last], horizon)
    + right_aligned(columns[last].entry(pool, horizon), columns[last].width)
}

spec fn Column.entry(self, pool: Size, horizon: Step) -> [u8] {
  if pool < @lags.size { entry_text(@lags[pool], @can_arrive, horizon) } else { [] }
}

spec fn Column.has_room(self, pool: Size, horizon: Step) -> Bool {
  pool < @lags.size and @entry(pool, horizon).size + column_gap <= @width
}

spec fn Column.is_of(self, change: FlowChange, canal: Canal, lags: Table) -> Bool {
  @lags == lags.packed_column(change)
    and @can_arrive == (change.abs() >= lags.watch.threshold)
    and spelled_change(change).size + column_gap <= @width
    and every turnout in canal.turnouts { @has_room(turnout.pool, lags.watch.horizon) }
}

// There's a column for each change, under its heading, and wide enough for all that's in it.
spec fn is_layout_of(layout: Layout, canal: Canal, lags: Table) -> Bool {
  layout.columns.size == lags.changes.size
    and layout.headings == headings_of(lags.changes, layout.columns)
    and every i, column in layout.columns { column.is_of(lags.changes[i], canal, lags) }
}
