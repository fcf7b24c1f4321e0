// Lays the lag table out for people to read, a line at a time.
import unicode
import ./canal { Canal }
import ./clock_face { clock, clock_text, clock_width, longest_clock, put_clock }
import ./flow_text { change_text, spelled_change }
import ./lag { PackedLag, no_arrival, unpack }
import ./lag_table { Table }
import ./pools { FlowChange, Step }

part proofs/table_layout_spec

const column_gap = 2
const lags_per_cache_line = 16

// Its width includes the gap on its left.
data Column { lags: [PackedLag], width: u8, can_arrive: Bool }

data Layout { columns: List<Column>, headings: List<u8> }

// Writes the headings, and then a line for each turnout.
pub fn write<E>(canal: Canal, lags: Table, add: fn([u8]) fails E) {
  proved require lags.pool_count == canal.chain.size

  // Each turnout's line comes in its turn, with its own name and its own pool's lags.
  claim if succeeds { write_line.calls.size == canal.turnouts.size + 1 }
  claim before write_line(name, _, cells, _) {
    row = write_line.calls.size - 1
    last lay_out returned layout
      and is_layout_of(layout, canal, lags)
      and if row < 0 {
        name == "turnout" and cells == layout.headings
      } else {
        row < canal.turnouts.size
          and name == printable(canal.turnouts[row].name)
          and cells == entries_at(canal.turnouts[row].pool, layout.columns, lags.watch.horizon)
      }
  }

  names = canal.turnouts.map(turnout => printable(turnout.name))
  var name_width = "turnout".size
  for name in names { name_width = max(name_width, unicode.display_width(name)) }

  // A change that will arrive after the horizon mustn't look like one that never will.
  on_its_way = concat([">", clock(lags.watch.horizon)])

  Layout { columns, headings } = take lay_out(canal, lags)
  write_line("turnout", name_width, headings, add)
  var cells = headings
  for row, turnout in canal.turnouts {
    fill_cells(edit cells, columns, turnout.pool, on_its_way, proof_only(lags.watch.horizon))
    write_line(names[row], name_width, cells, add)
  }
}

fn write_line<E>(name: Str, name_width: Int, cells: [u8], add: fn([u8]) fails E) {
  add(unicode.pad_end(name, name_width))
  add(cells)
  add("\n")
}

// The library's table makes a cell safe to print. It trims the end of a line, so the name is given
// a neighbor, which is then cut off.
fn printable(name: Text) -> Text {
  "{unicode.format_table([[name, "|"]], []).trim_suffix("  |\n")}"
}

fn lay_out(canal: Canal, lags: Table) -> Layout {
  proved require lags.pool_count == canal.chain.size
  claim is_layout_of(result, canal, lags)
  claim result.headings.size == result.columns.sum(column => column.width)

  var columns = List<Column>(), headings = List<u8>()
  for done, change in lags.changes {
    invariant columns.size == done, headings == headings_of(lags.changes, columns)

    title = change_text(change)
    entries = lags.packed_column(change)
    can_arrive = change.abs() >= lags.watch.threshold
    width =
      column_gap + max(title.size, widest_entry(canal, entries, can_arrive, lags.watch.horizon))
    columns.push(Column { lags: entries, width: u8(width), can_arrive })
    headings.grow_by(width - title.size, ' ')
    headings.extend(title)
  }

  Layout { columns, headings }
}

fn widest_entry(canal: Canal, lags: [PackedLag], can_arrive: Bool, horizon: Step) -> Size {
  proved require lags.size == canal.chain.size
  claim result <= longest_clock + 1
  claim every turnout in canal.turnouts {
    entry_text(lags[turnout.pool], can_arrive, horizon).size <= result
  }

  var latest = no_arrival, is_any_missing = false
  for done, turnout in canal.turnouts {
    invariant every i in 0..done {
      lag = lags[canal.turnouts[i].pool]
      lag <= latest and (is_any_missing or lag != no_arrival)
    }

    latest = max(latest, lags[turnout.pool])
    is_any_missing |= lags[turnout.pool] == no_arrival
  }

  widest_lag = if unpack(latest) is some(step) { clock_width(step) } else { 0 }
  prove every turnout in canal.turnouts {
    if unpack(lags[turnout.pool]) is some(step) {
      clock_text(step).size == clock_width(step) <= widest_lag
    }
  }

  missing_width = if can_arrive { ">".size + clock_width(horizon) } else { "none".size }
  if is_any_missing { max(widest_lag, missing_width) } else { widest_lag }
}

fn fill_cells(
  edit cells: [u8],
  columns: [Column],
  pool: Size,
  on_its_way: [u8],
  horizon: ProofOnly<Step>,
) {
  proved require cells.size == columns.sum(column => column.width)
  proved require every column in columns { column.has_room(pool, horizon) }
  proved require on_its_way == ">" + clock_text(horizon)
  claim cells == entries_at(pool, columns, horizon)

  cells.fill(' ')
  var end: Size = 0
  for done, column in columns {
    invariant end == columns[..done].sum(each => each.width), end <= cells.size
    invariant cells[..end] == entries_at(pool, columns[..done], horizon)
    invariant every i in end..cells.size { cells[i] == ' ' }

    column.lags.prefetch(pool + lags_per_cache_line)
    end += column.width
    if unpack(column.lags[pool]) is some(step) {
      put_clock(edit cells[..end], step)
    } else {
      missing = if column.can_arrive { on_its_way } else { "none".bytes }
      cells[end - missing.size..end].copy_from(missing)
    }
  }
}
