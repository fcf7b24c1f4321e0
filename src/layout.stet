// Lays the lag table out for people to read, a line at a time.
import unicode
import ./canal { Canal }
import ./lag_table { Table }
import ./pools { FlowChange, PackedLag, Step, no_arrival, steps_per_hour, unpack }

const column_gap = 2
const lags_per_cache_line = 16
const shortest_clock = "0:00:00".size

// Its width includes the gap on its left.
data Column { lags: [PackedLag], width: u8, can_arrive: Bool }

// Writes the headings, and then a line for each turnout.
pub fn write<E>(canal: Canal, lags: Table, add: fn([u8]) fails E) {
  names = padded_names(canal)

  // A change that will arrive after the horizon mustn't look like one that never will.
  on_its_way = concat([">", clock(lags.watch.horizon)])

  var columns = List<Column>(), cells = List<u8>()
  for change in lags.changes {
    title = heading(change)
    entries = lags.packed_column(change)
    can_arrive = change.abs() >= lags.watch.threshold
    widest = widest_entry(canal, entries, if can_arrive { on_its_way.size } else { "none".size })
    width = column_gap + max(title.size, widest)
    columns.push(Column { lags: entries, width: u8(width), can_arrive })
    cells.grow_by(width - title.size, ' ')
    cells.extend(title)
  }

  add(names[0])
  add(cells)
  add("\n")
  for row, turnout in canal.turnouts {
    fill_cells(edit cells, columns, turnout.pool, on_its_way)
    add(names[row + 1])
    add(cells)
    add("\n")
  }
}

// The first column, from its heading down, made safe to print and of one width. The library doesn't
// pad the last cell of a line, so each name is given a neighbor, which is then cut off.
fn padded_names(canal: Canal) -> List<Text> {
  var rows: List<List<Text>> = [["turnout", "|"]]
  for turnout in canal.turnouts { rows.push([turnout.name, "|"]) }
  unicode.format_table(rows, []).lines().map(line => "{line.trim_suffix("  |")}")
}

fn heading(change: FlowChange) -> Text {
  if change > 0 { "+{change} L/s" } else { "{change} L/s" }
}

fn widest_entry(canal: Canal, lags: [PackedLag], missing_width: Size) -> Size {
  var latest = no_arrival, is_any_missing = false
  for turnout in canal.turnouts {
    latest = max(latest, lags[turnout.pool])
    is_any_missing |= lags[turnout.pool] == no_arrival
  }

  widest_lag = if unpack(latest) is some(step) { clock_width(step) } else { 0 }
  if is_any_missing { max(widest_lag, missing_width) } else { widest_lag }
}

fn fill_cells(edit cells: [u8], columns: [Column], pool: Size, on_its_way: [u8]) {
  cells.fill(' ')
  var end: Size = 0
  for column in columns {
    column.lags.prefetch(pool + lags_per_cache_line)
    end += column.width
    if unpack(column.lags[pool]) is some(step) {
      put_clock(edit cells[..end], step)
    } else {
      missing = if column.can_arrive { on_its_way } else { "none".bytes }
      cells[end - missing.size..end].copy_from(missing)
    }
  }
}

fn clock(step: Step) -> List<u8> {
  var text = List<u8>.filled(clock_width(step), ' ')
  put_clock(edit text, step)
  text
}

inline fn clock_width(step: Step) -> Size {
  shortest_clock
    + Int(step >= 10 * steps_per_hour)
    + Int(step >= 100 * steps_per_hour)
    + Int(step >= 1000 * steps_per_hour)
}

// From ":00:00" to ":59:59".
const minutes_and_seconds: List<[u8; 6]> = List.filled_by(steps_per_hour, step => {
  [':', digit(step / 600), digit(step / 60), ':', digit(step % 60 / 10), digit(step)]
})

inline fn digit(number: Size) -> u8 { '0' + u8(number % 10) }

// Writes hours, minutes and seconds at the end of the text.
inline fn put_clock(edit text: [u8], step: Step) {
  var at = text.size - 6, hours = step / steps_per_hour
  text[at..].copy_from(minutes_and_seconds[step % steps_per_hour])
  loop {
    at -= 1
    text[at] = digit(hours)
    hours /= 10
    if hours == 0 { break }
  }
}
