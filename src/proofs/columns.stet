// Why each change gets its own column of the table.
part of lag_table

spec fn is_falling(sizes: [Flow]) -> Bool {
  every later in 0..sizes.size {
    every sooner in 0..later { sizes[sooner] >= sizes[later] }
  }
}

spec fn is_filled_to(
  end: Int,
  cells: [PackedLag],
  chain: [Pool],
  sizes: [Flow],
  watch: Watch,
) -> Bool {
  end <= cells.size
    and every cell in 0..end { unpack(cells[cell]) == lag_in(cell, chain, sizes, watch) }
}

proof fn column_cells(chain: [Pool], sizes: [Flow], watch: Watch, column: Int) {
  require 0 <= column < sizes.size

  spec first = column * chain.size
  claim 0 <= first, first + chain.size <= sizes.size * chain.size
  claim every cell in first..first + chain.size {
    lag_in(cell, chain, sizes, watch) == Run { chain, size: sizes[column] }.lag(cell - first, watch)
  }
}

// A run of columns is a table of its own.
proof fn cells_shift(chain: [Pool], sizes: [Flow], watch: Watch, from: Int, to: Int) {
  require 0 <= from <= to <= sizes.size

  spec first = from * chain.size
  claim 0 <= first <= to * chain.size <= sizes.size * chain.size
  claim every cell in first..to * chain.size {
    lag_in(cell, chain, sizes, watch) == lag_in(cell - first, chain, sizes[from..to], watch)
  }
}

proof fn column_is_right(table: Table, chain: [Pool], change: FlowChange) {
  spec watch = table.watch
  spec end = table.sizes.size * chain.size
  spec run = Run { chain, size: change.abs() }

  require table.pool_count == chain.size, is_falling(table.sizes)
  require every size in table.sizes { size >= watch.threshold }
  require chain.size == 0 or run.size < watch.threshold or table.sizes.has(run.size)
  require has_lags(table.lags[..end], chain, table.sizes, watch)
  require every cell in end..table.lags.size { table.lags[cell] == no_arrival }

  claim table.column(change) == run.lags(watch)

  column = table.sizes.partition_point(size => size > change.abs())
  if run.size < watch.threshold {
    prove column == table.sizes.size
    run.never_arrives(watch)
  } else if chain.size > 0 {
    prove column < table.sizes.size and table.sizes[column] == run.size
    column_cells(chain, table.sizes, watch, column)
  }
}

proof fn all_bigger_are_never_later(chain: [Pool], changes: [FlowChange], watch: Watch) {
  claim every bigger in changes {
    every smaller in changes {
      big = Run { chain, size: bigger.abs() }
      small = Run { chain, size: smaller.abs() }
      big.size < small.size or is_never_later(big.lags(watch), small.lags(watch))
    }
  } by {
    if bigger.abs() >= smaller.abs() {
      model.bigger_is_never_later(chain, bigger.abs(), smaller.abs(), watch)
    }
  }
}
