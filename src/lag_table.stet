// Builds the lag table.
import parallel
import ./batch
import ./fast
import ./lag { Lag, PackedLag, Watch }
import ./lag {
  allows_for_travel, arrives_in_time, is_in_order, is_never_later, no_arrival, pack, unpack,
}
import ./lane_vectors { lanes }
import ./model { Run, has_lags, lag_in }
import ./pools { Flow, FlowChange, Pool }
import ./reference

part proofs/columns

pub type Stepper = fast | reference

// Has a column for each change, with an entry for each pool. A cut shares its lags with a rise of
// the same size, and so do all of the changes that are too small to arrive.
pub type Table {
  pub readonly changes: List<FlowChange>,
  pub readonly watch: Watch,
  pub readonly pool_count: Size,
  sizes: List<Flow>,      // Those that can arrive, largest first.
  lags: List<PackedLag>,  // Each size's in turn, and then those of a change that's too small.
}
  claim @lags.size == (@sizes.size + 1) * @pool_count

pub fn build(
  stepper: Stepper,
  chain: [Pool],
  take changes: List<FlowChange>,
  watch: Watch,
) -> Table {
  claim result.changes == changes, result.watch == watch, result.pool_count == chain.size

  // Whichever stepper builds it, it's the reference's table.
  claim every change in changes {
    result.column(change) == reference.lags(chain, change, watch)
  }

  claim every change in changes {
    result.column(change).size == chain.size and is_in_order(result.column(change))
  }

  claim every change in changes { allows_for_travel(result.column(change), chain) }
  claim every lag in result.column(0) { lag is none }
  claim every change in changes {
    if change.abs() >= watch.threshold {
      arrives_in_time(result.column(change), chain, watch)
    } else {
      every lag in result.column(change) { lag is none }
    }
  }

  claim every bigger in changes {
    every smaller in changes {
      if bigger.abs() >= smaller.abs() {
        is_never_later(result.column(bigger), result.column(smaller))
      }
    }
  }

  sizes: List<Flow> = if chain.is_empty() { [] } else { sizes_that_arrive(changes, watch) }
  cell_count = (sizes.size + 1).checked_mul(chain.size) else panic("the table fits in memory")
  var lags = List.filled(cell_count, no_arrival)
  route_all(stepper, chain, sizes, watch, edit lags[..sizes.size * chain.size])
  table = Table { changes, watch, pool_count: chain.size, sizes, lags }
  prove every change in table.changes {
    table.column(change) == Run { chain, size: change.abs() }.lags(watch)
  } by {
    column_is_right(table, chain, change)
  }

  proof all_bigger_are_never_later(chain, table.changes, watch)
  table
}

// The largest take the longest, so the cores finish closer together if those go first.
fn sizes_that_arrive(changes: [FlowChange], watch: Watch) -> List<Flow> {
  claim is_falling(result), every size in result { size >= watch.threshold }
  claim every change in changes { change.abs() < watch.threshold or result.has(change.abs()) }

  var sizes = List<Flow>()
  for change in changes {
    if change.abs() >= watch.threshold { sizes.push(change.abs()) }
  }

  sizes.sort_by_int(size => -size)
  sizes.dedup()
  sizes
}

fn route_all(
  stepper: Stepper,
  chain: [Pool],
  sizes: [Flow],
  watch: Watch,
  edit columns: [PackedLag],
) {
  proved require columns.size == sizes.size * chain.size, chain.size > 0 or sizes.size == 0
  claim has_lags(columns, chain, sizes, watch)

  parallel.each_index(sizes.size.ceil_div(lanes), i => {
    invariant is_filled_to(min(i * lanes, sizes.size) * chain.size, columns, chain, sizes, watch)

    proof cells_shift(chain, sizes, watch, i * lanes, min(i * lanes + lanes, sizes.size))
    edit part = columns.chunk_up_to(i, lanes * chain.size)
    route_batch(stepper, chain, sizes[i * lanes..].first_items(lanes), watch, edit part)
  })
}

fn route_batch(
  stepper: Stepper,
  chain: [Pool],
  sizes: [Flow],
  watch: Watch,
  edit columns: [PackedLag],
) {
  proved require columns.size == sizes.size * chain.size
  claim has_lags(columns, chain, sizes, watch)

  if stepper is :fast and batch.is_worthwhile(chain, sizes) {
    if batch.find_lags(chain, sizes, watch, edit columns) { return }
  }

  parallel.each_index(sizes.size, i => {
    invariant is_filled_to(i * chain.size, columns, chain, sizes, watch)

    edit column = columns.chunk(i, chain.size)
    route_one(stepper, chain, sizes[i], watch, edit column)
  })
}

fn route_one(stepper: Stepper, chain: [Pool], size: Flow, watch: Watch, edit column: [PackedLag]) {
  proved require column.size == chain.size
  claim every pool in 0..chain.size { unpack(column[pool]) == Run { chain, size }.lag(pool, watch) }

  lags = match stepper {
    :fast => fast.lags(chain, size, watch)
    :reference => reference.lags(chain, size, watch)
  }

  for pool, lag in lags { column[pool] = pack(lag) }
}

// The lags of one of the table's changes.
pub fn Table.packed_column(self, change: FlowChange) -> [PackedLag] {
  claim result.size == @pool_count

  start = @sizes.partition_point(size => size > change.abs()) * @pool_count
  @lags[start..start + @pool_count]
}

pub fn Table.column(self, change: FlowChange) -> List<Lag> {
  @packed_column(change).map(lag => unpack(lag))
}
