// Builds the lag table.
import parallel
import ./batch
import ./fast
import ./pools { Flow, FlowChange, Lag, PackedLag, Pool, Watch }
import ./pools { allows_for_travel, is_in_order, no_arrival, pack, unpack }
import ./reference
import ./rows { lanes }

pub type Stepper = fast | reference

// Has a column for each change, with an entry for each pool. A cut shares its lags with a rise of
// the same size, and so do all of the changes that are too small to arrive.
pub type Table {
  pub readonly changes: List<FlowChange>,
  pub readonly watch: Watch,
  pool_count: Size,
  sizes: List<Flow>,      // Those that can arrive, largest first.
  lags: List<PackedLag>,  // Each size's in turn, and then those of a change that's too small.
}

pub fn build(
  stepper: Stepper,
  chain: [Pool],
  take changes: List<FlowChange>,
  watch: Watch,
) -> Table {
  // Whichever stepper builds it, it's the reference's table.
  claim result.changes == changes
  tested claim every change in changes {
    result.column(change) == reference.lags(chain, change, watch)
  }

  tested claim every change in changes {
    result.column(change).size == chain.size and is_in_order(result.column(change))
  }

  tested claim every change in changes { allows_for_travel(result.column(change), chain) }
  tested claim every lag in result.column(0) { lag is none }

  sizes: List<Flow> = if chain.is_empty() { [] } else { sizes_that_arrive(changes, watch) }
  var lags = List.filled((sizes.size + 1) * chain.size, no_arrival)
  parallel.each_index(sizes.size.ceil_div(lanes), i => {
    edit columns = lags.chunk_up_to(i, lanes * chain.size)
    route_batch(stepper, chain, sizes[i * lanes..].first_items(lanes), watch, edit columns)
  })

  Table { changes, watch, pool_count: chain.size, sizes, lags }
}

// The largest take the longest, so the cores finish closer together if those go first.
fn sizes_that_arrive(changes: [FlowChange], watch: Watch) -> List<Flow> {
  var sizes = List<Flow>()
  for change in changes {
    if change.abs() >= watch.threshold { sizes.push(change.abs()) }
  }

  sizes.sort_by_int(size => -size)
  sizes.dedup()
  sizes
}

fn route_batch(
  stepper: Stepper,
  chain: [Pool],
  sizes: [Flow],
  watch: Watch,
  edit columns: [PackedLag],
) {
  if stepper is :fast and batch.is_worthwhile(chain, sizes) {
    if batch.find_lags(chain, sizes, watch, edit columns[..sizes.size * chain.size]) { return }
  }

  parallel.each_index(sizes.size, i => {
    edit column = columns.chunk(i, chain.size)
    route_one(stepper, chain, sizes[i], watch, edit column)
  })
}

fn route_one(stepper: Stepper, chain: [Pool], size: Flow, watch: Watch, edit column: [PackedLag]) {
  lags = match stepper {
    :fast => fast.lags(chain, size, watch)
    :reference => reference.lags(chain, size, watch)
  }

  for pool, lag in lags { column[pool] = pack(lag) }
}

// The lags of one of the table's changes.
pub fn Table.packed_column(self, change: FlowChange) -> [PackedLag] {
  start = @sizes.partition_point(size => size > change.abs()) * @pool_count
  @lags[start..start + @pool_count]
}

pub fn Table.column(self, change: FlowChange) -> List<Lag> {
  @packed_column(change).map(lag => unpack(lag))
}
