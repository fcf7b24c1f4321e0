// Why a batch finds every lag, as it goes down the canal in each slice of time.
part of batch

spec fn Reach.is_of(self, chain: [Pool], pool: Int) -> Bool {
  0 <= pool < chain.size
    and @ladder.fits(chain[pool].drain_rate)
    and @delay == delay_at(chain, pool + 1)
}

spec fn are_reaches(reaches: [Reach], chain: [Pool], horizon: Step) -> Bool {
  reaches.size <= chain.size
    and (reaches.size == chain.size or delay_at(chain, reaches.size + 1) > horizon)
    and every pool in 0..reaches.size { reaches[pool].is_of(chain, pool) }
}

spec data Batch { chain: List<Pool>, sizes: List<Flow>, headgate: Vector, watch: Watch }

spec fn Batch.is_valid(self) -> Bool {
  @sizes.size <= lanes and every l in 0..lanes {
    @headgate[l] >= @watch.threshold and (l >= @sizes.size or @headgate[l] == @sizes[l])
  }
}

spec fn Batch.gauge(self, check: Int, start: Int) -> Gauge {
  require 0 <= check <= @chain.size, start >= 0

  Gauge { chain: @chain, sizes: @headgate, check, start }
}

// All of every change is passing this check.
spec fn Batch.is_full(self, check: Int, start: Int) -> Bool {
  0 <= check <= @chain.size
    and start >= 0
    and every l in 0..lanes { @gauge(check, start).flow(l, -1) == @headgate[l] }
}

// None of any change is.
spec fn Batch.is_dry(self, check: Int, start: Int) -> Bool {
  0 <= check <= @chain.size
    and start >= 0
    and every l in 0..lanes { @gauge(check, start).flow(l, -1) == 0 }
}

// From this pool down, the slice starts after the horizon.
spec fn Batch.is_too_late(self, pool: Int, start: Int) -> Bool {
  pool == @chain.size
    or (0 <= pool < @chain.size and start + delay_at(@chain, pool + 1) > @watch.horizon)
}

spec fn Batch.has_flows(self, before: Vector, after: Vector, check: Int, start: Int) -> Bool {
  0 <= check <= @chain.size and start >= 0 and every l in 0..lanes {
    before[l] == @gauge(check, start).flow(l, -1)
      and after[l] == @gauge(check, start).flow(l, slice_steps - 1)
  }
}

spec fn Batch.has_pool(self, pool: BatchPool, at: Int, start: Int) -> Bool {
  opaque

  0 <= at < @chain.size and start >= 0 and pool.is_at(@gauge(at, start), 0)
}

// Of the pools above `end`, those above the moving ones are full, and those below them are dry.
spec fn Batch.is_moving(self, moving: [BatchPool], first: Int, end: Int, start: Int) -> Bool {
  @is_full(min(first, end), start)
    and (first + moving.size >= end or @is_dry(first + moving.size, start))
    and every k in 0..min(moving.size, end - first) { @has_pool(moving[k], first + k, start) }
}

spec fn Batch.is_right(self, cell: Int, lag: PackedLag) -> Bool {
  unpack(lag) == lag_in(cell, @chain, @sizes, @watch)
}

// The cell's change hasn't arrived as a slice starts.
spec fn Batch.is_pending(self, cell: Int, start: Int) -> Bool {
  opaque

  lane = column_of(cell, @chain.size)
  @chain.size > 0
    and start >= 0
    and 0 <= lane < lanes
    and @gauge(pool_of(cell, @chain.size) + 1, start).flow(lane, -1) < @watch.threshold
}

spec fn Batch.is_up_to_date(self, cell: Int, lag: PackedLag, start: Int) -> Bool {
  @is_right(cell, lag) or (lag == no_arrival and @is_pending(cell, start))
}

spec fn Batch.is_found_by(self, found: [PackedLag], start: Int) -> Bool {
  opaque

  @is_valid()
    and found.size == @sizes.size * @chain.size
    and every cell in 0..found.size { @is_up_to_date(cell, found[cell], start) }
}

// The pools above a check have been through the slice, and the rest haven't.
spec fn Batch.is_found_above(self, found: [PackedLag], check: Int, start: Int) -> Bool {
  opaque

  @is_valid() and found.size == @sizes.size * @chain.size and every cell in 0..found.size {
    @is_up_to_date(
      cell,
      found[cell],
      if pool_of(cell, @chain.size) < check { start + slice_steps } else { start },
    )
  }
}

// Further down, there's no more flow, and the clock is set back no less.
proof fn Batch.lessens(self, upper: Int, lower: Int, start: Int, lane: Int, step: Int) {
  require 0 <= upper <= lower <= @chain.size, start >= 0, 0 <= lane < lanes
  claim @gauge(lower, start).flow(lane, step) <= @gauge(upper, start).flow(lane, step)
  claim delay_at(@chain, lower) >= delay_at(@chain, upper)
  decreases lower

  if upper < lower {
    @lessens(upper, lower - 1, start, lane, step)
    @gauge(lower - 1, start).drains(lane, step)
  }
}

proof fn Batch.begins(self, found: [PackedLag]) {
  require @is_valid(),
    found.size == @sizes.size * @chain.size,
    every lag in found { lag == no_arrival }
  claim @is_found_by(found, 0), @is_full(0, 0)
  claim if @chain.size > 0 {
    @is_dry(1, 0) and every l in 0..lanes { @gauge(0, 0).litres(l, -1) == 0 }
  }

  prove every cell in 0..found.size { @is_pending(cell, 0) } by {
    @gauge(pool_of(cell, @chain.size), 0).starts_empty(column_of(cell, @chain.size), -1)
  }
}

// A cell is final once its change has arrived, or its pool's clock is past the horizon.
proof fn Batch.is_final(self, cell: Int, lag: PackedLag, end: Int, start: Int) {
  require @is_valid(), 0 <= cell < @sizes.size * @chain.size, start >= 0, 0 <= end <= @chain.size
  require @is_up_to_date(cell, lag, start)

  spec pool = pool_of(cell, @chain.size)

  require if pool < end {
    every l in 0..lanes { @gauge(end, start).flow(l, -1) >= @watch.threshold }
  } else {
    @is_too_late(end, start)
  }

  claim @is_right(cell, lag)

  lane = column_of(cell, @chain.size)
  if pool < end {
    @lessens(pool + 1, end, start, lane, -1)
  } else if @is_pending(cell, start) {
    @gauge(pool + 1, start).gives_lag(lane, @watch, 0)
  }
}

proof fn Batch.is_finished(self, found: [PackedLag], end: Int, start: Int) {
  require start >= 0, 0 <= end <= @chain.size, @is_found_by(found, start), @is_too_late(end, start)
  require every l in 0..lanes { @gauge(end, start).flow(l, -1) >= @watch.threshold }
  claim has_lags(found, @chain, @sizes, @watch)

  prove every cell in 0..found.size { @is_right(cell, found[cell]) } by {
    @is_final(cell, found[cell], end, start)
  }
}

proof fn Batch.narrows(self, moving: [BatchPool], first: Int, old_end: Int, end: Int, start: Int) {
  require @is_valid(), first >= 0, 0 <= end <= old_end, @is_moving(moving, first, old_end, start)
  claim @is_moving(moving, first, end, start)

  prove every l in 0..lanes { @gauge(min(first, end), start).flow(l, -1) == @headgate[l] } by {
    @lessens(min(first, end), min(first, old_end), start, l, -1)
  }
}

proof fn Batch.starts_slice(self, found: [PackedLag], first: Int, start: Int) {
  require @is_valid(), @is_full(first, start), @is_found_by(found, start)
  claim @has_flows(@headgate, @headgate, first, start), is_steady(@gauge(first, start))
  claim @is_found_above(found, first, start), @is_full(first, start + slice_steps)

  inflow = @gauge(first, start)
  prove every l in 0..lanes { inflow.flow(l, slice_steps - 1) == @headgate[l] } by {
    inflow.never_falls(l, -1, slice_steps - 1)
  }

  prove every cell in 0..found.size {
    if pool_of(cell, @chain.size) < first { @is_right(cell, found[cell]) }
  } by {
    @is_final(cell, found[cell], first, start)
  }
}

proof fn Batch.is_untouched(self, pool: Int, start: Int) {
  require pool < @chain.size, @is_dry(pool, start)
  claim @is_dry(pool + 1, start), every l in 0..lanes { @gauge(pool, start).litres(l, -1) == 0 }

  prove every l in 0..lanes { @gauge(pool, start).litres(l, -1) == 0 } by {
    @gauge(pool, start).stays_empty(l, -1)
  }
}

proof fn Batch.arrives(self, found: [PackedLag], lane: Int, pool: Int, start: Int, step: Int) {
  require 0 <= lane < @sizes.size <= lanes, 0 <= pool < @chain.size, start >= 0, step >= 0
  require @is_found_above(found, pool, start)

  spec outflow = @gauge(pool + 1, start)

  require outflow.flow(lane, step - 1) < @watch.threshold <= outflow.flow(lane, step)

  spec cell = lane * @chain.size + pool
  spec time = start + step + delay_at(@chain, pool + 1)
  claim 0 <= cell < found.size
  claim every other in 0..found.size {
    (column_of(other, @chain.size) == lane and pool_of(other, @chain.size) == pool)
      == (other == cell)
  }

  claim if time <= @watch.horizon {
    @is_right(cell, pack(time))
  } else {
    found[cell] == no_arrival and @is_right(cell, no_arrival)
  }

  outflow.gives_lag(lane, @watch, step)
}

proof fn Batch.passes_pool(
  self,
  so_far: [PackedLag],
  found: [PackedLag],
  before: Vector,
  after: Vector,
  pool: Int,
  start: Int,
) {
  require pool >= 0,
    @is_found_above(so_far, pool, start),
    @has_flows(before, after, pool + 1, start)
  require found.size == so_far.size,
    every cell in 0..found.size {
      lane = column_of(cell, @chain.size)
      @is_right(cell, found[cell])
        or (found[cell] == so_far[cell]
          and not (pool_of(cell, @chain.size) == pool
            and 0 <= lane < lanes
            and before[lane] < @watch.threshold <= after[lane]))
    }

  claim @is_found_above(found, pool + 1, start)
}

// The slice stopped at `end`, or else at a check that's still dry.
proof fn Batch.ends_slice(
  self,
  found: [PackedLag],
  before: Vector,
  after: Vector,
  stop: Int,
  end: Int,
  start: Int,
) {
  require stop <= end <= @chain.size, @has_flows(before, after, stop, start)
  require @is_found_above(found, stop, start), @is_too_late(end, start)
  require stop == end or every l in 0..lanes { after[l] == 0 }
  claim @is_found_by(found, start + slice_steps)
  claim every l in 0..lanes { @gauge(stop, start + slice_steps).flow(l, -1) == after[l] }

  prove every cell in 0..found.size {
    if pool_of(cell, @chain.size) >= stop { @is_up_to_date(cell, found[cell], start + slice_steps) }
  } by {
    place_of(cell, @sizes.size, @chain.size)
    lane = column_of(cell, @chain.size)
    if stop == end {
      @is_final(cell, found[cell], end, start)
    } else {
      @lessens(stop, pool_of(cell, @chain.size) + 1, start + slice_steps, lane, -1)
    }
  }
}

proof fn Batch.drops_settled(self, moving: [BatchPool], first: Int, end: Int, start: Int) {
  require moving.size > 0, moving[0].is_settled(), @is_moving(moving, first, end, start)
  claim @is_moving(moving[1..], first + 1, end, start)
}
