// README.md's model as equations, for proofs alone. Every stepper is proved to give these lags, so
// a rule that's proved here holds of them all.
import ./lag { Lag, PackedLag, Threshold, Watch }
import ./lag { arrives_in_time, is_never_later, longest_passage, unpack }
import ./pools { DrainRate, Flow, Pool, one }

part proofs/arrivals

// A change of one size, on its way down a canal. Check 0 is the headgate, and pool n lies between
// checks n and n + 1.
pub spec data Run { chain: List<Pool>, size: Flow }

// The L/s over a check, in one step.
pub spec fn Run.flow(self, check: Int, step: Int) -> Int {
  opaque

  require 0 <= check <= @chain.size
  decreases (max(step, 0), 2 * check)

  if check == 0 {
    return if step < 0 { 0 } else { @size }
  }

  outflow_of(@litres(check - 1, step), @chain[check - 1].drain_rate)
}

// What a pool holds at the start of a step.
pub spec fn Run.litres(self, pool: Int, step: Int) -> Int {
  opaque

  require 0 <= pool < @chain.size
  decreases (max(step, 0), 2 * pool + 1)

  if step <= 0 { return 0 }
  inflow = @flow(pool, step - 1 - @chain[pool].travel_steps)
  @litres(pool, step - 1) + inflow - @flow(pool + 1, step - 1)
}

// The drain rate's share of the water, to the nearest L/s.
pub spec fn outflow_of(litres: Int, drain_rate: DrainRate) -> Int {
  opaque
  (litres * drain_rate + one / 2).floor_div(one)
}

// The first step at which the flow out of a pool gets to the threshold.
pub spec fn Run.lag(self, pool: Int, watch: Watch) -> Lag {
  opaque

  require 0 <= pool < @chain.size

  for step in 0..watch.horizon + 1 {
    if @flow(pool + 1, step) >= watch.threshold { return step }
  }

  none
}

pub spec fn Run.lags(self, watch: Watch) -> [Lag] {
  claim result.size == @chain.size
  claim every pool in 0..@chain.size { result[pool] == @lag(pool, watch) }

  range_list(0, @chain.size).map(pool => @lag(pool, watch))
}

// The cells have a column of lags for each size in turn.
pub spec fn has_lags(cells: [PackedLag], chain: [Pool], sizes: [Flow], watch: Watch) -> Bool {
  cells.size == sizes.size * chain.size
    and every cell in 0..cells.size { unpack(cells[cell]) == lag_in(cell, chain, sizes, watch) }
}

pub spec fn lag_in(cell: Int, chain: [Pool], sizes: [Flow], watch: Watch) -> Lag {
  opaque

  column = column_of(cell, chain.size)
  if chain.size == 0 or not 0 <= column < sizes.size { return none }
  Run { chain, size: sizes[column] }.lag(pool_of(cell, chain.size), watch)
}

pub spec fn column_of(cell: Int, pool_count: Int) -> Int {
  opaque

  if pool_count > 0 { cell.floor_div(pool_count) } else { 0 }
}

pub spec fn pool_of(cell: Int, pool_count: Int) -> Int {
  opaque

  claim if pool_count > 0 { 0 <= result < pool_count }

  if pool_count > 0 { cell.floor_mod(pool_count) } else { 0 }
}

pub proof fn place_of(cell: Int, columns: Int, pool_count: Int) {
  require pool_count >= 0, 0 <= cell < columns * pool_count
  claim pool_count > 0, 0 <= column_of(cell, pool_count) < columns
  claim cell == column_of(cell, pool_count) * pool_count + pool_of(cell, pool_count)
}

// A litre more never lowers the outflow, and raises it by at most 1 L/s.
pub proof fn outflow_follows_litres(fewer: Int, more: Int, drain_rate: DrainRate) {
  require fewer <= more
  claim 0 <= outflow_of(more, drain_rate) - outflow_of(fewer, drain_rate) <= more - fewer
}

// In each step a flow holds or rises, and stays within what feeds it.
pub proof fn Run.rises_in_step(self, check: Int, step: Int) {
  require 0 <= check <= @chain.size
  claim 0 <= @flow(check, step - 1) <= @flow(check, step) <= @size
  claim if step < 0 { @flow(check, step) == 0 }
  claim if check > 0 {
    @flow(check, step) <= @flow(check - 1, step - 1 - @chain[check - 1].travel_steps)
  }

  decreases (max(step, 0), check)

  if check > 0 {
    pool = @chain[check - 1]
    @rises_in_step(check - 1, step - 1 - pool.travel_steps)
    if step > 0 {
      @rises_in_step(check, step - 1)
      outflow_follows_litres(
        @litres(check - 1, step - 1),
        @litres(check - 1, step),
        pool.drain_rate,
      )
    }
  }
}

pub proof fn Run.never_falls(self, check: Int, sooner: Int, later: Int) {
  require 0 <= check <= @chain.size, sooner <= later
  claim @flow(check, sooner) <= @flow(check, later)
  decreases later - sooner

  if sooner < later {
    @rises_in_step(check, later)
    @never_falls(check, sooner, later - 1)
  }
}

// The flow at any one step tells whether the change has arrived by then.
pub proof fn Run.arrives_by(self, pool: Int, watch: Watch, step: Int) {
  require 0 <= pool < @chain.size, step <= watch.horizon
  claim (@lag(pool, watch) is some(lag) and lag <= step)
    == (@flow(pool + 1, step) >= watch.threshold)
  claim if @lag(pool, watch) is some(lag) { lag <= watch.horizon }

  @rises_in_step(pool + 1, step)
}
