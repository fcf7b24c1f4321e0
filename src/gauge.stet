// The model as a batch sees it, for proofs alone. Code passes a Gauge to say which flows its
// vectors stand for, and that costs nothing when it runs.
import ./lag { Watch }
import ./lane_vectors { Vector, lanes }
import ./model { Run, outflow_of }
import ./pools { DrainRate, Pool }

// One check in one slice of time, with a size of change for each lane. The slice's steps count from
// `start` on the check's own clock, and step -1 is the last of the slice before.
pub spec data Gauge { chain: List<Pool>, sizes: Vector, check: Int, start: Int }
  where 0 <= check <= chain.size and start >= 0

// How far a check's clock is set back, which is the least time that a change needs to pass it.
pub spec fn delay_at(chain: [Pool], check: Int) -> Int {
  opaque

  require 0 <= check <= chain.size
  claim result >= check

  if check == 0 {
    0
  } else {
    delay_at(chain, check - 1) + chain[check - 1].travel_steps + 1
  }
}

pub spec fn Gauge.run(self, lane: Int) -> Run {
  require 0 <= lane < lanes

  Run { chain: @chain, size: max(@sizes[lane], 0) }
}

pub spec fn Gauge.has_pool(self) -> Bool { @check < @chain.size }

pub spec fn Gauge.drain_rate(self) -> DrainRate {
  require @has_pool()

  @chain[@check].drain_rate
}

// The check at the other end of the pool below this one.
pub spec fn Gauge.below(self) -> Gauge {
  require @has_pool()

  Gauge { ..self, check: @check + 1 }
}

// A batch starts with the headgate already moved.
pub spec fn Gauge.flow(self, lane: Int, step: Int) -> Int {
  opaque

  require 0 <= lane < lanes
  claim 0 <= result <= @run(lane).size

  if @check == 0 { return @run(lane).size }
  time = @start + step + delay_at(@chain, @check)
  @run(lane).rises_in_step(@check, time)
  @run(lane).flow(@check, time)
}

// What the pool below holds, once it has taken in a step's flow.
pub spec fn Gauge.litres(self, lane: Int, step: Int) -> Int {
  opaque

  require 0 <= lane < lanes, @has_pool()

  @run(lane).litres(@check, @start + step + delay_at(@chain, @check + 1))
}

pub proof fn Gauge.never_falls(self, lane: Int, sooner: Int, later: Int) {
  require 0 <= lane < lanes, sooner <= later
  claim @flow(lane, sooner) <= @flow(lane, later)

  shift = @start + delay_at(@chain, @check)
  @run(lane).never_falls(@check, shift + sooner, shift + later)
}

pub proof fn Gauge.drains(self, lane: Int, step: Int) {
  require 0 <= lane < lanes, @has_pool()
  claim @below().flow(lane, step) == outflow_of(@litres(lane, step), @drain_rate())
  claim @below().flow(lane, step) <= @flow(lane, step)

  time = @start + step + delay_at(@chain, @check + 1)
  @run(lane).rises_in_step(@check + 1, time)
}

// On these clocks, crossing a pool takes no time.
pub proof fn Gauge.fills(self, lane: Int, step: Int) {
  require 0 <= lane < lanes, @has_pool(), step >= 0
  claim @litres(lane, step)
    == @litres(lane, step - 1) + @flow(lane, step) - @below().flow(lane, step - 1)
}

pub spec fn Gauge.later(self, steps: Size) -> Gauge { Gauge { ..self, start: @start + steps } }

pub proof fn Gauge.carries_over(self, steps: Size, lane: Int) {
  require 0 <= lane < lanes
  claim @later(steps).flow(lane, -1) == @flow(lane, steps - 1)
  claim if @has_pool() { @later(steps).litres(lane, -1) == @litres(lane, steps - 1) }
}

// Nothing passes a check before its clock starts.
pub proof fn Gauge.starts_empty(self, lane: Int, step: Int) {
  require 0 <= lane < lanes, @has_pool(), @start + step < 0
  claim @litres(lane, step) == 0, @below().flow(lane, step) == 0

  is_empty_before(@run(lane), @check, @start + step + delay_at(@chain, @check + 1))
}

proof fn is_empty_before(run: Run, pool: Int, time: Int) {
  require 0 <= pool < run.chain.size, time < delay_at(run.chain, pool + 1)
  claim run.litres(pool, time) == 0, run.flow(pool + 1, time) == 0
  decreases pool

  entry = time - 1 - run.chain[pool].travel_steps
  if pool > 0 { is_empty_before(run, pool - 1, entry) } else { unfold delay_at(run.chain, 0) }
  stays_empty(run, pool, time)
}

pub proof fn Gauge.stays_empty(self, lane: Int, step: Int) {
  require 0 <= lane < lanes, @has_pool(), @flow(lane, step) == 0
  claim @litres(lane, step) == 0

  stays_empty(@run(lane), @check, @start + step + delay_at(@chain, @check + 1))
}

proof fn stays_empty(run: Run, pool: Int, time: Int) {
  require 0 <= pool < run.chain.size, run.flow(pool, time - 1 - run.chain[pool].travel_steps) == 0
  claim run.litres(pool, time) == 0, run.flow(pool + 1, time) == 0
  decreases max(time, 0)

  run.rises_in_step(pool, time - 1 - run.chain[pool].travel_steps)
  if time > 0 { stays_empty(run, pool, time - 1) }
}

// The step in which the flow gets to the threshold gives the lag of the pool above.
pub proof fn Gauge.gives_lag(self, lane: Int, watch: Watch, step: Int) {
  require 0 <= lane < lanes, @check > 0, @flow(lane, step - 1) < watch.threshold

  spec time = @start + step + delay_at(@chain, @check)
  spec lag = @run(lane).lag(@check - 1, watch)
  claim if time > watch.horizon { lag is none }
  claim if time <= watch.horizon and @flow(lane, step) >= watch.threshold {
    lag is some(found) and found == time
  }

  @run(lane).never_falls(@check, min(time - 1, watch.horizon), time - 1)
  @run(lane).arrives_by(@check - 1, watch, min(time - 1, watch.horizon))
}
