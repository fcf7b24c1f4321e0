// Which changes arrive, by when, and why a bigger one is never later.
part of model

pub proof fn bigger_is_never_later(chain: [Pool], bigger: Flow, smaller: Flow, watch: Watch) {
  require bigger >= smaller

  spec big = Run { chain, size: bigger }
  spec small = Run { chain, size: smaller }
  claim is_never_later(big.lags(watch), small.lags(watch))

  prove every pool in 0..chain.size {
    if small.lag(pool, watch) is some(later) {
      big.lag(pool, watch) is some(sooner) and sooner <= later
    }
  } by {
    step = small.lag(pool, watch) else 0
    bigger_flows_more(big, small, pool + 1, step)
  }
}

// A fuller pool lets out more, but never so much more that it ends the step emptier.
proof fn bigger_flows_more(big: Run, small: Run, check: Int, step: Int) {
  require big.chain == small.chain, big.size >= small.size, 0 <= check <= big.chain.size
  claim big.flow(check, step) >= small.flow(check, step)
  claim if check > 0 { big.litres(check - 1, step) >= small.litres(check - 1, step) }
  decreases (max(step, 0), check)

  if check > 0 {
    at = check - 1
    pool = big.chain[at]
    if step > 0 {
      bigger_flows_more(big, small, at, step - 1 - pool.travel_steps)
      bigger_flows_more(big, small, check, step - 1)
      outflow_follows_litres(small.litres(at, step - 1), big.litres(at, step - 1), pool.drain_rate)
    }
  }
}

pub proof fn Run.never_arrives(self, watch: Watch) {
  require @size < watch.threshold
  claim every lag in @lags(watch) { lag is none }

  prove every pool in 0..@chain.size { @lag(pool, watch) is none } by {
    @rises_in_step(pool + 1, watch.horizon)
    @arrives_by(pool, watch, watch.horizon)
  }
}

pub proof fn Run.always_arrives(self, watch: Watch) {
  require @size >= watch.threshold
  claim arrives_in_time(@lags(watch), @chain, watch)

  prove every pool in 0..@chain.size {
    latest = longest_passage(@chain[..pool + 1], watch.threshold)
    if @lag(pool, watch) is some(step) { step <= latest } else { watch.horizon < latest }
  } by {
    @passes_in_time(pool + 1, watch.threshold)
  }
}

proof fn Run.passes_in_time(self, check: Int, threshold: Threshold) {
  require 0 <= check <= @chain.size, @size >= threshold
  claim @flow(check, longest_passage(@chain[..check], threshold)) >= threshold
  decreases check

  if check > 0 {
    pool = @chain[check - 1]
    before = longest_passage(@chain[..check - 1], threshold)
    bits = threshold.bit_width()
    entry = before + pool.travel_steps
    @passes_in_time(check - 1, threshold)
    @rises_in_step(check, entry)
    @closes_gap(check - 1, threshold, entry, threshold, bits)
  }
}

// The outflow is at most `gap` short of a flow that's coming in. Each time constant halves that.
proof fn Run.closes_gap(self, pool: Int, inflow: Int, from: Int, gap: Int, bits: Int) {
  require 0 <= pool < @chain.size, 0 <= bits <= 63, 0 <= gap < 1 << bits
  require @flow(pool, from - @chain[pool].travel_steps) >= inflow
  require @flow(pool + 1, from) >= inflow - gap
  claim @flow(pool + 1, from + bits * one.ceil_div(@chain[pool].drain_rate)) >= inflow
  decreases bits

  if bits > 0 {
    Pool { travel_steps, drain_rate } = @chain[pool]
    steps = one.ceil_div(drain_rate)
    @halves_gap(pool, inflow, from, gap, steps)
    @never_falls(pool, from - travel_steps, from + steps - travel_steps)
    @closes_gap(pool, inflow, from + steps, gap / 2, bits - 1)
  }
}

proof fn Run.halves_gap(self, pool: Int, inflow: Int, from: Int, gap: Int, steps: Int) {
  require 0 <= pool < @chain.size, gap >= 0, steps >= 1, steps * @chain[pool].drain_rate >= one
  require @flow(pool, from - @chain[pool].travel_steps) >= inflow
  require @flow(pool + 1, from) >= inflow - gap
  claim @flow(pool + 1, from + steps) >= inflow - gap / 2

  @rises_in_step(pool + 1, from + steps)
  if inflow > 0 {
    @fills(pool, inflow, from, gap / 2, steps)
    if @flow(pool + 1, from + steps) < inflow - gap / 2 {
      outflow_gains(
        @litres(pool, from),
        @litres(pool, from + steps),
        @chain[pool].drain_rate,
        steps,
        gap / 2 + 1,
      )
    }
  }
}

// While the outflow is more than `gap` short, the pool gains more than that in each step.
proof fn Run.fills(self, pool: Int, inflow: Int, from: Int, gap: Int, steps: Int) {
  require 0 <= pool < @chain.size, from >= 0, steps >= 0
  require @flow(pool, from - @chain[pool].travel_steps) >= inflow
  claim @flow(pool + 1, from + steps) >= inflow - gap
    or @litres(pool, from + steps) >= @litres(pool, from) + steps * (gap + 1)
  decreases steps

  if steps > 0 {
    entry = from - @chain[pool].travel_steps
    @fills(pool, inflow, from, gap, steps - 1)
    @never_falls(pool, entry, entry + steps - 1)
    @rises_in_step(pool + 1, from + steps)
  }
}

proof fn outflow_gains(fewer: Int, more: Int, drain_rate: DrainRate, steps: Int, rise: Int) {
  require rise >= 0, steps * drain_rate >= one, more >= fewer + steps * rise
  claim outflow_of(more, drain_rate) >= outflow_of(fewer, drain_rate) + rise

  mul_monotonic(fewer + steps * rise, more, drain_rate)
}
