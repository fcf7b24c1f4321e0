// Why the reference stepper gives the model's lags.
part of reference

spec fn flow_before(flows: [FlowPoint], index: Int) -> Int {
  require 0 <= index <= flows.size

  if index == 0 { 0 } else { flows[index - 1].flow }
}

// These are all of the points of a check's flow, as far as a step.
spec fn is_history(flows: [FlowPoint], run: Run, check: Int, until: Int) -> Bool {
  require 0 <= check <= run.chain.size

  run.flow(check, until) == flow_before(flows, flows.size) and every i in 0..flows.size {
    flows[i].step <= until
      and run.flow(check, flows[i].step) == flows[i].flow
      and run.flow(check, flows[i].step - 1) == flow_before(flows, i)
  }
}

// The flow is steady from one point to the next.
proof fn flow_between(flows: [FlowPoint], run: Run, check: Int, until: Int, next: Int, step: Int) {
  require 0 <= check <= run.chain.size, is_history(flows, run, check, until)
  require 0 <= next <= flows.size, step <= until
  require next == 0 or flows[next - 1].step <= step
  require next == flows.size or step < flows[next].step
  claim run.flow(check, step) == flow_before(flows, next)

  run.rises_in_step(check, step)
  run.never_falls(check, step, if next < flows.size { flows[next].step - 1 } else { until })
}

// The reference takes up each point in the step in which it has crossed the pool.
proof fn inflow_is_latest(pool: Pool, inflows: [FlowPoint], horizon: Step, step: Step) {
  require step <= horizon, is_rising(inflows)

  spec next = route.given(pool, inflows, horizon).after(step).next
  claim next <= inflows.size
  claim route.given(pool, inflows, horizon).after(step).inflow == flow_before(inflows, next)
  claim next == 0 or inflows[next - 1].step + pool.travel_steps < step
  claim next == inflows.size or step <= inflows[next].step + pool.travel_steps

  decreases step

  if step > 0 { inflow_is_latest(pool, inflows, horizon, step - 1) }
}

proof fn level_follows_model(run: Run, at: Int, inflows: [FlowPoint], horizon: Step, step: Step) {
  require 0 <= at < run.chain.size, step <= horizon
  require is_rising(inflows), is_history(inflows, run, at, horizon)

  spec pool = run.chain[at]
  spec level = route.given(pool, inflows, horizon).after(step).level
  claim level == starting_level + run.litres(at, step) * pool.drain_rate
  claim outflow_at(level) == run.flow(at + 1, step)

  decreases step

  if step > 0 {
    level_follows_model(run, at, inflows, horizon, step - 1)
    inflow_is_latest(pool, inflows, horizon, step)
    next = route.given(pool, inflows, horizon).after(step).next
    flow_between(inflows, run, at, horizon, next, step - 1 - pool.travel_steps)
  }
}

proof fn route_follows_model(run: Run, at: Int, inflows: [FlowPoint], horizon: Step, step: Step) {
  require 0 <= at < run.chain.size, step <= horizon
  require is_rising(inflows), is_history(inflows, run, at, horizon)

  spec outflows = route.given(run.chain[at], inflows, horizon).after(step).outflows
  claim is_history(outflows, run, at + 1, step)

  decreases step

  level_follows_model(run, at, inflows, horizon, step)
  if step > 0 {
    route_follows_model(run, at, inflows, horizon, step - 1)
    level_follows_model(run, at, inflows, horizon, step - 1)
  }
}

proof fn arrival_is_lag(run: Run, at: Int, flows: [FlowPoint], watch: Watch) {
  require 0 <= at < run.chain.size
  require is_rising(flows), is_history(flows, run, at + 1, watch.horizon)
  claim arrival(flows, watch.threshold) == run.lag(at, watch)

  run.arrives_by(at, watch, watch.horizon)
  if arrival(flows, watch.threshold) is some(step) { run.arrives_by(at, watch, step - 1) }
}
