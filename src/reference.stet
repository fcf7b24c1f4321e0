// The reference stepper, which advances one step at a time. It's the plain way to the model's lags.
import ./flow_history { FlowPoint, arrival, headgate_flows, is_rising }
import ./lag { Lag, Watch, allows_for_travel, arrives_in_time, is_in_order }
import ./model { Run }
import ./pools { Flow, FlowChange, Level, Pool, Step, outflow_at, starting_level }

part proofs/reference

must not panic

// Returns the lag at the downstream end of each pool. No pool affects those above it, so each can
// be run to the horizon before the next.
pub fn lags(chain: [Pool], change: FlowChange, watch: Watch) -> List<Lag> {
  spec run = Run { chain, size: change.abs() }
  claim result == run.lags(watch)
  claim result.size == chain.size
  claim is_in_order(result)
  claim allows_for_travel(result, chain)
  claim if change.abs() < watch.threshold {
    every lag in result { lag is none }
  }

  claim if change.abs() >= watch.threshold { arrives_in_time(result, chain, watch) }

  var found = List<Lag>(), flows = headgate_flows(change)
  for at, pool in chain {
    // These are the model's flows into this pool.
    invariant is_history(flows, run, at, watch.horizon)
    invariant every point in flows { point.flow <= change.abs() }

    // The lags that have been found are the model's.
    invariant every above in 0..at { found[above] == run.lag(above, watch) }

    // Any flow that's enough to arrive here has already arrived at every check above.
    invariant every point in flows {
      every lag in found {
        if point.flow >= watch.threshold { lag is some(step) and step <= point.step }
      }
    }

    spec inflows = flows
    flows = route(pool, flows, watch.horizon)
    proof route_follows_model(run, at, inflows, watch.horizon, watch.horizon)
    proof arrival_is_lag(run, at, flows, watch)
    found.push(arrival(flows, watch.threshold))
  }

  proof if run.size >= watch.threshold { run.always_arrives(watch) }

  found
}

// Given the flow into a pool, returns the flow over its check, as far as the horizon.
pub fn route(pool: Pool, inflows: [FlowPoint], horizon: Step) -> List<FlowPoint> {
  proved require is_rising(inflows)
  claim is_rising(result)
  claim every point in result { has_cause(point, inflows, pool) }

  var outflows = List<FlowPoint>(), next: Size = 0
  var inflow: Flow = 0, level: Level = starting_level
  for step in 0..horizon {
    invariant next <= inflows.size and inflow == if next == 0 { 0 } else { inflows[next - 1].flow }
    invariant if next > 0 { inflows[next - 1].step + pool.travel_steps < step }
    invariant outflow_at(level) <= inflow and has_risen_to(outflows, step, level)

    if next < inflows.size and inflows[next].step + pool.travel_steps <= step {
      inflow = inflows[next].flow
      next += 1
    }

    outflow = outflow_at(level)
    level += (inflow - outflow) * pool.drain_rate
    if outflow_at(level) != outflow {
      outflows.push(FlowPoint { step: step + 1, flow: outflow_at(level) })
    }
  }

  outflows
}

// At least as much had been flowing in, for long enough to cross the pool.
spec fn has_cause(outflow: FlowPoint, inflows: [FlowPoint], pool: Pool) -> Bool {
  any inflow in inflows {
    inflow.flow >= outflow.flow and inflow.step + pool.travel_steps < outflow.step
  }
}

spec fn has_risen_to(flows: [FlowPoint], step: Int, level: Level) -> Bool {
  is_rising(flows)
    and if flows.size > 0 {
      flows[flows.size - 1].step <= step and flows[flows.size - 1].flow <= outflow_at(level)
    }
}
