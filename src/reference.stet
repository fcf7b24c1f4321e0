// The reference stepper, which advances one step at a time. It defines what every lag should be.
import ./pools { Flow, FlowChange, Lag, Level, Pool, Rise, Step, Watch }
import ./pools { arrival, headgate_flows, outflow_at, starting_level }

must not panic

// Returns the lag at the downstream end of each pool. No pool affects those above it, so each can
// be run to the horizon before the next.
pub fn lags(chain: [Pool], change: FlowChange, watch: Watch) -> List<Lag> {
  var found = List<Lag>(), flows = headgate_flows(change)
  for pool in chain {
    flows = route(pool, flows, watch.horizon)
    found.push(arrival(flows, watch.threshold))
  }

  found
}

// Given the flow into a pool, returns the flow over its check, as far as the horizon.
pub fn route(pool: Pool, inflows: [Rise], horizon: Step) -> List<Rise> {
  var outflows = List<Rise>(), next: Size = 0
  var inflow: Flow = 0, level: Level = starting_level
  for step in 0..horizon {
    if next < inflows.size and inflows[next].step + pool.travel_steps <= step {
      inflow = inflows[next].flow
      next += 1
    }

    outflow = outflow_at(level)
    level += (inflow - outflow) * pool.drain_rate
    if outflow_at(level) != outflow {
      outflows.push(Rise { step: step + 1, flow: outflow_at(level) })
    }
  }

  outflows
}
