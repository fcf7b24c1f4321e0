// The reference stepper, which advances one step at a time. It defines what every lag should be.
import ./pools { Flow, Level, Pool, Rise, Step, outflow_at, starting_level }

// Given the flow into a pool, returns the flow over its check, as far as the horizon.
pub fn route(pool: Pool, inflows: [Rise], horizon: Step) -> List<Rise> {
  var outflows = List<Rise>(), next: Size = 0
  var inflow: Flow = 0, level: Level = starting_level
  for step in 0..horizon {
    if next < inflows.size and inflows[next].step + pool.travel_steps <= step {
      inflow = inflows[next].flow
      next += 1
    }

    outflow = outflow_at(level)
    level += (inflow - outflow) * pool.drain_rate
    if outflow_at(level) != outflow {
      outflows.push(Rise { step: step + 1, flow: outflow_at(level) })
    }
  }

  outflows
}
