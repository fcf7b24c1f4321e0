// The fast stepper, which gives the reference stepper's answers and takes quiet steps all at once.
//
// A pool's step is quiet if neither its inflow nor its outflow changes. Its level then gains the
// same amount each time, so one multiplication stands for a run of them. The work depends on how
// often the flows change, and not on how long that takes.
import ./pools { Flow, FlowChange, Lag, Level, Pool, Rise, Step, Watch }
import ./pools { arrival, headgate_flows, one, outflow_at, starting_level }

pub fn lags(chain: [Pool], change: FlowChange, watch: Watch) -> List<Lag> {
  var found = List<Lag>(), flows = headgate_flows(change)
  for pool in chain {
    flows = route(pool, flows, watch.horizon)
    found.push(arrival(flows, watch.threshold))
  }

  found
}

// The inflows have to be in order, and never fall.
fn route(pool: Pool, inflows: [Rise], horizon: Step) -> List<Rise> {
  var outflows = List<Rise>(), step: Step = 0
  var inflow: Flow = 0, level: Level = starting_level
  for next in 0..inflows.size + 1 {
    steady_until = if next < inflows.size {
      min(inflows[next].step + pool.travel_steps, horizon)
    } else {
      horizon
    }

    while step < steady_until {
      outflow = outflow_at(level)
      gain = (inflow - outflow) * pool.drain_rate
      room = (outflow + 1) * one - level

      // The inflow changes before the outflow does. Testing for that saves a division.
      if i128(gain) * (steady_until - step) < room {
        level += gain * (steady_until - step)
        step = steady_until
        break
      }

      steps = steps_to_fill(room, gain)
      level += gain * steps
      step += steps
      outflows.push(Rise { step, flow: outflow_at(level) })
    }

    if next < inflows.size { inflow = inflows[next].flow }
  }

  outflows
}

// A large change moves the outflow at every step, and needn't pay for a division each time.
inline fn steps_to_fill(room: Int, gain: Int) -> Int {
  if gain >= room { 1 } else { (room + gain - 1) / gain }
}
