// The fast stepper, which gives the reference stepper's answers and takes quiet steps all at once.
//
// A pool's step is quiet if neither its inflow nor its outflow changes. Its level then gains the
// same amount each time, so one multiplication stands for a run of them. The work depends on how
// often the flows change, and not on how long that takes.
import ./flow_history { FlowPoint, arrival, headgate_flows, is_rising }
import ./lag { Lag, Watch }
import ./pools { Flow, FlowChange, Level, Pool, Step, max_flow, one, outflow_at, starting_level }
import ./reference

must not panic

pub fn lags(chain: [Pool], change: FlowChange, watch: Watch) -> List<Lag> {
  claim same as reference.lags

  var found = List<Lag>(), flows = headgate_flows(change)
  for pool in chain {
    flows = route(pool, flows, watch.horizon)
    found.push(arrival(flows, watch.threshold))
  }

  found
}

fn route(pool: Pool, inflows: [FlowPoint], horizon: Step) -> List<FlowPoint> {
  proved require is_rising(inflows)
  claim same as reference.route

  var outflows = List<FlowPoint>(), step: Step = 0
  var inflow: Flow = 0, level: Level = starting_level
  for next in 0..inflows.size + 1 {
    invariant step == if next == 0 { 0 } else { entry_step(pool, inflows, next - 1, horizon) }
    invariant inflow
      == if next == 0 or inflows.size == 0 { 0 } else { inflows[min(next, inflows.size) - 1].flow }
    invariant outflow_at(level) <= inflow
    invariant level == reference.route.after(step).level
    invariant outflows == reference.route.after(step).outflows

    // The reference hasn't yet taken up the newest inflow, and will in its next step.
    invariant if step < horizon { reference.route.after(step).next == max(next - 1, 0) }
    invariant if next == 0 { reference.route.after(step).inflow == 0 }

    spec start = step
    steady_until = entry_step(pool, inflows, next, horizon)
    while step < steady_until {
      invariant start <= step <= steady_until
      invariant outflow_at(level) <= inflow
      invariant level == reference.route.after(step).level
      invariant outflows == reference.route.after(step).outflows
      invariant if step > start {
        reference.route.after(step).next == next and reference.route.after(step).inflow == inflow
      }

      outflow = outflow_at(level)
      gain = (inflow - outflow) * pool.drain_rate
      room = (outflow + 1) * one - level  // The gain that would raise the outflow.
      left = steady_until - step

      // The reference's inflow is steady for all of the steps that are left.
      prove every i in step + 1..steady_until + 1 {
        reference.route.after(i).next == next and reference.route.after(i).inflow == inflow
      }

      // The inflow changes before the outflow does. Testing for that saves a division.
      if i128(gain) * left < room {
        proof quiet_steps_add_up(pool, inflows, horizon, step, left, inflow, level, gain)
        level += gain * left
        step = steady_until
        break
      }

      steps = steps_to_fill(room, gain)
      proof fewer_steps_gain_less(gain, steps - 1, left)
      proof quiet_steps_add_up(pool, inflows, horizon, step, steps, inflow, level, gain)
      level += gain * steps
      step += steps
      outflows.push(FlowPoint { step, flow: outflow_at(level) })
    }

    if next < inflows.size { inflow = inflows[next].flow }
  }

  outflows
}

// When a point of the inflow has crossed the pool, or the horizon if that's sooner or there's none.
inline fn entry_step(pool: Pool, inflows: [FlowPoint], index: Size, horizon: Step) -> Step {
  if index < inflows.size { min(inflows[index].step + pool.travel_steps, horizon) } else { horizon }
}

// A large change moves the outflow at every step, and needn't pay for a division each time.
inline fn steps_to_fill(room: Int, gain: Int) -> Int {
  proved require 1 <= room <= one and 1 <= gain <= max_flow * one
  claim result >= 1 and gain * (result - 1) < room <= gain * result

  if gain >= room { 1 } else { (room + gain - 1) / gain }
}

proof fn fewer_steps_gain_less(gain: Int, fewer: Int, more: Int) {
  require gain >= 0, gain * fewer < gain * more
  claim fewer < more
}

// If the reference's outflow holds until the last of some steps, and its inflow holds throughout,
// then each of them gains as much as the first.
proof fn quiet_steps_add_up(
  pool: Pool,
  inflows: [FlowPoint],
  horizon: Step,
  from: Step,
  count: Int,
  inflow: Flow,
  level: Level,
  gain: Int,
) {
  require is_rising(inflows), count >= 1, from + count <= horizon
  require reference.route.given(pool, inflows, horizon).after(from).level == level
  require every i in from + 1..from + count + 1 {
    reference.route.given(pool, inflows, horizon).after(i).inflow == inflow
  }

  require gain == (inflow - outflow_at(level)) * pool.drain_rate, gain >= 0
  require level + gain * (count - 1) < (outflow_at(level) + 1) * one
  claim reference.route.given(pool, inflows, horizon).after(from + count).level
    == level + gain * count
  claim outflow_at(reference.route.given(pool, inflows, horizon).after(from + count - 1).level)
    == outflow_at(level)
  claim reference.route.given(pool, inflows, horizon).after(from + count - 1).outflows
    == reference.route.given(pool, inflows, horizon).after(from).outflows
  decreases count

  if count > 1 {
    quiet_steps_add_up(pool, inflows, horizon, from, count - 1, inflow, level, gain)
  }
}
