import ./lag { Threshold }
import ./pools { max_hours, steps_per_hour }
import ./samples { QuickCanal, SmallChange, SmallThreshold }

test "every flow out of every pool is the reference's" (
  canal: QuickCanal,
  change: SmallChange,
  horizon: u8,
) {
  var flows = headgate_flows(change)
  for pool in canal.chain() {
    expected = reference.route(pool, flows, horizon)
    flows = route(pool, flows, horizon)
    expect flows == expected
  }
}

test "the lags are the reference's, for changes of any size" (
  canal: QuickCanal,
  change: FlowChange,
  threshold: Threshold,
  horizon: u8,
) {
  watch = Watch { threshold, horizon }
  expect lags(canal.chain(), change, watch) == reference.lags(canal.chain(), change, watch)
}

test "a level that lands just on a whole flow raises the outflow, wherever the horizon is" {
  pool = Pool { travel_steps: 2, drain_rate: one / 8 }
  inflows = [
    FlowPoint { step: 0, flow: 1 },
    FlowPoint { step: 4, flow: 2 },
    FlowPoint { step: 5, flow: 3 },
  ]
  horizon = each(0..30)
  expect route(pool, inflows, horizon) == reference.route(pool, inflows, horizon)
}

test "the largest change, for a whole year, through pools at the ends of their ranges" {
  watch = Watch { threshold: 1, horizon: max_hours * steps_per_hour }
  quickest = Pool { travel_steps: 0, drain_rate: one }
  slowest = Pool { travel_steps: 10_000_000, drain_rate: 11 }

  // The slowest takes 2^39 / 11,000,000 = 49,977.8 steps to get to half of 1 L/s.
  expect lags([quickest, slowest, slowest], each(-max_flow, max_flow), watch)
    == [1, 10_049_979, none]
}

test "a smaller horizon only hides the later lags" (
  canal: QuickCanal,
  change: SmallChange,
  threshold: SmallThreshold,
  horizon: u8,
) {
  all = lags(canal.chain(), change, Watch { threshold, horizon: max_hours * steps_per_hour })
  for i, lag in lags(canal.chain(), change, Watch { threshold, horizon }) {
    expect lag == if all[i] is some(step) and step <= horizon { all[i] } else { none }
  }
}
