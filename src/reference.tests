import ./pools { max_flow, one }
import ./samples { QuickCanal, SmallChange, SmallThreshold }

fn history(pairs: [(Step, Flow)]) -> List<FlowPoint> {
  pairs.map(((step, flow)) => FlowPoint { step, flow })
}

test "a pool that drains a quarter each step, worked by hand" {
  // From step 10, it gains 8 litres less the outflow, and holds 8, 14, 18, 21, 24, 26, 27, 28, 29
  // and 30. The outflow is a quarter of that, to the nearest L/s.
  pool = Pool { travel_steps: 10, drain_rate: one / 4 }
  expect route(pool, history([(0, 8)]), 100)
    == history([(11, 2), (12, 4), (13, 5), (15, 6), (16, 7), (20, 8)])
}

test "a point at the horizon counts, and a later one doesn't" {
  pool = Pool { travel_steps: 10, drain_rate: one / 4 }
  expect route(pool, history([(0, 8)]), 12) == history([(11, 2), (12, 4)])
  expect route(pool, history([(0, 8)]), 10) == []
}

test "a pool that drains at once only delays its inflow" {
  pool = Pool { travel_steps: 3, drain_rate: one }
  expect route(pool, history([(0, 5), (1, 6), (9, max_flow)]), 100)
    == history([(4, 5), (5, 6), (13, max_flow)])
}

test "with no inflow there's no outflow" (pool: Pool) {
  expect route(pool, [], 100) == []
  expect route(pool, history([(0, 0)]), 100) == []
}

test "two pools' lags, worked by hand" {
  // The first pool is the one above. The second passes its flow on four steps later.
  chain = [
    Pool { travel_steps: 10, drain_rate: one / 4 },
    Pool { travel_steps: 3, drain_rate: one },
  ]
  expect lags(chain, 8, Watch { threshold: 6, horizon: 100 }) == [15, 19]
  expect lags(chain, -8, Watch { threshold: 6, horizon: 100 }) == [15, 19]
  expect lags(chain, 8, Watch { threshold: 6, horizon: 18 }) == [15, none]
  expect lags(chain, 8, Watch { threshold: 8, horizon: 100 }) == [20, 24]
  expect lags(chain, 8, Watch { threshold: 9, horizon: 100 }) == [none, none]
  expect lags(chain, 0, Watch { threshold: 1, horizon: 100 }) == [none, none]
}

// This follows README.md's words, and shares no code with the steppers. The whole canal advances
// together, each pool counts its water in litres, and the water that's crossing it waits in a
// queue.
fn modelled_lags(chain: [Pool], change: Int, threshold: Int, horizon: Int) -> List<Int?> {
  var litres = List.filled(chain.size, 0), found = List<Int?>(), crossing = List<Deque<Int>>()
  for pool in chain {
    var queue = Deque<Int>()
    for _ in 0..pool.travel_steps { queue.push_back(0) }
    crossing.push(queue)
    found.push(none)
  }

  for second in 0..=horizon {
    var flow = change.abs()
    for i, pool in chain {
      crossing[i].push_back(flow)
      entering = crossing[i].pop_front() else panic("one was just pushed")
      flow = (litres[i] * pool.drain_rate + (1 << 39)) / (1 << 40)
      litres[i] += entering - flow
      if flow >= threshold and found[i] is none { found[i] = second }
    }
  }

  found
}

test "matches a model that moves the whole canal together" (
  canal: QuickCanal,
  change: SmallChange,
  threshold: SmallThreshold,
  horizon: u8,
) {
  expect lags(canal.chain(), change, Watch { threshold, horizon }).map(lag => lag else -1)
    == modelled_lags(canal.chain(), change, threshold, horizon).map(lag => lag else -1)
}

test "a bigger change never arrives later" (
  canal: QuickCanal,
  change: SmallChange,
  more: u8,
  threshold: SmallThreshold,
) {
  watch = Watch { threshold, horizon: 300 }
  bigger = lags(canal.chain(), change.abs() + more, watch)
  for i, lag in lags(canal.chain(), change, watch) {
    if lag is some(later) { expect bigger[i] is some(sooner) and sooner <= later }
  }
}

test "even a change that's just at the threshold reaches every check in the end" (
  canal: QuickCanal,
  threshold: SmallThreshold,
) {
  expect lags(canal.chain(), threshold, Watch { threshold, horizon: 2000 })
    .all(lag => lag is not none)
}

// The share of a change that leaves the last of n equal pools, x time constants after it would have
// got there with no storage. It's the exact solution for continuous time and flow.
fn exact_share(n: Int, x: F64) -> F64 {
  var term = (-x).exp(), held = 0.0
  for k in 0..n {
    held += term
    term *= x / F64(k + 1)
  }

  1.0 - held
}

test "the time spent in storage is within 2% of the exact solution's" {
  // Each pool takes 1,000 s to cross, and has a time constant of 6,000 / 10 = 600 s.
  pool = Pool.of(1500, 6000, 10, 1.5) else panic("it's a slow pool")
  for i, lag in lags(List.filled(8, pool), 200, Watch { threshold: 50, horizon: 13_000 }) {
    x = F64((lag else panic("the horizon is late enough")) - 1000 * (i + 1)) / 600.0
    expect exact_share(i + 1, x * 0.98) < 0.25 < exact_share(i + 1, x * 1.02)
  }
}
