import ./pools { max_flow, one }

fn rises(pairs: [(Step, Flow)]) -> List<Rise> { pairs.map(((step, flow)) => Rise { step, flow }) }

test "a pool that drains a quarter each step, worked by hand" {
  // From step 10, it gains 8 litres less the outflow, and holds 8, 14, 18, 21, 24, 26, 27, 28, 29
  // and 30. The outflow is a quarter of that, to the nearest L/s.
  pool = Pool { travel_steps: 10, drain_rate: one / 4 }
  expect route(pool, rises([(0, 8)]), 100)
    == rises([(11, 2), (12, 4), (13, 5), (15, 6), (16, 7), (20, 8)])
}

test "a rise at the horizon counts, and a later one doesn't" {
  pool = Pool { travel_steps: 10, drain_rate: one / 4 }
  expect route(pool, rises([(0, 8)]), 12) == rises([(11, 2), (12, 4)])
  expect route(pool, rises([(0, 8)]), 10) == []
}

test "a pool that drains at once only delays its inflow" {
  pool = Pool { travel_steps: 3, drain_rate: one }
  expect route(pool, rises([(0, 5), (1, 6), (9, max_flow)]), 100)
    == rises([(4, 5), (5, 6), (13, max_flow)])
}

test "with no inflow there's no outflow" (pool: Pool) {
  expect route(pool, [], 100) == []
  expect route(pool, rises([(0, 0)]), 100) == []
}
