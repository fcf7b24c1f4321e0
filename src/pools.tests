test "a pool, worked by hand" {
  // 3,000 m at 1.5 m/s is 2,000 s, and 8 m³/s per metre over 8,192 m² drains 1/1,024 in a second.
  expect Pool.of(3000, 8192, 8, 1.5) == Pool { travel_steps: 2000, drain_rate: one / 1024 }

  // Both round to the nearest.
  expect Pool.of(1, 3, 2, 1.5) == Pool { travel_steps: 1, drain_rate: 733_007_751_851 }
  expect Pool.of(2, 3, 1, 1.5) == Pool { travel_steps: 1, drain_rate: 366_503_875_925 }
}

test "the slowest and the quickest pools that the limits allow" {
  expect Pool.of(1_000_000, 100_000_000, 0.001, 0.1)
    == Pool { travel_steps: 10_000_000, drain_rate: 11 }
  expect Pool.of(1, 1000, 1000, 20) == Pool { travel_steps: 0, drain_rate: one }
}

test "a pool can't let out more in a step than it holds" {
  expect Pool.of(100, 5, 5, 1) is not none
  expect Pool.of(100, 5, 5.001, 1) is none
}

test "the outflow is rounded to the nearest L/s" {
  expect outflow_at(starting_level) == 0
  expect outflow_at(starting_level + one / 2 - 1) == 0
  expect outflow_at(starting_level + one / 2) == 1
}
