test "the steppers are timed up to the last arrival, and agree that far" {
  chain = long_canal(4)
  watch = shortest_watch(chain, 500)
  lags = reference.lags(chain, 500, watch)
  expect lags[3] == watch.horizon
  expect fast.lags(chain, 500, watch) == lags
}

test "the least change crosses the longest canal within the longest horizon" {
  expect shortest_watch(long_canal(5000), threshold).horizon < max_hours * steps_per_hour
}
