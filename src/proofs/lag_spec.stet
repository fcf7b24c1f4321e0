// What a column of lags has to meet, for the claims of the steppers and of the table.
part of lag

// A change that has reached a check got to every check above it first.
pub spec fn is_in_order(lags: [Lag]) -> Bool {
  every below in 0..lags.size {
    every above in 0..below {
      if lags[below] is some(later) { lags[above] is some(sooner) and sooner < later }
    }
  }
}

// No change arrives before a wave could have crossed every pool on its way.
pub spec fn allows_for_travel(lags: [Lag], chain: [Pool]) -> Bool {
  lags.size <= chain.size and every i in 0..lags.size {
    if lags[i] is some(step) { step > chain[..i + 1].sum(pool => pool.travel_steps) }
  }
}

// Every pool passes a change on within its crossing time and a few of its time constants, one for
// each bit of the threshold. So a lag is only missing if the horizon is sooner than that.
pub spec fn arrives_in_time(lags: [Lag], chain: [Pool], watch: Watch) -> Bool {
  lags.size == chain.size and every i in 0..lags.size {
    latest = longest_passage(chain[..i + 1], watch.threshold)
    if lags[i] is some(step) { step <= latest } else { watch.horizon < latest }
  }
}

pub spec fn longest_passage(chain: [Pool], threshold: Threshold) -> Int {
  chain.sum(pool => pool.travel_steps + threshold.bit_width() * one.ceil_div(pool.drain_rate))
}

// Wherever the other change has arrived, this one has too, and no later.
pub spec fn is_never_later(lags: [Lag], other: [Lag]) -> Bool {
  lags.size == other.size and every i in 0..lags.size {
    if other[i] is some(later) { lags[i] is some(sooner) and sooner <= later }
  }
}
