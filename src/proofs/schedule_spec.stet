// What a schedule has to meet, for the claims in schedule.stet.
part of schedule

spec fn need_of(size: Int, share: Share) -> Int {
  claim (result - 1) * 100 < size * share <= result * 100

  (size * share + 99).floor_div(100)
}

spec fn threshold_of(change: Change, share: Share) -> Threshold {
  if change > 0 { need_of(change, share) } else { -change - need_of(-change, share) + 1 }
}

// This is the model's lag, which the table has with either stepper.
spec fn table_lag(change: FlowChange, pool: Int, chain: [Pool], rules: Rules) -> Lag {
  if change == 0 or not 0 <= pool < chain.size { return none }
  watch = Watch { threshold: threshold_of(change, rules.share), horizon: rules.horizon }
  Run { chain, size: change.abs() }.lag(pool, watch)
}

spec fn is_beyond_horizon(order: Order, chain: [Pool], rules: Rules) -> Bool {
  order.change != 0 and table_lag(order.change, order.turnout.pool, chain, rules) is none
}

spec fn is_closest(delivery: Delivery, chain: [Pool], rules: Rules) -> Bool {
  order = delivery.order
  if order.change == 0 { return delivery.timing is none }
  table_lag(order.change, order.turnout.pool, chain, rules) is some(lag)
    and delivery.timing is some(timing)
    and timing.is_closest(order, lag, rules.interval, rules.shift)
}

// The move is allowed and on time, and no other that is would come closer.
spec fn Timing.is_closest(self, order: Order, lag: Step, interval: Interval, shift: Shift) -> Bool {
  @arrives == @move + lag
    and is_allowed(@move, interval, shift)
    and is_on_time(order, @arrives)
    and every other: Int {
      if is_allowed(other, interval, shift) and is_on_time(order, other + lag) {
        (@arrives - order.wanted).abs() <= (other + lag - order.wanted).abs()
      }
    }
}

spec fn is_allowed(move: Int, interval: Interval, shift: Shift) -> Bool {
  is_on_interval(move, interval) and is_in_shift(move, shift)
}

spec fn is_on_interval(move: Int, interval: Interval) -> Bool {
  since_midnight = move.floor_mod(24 * 3600)
  since_midnight.floor_mod(interval * 60) == 0
}

pub spec fn is_in_shift(move: Int, shift: Shift) -> Bool {
  since_midnight = move.floor_mod(24 * 3600)
  if shift.start <= shift.end {
    shift.start <= since_midnight <= shift.end
  } else {
    since_midnight >= shift.start or since_midnight <= shift.end
  }
}

spec fn allows_none(from: Int, to: Int, rules: Rules) -> Bool {
  every move: Int {
    if from <= move <= to { not is_allowed(move, rules.interval, rules.shift) }
  }
}

// If the timing that the order would have with no shift is within this one, it has that timing.
spec fn keeps_move_in_shift(delivery: Delivery, rules: Rules) -> Bool {
  timing = delivery.timing else return true
  lag = Step.of(timing.arrives - timing.move) else return false
  every usual: Timing {
    if usual.is_closest(delivery.order, lag, rules.interval, shifts.all_day)
        and is_in_shift(usual.move, rules.shift) {
      timing == usual
    }
  }
}

spec fn is_on_time(order: Order, arrives: Int) -> Bool {
  if order.change > 0 { arrives <= order.wanted } else { arrives >= order.wanted }
}

// This goes by the model's flows, and not by thresholds or lags. The farmer has the share of a rise
// from when it's wanted, and keeps the share of a cut until then.
spec fn leaves_no_one_short(delivery: Delivery, chain: [Pool], share: Share) -> Bool {
  order = delivery.order
  size = order.change.abs()
  if size == 0 { return true }
  order.turnout.pool < chain.size and delivery.timing is some(timing) and every now: Int {
    arrived = Run { chain, size }.flow(order.turnout.pool + 1, now - timing.move)
    if order.change > 0 {
      now < order.wanted or arrived * 100 >= size * share
    } else {
      now >= order.wanted or (size - arrived) * 100 >= size * share
    }
  }
}

spec fn is_listed_before(order: Order, other: Order) -> Bool {
  if order.turnout.pool != other.turnout.pool { return order.turnout.pool < other.turnout.pool }
  if order.wanted != other.wanted { return order.wanted < other.wanted }
  order.line < other.line
}
