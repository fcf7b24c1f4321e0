// Why the nearest multiple of an interval is the closest move, and why that leaves nobody short.
part of schedule

// An interval divides a day, so it makes no difference which midnight it's counted from.
proof fn allowed_is_multiple(move: Int, interval: Interval) {
  claim is_on_interval(move, interval) == (move.floor_mod(interval * 60) == 0)
}

proof fn no_allowed_move_is_near(move: Int, interval: Interval) {
  require move.floor_mod(interval * 60) == 0
  claim is_on_interval(move, interval)
  claim every other: Int {
    if is_on_interval(other, interval) { other == move or (other - move).abs() >= interval * 60 }
  } by {
    allowed_is_multiple(other, interval)
  }
}

proof fn closest_leaves_no_one_short(delivery: Delivery, chain: [Pool], rules: Rules) {
  require is_closest(delivery, chain, rules)
  claim leaves_no_one_short(delivery, chain, rules.share)

  order = delivery.order
  pool = order.turnout.pool
  if delivery.timing is some(timing) {
    run = Run { chain, size: order.change.abs() }
    watch = Watch { threshold: threshold_of(order.change, rules.share), horizon: rules.horizon }
    lag = timing.arrives - timing.move
    prove every step: Int {
      (run.flow(pool + 1, step) >= watch.threshold) == (step >= lag)
    } by {
      if step >= lag { run.never_falls(pool + 1, lag, step) }
    }
  }
}
