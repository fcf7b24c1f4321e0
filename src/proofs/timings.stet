// Why the nearest multiple of an interval is the closest move, and why that leaves nobody short.
part of schedule

// An interval divides a day, so it makes no difference which midnight it's counted from.
proof fn on_interval_is_multiple(move: Int, interval: Interval) {
  claim is_on_interval(move, interval) == (move.floor_mod(interval * 60) == 0)
}

proof fn no_multiple_is_near(move: Int, interval: Interval) {
  require move.floor_mod(interval * 60) == 0
  claim is_on_interval(move, interval)
  claim every other: Int {
    if is_on_interval(other, interval) { other == move or (other - move).abs() >= interval * 60 }
  } by {
    on_interval_is_multiple(other, interval)
  }
}

// With no shift, every multiple of the interval is allowed. Nothing calls this, but keep it: it's
// the proof of that sentence in README.md, and no other claim says it.
pub proof fn all_day_allows_any(move: Int, interval: Interval) {
  claim is_allowed(move, interval, shifts.all_day) == is_on_interval(move, interval)
}

proof fn first_move_decides(first: Int, interval: Interval, shift: Shift) {
  require first.floor_mod(interval * 60) == 0, shift.start <= first < shift.start + interval * 60
  claim (first - shift.start <= shift.length())
    == any move: Int { is_allowed(move, interval, shift) }

  no_multiple_is_near(first, interval)
}

// Each day's shift has the same allowed moves.
proof fn recurs_daily(move: Int, start: Int, interval: Interval, shift: Shift) {
  require start.floor_mod(86_400) == shift.start

  spec same = start + (move - start).floor_mod(86_400)
  claim if is_allowed(move, interval, shift) {
    is_on_interval(same, interval) and start <= same <= start + shift.length()
  }
}

proof fn gap_is_under_a_day(move: Int, limit: Int, rules: Rules) {
  require is_allowed(move, rules.interval, rules.shift)
  require allows_none(move + 1, limit, rules), allows_none(limit, move - 1, rules)
  claim (move - limit).abs() < 86_400

  prove is_allowed(move - 86_400, rules.interval, rules.shift)
  prove is_allowed(move + 86_400, rules.interval, rules.shift)
}

proof fn first_multiple_is_in_shift(first: Int, start: Int, rules: Rules) {
  require start.floor_mod(86_400) == rules.shift.start
  require first.floor_mod(rules.interval * 60) == 0, start <= first < start + rules.interval * 60
  claim is_in_shift(first, rules.shift)

  no_multiple_is_near(first, rules.interval)
  prove every move: Int {
    if is_allowed(move, rules.interval, rules.shift) { first <= start + rules.shift.length() }
  } by {
    recurs_daily(move, start, rules.interval, rules.shift)
  }
}

proof fn last_multiple_is_in_shift(last: Int, end: Int, rules: Rules) {
  require end.floor_mod(86_400) == rules.shift.end
  require last.floor_mod(rules.interval * 60) == 0, end - rules.interval * 60 < last <= end
  claim is_in_shift(last, rules.shift)

  start = end - rules.shift.length()
  no_multiple_is_near(last, rules.interval)
  prove every move: Int {
    if is_allowed(move, rules.interval, rules.shift) { start <= last }
  } by {
    recurs_daily(move, start, rules.interval, rules.shift)
  }
}

proof fn closest_leaves_no_one_short(delivery: Delivery, chain: [Pool], rules: Rules) {
  require is_closest(delivery, chain, rules)
  claim leaves_no_one_short(delivery, chain, rules.share)

  order = delivery.order
  pool = order.turnout.pool
  if delivery.timing is some(timing) {
    run = Run { chain, size: order.change.abs() }
    watch = Watch { threshold: threshold_of(order.change, rules.share), horizon: rules.horizon }
    lag = timing.arrives - timing.move
    prove every step: Int {
      (run.flow(pool + 1, step) >= watch.threshold) == (step >= lag)
    } by {
      if step >= lag { run.never_falls(pool + 1, lag, step) }
    }
  }
}
