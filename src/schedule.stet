// Works back from when each order is wanted to when the headgate has to move for it.
import parallel
import ./calendar { Before2100, Time, minutes_per_day, seconds_per_minute }
import ./lag { Lag, PackedLag, Threshold, Watch, unpack }
import ./lag_table { Stepper }
import ./model { Run }
import ./orders { Order }
import ./pools { FlowChange, Pool, Step }
import ./shifts { Shift }

part proofs/schedule_spec, proofs/timings

// The percentage of an order that its farmer needs.
pub type Share = Int where 50 <= it <= 100

// The minutes between the times at which the headgate may move.
pub type Interval = Int
  where 1 <= it <= minutes_per_day and minutes_per_day % it == 0, "must divide 1440"

pub data Rules { share: Share, interval: Interval, shift: Shift, horizon: Step, stepper: Stepper }
  where allows_a_move(interval, shift)

pub fn allows_a_move(interval: Interval, shift: Shift) -> Bool {
  claim result == any move: Int { is_allowed(move, interval, shift) }

  first = shift.start.round_up(interval * seconds_per_minute)
  proof first_move_decides(first, interval, shift)
  first - shift.start <= shift.length()
}

// An order of zero has no timing.
pub data Delivery { order: Order, timing: Timing? }
pub data Timing { move: Time, arrives: Time }

pub data BeyondHours { line: Int }

BeyondHours is Shown {
  fn text(self) -> LogLine { "the order's lag is beyond --hours, on line {@line}" }
}

// Returns the orders from the headgate down, then by when they're wanted, then as in the file.
pub fn build(chain: [Pool], orders: [Order], rules: Rules) -> List<Delivery> {
  proved require every order in orders { order.turnout.pool < chain.size }
  claim fails == any order in orders { is_beyond_horizon(order, chain, rules) }
  claim if fails BeyondHours { line } {
    any order in orders {
      order.line == line and is_beyond_horizon(order, chain, rules)
    }
  }

  claim if succeeds {
    is_permutation(result.map(delivery => delivery.order), orders)
  }

  claim if succeeds {
    every delivery in result { is_closest(delivery, chain, rules) }
  }

  claim if succeeds {
    every delivery in result { leaves_no_one_short(delivery, chain, rules.share) }
  }

  claim if succeeds {
    every delivery in result {
      if delivery.timing is some(timing) { is_in_shift(timing.move, rules.shift) }
    }
  }

  claim if succeeds {
    every delivery in result { keeps_move_in_shift(delivery, rules) }
  }

  claim if succeeds {
    every later in 0..result.size {
      every sooner in 0..later {
        not is_listed_before(result[later].order, result[sooner].order)
      }
    }
  }

  var deliveries = time_each(chain, orders, rules)
  deliveries.sort_by(delivery => {
    (delivery.order.turnout.pool, delivery.order.wanted, delivery.order.line)
  })

  prove every delivery in deliveries { leaves_no_one_short(delivery, chain, rules.share) } by {
    closest_leaves_no_one_short(delivery, chain, rules)
  }

  deliveries
}

fn time_each(chain: [Pool], orders: [Order], rules: Rules) -> List<Delivery> {
  proved require every order in orders { order.turnout.pool < chain.size }
  claim fails == any order in orders { is_beyond_horizon(order, chain, rules) }
  claim if fails BeyondHours { line } {
    any order in orders {
      order.line == line and is_beyond_horizon(order, chain, rules)
    }
  }

  claim if succeeds { result.map(delivery => delivery.order) == orders }
  claim if succeeds {
    every delivery in result { is_closest(delivery, chain, rules) }
  }

  // Routing is nearly all of the work, and orders for the same change can share it.
  changes = distinct_changes(orders)
  columns = parallel.map(changes, change => lags_for(change, chain, rules))

  var deliveries = List<Delivery>()
  for done, order in orders {
    invariant deliveries.map(delivery => delivery.order) == orders[..done]
    invariant every delivery in deliveries { is_closest(delivery, chain, rules) }

    if order.change == 0 {
      deliveries.push(Delivery { order, timing: none })
      continue
    }

    lags = columns[changes.partition_point(change => change < order.change)]
    lag = unpack(lags[order.turnout.pool]) else fail BeyondHours { line: order.line }
    deliveries.push(Delivery { order, timing: closest_timing(order, lag, rules) })
  }

  deliveries
}

fn lags_for(change: Change, chain: [Pool], rules: Rules) -> List<PackedLag> {
  claim result.size == chain.size
  claim every pool in 0..chain.size {
    unpack(result[pool]) == table_lag(change, pool, chain, rules)
  }

  watch = Watch { threshold: threshold(change, rules.share), horizon: rules.horizon }
  copy lag_table.build(rules.stepper, chain, [change], watch).packed_column(change)
}

type Change = FlowChange where it != 0

fn distinct_changes(orders: [Order]) -> List<Change> {
  claim result.is_sorted(), every order in orders { order.change == 0 or result.has(order.change) }

  var changes = List<Change>()
  for order in orders {
    if order.change != 0 { changes.push(order.change) }
  }

  changes.sort()
  changes.dedup()
  changes
}

// A rise has arrived once the farmer has the need, and a cut once the farmer no longer has it.
fn threshold(change: Change, share: Share) -> Threshold {
  claim result == threshold_of(change, share)

  need = (change.abs() * share).ceil_div(100)
  if change > 0 { need } else { change.abs() - need + 1 }
}

// A rise that's outside the shift goes back to the last one, and a cut waits for the next, even if
// the other would be nearer. That one would leave the farmer short.
fn closest_timing(order: Order, lag: Step, rules: Rules) -> Timing {
  claim result.is_closest(order, lag, rules.interval, rules.shift)

  exact = order.wanted - lag
  move = if order.change > 0 { latest_move(exact, rules) } else { earliest_move(exact, rules) }
  proof gap_is_under_a_day(move, exact, rules)
  Timing { move, arrives: move + lag }
}

// An interval divides a day, so its multiples since 1970 are its multiples from each midnight.
fn latest_move(limit: Before2100, rules: Rules) -> Int {
  claim result <= limit, is_allowed(result, rules.interval, rules.shift)
  claim allows_none(result + 1, limit, rules)

  seconds = rules.interval * seconds_per_minute
  usual = limit - limit.floor_mod(seconds)
  proof no_multiple_is_near(usual, rules.interval)
  if rules.shift.includes(usual) { return usual }
  end = rules.shift.last_end(usual)
  move = end - end.floor_mod(seconds)
  proof no_multiple_is_near(move, rules.interval)
  proof last_multiple_is_in_shift(move, end, rules)
  move
}

fn earliest_move(limit: Before2100, rules: Rules) -> Int {
  claim result >= limit, is_allowed(result, rules.interval, rules.shift)
  claim allows_none(limit, result - 1, rules)

  seconds = rules.interval * seconds_per_minute
  usual = limit.round_up(seconds)
  proof no_multiple_is_near(usual, rules.interval)
  if rules.shift.includes(usual) { return usual }
  start = rules.shift.next_start(usual)
  move = start.round_up(seconds)
  proof no_multiple_is_near(move, rules.interval)
  proof first_multiple_is_in_shift(move, start, rules)
  move
}
