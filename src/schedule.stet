// Works back from when each order is wanted to when the headgate has to move for it.
import parallel
import ./calendar { Time, minutes_per_day, seconds_per_minute }
import ./lag_table { Stepper }
import ./orders { Order }
import ./pools { FlowChange, Pool, Step, Threshold, Watch, unpack }

// The percentage of an order that its farmer needs.
pub type Share = Int where 50 <= it <= 100

// The minutes between the times at which the headgate may move.
pub type Interval = Int
  where 1 <= it <= minutes_per_day and minutes_per_day % it == 0, "must divide 1440"

pub data Rules { share: Share, interval: Interval, horizon: Step, stepper: Stepper }

// An order of zero has no timing.
pub data Delivery { order: Order, timing: Timing? }
pub data Timing { move: Time, arrives: Time }

pub data BeyondHours { line: Int }

BeyondHours is Shown {
  fn text(self) -> LogLine { "the order's lag is beyond --hours, on line {@line}" }
}

// Returns the orders from the headgate down, then by when they're wanted, then as they came.
pub fn build(chain: [Pool], orders: [Order], rules: Rules) -> List<Delivery> {
  proved require every order in orders { order.turnout.pool < chain.size }

  // Routing is nearly all of the work, and orders for the same change can share it.
  changes = distinct_changes(orders)
  columns = parallel.map(changes, change => {
    watch = Watch { threshold: threshold(change, rules.share), horizon: rules.horizon }
    copy lag_table.build(rules.stepper, chain, [change], watch).packed_column(change)
  })

  var deliveries = List<Delivery>()
  for order in orders {
    if order.change == 0 {
      deliveries.push(Delivery { order, timing: none })
      continue
    }

    lags = columns[changes.partition_point(change => change < order.change)]
    lag = unpack(lags[order.turnout.pool]) else fail BeyondHours { line: order.line }
    deliveries.push(Delivery { order, timing: closest_timing(order, lag, rules.interval) })
  }

  deliveries.sort_by(delivery => (delivery.order.turnout.pool, delivery.order.wanted))
  deliveries
}

type Change = FlowChange where it != 0

fn distinct_changes(orders: [Order]) -> List<Change> {
  var changes = List<Change>()
  for order in orders {
    if order.change != 0 { changes.push(order.change) }
  }

  changes.sort()
  changes.dedup()
  changes
}

// A rise has arrived once the farmer has the need, and a cut once the farmer no longer has it.
fn threshold(change: Change, share: Share) -> Threshold {
  need = (change.abs() * share).ceil_div(100)
  if change > 0 { need } else { change.abs() - need + 1 }
}

// An interval divides a day, so its multiples since 1970 are its multiples from each midnight.
fn closest_timing(order: Order, lag: Step, interval: Interval) -> Timing {
  seconds = interval * seconds_per_minute
  exact = order.wanted - lag
  move = if order.change > 0 { exact - exact % seconds } else { exact.round_up(seconds) }
  Timing { move, arrives: move + lag }
}
