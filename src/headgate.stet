// Adds the orders up into the headgate's moves.
import ./calendar { Time }
import ./pools { Flow, FlowChange, max_flow }
import ./schedule { Delivery }

// The flow is the headgate's afterward.
pub data Move { at: Time, change: FlowChange, flow: Flow }

pub type Problem = too_low(at: Time) | too_high(at: Time)

Problem is Shown {
  fn text(self) -> Text {
    (at, limit) = match self {
      :too_low(at) => (at, "below 0")
      :too_high(at) => (at, "above {max_flow}")
    }

    "the move at {calendar.to_the_minute(at)} would take the headgate's flow {limit} L/s"
  }
}

// Returns a move for each time at which any order moves, earliest first.
pub fn moves(deliveries: [Delivery], first_flow: Flow) -> List<Move> {
  changes = change_by_time(deliveries)
  var found = List<Move>(), flow = first_flow
  for at in changes.keys().sorted() {
    change = changes[at]
    if change < -flow { fail Problem.too_low(at) }
    if change > max_flow - flow { fail Problem.too_high(at) }
    flow += change
    found.push(Move { at, change, flow })
  }

  found
}

fn change_by_time(deliveries: [Delivery]) -> Map<Time, Int> {
  var changes = Map<Time, Int>()
  for delivery in deliveries {
    timing = delivery.timing else continue
    edit total = changes.get_or_insert(timing.move, 0)
    total = total.checked_add(delivery.order.change) else panic("the orders fit in memory")
  }

  changes
}
