// Each order is timed alone, so a rise can move before a cut that was meant to come first. The
// farmer then gets more water, where a break was ordered.
import ./calendar { Time }
import ./orders { Order }
import ./schedule { Delivery }

// Returns the line of each cut that a rise at the same turnout overtakes, in the file's order. The
// deliveries go from the headgate down, and then by when they're wanted.
pub fn overtaken_cuts(deliveries: [Delivery]) -> List<Int> {
  earliest = earliest_rises(deliveries)
  var lines = List<Int>(), first_tied = 0
  for at, delivery in deliveries {
    // A rise that's wanted at the same time as a cut counts, even if it's listed before it.
    if not are_tied(deliveries[first_tied].order, delivery.order) { first_tied = at }
    timing = delivery.timing else continue
    if delivery.order.change < 0 and earliest[first_tied] is some(rise) and rise <= timing.move {
      lines.push(delivery.order.line)
    }
  }

  lines.sort()
  lines
}

// Returns, for each delivery, the earliest move of its turnout's rises from there on in the list.
fn earliest_rises(deliveries: [Delivery]) -> List<Time?> {
  var earliest = List<Time?>.filled(deliveries.size, none)
  for at, delivery in reverse deliveries {
    pool = delivery.order.turnout.pool
    if at + 1 < deliveries.size and deliveries[at + 1].order.turnout.pool == pool {
      earliest[at] = earliest[at + 1]
    }

    if delivery.order.change > 0 and delivery.timing is some(timing) {
      earliest[at] = min(timing.move, earliest[at] else timing.move)
    }
  }

  earliest
}

fn are_tied(order: Order, other: Order) -> Bool {
  order.turnout.pool == other.turnout.pool and order.wanted == other.wanted
}
