// Each order is timed alone, so a rise can move before a cut that was meant to come first. The
// farmer then gets more water, where a break was ordered.
import ./calendar { Time }
import ./orders { Order }
import ./schedule { Delivery }

// Returns the line of each cut that a rise at the same turnout overtakes, in the file's order.
pub fn overtaken_cuts(deliveries: [Delivery]) -> List<Int> {
  proved require is_by_turnout_and_time(deliveries)
  claim result.is_sorted(), is_permutation(result, overtaken_lines(deliveries, deliveries))

  earliest = earliest_rises(deliveries)
  var lines = List<Int>(), first_tied = 0
  for at, delivery in deliveries {
    invariant lines == overtaken_lines(deliveries[..at], deliveries)
    invariant 0 <= first_tied <= max(at - 1, 0)
    invariant every i in first_tied..at {
      are_tied(deliveries[first_tied].order, deliveries[i].order)
    }

    invariant first_tied == 0
      or not are_tied(deliveries[first_tied - 1].order, deliveries[first_tied].order)

    // A rise that's wanted at the same time as a cut counts, even if it's listed before it.
    if not are_tied(deliveries[first_tied].order, delivery.order) { first_tied = at }
    timing = delivery.timing else continue
    if delivery.order.change < 0 and earliest[first_tied] is some(rise) and rise <= timing.move {
      lines.push(delivery.order.line)
    }
  }

  lines.sort()
  lines
}

// Returns, for each delivery, the earliest move of its turnout's rises from there on in the list.
fn earliest_rises(deliveries: [Delivery]) -> List<Time?> {
  proved require is_by_turnout_and_time(deliveries)
  claim result.size == deliveries.size
  claim every at in 0..deliveries.size { is_earliest_rise(result[at], at, deliveries) }

  var earliest = List<Time?>.filled(deliveries.size, none)
  for at, delivery in reverse deliveries {
    // The entries are filled in from the end, each from the one after it.
    invariant every i in 0..at { earliest[i] is none }

    // Those that have been filled in are right.
    invariant every i in at..deliveries.size { is_earliest_rise(earliest[i], i, deliveries) }

    pool = delivery.order.turnout.pool
    if at + 1 < deliveries.size and deliveries[at + 1].order.turnout.pool == pool {
      earliest[at] = earliest[at + 1]
    }

    if delivery.order.change > 0 and delivery.timing is some(timing) {
      earliest[at] = min(timing.move, earliest[at] else timing.move)
    }
  }

  earliest
}

fn are_tied(order: Order, other: Order) -> Bool {
  order.turnout.pool == other.turnout.pool and order.wanted == other.wanted
}

spec fn overtaken_lines(among: [Delivery], deliveries: [Delivery]) -> [Int] {
  among.filter(cut => is_overtaken(cut, deliveries)).map(cut => cut.order.line)
}

spec fn is_overtaken(cut: Delivery, deliveries: [Delivery]) -> Bool {
  cut.order.change < 0 and cut.timing is some(timing) and any rise in deliveries {
    rise_move(rise, cut.order.turnout.pool) is some(move)
      and rise.order.wanted >= cut.order.wanted
      and move <= timing.move
  }
}

// Returns the delivery's move, if it's a rise at this pool's turnout.
spec fn rise_move(delivery: Delivery, pool: Size) -> Time? {
  if delivery.order.change <= 0 or delivery.order.turnout.pool != pool { return none }
  (try delivery.timing).move
}

spec fn is_earliest_rise(found: Time?, from: Int, deliveries: [Delivery]) -> Bool {
  require 0 <= from < deliveries.size

  pool = deliveries[from].order.turnout.pool
  (found is none or any i in from..deliveries.size { rise_move(deliveries[i], pool) == found })
    and every i in from..deliveries.size {
      if rise_move(deliveries[i], pool) is some(move) { found is some(least) and least <= move }
    }
}

spec fn is_by_turnout_and_time(deliveries: [Delivery]) -> Bool {
  every later in 0..deliveries.size {
    every sooner in 0..later {
      (first, second) = (deliveries[sooner].order, deliveries[later].order)
      first.turnout.pool < second.turnout.pool
        or first.turnout.pool == second.turnout.pool and first.wanted <= second.wanted
    }
  }
}
