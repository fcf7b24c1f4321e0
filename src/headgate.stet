// Adds the orders up into the headgate's moves.
import ./calendar { Time }
import ./pools { Flow, FlowChange, max_flow }
import ./schedule { Delivery }

part proofs/totals

// The flow is the headgate's afterward.
pub data Move { at: Time, change: FlowChange, flow: Flow }

pub type Problem = too_low(at: Time) | too_high(at: Time)

Problem is Shown {
  fn text(self) -> Text {
    (at, limit) = match self {
      :too_low(at) => (at, "below 0")
      :too_high(at) => (at, "above {max_flow}")
    }

    "the move at {calendar.to_the_minute(at)} would take the headgate's flow {limit} L/s"
  }
}

// Returns a move for each time at which any order moves, earliest first.
pub fn moves(deliveries: [Delivery], first_flow: Flow) -> List<Move> {
  claim if succeeds {
    every later in 0..result.size {
      every sooner in 0..later { result[sooner].at < result[later].at }
    }
  }

  claim if succeeds {
    every at: Time {
      is_move_time(deliveries, at) == any move in result { move.at == at }
    }
  }

  claim if succeeds {
    every move in result {
      move.change == moved_at(deliveries, move.at)
        and move.flow == first_flow + moved_by(deliveries, move.at)
    }
  }

  // The flow is never out of range, whether or not the plan has a line for that time.
  claim if succeeds {
    every now: Int { 0 <= first_flow + moved_by(deliveries, now) <= max_flow }
  }

  // A refusal gives the first time at which it would be.
  claim if fails :too_low(at) {
    first_flow + moved_by(deliveries, at) < 0 and is_in_range_before(at, deliveries, first_flow)
  }

  claim if fails :too_high(at) {
    first_flow + moved_by(deliveries, at) > max_flow
      and is_in_range_before(at, deliveries, first_flow)
  }

  changes = change_by_time(deliveries)
  times = changes.keys().sorted()
  var found = List<Move>(), flow = first_flow
  spec var latest = -1
  proof nothing_moves_before_1970(deliveries, first_flow)
  for done, at in times {
    invariant latest == if done == 0 { -1 } else { times[done - 1] }
    invariant flow == first_flow + moved_by(deliveries, latest)
    invariant is_in_range_before(latest + 1, deliveries, first_flow)
    invariant found.size == done, every i in 0..done { found[i].at == times[i] }

    prove latest < at
    prove every other in times { other <= latest or other >= at }
    proof holds_until(deliveries, latest, at, first_flow)
    spec latest = at
    change = changes[at]
    if change < -flow { fail Problem.too_low(at) }
    if change > max_flow - flow { fail Problem.too_high(at) }
    flow += change
    found.push(Move { at, change, flow })
  }

  prove every other in times { other <= latest }
  proof holds_forever(deliveries, latest)
  found
}

fn change_by_time(deliveries: [Delivery]) -> Map<Time, Int> {
  claim every at: Time { result.has(at) == is_move_time(deliveries, at) }
  claim every at: Time { (result.get(at) else 0) == moved_at(deliveries, at) }

  var changes = Map<Time, Int>()
  for done, delivery in deliveries {
    invariant every at: Time { changes.has(at) == is_move_time(deliveries[..done], at) }
    invariant every at: Time { (changes.get(at) else 0) == moved_at(deliveries[..done], at) }

    timing = delivery.timing else continue
    edit total = changes.get_or_insert(timing.move, 0)
    total = total.checked_add(delivery.order.change) else panic("the orders fit in memory")
  }

  changes
}

spec fn is_move_time(deliveries: [Delivery], at: Int) -> Bool {
  any delivery in deliveries { delivery.timing is some(timing) and timing.move == at }
}

spec fn moved_at(deliveries: [Delivery], at: Int) -> Int {
  deliveries.sum(each => if each.timing is some(timing) and timing.move == at {
    each.order.change
  } else {
    0
  })
}

spec fn moved_by(deliveries: [Delivery], at: Int) -> Int {
  deliveries.sum(each => if each.timing is some(timing) and timing.move <= at {
    each.order.change
  } else {
    0
  })
}

spec fn is_in_range_before(end: Int, deliveries: [Delivery], first_flow: Flow) -> Bool {
  every now: Int {
    now >= end or 0 <= first_flow + moved_by(deliveries, now) <= max_flow
  }
}
