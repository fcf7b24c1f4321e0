import ./canal { Turnout }
import ./orders { Order }
import ./schedule { Timing }

fn delivery(move: Time, change: FlowChange) -> Delivery {
  order = Order { line: 2, turnout: Turnout { name: "Ash", pool: 0 }, change, wanted: 1 << 30 }
  Delivery { order, timing: if change == 0 { none } else { Timing { move, arrives: move + 1 } } }
}

test "orders that move together share a line, even if they cancel" {
  expect moves([delivery(120, 7), delivery(60, -50), delivery(120, 2), delivery(60, 50)], 0)
    == [Move { at: 60, change: 0, flow: 0 }, Move { at: 120, change: 9, flow: 9 }]
}

test "an order of zero makes no line" { expect moves([delivery(60, 0)], 5) == [] }

test "the flow may get to its limits, and orders may pass them within one move" {
  expect moves([max_flow, max_flow, -max_flow].map(change => delivery(60, change)), 0)
    == [Move { at: 60, change: max_flow, flow: max_flow }]
  expect moves([-max_flow, -max_flow, max_flow].map(change => delivery(60, change)), max_flow)
    == [Move { at: 60, change: -max_flow, flow: 0 }]
}

test "the earliest flow out of range is refused, though a later move would mend it" {
  expect moves([delivery(180, 9), delivery(120, -1), delivery(60, -6)], 5) fails :too_low(60)
  expect moves([delivery(120, -9), delivery(60, 1)], max_flow) fails :too_high(60)
}

type FewTimes = Time where it < 4
type Tenths = Int where -10 <= it <= 10

test "each flow is the first plus all that has moved" (drawn: List<(FewTimes, Tenths)>) {
  first_flow = each(0, max_flow / 2, max_flow)
  orders = drawn.map(((at, tenths)) => (at, tenths * max_flow / 10))
  deliveries = orders.map(((at, change)) => delivery(at, change))
  var expected = List<Move>()
  for at in 0..4 {
    together = orders.filter(order => order.0 == at and order.1 != 0)
    if together.is_empty() { continue }
    flow = first_flow + orders.filter(order => order.0 <= at).sum(order => order.1)
    if not 0 <= flow <= max_flow {
      problem = if flow < 0 { Problem.too_low(at) } else { Problem.too_high(at) }
      _ = moves(deliveries, first_flow) catch e {
        expect e == problem
        return
      }

      panic("a flow out of range was accepted")
    }

    expected.push(Move { at, change: together.sum(order => order.1), flow })
  }

  expect moves(deliveries, first_flow) == expected
}
