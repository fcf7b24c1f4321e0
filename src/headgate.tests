import ./samples { delivery }

test "orders that move together share a line, even if they cancel" {
  later = [7, 2].map(change => delivery(change, move: 120))
  canceling = [-50, 50].map(change => delivery(change, move: 60))
  expect moves([later[0], canceling[0], later[1], canceling[1]], 0)
    == [Move { at: 60, change: 0, flow: 0 }, Move { at: 120, change: 9, flow: 9 }]
}

test "an order of zero makes no line" { expect moves([delivery(0, move: 60)], 5) == [] }

test "the flow may get to its limits, and orders may pass them within one move" {
  expect moves([max_flow, max_flow, -max_flow].map(change => delivery(change, move: 60)), 0)
    == [Move { at: 60, change: max_flow, flow: max_flow }]
  expect moves([-max_flow, -max_flow, max_flow].map(change => delivery(change, move: 60)), max_flow)
    == [Move { at: 60, change: -max_flow, flow: 0 }]
}

test "the earliest flow out of range is refused, though a later move would mend it" {
  mended = [delivery(9, move: 180), delivery(-1, move: 120), delivery(-6, move: 60)]
  expect moves(mended, 5) fails :too_low(60)
  expect moves([delivery(-9, move: 120), delivery(1, move: 60)], max_flow) fails :too_high(60)
}

type FewTimes = Time where it < 4
type Tenths = Int where -10 <= it <= 10

test "each flow is the first plus all that has moved" (drawn: List<(FewTimes, Tenths)>) {
  first_flow = each(0, max_flow / 2, max_flow)
  orders = drawn.map(((at, tenths)) => (at, tenths * max_flow / 10))
  deliveries = orders.map(((at, change)) => delivery(change, move: at))
  var expected = List<Move>()
  for at in 0..4 {
    together = orders.filter(order => order.0 == at and order.1 != 0)
    if together.is_empty() { continue }
    flow = first_flow + orders.filter(order => order.0 <= at).sum(order => order.1)
    if not 0 <= flow <= max_flow {
      problem = if flow < 0 { Problem.too_low(at) } else { Problem.too_high(at) }
      _ = moves(deliveries, first_flow) catch e {
        expect e == problem
        return
      }

      panic("a flow out of range was accepted")
    }

    expected.push(Move { at, change: together.sum(order => order.1), flow })
  }

  expect moves(deliveries, first_flow) == expected
}
