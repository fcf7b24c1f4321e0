// Reads the water orders from CSV, which has a row for each.
import csv
import ./calendar { Wanted }
import ./canal { Canal, Turnout }
import ./pools { FlowChange }
import ./sheet { Mistake, NameCell }

// The line is its row's, in the file.
pub data Order { line: Int, turnout: Turnout, change: FlowChange, wanted: Wanted }

data OrderRow { turnout: NameCell, change: FlowChange, wanted: Text }

OrderRow is csv.Csv { change as "change_ls" }

// An export that failed may leave an empty file, which mustn't pass for a day with no orders.
pub data EmptyFile {}

EmptyFile is Shown {
  fn text(self) -> LogLine { "the file is empty, without even a header" }
}

type TurnoutsByName = Map<Text, List<Turnout>>

pub fn parse(text: Str, canal: Canal) -> List<Order> {
  // Each row that's read becomes the next order, for the only turnout that has its name.
  claim if succeeds { are_made_of(result, sheet.decode<OrderRow>.calls, canal) }
  claim if succeeds {
    every order in result { order.turnout.pool < canal.chain.size }
  }

  by_name = canal.turnouts.group_by(turnout => turnout.name)
  var rows = sheet.open<OrderRow>(text) else fail EmptyFile {}
  var orders = List<Order>()
  while rows.next_row() is some(row) {
    invariant are_made_of(orders, sheet.decode<OrderRow>.calls, canal)

    orders.push(order_of(row, rows.line(), by_name))
  }

  orders
}

spec fn are_made_of(
  orders: [Order],
  reads: [CallOf<sheet.decode<OrderRow>>],
  canal: Canal,
) -> Bool {
  orders.size == reads.size and every at, order in orders {
    reads[at].result is some(row)
      and row.turnout.name == order.turnout.name
      and row.change == order.change
      and calendar.parse(row.wanted) == order.wanted
      and canal.turnouts.filter(each => each.name == order.turnout.name) == [order.turnout]
      and order.turnout.pool < canal.chain.size
  }
}

fn order_of(row: OrderRow, line: Int, by_name: TurnoutsByName) -> Order {
  name = row.turnout.name else fail Mistake { line, problem: "turnout: can't be blank" }
  named = by_name.get(name)
    else fail Mistake { line, problem: "turnout: no turnout of the canal has this name" }
  [turnout] = named
    else fail Mistake { line, problem: "turnout: several turnouts of the canal have this name" }
  wanted = calendar.parse(row.wanted)
    else fail Mistake { line, problem: "wanted: must be YYYY-MM-DD HH:MM, in 2000 to 2099" }
  Order { line, turnout, change: row.change, wanted }
}
