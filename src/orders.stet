// Reads the water orders from CSV, which has a row for each.
import csv
import ./calendar { Wanted }
import ./canal { Canal, Turnout }
import ./pools { FlowChange }
import ./sheet { Mistake }

// The line is its row's, in the file.
pub data Order { line: Int, turnout: Turnout, change: FlowChange, wanted: Wanted }

data Row { turnout: Text?, change: FlowChange, wanted: Text }

Row is csv.Csv { change as "change_ls" }

// An export that failed may leave an empty file, which mustn't pass for a day with no orders.
pub data EmptyFile {}

EmptyFile is Shown {
  fn text(self) -> LogLine { "the file is empty, without even a header" }
}

type TurnoutsByName = Map<Text, List<Turnout>>

pub fn parse(text: Str, canal: Canal) -> List<Order> {
  // Each row that's read becomes the next order, for the only turnout that has its name.
  claim if succeeds { are_made_of(result, read_row.calls, canal) }
  claim if succeeds {
    every order in result { order.turnout.pool < canal.chain.size }
  }

  by_name = canal.turnouts.group_by(turnout => turnout.name)
  var orders = List<Order>(), reader = sheet.reader()
  for line in text.lines() {
    invariant are_made_of(orders, read_row.calls, canal)

    if sheet.add_line<Row>(edit reader, line) {
      orders.push(order_of(read_row(reader), reader.line, by_name))
    }
  }

  if reader.names.is_empty() { fail EmptyFile {} }
  orders
}

spec fn are_made_of(orders: [Order], reads: [CallOf<read_row>], canal: Canal) -> Bool {
  orders.size == reads.size and every at, order in orders {
    reads[at].result is some(row)
      and row.turnout == order.turnout.name
      and row.change == order.change
      and calendar.parse(row.wanted) == order.wanted
      and canal.turnouts.filter(each => each.name == order.turnout.name) == [order.turnout]
      and order.turnout.pool < canal.chain.size
  }
}

fn read_row(reader: csv.LineReader) -> Row {
  row = sheet.decode<Row>(reader, whole_columns: ["change_ls"])
  Row { ..row, turnout: sheet.name_in(row.turnout) }
}

fn order_of(row: Row, line: Int, by_name: TurnoutsByName) -> Order {
  name = row.turnout else fail Mistake { line, problem: "turnout: can't be blank" }
  named = by_name.get(name)
    else fail Mistake { line, problem: "turnout: no turnout of the canal has this name" }
  [turnout] = named
    else fail Mistake { line, problem: "turnout: several turnouts of the canal have this name" }
  wanted = calendar.parse(row.wanted)
    else fail Mistake { line, problem: "wanted: must be YYYY-MM-DD HH:MM, in 2000 to 2099" }
  Order { line, turnout, change: row.change, wanted }
}
