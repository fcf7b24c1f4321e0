// Lays a plan out for people to read.
import unicode
import ./calendar { to_the_minute, to_the_second }
import ./flow_text { change_text }
import ./headgate { Move }
import ./schedule { Delivery }

pub fn render(moves: [Move], deliveries: [Delivery]) -> Text {
  first = aligned(["move", "change", "flow"], moves.map(move => move_cells(move)))
  second = aligned(
    ["turnout", "change", "wanted", "move", "arrives"],
    deliveries.map(delivery => delivery_cells(delivery)),
  )
  "{first}\n{second}"
}

fn move_cells(move: Move) -> List<Text> {
  [to_the_minute(move.at), change_text(move.change), "{move.flow} L/s"]
}

fn delivery_cells(delivery: Delivery) -> List<Text> {
  Delivery { order, timing } = delivery
  [
    order.turnout.name,
    change_text(order.change),
    to_the_minute(order.wanted),
    timing.map(known => to_the_minute(known.move)) else "none",
    timing.map(known => to_the_second(known.arrives)) else "none",
  ]
}

// As in the lag table, only the first column is aligned on the left.
fn aligned(take headings: List<Text>, take rows: List<List<Text>>) -> Text {
  require headings.size > 0

  alignments = [unicode.Align.left] + List.filled(headings.size - 1, unicode.Align.right)
  rows.insert(0, headings)
  unicode.format_table(rows, alignments)
}
