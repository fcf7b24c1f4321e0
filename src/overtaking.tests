import ./canal { Turnout }
import ./pools { FlowChange }
import ./schedule { Timing }

// The times are in seconds from some moment in 2004.
fn delivery(line: Int, change: FlowChange, wanted: u8, move: u8, pool: Size = 0) -> Delivery {
  (wanted_at, move_at) = ((1 << 30) + Int(wanted), (1 << 30) + Int(move))
  Delivery {
    order: Order { line, turnout: Turnout { name: "T{pool}", pool }, change, wanted: wanted_at },
    timing: if change == 0 { none } else { Timing { move: move_at, arrives: move_at + 1 } },
  }
}

test "a rise overtakes a cut if it moves before it, or with it" {
  cut = delivery(2, -5, wanted: 20, move: 10)
  expect overtaken_cuts([cut, delivery(3, 1, wanted: 30, move: each(9, 10))]) == [2]
  expect overtaken_cuts([cut, delivery(3, 1, wanted: 30, move: 11)]) == []
}

test "a rise that's wanted with the cut counts, in either order, but not one that's sooner" {
  cut = delivery(4, -5, wanted: 20, move: 10)
  nothing = delivery(3, 0, wanted: 20, move: 0)
  expect overtaken_cuts([delivery(2, 5, wanted: 20, move: 5), nothing, cut]) == [4]
  expect overtaken_cuts([cut, delivery(5, 5, wanted: 20, move: 5)]) == [4]
  expect overtaken_cuts([delivery(2, 5, wanted: 19, move: 5), nothing, cut]) == []
}

test "only a rise at the same turnout overtakes a cut" {
  cut = delivery(3, -5, wanted: 20, move: 10, pool: 1)
  expect overtaken_cuts([delivery(2, 5, wanted: 20, move: 5, pool: 0), cut]) == []
  expect overtaken_cuts([cut, delivery(4, 5, wanted: 20, move: 5, pool: 2)]) == []
  expect overtaken_cuts([cut, delivery(4, each(0, -5), wanted: 30, move: 5, pool: 1)]) == []
}

test "each overtaken cut is listed once, in the file's order, and not only by the next rise" {
  expect overtaken_cuts([
    delivery(9, -5, wanted: 20, move: 10),
    delivery(2, -5, wanted: 21, move: 11),
    delivery(3, 1, wanted: 22, move: 12),
    delivery(4, 9, wanted: 23, move: 8),
    delivery(5, 9, wanted: 24, move: 9),
  ]) == [2, 9]
}
