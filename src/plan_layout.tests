import ./canal { Turnout }
import ./orders { Order }
import ./schedule { Timing }

test "with no orders there are only the headings" {
  expect render([], []) == "move  change  flow\n\nturnout  change  wanted  move  arrives\n"
}

test "names are lined up by their width, and can't break the table" {
  wanted = calendar.parse("2027-06-14 08:00") else panic("that's a time")
  rise = Order { line: 2, turnout: Turnout { name: "水門", pool: 0 }, change: 40, wanted }
  zero = Order { line: 3, turnout: Turnout { name: "a\n\u{1b}b", pool: 1 }, change: 0, wanted }
  timing = Timing { move: wanted - 900, arrives: wanted - 55 }
  expect render(
    [Move { at: timing.move, change: 40, flow: 1040 }],
    [Delivery { order: rise, timing }, Delivery { order: zero, timing: none }],
  ) == """
    move               change      flow
    2027-06-14 07:45  +40 L/s  1040 L/s

    turnout   change            wanted              move              arrives
    水門     +40 L/s  2027-06-14 08:00  2027-06-14 07:45  2027-06-14 07:59:05
    a\u{fffd}\u{fffd}b       0 L/s  2027-06-14 08:00              none                 none

    """
}
