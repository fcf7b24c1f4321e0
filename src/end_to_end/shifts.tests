// How --shift changes a plan. The tests of a wrong --shift are in options.tests.
import server/scenarios { CommandResult }
import ../main { highline, orders_header, quick_pools, refused, run_plan, with_tool }

test "keeps the moves within a day shift" with scenarios {
  rows = """
    turnout,change_ls,wanted
    Tail End,200,2027-06-14 04:00
    Tail End,-200,2027-06-15 08:00
    Orchard,150,2027-06-14 12:00
    Baker Ditch,-85,2027-06-14 18:00

    """
  stdout = """
    move                change      flow
    2027-06-13 18:00  +200 L/s  2200 L/s
    2027-06-14 09:15  +150 L/s  2350 L/s
    2027-06-14 14:45   -85 L/s  2265 L/s
    2027-06-15 06:00  -200 L/s  2065 L/s

    turnout        change            wanted              move              arrives
    Orchard      +150 L/s  2027-06-14 12:00  2027-06-14 09:15  2027-06-14 11:46:46
    Baker Ditch   -85 L/s  2027-06-14 18:00  2027-06-14 14:45  2027-06-14 18:09:43
    Tail End     +200 L/s  2027-06-14 04:00  2027-06-13 18:00  2027-06-14 01:28:07
    Tail End     -200 L/s  2027-06-15 08:00  2027-06-15 06:00  2027-06-15 10:31:06

    """
  options = "--flow 2000 --shift 06:00-18:00"
  with_tool(() => {
    expect run_plan(highline, rows, options) == CommandResult { stdout }
  })
}

test "orders that the shift brings together share a move, and one of zero has none" with scenarios {
  rows = """
    turnout,change_ls,wanted
    Ash,10,2027-06-14 06:30
    Ash,20,2027-06-14 18:00
    Birch,30,2027-06-14 18:30
    Birch,40,2027-06-14 21:00
    Ash,0,2027-06-15 02:00
    Ash,-10,2027-06-15 06:15
    Birch,-70,2027-06-15 03:00

    """
  stdout = """
    move               change     flow
    2027-06-14 06:15  +10 L/s  110 L/s
    2027-06-14 17:45  +90 L/s  200 L/s
    2027-06-15 06:15  -80 L/s  120 L/s

    turnout   change            wanted              move              arrives
    Ash      +10 L/s  2027-06-14 06:30  2027-06-14 06:15  2027-06-14 06:30:00
    Ash      +20 L/s  2027-06-14 18:00  2027-06-14 17:45  2027-06-14 18:00:00
    Ash        0 L/s  2027-06-15 02:00              none                 none
    Ash      -10 L/s  2027-06-15 06:15  2027-06-15 06:15  2027-06-15 06:30:00
    Birch    +30 L/s  2027-06-14 18:30  2027-06-14 17:45  2027-06-14 18:15:00
    Birch    +40 L/s  2027-06-14 21:00  2027-06-14 17:45  2027-06-14 18:15:00
    Birch    -70 L/s  2027-06-15 03:00  2027-06-15 06:15  2027-06-15 06:45:00

    """
  options = "--flow 100 --wave-speed 1 --shift 06:10-17:50"
  with_tool(() => {
    expect run_plan(quick_pools, rows, options) == CommandResult { stdout }
  })
}

test "keeps the moves within a shift over midnight, on a leap day" with scenarios {
  rows = """
    turnout,change_ls,wanted
    Ash,50,2028-02-29 00:15
    Birch,60,2028-02-29 09:00
    Ash,-50,2028-02-29 20:00
    Birch,-60,2028-03-01 00:00

    """
  stdout = """
    move               change     flow
    2028-02-29 00:00  +50 L/s   50 L/s
    2028-02-29 06:00  +60 L/s  110 L/s
    2028-02-29 22:00  -50 L/s   60 L/s
    2028-02-29 23:30  -60 L/s    0 L/s

    turnout   change            wanted              move              arrives
    Ash      +50 L/s  2028-02-29 00:15  2028-02-29 00:00  2028-02-29 00:15:00
    Ash      -50 L/s  2028-02-29 20:00  2028-02-29 22:00  2028-02-29 22:15:00
    Birch    +60 L/s  2028-02-29 09:00  2028-02-29 06:00  2028-02-29 06:30:00
    Birch    -60 L/s  2028-03-01 00:00  2028-02-29 23:30  2028-03-01 00:00:00

    """
  options = "--flow 0 --wave-speed 1 --every 30 --shift 22:00-06:00"
  with_tool(() => {
    expect run_plan(quick_pools, rows, options) == CommandResult { stdout }
  })
}

test "a shift may be one time each day, with the reference stepper" with scenarios {
  rows = """
    turnout,change_ls,wanted
    Sand Hollow,120,2027-12-31 16:00
    Tail End,300,2027-12-31 20:00
    Mill Lateral,-75,2027-12-31 23:00

    """
  stdout = """
    move                change     flow
    2027-12-31 07:00  +420 L/s  920 L/s
    2028-01-01 07:00   -75 L/s  845 L/s

    turnout         change            wanted              move              arrives
    Mill Lateral   -75 L/s  2027-12-31 23:00  2028-01-01 07:00  2028-01-01 07:28:47
    Sand Hollow   +120 L/s  2027-12-31 16:00  2027-12-31 07:00  2027-12-31 11:38:47
    Tail End      +300 L/s  2027-12-31 20:00  2027-12-31 07:00  2027-12-31 14:28:44

    """
  options = "--flow 500 --every 60 --shift 07:00-07:00 --stepper reference"
  with_tool(() => {
    expect run_plan(highline, rows, options) == CommandResult { stdout }
  })
}

test "a shift never makes a rise late or a cut early, though that move is nearer" with scenarios {
  rows = "{orders_header}Ash,50,2027-06-14 06:00\nAsh,-50,2027-06-14 18:30\n"
  stdout = """
    move               change    flow
    2027-06-13 18:00  +50 L/s  50 L/s
    2027-06-15 06:00  -50 L/s   0 L/s

    turnout   change            wanted              move              arrives
    Ash      +50 L/s  2027-06-14 06:00  2027-06-13 18:00  2027-06-13 18:15:00
    Ash      -50 L/s  2027-06-14 18:30  2027-06-15 06:00  2027-06-15 06:15:00

    """
  options = "--flow 0 --wave-speed 1 --shift 06:00-18:00"
  with_tool(() => {
    expect run_plan(quick_pools, rows, options) == CommandResult { stdout }
  })
}

test "the flow's limits apply to the moves in the shift, and not to those they replace"
    with scenarios {
  rows = """
    turnout,change_ls,wanted
    Orchard,300,2027-06-14 08:40
    Tail End,-300,2027-06-14 10:00

    """
  stdout = """
    move              change     flow
    2027-06-14 06:00   0 L/s  250 L/s

    turnout     change            wanted              move              arrives
    Orchard   +300 L/s  2027-06-14 08:40  2027-06-14 06:00  2027-06-14 08:32:13
    Tail End  -300 L/s  2027-06-14 10:00  2027-06-14 06:00  2027-06-14 10:30:54

    """
  options = "--flow 250 --shift 06:00-18:00"
  with_tool(() => {
    expect run_plan(highline, rows, options) == CommandResult { stdout }
  })
}

test "a flow that only the shift takes out of range is refused, at the new time" with scenarios {
  rows = "{orders_header}Ash,-5,2027-06-14 20:00\nAsh,5,2027-06-14 22:00\n"
  with_tool(() => {
    expect run_plan(quick_pools, rows, "--flow 1000000").exit_code == 0
    expect run_plan(quick_pools, rows, "--flow 1000000 --shift 06:00-18:00")
      == refused("the move at 2027-06-14 18:00 would take the headgate's flow above 1000000 L/s")
  })
}
