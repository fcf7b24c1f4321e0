// What the plan command prints, and which plans it refuses.
import server/scenarios { CommandResult, run_command, write_file }
import ../main { highline, orders_header, quick_pools, refused, run_plan, two_pools, with_tool }

test "plans the moves for a day's rises and cuts" with scenarios {
  rows = """
    turnout,change_ls,wanted
    Tail End,200,2027-06-14 08:00
    Tail End,-200,2027-06-15 08:00
    Orchard,150,2027-06-14 06:00
    Baker Ditch,-85,2027-06-14 18:00
    Mill Lateral,5,2027-06-14 07:00

    """
  stdout = """
    move                change      flow
    2027-06-14 00:30  +200 L/s  2200 L/s
    2027-06-14 03:15  +150 L/s  2350 L/s
    2027-06-14 05:45    +5 L/s  2355 L/s
    2027-06-14 14:45   -85 L/s  2270 L/s
    2027-06-15 03:30  -200 L/s  2070 L/s

    turnout         change            wanted              move              arrives
    Mill Lateral    +5 L/s  2027-06-14 07:00  2027-06-14 05:45  2027-06-14 06:55:20
    Orchard       +150 L/s  2027-06-14 06:00  2027-06-14 03:15  2027-06-14 05:46:46
    Baker Ditch    -85 L/s  2027-06-14 18:00  2027-06-14 14:45  2027-06-14 18:09:43
    Tail End      +200 L/s  2027-06-14 08:00  2027-06-14 00:30  2027-06-14 07:58:07
    Tail End      -200 L/s  2027-06-15 08:00  2027-06-15 03:30  2027-06-15 08:01:06

    """
  with_tool(() => {
    expect run_plan(highline, rows, "--flow 2000") == CommandResult { stdout }
  })
}

test "plans orders that tie, cancel or are for nothing, across a leap day" with scenarios {
  rows = """
    turnout,change_ls,wanted
    Birch,100,2028-03-01 00:00
    Birch,30,2028-03-01 06:14
    Ash,-40,2028-03-01 12:00
    Ash,-20,2028-03-01 12:01
    Ash,0,2028-03-01 12:00
    Ash,-100,2028-02-29 23:45

    """
  stdout = """
    move               change    flow
    2028-02-29 23:30    0 L/s  30 L/s
    2028-03-01 05:30  +30 L/s  60 L/s
    2028-03-01 11:45  -40 L/s  20 L/s
    2028-03-01 12:00  -20 L/s   0 L/s

    turnout    change            wanted              move              arrives
    Ash      -100 L/s  2028-02-29 23:45  2028-02-29 23:30  2028-02-29 23:45:00
    Ash       -40 L/s  2028-03-01 12:00  2028-03-01 11:45  2028-03-01 12:00:00
    Ash         0 L/s  2028-03-01 12:00              none                 none
    Ash       -20 L/s  2028-03-01 12:01  2028-03-01 12:00  2028-03-01 12:15:00
    Birch    +100 L/s  2028-03-01 00:00  2028-02-29 23:30  2028-03-01 00:00:00
    Birch     +30 L/s  2028-03-01 06:14  2028-03-01 05:30  2028-03-01 06:00:00

    """
  with_tool(() => {
    expect run_plan(quick_pools, rows, "--flow 30 --wave-speed 1") == CommandResult { stdout }
  })
}

test "plans orders from standard input, with the reference stepper" with scenarios {
  rows = """
    farm,wanted,turnout,change_ls
    "Plot 4, north",2000-01-01 06:00, Tail End ,+333

    Plot 9,2000-01-01 09:00,"Sand Hollow",-75
    ,2000-01-01 10:00,Orchard,120

    """
  stdout = """
    move                change     flow
    2000-01-01 00:00  +333 L/s  333 L/s
    2000-01-01 06:00   +45 L/s  378 L/s

    turnout        change            wanted              move              arrives
    Orchard      +120 L/s  2000-01-01 10:00  2000-01-01 06:00  2000-01-01 07:40:01
    Sand Hollow   -75 L/s  2000-01-01 09:00  2000-01-01 06:00  2000-01-01 09:21:56
    Tail End     +333 L/s  2000-01-01 06:00  2000-01-01 00:00  2000-01-01 05:41:48

    """
  with_tool(() => {
    write_file("canal.csv", highline)
    options = "--flow 0 --share 50 --every 360 --stepper reference"
    expect run_command("plan canal.csv - {options}", input: rows) == CommandResult { stdout }
  })
}

test "plans for a canal from standard input, up to the highest flow" with scenarios {
  rows = """
    turnout,change_ls,wanted
    Baker Ditch,400,2027-07-01 12:00
    Baker Ditch,-400,2027-07-02 12:00

    """
  stdout = """
    move                change         flow
    2027-07-01 03:21  +400 L/s  1000000 L/s
    2027-07-02 09:15  -400 L/s   999600 L/s

    turnout        change            wanted              move              arrives
    Baker Ditch  +400 L/s  2027-07-01 12:00  2027-07-01 03:21  2027-07-01 11:59:36
    Baker Ditch  -400 L/s  2027-07-02 12:00  2027-07-02 09:15  2027-07-02 12:00:25

    """
  with_tool(() => {
    write_file("orders.csv", rows)
    options = "--flow 999600 --share 100 --every 1"
    expect run_command("plan - orders.csv {options}", input: highline) == CommandResult { stdout }
  })
}

test "a plan with no orders has only its headings" with scenarios {
  with_tool(() => {
    expect run_plan(highline, orders_header, "--flow 0")
      == CommandResult { stdout: "move  change  flow\n\nturnout  change  wanted  move  arrives\n" }
  })
}

test "a header between empty lines is a day with no orders" with scenarios {
  with_tool(() => {
    write_file("canal.csv", quick_pools)
    expect run_command("plan canal.csv - --flow 0", input: "\nwanted,note,change_ls,turnout\n\n")
      == CommandResult { stdout: "move  change  flow\n\nturnout  change  wanted  move  arrives\n" }
  })
}

test "an empty orders file exits with 1, and says that it's the orders" with scenarios {
  refusal = refused("in the orders, the file is empty, without even a header")
  with_tool(() => {
    expect run_plan(quick_pools, "\n\n", "--flow 500") == refusal
    expect run_command("plan canal.csv - --flow 500", input: "") == refusal
  })
}

test "a mistake in the orders exits with 1, and says that it's there" with scenarios {
  rows = "{orders_header}Birch,50,2027-06-14 09:00\nAsh,50,2027-06-14 09:00\n"
  with_tool(() => {
    expect run_plan("{quick_pools}Ash,899,1,1\n", rows, "--flow 500")
      == refused("in the orders, turnout: several turnouts of the canal have this name, on line 3")
    expect run_plan(quick_pools, "{rows}Ash,0.5,2027-06-14 09:00", "--flow 500")
      == refused("in the orders, change_ls: must be a whole number, on line 4")
    expect run_plan(quick_pools, "{rows}Ash", "--flow 500")
      == refused("in the orders, a row has a different number of cells than the header, on line 4")
    write_file("latin1.csv", [u8(0xf1)])
    expect run_command("plan canal.csv latin1.csv --flow 0")
      == refused("the orders' file isn't UTF-8")
  })
}

test "a lag beyond the hours exits with 1, and gives the order's line" with scenarios {
  rows = """
    turnout,change_ls,wanted
    Orchard,200,2027-06-14 09:00
    Tail End,-200,2027-06-14 09:00
    Tail End,200,2027-06-15 09:00

    """
  with_tool(() => {
    expect run_plan(highline, rows, "--flow 500 --hours 6")
      == refused("in the orders, the order's lag is beyond --hours, on line 4")
  })
}

test "a flow out of range exits with 1, and gives the move's time" with scenarios {
  rows = "{orders_header}Orchard,300,2027-06-14 09:00\nTail End,-300,2027-06-14 10:00\n"
  with_tool(() => {
    expect run_plan(highline, rows, "--flow 250")
      == refused("the move at 2027-06-14 05:30 would take the headgate's flow below 0 L/s")
    expect run_plan(quick_pools, "{orders_header}Ash,1,2027-06-14 09:00", "--flow 1000000")
      == refused("the move at 2027-06-14 08:45 would take the headgate's flow above 1000000 L/s")
  })
}

test "a wrong name is blamed before an earlier order's lag or flow" with scenarios {
  rows = """
    turnout,change_ls,wanted
    Mill Lateral,-50,2027-06-14 06:00
    Tail End,200,2027-06-15 08:00
    orchard,0,2027-06-14 09:00

    """
  with_tool(() => {
    expect run_plan(highline, rows, "--flow 0 --hours 2")
      == refused("in the orders, turnout: no turnout of the canal has this name, on line 4")
  })
}

test "a plan's other failures are as for the table" with scenarios {
  with_tool(() => {
    expect run_plan("{two_pools}Tail,0,1,1\n", orders_header, "--flow 0")
      == refused("length_m: must be 1 to 1000000, on line 4")
    for files in ["x orders.csv", "canal.csv x"] {
      expect run_command("plan {files} --flow 0") == run_command("table x")
    }
  })
}
