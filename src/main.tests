// These tests run the real main on a simulated machine.
import server/scenarios { CommandResult, run_command, start_command, write_file }
import ./sheet { open_quote }

// At 1.5 m/s these pools take 10 s and 3 s to cross. They're the two that reference.tests works by
// hand.
pub const two_pools = "turnout,length_m,storage_m2,routing\nUpper,15,4,1\nLower,5,1,1\n"

// At 1 m/s, each of these pools passes the whole of a change on in 15 minutes.
pub const quick_pools = "turnout,length_m,storage_m2,routing\nAsh,899,1,1\nBirch,899,1,1\n"

// This is samples/highline.csv.
pub const highline = """
  turnout,length_m,storage_m2,routing
  Mill Lateral,2400,14400,12
  Orchard,3100,18600,11.5
  ,900,5000,10
  Sand Hollow,4200,21000,9
  Baker Ditch,2750,12400,7.25
  Tail End,3600,12600,5

  """

pub const orders_header = "turnout,change_ls,wanted\n"

pub fn with_tool(scene: fn()) {
  scenarios.run(main, autostart: false, files: [("canal.csv", two_pools)], scene)
}

pub fn run_plan(canal_text: Str, orders_text: Str, options: Str) -> CommandResult {
  write_file("canal.csv", canal_text)
  write_file("orders.csv", orders_text)
  run_command("plan canal.csv orders.csv {options}")
}

// The result of a mistake in a file, or of a plan that can't be made.
pub fn refused(message: Str) -> CommandResult {
  CommandResult { exit_code: 1, stderr: "canal-lag: {message}\n" }
}

// The command line was wrong, so it exits with 2, prints nothing and says what's at fault.
pub fn expect_usage_error(result: CommandResult, mentioning: Str) {
  expect result.exit_code == 2 and result.stdout == ""
  expect result.stderr.contains(mentioning)
}

test "a file that can't be read exits with 2" with scenarios {
  with_tool(() => {
    expect run_command("table x")
      == CommandResult { exit_code: 2, stderr: "canal-lag: \"x\": no such file or folder\n" }
  })
}

test "a reader that goes away ends the tool with 141" with scenarios {
  with_tool(() => {
    process = start_command("table canal.csv --hours 1")
    process.close_output()
    expect process.wait_for_exit(1m) == 141
  })
}

test "keeps the moves within a day shift" with scenarios {
  rows = """
    turnout,change_ls,wanted
    Tail End,200,2027-06-14 04:00
    Tail End,-200,2027-06-15 08:00
    Orchard,150,2027-06-14 12:00
    Baker Ditch,-85,2027-06-14 18:00

    """
  stdout = """
    move                change      flow
    2027-06-13 18:00  +200 L/s  2200 L/s
    2027-06-14 09:15  +150 L/s  2350 L/s
    2027-06-14 14:45   -85 L/s  2265 L/s
    2027-06-15 06:00  -200 L/s  2065 L/s

    turnout        change            wanted              move              arrives
    Orchard      +150 L/s  2027-06-14 12:00  2027-06-14 09:15  2027-06-14 11:46:46
    Baker Ditch   -85 L/s  2027-06-14 18:00  2027-06-14 14:45  2027-06-14 18:09:43
    Tail End     +200 L/s  2027-06-14 04:00  2027-06-13 18:00  2027-06-14 01:28:07
    Tail End     -200 L/s  2027-06-15 08:00  2027-06-15 06:00  2027-06-15 10:31:06

    """
  options = "--flow 2000 --shift 06:00-18:00"
  with_tool(() => {
    expect run_plan(highline, rows, options) == CommandResult { stdout }
  })
}

test "orders that the shift brings together share a move, and one of zero has none" with scenarios {
  rows = """
    turnout,change_ls,wanted
    Ash,10,2027-06-14 06:30
    Ash,20,2027-06-14 18:00
    Birch,30,2027-06-14 18:30
    Birch,40,2027-06-14 21:00
    Ash,0,2027-06-15 02:00
    Ash,-10,2027-06-15 06:15
    Birch,-70,2027-06-15 03:00

    """
  stdout = """
    move               change     flow
    2027-06-14 06:15  +10 L/s  110 L/s
    2027-06-14 17:45  +90 L/s  200 L/s
    2027-06-15 06:15  -80 L/s  120 L/s

    turnout   change            wanted              move              arrives
    Ash      +10 L/s  2027-06-14 06:30  2027-06-14 06:15  2027-06-14 06:30:00
    Ash      +20 L/s  2027-06-14 18:00  2027-06-14 17:45  2027-06-14 18:00:00
    Ash        0 L/s  2027-06-15 02:00              none                 none
    Ash      -10 L/s  2027-06-15 06:15  2027-06-15 06:15  2027-06-15 06:30:00
    Birch    +30 L/s  2027-06-14 18:30  2027-06-14 17:45  2027-06-14 18:15:00
    Birch    +40 L/s  2027-06-14 21:00  2027-06-14 17:45  2027-06-14 18:15:00
    Birch    -70 L/s  2027-06-15 03:00  2027-06-15 06:15  2027-06-15 06:45:00

    """
  options = "--flow 100 --wave-speed 1 --shift 06:10-17:50"
  with_tool(() => {
    expect run_plan(quick_pools, rows, options) == CommandResult { stdout }
  })
}

test "keeps the moves within a shift over midnight, on a leap day" with scenarios {
  rows = """
    turnout,change_ls,wanted
    Ash,50,2028-02-29 00:15
    Birch,60,2028-02-29 09:00
    Ash,-50,2028-02-29 20:00
    Birch,-60,2028-03-01 00:00

    """
  stdout = """
    move               change     flow
    2028-02-29 00:00  +50 L/s   50 L/s
    2028-02-29 06:00  +60 L/s  110 L/s
    2028-02-29 22:00  -50 L/s   60 L/s
    2028-02-29 23:30  -60 L/s    0 L/s

    turnout   change            wanted              move              arrives
    Ash      +50 L/s  2028-02-29 00:15  2028-02-29 00:00  2028-02-29 00:15:00
    Ash      -50 L/s  2028-02-29 20:00  2028-02-29 22:00  2028-02-29 22:15:00
    Birch    +60 L/s  2028-02-29 09:00  2028-02-29 06:00  2028-02-29 06:30:00
    Birch    -60 L/s  2028-03-01 00:00  2028-02-29 23:30  2028-03-01 00:00:00

    """
  options = "--flow 0 --wave-speed 1 --every 30 --shift 22:00-06:00"
  with_tool(() => {
    expect run_plan(quick_pools, rows, options) == CommandResult { stdout }
  })
}

test "a shift may be one time each day, with the reference stepper" with scenarios {
  rows = """
    turnout,change_ls,wanted
    Sand Hollow,120,2027-12-31 16:00
    Tail End,300,2027-12-31 20:00
    Mill Lateral,-75,2027-12-31 23:00

    """
  stdout = """
    move                change     flow
    2027-12-31 07:00  +420 L/s  920 L/s
    2028-01-01 07:00   -75 L/s  845 L/s

    turnout         change            wanted              move              arrives
    Mill Lateral   -75 L/s  2027-12-31 23:00  2028-01-01 07:00  2028-01-01 07:28:47
    Sand Hollow   +120 L/s  2027-12-31 16:00  2027-12-31 07:00  2027-12-31 11:38:47
    Tail End      +300 L/s  2027-12-31 20:00  2027-12-31 07:00  2027-12-31 14:28:44

    """
  options = "--flow 500 --every 60 --shift 07:00-07:00 --stepper reference"
  with_tool(() => {
    expect run_plan(highline, rows, options) == CommandResult { stdout }
  })
}

test "the flow's limits apply to the moves in the shift, and not to those they replace"
    with scenarios {
  rows = """
    turnout,change_ls,wanted
    Orchard,300,2027-06-14 08:40
    Tail End,-300,2027-06-14 10:00

    """
  stdout = """
    move              change     flow
    2027-06-14 06:00   0 L/s  250 L/s

    turnout     change            wanted              move              arrives
    Orchard   +300 L/s  2027-06-14 08:40  2027-06-14 06:00  2027-06-14 08:32:13
    Tail End  -300 L/s  2027-06-14 10:00  2027-06-14 06:00  2027-06-14 10:30:54

    """
  options = "--flow 250 --shift 06:00-18:00"
  with_tool(() => {
    expect run_plan(highline, rows, options) == CommandResult { stdout }
  })
}

test "a shift never makes a rise late or a cut early, though that move is nearer" with scenarios {
  rows = "{orders_header}Ash,50,2027-06-14 06:00\nAsh,-50,2027-06-14 18:30\n"
  stdout = """
    move               change    flow
    2027-06-13 18:00  +50 L/s  50 L/s
    2027-06-15 06:00  -50 L/s   0 L/s

    turnout   change            wanted              move              arrives
    Ash      +50 L/s  2027-06-14 06:00  2027-06-13 18:00  2027-06-13 18:15:00
    Ash      -50 L/s  2027-06-14 18:30  2027-06-15 06:00  2027-06-15 06:15:00

    """
  options = "--flow 0 --wave-speed 1 --shift 06:00-18:00"
  with_tool(() => {
    expect run_plan(quick_pools, rows, options) == CommandResult { stdout }
  })
}

test "a flow that only the shift takes out of range is refused, at the new time" with scenarios {
  rows = "{orders_header}Ash,-5,2027-06-14 20:00\nAsh,5,2027-06-14 22:00\n"
  with_tool(() => {
    expect run_plan(quick_pools, rows, "--flow 1000000").exit_code == 0
    expect run_plan(quick_pools, rows, "--flow 1000000 --shift 06:00-18:00")
      == refused("the move at 2027-06-14 18:00 would take the headgate's flow above 1000000 L/s")
  })
}

test "ditto marks don't lose an order, though the row above it is a comma short" with scenarios {
  rows = """
    turnout,change_ls,wanted,farm,note
    Orchard,150,2027-06-14 06:00,Smith,
    Orchard,-150,2027-06-15 06:00,"
    Tail End,200,2027-06-14 08:00,",call first

    """
  with_tool(() => {
    expect run_plan(highline, rows, "--flow 1000") == refused("in the orders, {open_quote(3)}")
  })
}

test "ditto marks don't lose a pool, though it has a mistake of its own" with scenarios {
  input = """
    turnout,length_m,storage_m2,routing,note
    Mill Lateral,2400,14400,12,"lined, 6"" pipe"
    Orchard,3100,18600,11.5,"
    ,900 m,5000,10,"
    Tail End,3600,12600,5,

    """
  with_tool(() => {
    expect run_command("table - --to 100", input: input) == refused(open_quote(3))
  })
}

test "even an honest note can't run over several lines" with scenarios {
  rows = "turnout,change_ls,wanted,note\nAsh,50,2027-06-14 09:00,\"call\nfirst\"\n"
  with_tool(() => {
    expect run_plan(quick_pools, rows, "--flow 100") == refused("in the orders, {open_quote(2)}")
  })
}

test "a header that lacks a column is blamed, and not the row below it" with scenarios {
  rows = "Ash,50,2027-06-14 09:00\nBirch,60,2027-06-14 10:00\n"
  with_tool(() => {
    expect run_plan(quick_pools, "turnout,change,wanted\n{rows}", "--flow 100")
      == refused("in the orders, the header lacks the column change_ls, on line 1")
    expect run_plan(quick_pools, rows, "--flow 100") == refused(
      "in the orders, the header lacks the columns turnout, change_ls, wanted, on line 1"
    )
    expect run_command("table -", input: "turnout,length,storage_m2,routing\nAsh,899,1,1\n")
      == refused("the header lacks the column length_m, on line 1")
  })
}

test "plans from sheets that were exported to three places" with scenarios {
  canal_text = "turnout,length_m,storage_m2,routing\nA,900.000,5000.000,10.000\n"
  rows = """
    turnout,change_ls,wanted
    A,150.000,2027-06-14 06:00
    A,-85.000,2027-06-14 12:00
    A,0.000,2027-06-14 13:00
    A,1.000,2027-06-14 18:00

    """
  stdout = """
    move                change     flow
    2027-06-14 05:30  +150 L/s  250 L/s
    2027-06-14 12:00   -85 L/s  165 L/s
    2027-06-14 17:45    +1 L/s  166 L/s

    turnout    change            wanted              move              arrives
    A        +150 L/s  2027-06-14 06:00  2027-06-14 05:30  2027-06-14 05:58:54
    A         -85 L/s  2027-06-14 12:00  2027-06-14 12:00  2027-06-14 12:10:53
    A           0 L/s  2027-06-14 13:00              none                 none
    A          +1 L/s  2027-06-14 18:00  2027-06-14 17:45  2027-06-14 17:59:10

    """
  with_tool(() => {
    expect run_plan(canal_text, rows, "--flow 100") == CommandResult { stdout }
  })
}

fn warning(line: Int) -> Text {
  "canal-lag: warning: the cut on line {line} is overtaken by a rise at the same turnout\n"
}

test "warns that a short break becomes double water, and keeps the plan" with scenarios {
  rows = "{orders_header}Tail End,-200,2027-06-14 08:00\nTail End,200,2027-06-14 10:00\n"
  stdout = """
    move                change     flow
    2027-06-14 02:30  +200 L/s  400 L/s
    2027-06-14 03:30  -200 L/s  200 L/s

    turnout     change            wanted              move              arrives
    Tail End  -200 L/s  2027-06-14 08:00  2027-06-14 03:30  2027-06-14 08:01:06
    Tail End  +200 L/s  2027-06-14 10:00  2027-06-14 02:30  2027-06-14 09:58:07

    """
  with_tool(() => {
    expect run_plan(highline, rows, "--flow 200") == CommandResult { stdout, stderr: warning(2) }
  })
}

test "warns of a night's break that only the shift undoes" with scenarios {
  rows = """
    turnout,change_ls,wanted
    Ash,100,2027-06-14 06:00
    Ash,-100,2027-06-14 18:30
    Ash,100,2027-06-15 06:00
    Ash,-100,2027-06-15 12:00

    """
  stdout = """
    move                change     flow
    2027-06-13 18:00  +100 L/s  100 L/s
    2027-06-14 18:00  +100 L/s  200 L/s
    2027-06-15 06:00  -100 L/s  100 L/s
    2027-06-15 11:45  -100 L/s    0 L/s

    turnout    change            wanted              move              arrives
    Ash      +100 L/s  2027-06-14 06:00  2027-06-13 18:00  2027-06-13 18:15:00
    Ash      -100 L/s  2027-06-14 18:30  2027-06-15 06:00  2027-06-15 06:15:00
    Ash      +100 L/s  2027-06-15 06:00  2027-06-14 18:00  2027-06-14 18:15:00
    Ash      -100 L/s  2027-06-15 12:00  2027-06-15 11:45  2027-06-15 12:00:00

    """
  options = "--flow 0 --wave-speed 1"
  with_tool(() => {
    expect run_plan(quick_pools, rows, "{options} --shift 06:00-18:00")
      == CommandResult { stdout, stderr: warning(3) }
    all_day = run_plan(quick_pools, rows, options)
    expect all_day.exit_code == 0 and all_day.stderr == ""
  })
}

test "a refused plan has no warnings" with scenarios {
  rows = "{orders_header}Tail End,-200,2027-06-14 08:00\nTail End,200,2027-06-14 10:00\n"
  with_tool(() => {
    expect run_plan(highline, rows, "--flow 1000000")
      == refused("the move at 2027-06-14 02:30 would take the headgate's flow above 1000000 L/s")
  })
}

// There are few of each, so that orders often tie, both in when they're wanted and when they move.
type Hundreds = Int where -2 <= it <= 2
type EveningHour = Int where 16 <= it <= 21
data DrawnOrder { is_far: Bool, hundreds: Hundreds, hour: EveningHour }

fn DrawnOrder.turnout(self) -> Str {
  if @is_far { "Far" } else { "Near" }
}

fn DrawnOrder.wanted(self) -> Text { "2027-06-14 {@hour}:00" }

// Finds the order's move in the plan's second table. Later times sort later as text.
fn DrawnOrder.move_in(self, plan: Str) -> Text {
  for line in plan.lines() {
    [name, change, _, day, clock, move_day, move_clock, _, _] = line.words().list() else continue
    if name == @turnout() and change.to_int() == @hundreds * 100 and "{day} {clock}" == @wanted() {
      return "{move_day} {move_clock}"
    }
  }

  panic("every rise and cut is in the plan")
}

test "a plan warns of just the cuts that its own table shows to be overtaken" (
  drawn: List<DrawnOrder>,
  has_shift: Bool,
) with scenarios {
  slow_pools = "turnout,length_m,storage_m2,routing\nNear,900,1800,1\nFar,900,1800,1\n"
  ordered = drawn.first_items(12)
  rows = ordered.map(order => "{order.turnout()},{order.hundreds * 100},{order.wanted()}\n")
  options = "--flow 5000 --every 30{if has_shift { " --shift 06:00-17:00" } else { "" }}"
  with_tool(() => {
    result = run_plan(slow_pools, orders_header + rows.join(""), options)
    var expected = ""
    for above, cut in ordered {
      if cut.hundreds >= 0 { continue }
      is_overtaken = ordered.any(rise => {
        rise.hundreds > 0
          and rise.turnout() == cut.turnout()
          and rise.hour >= cut.hour
          and rise.move_in(result.stdout) <= cut.move_in(result.stdout)
      })

      if is_overtaken { expected.add(warning(above + 2)) }
    }

    expect result.exit_code == 0 and result.stderr == expected
  })
}

test "prints the table for a sheet with every oddity that's allowed" with scenarios {
  input = "\u{feff}note,routing, storage_m2 ,note,turnout,length_m\r\n"
    + "\"lined, 6\"\" pipe\",12.000,1e+04,,\"Mill, east\" ,\t2400.000\r\n"
    + "\r\n"
    + ",9.5,5000.00,x,\u{a0},900\r\n"
    + "1.000,1.00E-01,60,,7.000,15\r\n"
  stdout = """
    turnout     +100 L/s  +200 L/s  +300 L/s
    Mill, east   0:28:04   0:27:21   0:27:07
    7.000        0:48:24   0:45:26   0:44:08

    """
  with_tool(() => {
    expect run_command("table - --to 300 --hours 2 --stepper reference", input: input)
      == CommandResult { stdout }
  })
}

test "warns of a cut that's wanted with a rise, and not of another turnout's" with scenarios {
  rows = """
    turnout,change_ls,wanted
    Birch,40,2027-06-14 09:00
    Ash,-40,2027-06-14 09:00
    Birch,-30,2027-06-14 09:00
    Ash,25,2027-06-14 11:00

    """
  stdout = """
    move               change    flow
    2027-06-14 08:00  +40 L/s  80 L/s
    2027-06-14 09:00  -70 L/s  10 L/s
    2027-06-14 10:00  +25 L/s  35 L/s

    turnout   change            wanted              move              arrives
    Ash      -40 L/s  2027-06-14 09:00  2027-06-14 09:00  2027-06-14 09:15:00
    Ash      +25 L/s  2027-06-14 11:00  2027-06-14 10:00  2027-06-14 10:15:00
    Birch    +40 L/s  2027-06-14 09:00  2027-06-14 08:00  2027-06-14 08:30:00
    Birch    -30 L/s  2027-06-14 09:00  2027-06-14 09:00  2027-06-14 09:30:00

    """
  options = "--flow 9 --every 1 --wave-speed 1 --flow 40 --every 60"
  with_tool(() => {
    expect run_plan(quick_pools, rows, options) == CommandResult { stdout, stderr: warning(4) }
  })
}
