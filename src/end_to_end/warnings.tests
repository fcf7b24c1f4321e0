// Which cuts a plan warns of.
import server/scenarios { CommandResult }
import ../main { highline, orders_header, quick_pools, refused, run_plan, with_tool }

fn warning(line: Int) -> Text {
  "canal-lag: warning: the cut on line {line} is overtaken by a rise at the same turnout\n"
}

test "warns that a short break becomes double water, and keeps the plan" with scenarios {
  rows = "{orders_header}Tail End,-200,2027-06-14 08:00\nTail End,200,2027-06-14 10:00\n"
  stdout = """
    move                change     flow
    2027-06-14 02:30  +200 L/s  400 L/s
    2027-06-14 03:30  -200 L/s  200 L/s

    turnout     change            wanted              move              arrives
    Tail End  -200 L/s  2027-06-14 08:00  2027-06-14 03:30  2027-06-14 08:01:06
    Tail End  +200 L/s  2027-06-14 10:00  2027-06-14 02:30  2027-06-14 09:58:07

    """
  with_tool(() => {
    expect run_plan(highline, rows, "--flow 200") == CommandResult { stdout, stderr: warning(2) }
  })
}

test "warns of a night's break that only the shift undoes" with scenarios {
  rows = """
    turnout,change_ls,wanted
    Ash,100,2027-06-14 06:00
    Ash,-100,2027-06-14 18:30
    Ash,100,2027-06-15 06:00
    Ash,-100,2027-06-15 12:00

    """
  stdout = """
    move                change     flow
    2027-06-13 18:00  +100 L/s  100 L/s
    2027-06-14 18:00  +100 L/s  200 L/s
    2027-06-15 06:00  -100 L/s  100 L/s
    2027-06-15 11:45  -100 L/s    0 L/s

    turnout    change            wanted              move              arrives
    Ash      +100 L/s  2027-06-14 06:00  2027-06-13 18:00  2027-06-13 18:15:00
    Ash      -100 L/s  2027-06-14 18:30  2027-06-15 06:00  2027-06-15 06:15:00
    Ash      +100 L/s  2027-06-15 06:00  2027-06-14 18:00  2027-06-14 18:15:00
    Ash      -100 L/s  2027-06-15 12:00  2027-06-15 11:45  2027-06-15 12:00:00

    """
  options = "--flow 0 --wave-speed 1"
  with_tool(() => {
    expect run_plan(quick_pools, rows, "{options} --shift 06:00-18:00")
      == CommandResult { stdout, stderr: warning(3) }
    all_day = run_plan(quick_pools, rows, options)
    expect all_day.exit_code == 0 and all_day.stderr == ""
  })
}

test "warns of a cut that's wanted with a rise, and not of another turnout's" with scenarios {
  rows = """
    turnout,change_ls,wanted
    Birch,40,2027-06-14 09:00
    Ash,-40,2027-06-14 09:00
    Birch,-30,2027-06-14 09:00
    Ash,25,2027-06-14 11:00

    """
  stdout = """
    move               change    flow
    2027-06-14 08:00  +40 L/s  80 L/s
    2027-06-14 09:00  -70 L/s  10 L/s
    2027-06-14 10:00  +25 L/s  35 L/s

    turnout   change            wanted              move              arrives
    Ash      -40 L/s  2027-06-14 09:00  2027-06-14 09:00  2027-06-14 09:15:00
    Ash      +25 L/s  2027-06-14 11:00  2027-06-14 10:00  2027-06-14 10:15:00
    Birch    +40 L/s  2027-06-14 09:00  2027-06-14 08:00  2027-06-14 08:30:00
    Birch    -30 L/s  2027-06-14 09:00  2027-06-14 09:00  2027-06-14 09:30:00

    """
  options = "--flow 9 --every 1 --wave-speed 1 --flow 40 --every 60"
  with_tool(() => {
    expect run_plan(quick_pools, rows, options) == CommandResult { stdout, stderr: warning(4) }
  })
}

test "a refused plan has no warnings" with scenarios {
  rows = "{orders_header}Tail End,-200,2027-06-14 08:00\nTail End,200,2027-06-14 10:00\n"
  with_tool(() => {
    expect run_plan(highline, rows, "--flow 1000000")
      == refused("the move at 2027-06-14 02:30 would take the headgate's flow above 1000000 L/s")
  })
}

// There are few of each, so that orders often tie, both in when they're wanted and when they move.
type Hundreds = Int where -2 <= it <= 2
type EveningHour = Int where 16 <= it <= 21
data DrawnOrder { is_far: Bool, hundreds: Hundreds, hour: EveningHour }

fn DrawnOrder.turnout(self) -> Str {
  if @is_far { "Far" } else { "Near" }
}

fn DrawnOrder.wanted(self) -> Text { "2027-06-14 {@hour}:00" }

// Finds the order's move in the plan's second table. Later times sort later as text.
fn DrawnOrder.move_in(self, plan: Str) -> Text {
  for line in plan.lines() {
    [name, change, _, day, clock, move_day, move_clock, _, _] = line.words().list() else continue
    if name == @turnout() and change.to_int() == @hundreds * 100 and "{day} {clock}" == @wanted() {
      return "{move_day} {move_clock}"
    }
  }

  panic("every rise and cut is in the plan")
}

test "a plan warns of just the cuts that its own table shows to be overtaken" (
  drawn: List<DrawnOrder>,
  has_shift: Bool,
) with scenarios {
  slow_pools = "turnout,length_m,storage_m2,routing\nNear,900,1800,1\nFar,900,1800,1\n"
  ordered = drawn.first_items(12)
  rows = ordered.map(order => "{order.turnout()},{order.hundreds * 100},{order.wanted()}\n")
  options = "--flow 5000 --every 30{if has_shift { " --shift 06:00-17:00" } else { "" }}"
  with_tool(() => {
    result = run_plan(slow_pools, orders_header + rows.join(""), options)
    var expected = ""
    for above, cut in ordered {
      if cut.hundreds >= 0 { continue }
      is_overtaken = ordered.any(rise => {
        rise.hundreds > 0
          and rise.turnout() == cut.turnout()
          and rise.hour >= cut.hour
          and rise.move_in(result.stdout) <= cut.move_in(result.stdout)
      })

      if is_overtaken { expected.add(warning(above + 2)) }
    }

    expect result.exit_code == 0 and result.stderr == expected
  })
}
