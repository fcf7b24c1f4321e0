// These tests run the real main on a simulated machine.
import server/scenarios { CommandResult, run_command, start_command, write_file }

// At 1.5 m/s these pools take 10 s and 3 s to cross. They're the two that reference.tests works by
// hand.
pub const two_pools = "turnout,length_m,storage_m2,routing\nUpper,15,4,1\nLower,5,1,1\n"

// At 1 m/s, each of these pools passes the whole of a change on in 15 minutes.
pub const quick_pools = "turnout,length_m,storage_m2,routing\nAsh,899,1,1\nBirch,899,1,1\n"

// This is samples/highline.csv.
pub const highline = """
  turnout,length_m,storage_m2,routing
  Mill Lateral,2400,14400,12
  Orchard,3100,18600,11.5
  ,900,5000,10
  Sand Hollow,4200,21000,9
  Baker Ditch,2750,12400,7.25
  Tail End,3600,12600,5

  """

pub const orders_header = "turnout,change_ls,wanted\n"

pub fn with_tool(scene: fn()) {
  scenarios.run(main, autostart: false, files: [("canal.csv", two_pools)], scene)
}

pub fn run_plan(canal_text: Str, orders_text: Str, options: Str) -> CommandResult {
  write_file("canal.csv", canal_text)
  write_file("orders.csv", orders_text)
  run_command("plan canal.csv orders.csv {options}")
}

// The result of a mistake in a file, or of a plan that can't be made.
pub fn refused(message: Str) -> CommandResult {
  CommandResult { exit_code: 1, stderr: "canal-lag: {message}\n" }
}

// The command line was wrong, so it exits with 2, prints nothing and says what's at fault.
pub fn expect_usage_error(result: CommandResult, mentioning: Str) {
  expect result.exit_code == 2 and result.stdout == ""
  expect result.stderr.contains(mentioning)
}

test "a file that can't be read exits with 2" with scenarios {
  with_tool(() => {
    expect run_command("table x")
      == CommandResult { exit_code: 2, stderr: "canal-lag: \"x\": no such file or folder\n" }
  })
}

test "a reader that goes away ends the tool with 141" with scenarios {
  with_tool(() => {
    process = start_command("table canal.csv --hours 1")
    process.close_output()
    expect process.wait_for_exit(1m) == 141
  })
}

test "a header that lacks a column is blamed, and not the row below it" with scenarios {
  rows = "Ash,50,2027-06-14 09:00\nBirch,60,2027-06-14 10:00\n"
  with_tool(() => {
    expect run_plan(quick_pools, "turnout,change,wanted\n{rows}", "--flow 100")
      == refused("in the orders, the header lacks the column change_ls, on line 1")
    expect run_plan(quick_pools, rows, "--flow 100") == refused(
      "in the orders, the header lacks the columns turnout, change_ls, wanted, on line 1"
    )
    expect run_command("table -", input: "turnout,length,storage_m2,routing\nAsh,899,1,1\n")
      == refused("the header lacks the column length_m, on line 1")
  })
}

test "plans from sheets that were exported to three places" with scenarios {
  canal_text = "turnout,length_m,storage_m2,routing\nA,900.000,5000.000,10.000\n"
  rows = """
    turnout,change_ls,wanted
    A,150.000,2027-06-14 06:00
    A,-85.000,2027-06-14 12:00
    A,0.000,2027-06-14 13:00
    A,1.000,2027-06-14 18:00

    """
  stdout = """
    move                change     flow
    2027-06-14 05:30  +150 L/s  250 L/s
    2027-06-14 12:00   -85 L/s  165 L/s
    2027-06-14 17:45    +1 L/s  166 L/s

    turnout    change            wanted              move              arrives
    A        +150 L/s  2027-06-14 06:00  2027-06-14 05:30  2027-06-14 05:58:54
    A         -85 L/s  2027-06-14 12:00  2027-06-14 12:00  2027-06-14 12:10:53
    A           0 L/s  2027-06-14 13:00              none                 none
    A          +1 L/s  2027-06-14 18:00  2027-06-14 17:45  2027-06-14 17:59:10

    """
  with_tool(() => {
    expect run_plan(canal_text, rows, "--flow 100") == CommandResult { stdout }
  })
}

test "prints the table for a sheet with every oddity that's allowed" with scenarios {
  input = "\u{feff}note,routing, storage_m2 ,note,turnout,length_m\r\n"
    + "\"lined, 6\"\" pipe\",12.000,1e+04,,\"Mill, east\" ,\t2400.000\r\n"
    + "\r\n"
    + ",9.5,5000.00,x,\u{a0},900\r\n"
    + "1.000,1.00E-01,60,,7.000,15\r\n"
  stdout = """
    turnout     +100 L/s  +200 L/s  +300 L/s
    Mill, east   0:28:04   0:27:21   0:27:07
    7.000        0:48:24   0:45:26   0:44:08

    """
  with_tool(() => {
    expect run_command("table - --to 300 --hours 2 --stepper reference", input: input)
      == CommandResult { stdout }
  })
}
