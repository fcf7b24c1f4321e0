// The fixtures and helpers for running the real main on a simulated machine, and the tests of what
// its commands have in common. The rest are in end_to_end/, by subject, and in sheet.tests.
import server/scenarios { CommandResult, run_command, start_command, write_file }

// At 1.5 m/s these pools take 10 s and 3 s to cross. They're the two that reference.tests works by
// hand.
pub const two_pools = "turnout,length_m,storage_m2,routing\nUpper,15,4,1\nLower,5,1,1\n"

// At 1 m/s, each of these pools passes the whole of a change on in 15 minutes.
pub const quick_pools = "turnout,length_m,storage_m2,routing\nAsh,899,1,1\nBirch,899,1,1\n"

// This is samples/highline.csv.
pub const highline = """
  turnout,length_m,storage_m2,routing
  Mill Lateral,2400,14400,12
  Orchard,3100,18600,11.5
  ,900,5000,10
  Sand Hollow,4200,21000,9
  Baker Ditch,2750,12400,7.25
  Tail End,3600,12600,5

  """

pub const orders_header = "turnout,change_ls,wanted\n"

pub fn with_tool(scene: fn()) {
  scenarios.run(main, autostart: false, files: [("canal.csv", two_pools)], scene)
}

pub fn run_plan(canal_text: Str, orders_text: Str, options: Str) -> CommandResult {
  write_file("canal.csv", canal_text)
  write_file("orders.csv", orders_text)
  run_command("plan canal.csv orders.csv {options}")
}

// The result of a mistake in a file, or of a plan that can't be made.
pub fn refused(message: Str) -> CommandResult {
  CommandResult { exit_code: 1, stderr: "canal-lag: {message}\n" }
}

// The command line was wrong, so it exits with 2, prints nothing and says what's at fault.
pub fn expect_usage_error(result: CommandResult, mentioning: Str) {
  expect result.exit_code == 2 and result.stdout == ""
  expect result.stderr.contains(mentioning)
}

test "a file that can't be read exits with 2" with scenarios {
  with_tool(() => {
    expect run_command("table x")
      == CommandResult { exit_code: 2, stderr: "canal-lag: \"x\": no such file or folder\n" }
  })
}

test "a reader that goes away ends the tool with 141" with scenarios {
  with_tool(() => {
    process = start_command("table canal.csv --hours 1")
    process.close_output()
    expect process.wait_for_exit(1m) == 141
  })
}
