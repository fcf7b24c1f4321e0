// These tests run the real main on a simulated machine.
import server/scenarios { CommandResult, run_command, start_command, write_file }

// At 1.5 m/s these pools take 10 s and 3 s to cross. They're the two that reference.tests works by
// hand.
const two_pools = "turnout,length_m,storage_m2,routing\nUpper,15,4,1\nLower,5,1,1\n"

fn with_tool(scene: fn()) {
  scenarios.run(main, autostart: false, files: [("canal.csv", two_pools)], scene)
}

test "prints the table for a file, or for standard input" with scenarios {
  options = "--from -8 --to 9 --by 4 --threshold 6 --hours 1"
  stdout = """
    turnout   -8 L/s  -4 L/s  0 L/s  +4 L/s   +8 L/s
    Upper    0:00:15    none   none    none  0:00:15
    Lower    0:00:19    none   none    none  0:00:19

    """
  with_tool(() => {
    expect run_command("table canal.csv {options}") == CommandResult { stdout }
    expect run_command("table canal.csv {options} --stepper reference") == CommandResult { stdout }
    expect run_command("table - {options}", input: two_pools) == CommandResult { stdout }
  })
}

test "the wave speed sets the travel time, and the hours set the horizon" with scenarios {
  input = "turnout,length_m,storage_m2,routing\nNear,1799,1,1\nFar,1,1,1\n"
  with_tool(() => {
    expect run_command("table - --to 100 --wave-speed 0.5 --hours 1", input: input).stdout
      == "turnout  +100 L/s\nNear      0:59:59\nFar      >1:00:00\n"
  })
}

test "a mistake in the canal exits with 1" with scenarios {
  with_tool(() => {
    expect run_command("table -", input: "{two_pools}Tail,0,1,1\n") == CommandResult {
      exit_code: 1,
      stderr: "canal-lag: length_m: must be 1 to 1000000, on line 4\n",
    }

    write_file("latin1.csv", [u8(0xf1)])
    expect run_command("table latin1.csv")
      == CommandResult { exit_code: 1, stderr: "canal-lag: the canal's file isn't UTF-8\n" }
  })
}

test "a file that can't be read exits with 2" with scenarios {
  with_tool(() => {
    expect run_command("table x")
      == CommandResult { exit_code: 2, stderr: "canal-lag: \"x\": no such file or folder\n" }
  })
}

test "an option outside its limits exits with 2, and is named" with scenarios {
  with_tool(() => {
    for option in [
      "--from 501", "--from -1000001", "--to 1000001", "--by 0", "--threshold 0",
      "--wave-speed 0.09", "--wave-speed 20.01", "--hours 0", "--hours 8761",
    ] {
      result = run_command("table canal.csv {option}")
      expect result.exit_code == 2 and result.stdout == ""
      expect result.stderr.contains(option.cut(' ').0)
    }
  })
}

test "a reader that goes away ends the tool with 141" with scenarios {
  with_tool(() => {
    process = start_command("table canal.csv --hours 1")
    process.close_output()
    expect process.wait_for_exit(1m) == 141
  })
}
