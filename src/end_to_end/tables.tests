// What the table command prints.
import server/scenarios { CommandResult, run_command, write_file }
import ../main { highline, refused, two_pools, with_tool }

test "prints the table for a file, or for standard input" with scenarios {
  options = "--from -8 --to 9 --by 4 --threshold 6 --hours 1"
  stdout = """
    turnout   -8 L/s  -4 L/s  0 L/s  +4 L/s   +8 L/s
    Upper    0:00:15    none   none    none  0:00:15
    Lower    0:00:19    none   none    none  0:00:19

    """
  with_tool(() => {
    expect run_command("table canal.csv {options}") == CommandResult { stdout }
    expect run_command("table canal.csv {options} --stepper reference") == CommandResult { stdout }
    expect run_command("table - {options}", input: two_pools) == CommandResult { stdout }
  })
}

test "the wave speed sets the travel time, and the hours set the horizon" with scenarios {
  input = "turnout,length_m,storage_m2,routing\nNear,1799,1,1\nFar,1,1,1\n"
  with_tool(() => {
    expect run_command("table - --to 100 --wave-speed 0.5 --hours 1", input: input).stdout
      == "turnout  +100 L/s\nNear      0:59:59\nFar      >1:00:00\n"
  })
}

test "a table may have cuts, a name twice, and changes that are still on their way" with scenarios {
  options = "--from -120 --to 250 --by 70 --threshold 25 --wave-speed 1.25 --hours 4"
  stdout = """
    turnout       -120 L/s   -50 L/s  +20 L/s   +90 L/s  +160 L/s  +230 L/s
    Mill Lateral   0:36:34   0:45:28     none   0:38:22   0:35:20   0:34:16
    Orchard        1:32:49   1:51:48     none   1:37:09   1:29:27   1:26:12
    Sand Hollow    3:12:33   3:44:16     none   3:20:10   3:06:26   3:00:12
    Orchard       >4:00:00  >4:00:00     none  >4:00:00  >4:00:00   3:55:37
    Tail End      >4:00:00  >4:00:00     none  >4:00:00  >4:00:00  >4:00:00

    """
  with_tool(() => {
    write_file("canal.csv", highline.replace("Baker Ditch", "Orchard"))
    expect run_command("table canal.csv {options}") == CommandResult { stdout }
  })
}

const wide_table: [u8] = embed "wide_table.txt"

test "a table may have more columns than a batch has lanes" with scenarios {
  with_tool(() => {
    write_file("canal.csv", highline)
    expect run_command("table canal.csv --from 1000 --to 4250 --by 50 --hours 4")
      == CommandResult { stdout: wide_table.utf8_lossy() }
  })
}

test "a mistake in the canal exits with 1" with scenarios {
  with_tool(() => {
    expect run_command("table -", input: "{two_pools}Tail,0,1,1\n") == CommandResult {
      exit_code: 1,
      stderr: "canal-lag: length_m: must be 1 to 1000000, on line 4\n",
    }

    write_file("latin1.csv", [u8(0xf1)])
    expect run_command("table latin1.csv")
      == CommandResult { exit_code: 1, stderr: "canal-lag: the canal's file isn't UTF-8\n" }
  })
}

test "a pool that drains too fast is blamed on its own line, whatever its zeros" with scenarios {
  rows = "Ash,899,2,2\n\nBirch,899.000,2.000,2.001\n"
  with_tool(() => {
    write_file("canal.csv", "turnout,length_m,storage_m2,routing\n{rows}")
    expect run_command("table canal.csv")
      == refused("routing: must be at most storage_m2, or the pool drains within a step, on line 4")
  })
}
