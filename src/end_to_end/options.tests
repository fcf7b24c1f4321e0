// Which command lines are accepted, and which exit with 2.
import server/scenarios { run_command, write_file }
import ../main {
  expect_usage_error, highline, orders_header, quick_pools, run_plan, two_pools, with_tool,
}

test "an option outside its limits exits with 2, and is named" with scenarios {
  with_tool(() => {
    for option in [
      "--from 501", "--from -1000001", "--to 1000001", "--by 0", "--threshold 0",
      "--wave-speed 0.09", "--wave-speed 20.01", "--hours 0", "--hours 8761",
    ] {
      result = run_command("table canal.csv {option}")
      expect_usage_error(result, mentioning: option.cut(' ').0)
    }
  })
}

test "a plan's option outside its limits exits with 2, and is named" with scenarios {
  with_tool(() => {
    for option in [
      "--flow -1", "--flow 1000001", "--share 49", "--share 101", "--share 90.5", "--every 0",
      "--every 7", "--every -15", "--every 2880", "--wave-speed 0.09", "--hours 8761",
    ] {
      flow = if option.starts_with("--flow") { "" } else { "--flow 500 " }
      result = run_plan(quick_pools, "{orders_header}Ash,50,2027-06-14 09:00\n", "{flow}{option}")
      expect_usage_error(result, mentioning: option.cut(' ').0)
    }
  })
}

test "a plan needs the flow, and only one file from standard input" with scenarios {
  with_tool(() => {
    no_flow = run_command("plan canal.csv -", input: orders_header)
    expect_usage_error(no_flow, mentioning: "--flow")
    both = run_command("plan - - --flow 0", input: two_pools)
    expect_usage_error(both, mentioning: "can't both be -")
  })
}

test "two files can't both be standard input, even if it holds a good canal" with scenarios {
  with_tool(() => {
    both = run_command("plan - - --flow 0", input: quick_pools)
    expect_usage_error(both, mentioning: "can't both be -")
  })
}

test "a wrong shift exits with 2, and is named, even if there are no orders" with scenarios {
  with_tool(() => {
    for rows in ["Ash,50,2027-06-14 09:00\n", ""] {
      for option in [
        "--every 60 --shift 06:10-06:50",
        "--shift 07:01-07:01",
        "--shift 06:00-24:00",
        "--shift 6:00-18:00",
        "--shift 06:00",
        "--shift=",
        "--shift",
      ] {
        result = run_plan(quick_pools, "{orders_header}{rows}", "--flow 500 {option}")
        expect_usage_error(result, mentioning: "--shift")
      }
    }
  })
}

test "a second shift exits with 2, and is named" with scenarios {
  rows = "{orders_header}Orchard,150,2027-06-14 12:00\n"
  with_tool(() => {
    result = run_plan(highline, rows, "--flow 150 --shift 06:00-10:00 --shift 14:00-18:00")
    expect_usage_error(result, mentioning: "--shift")
  })
}

test "no shift is ever dropped, however two are written, even if they're equal" with scenarios {
  forms = ["--shift 06:00-10:00", "--shift=06:00-10:00", "--shift 00:00-23:59"]
  with_tool(() => {
    for first in forms {
      expect run_plan(quick_pools, orders_header, "{first} --flow 0").exit_code == 0
      for second in forms[..] + ["--shift 07:01-07:01", "--shift 14:00-18:00 --shift 20:00-22:00"] {
        result = run_plan(quick_pools, orders_header, "{first} --flow 0 {second}")
        reason = if second.contains("07:01") { "holds no" } else { "can only be given once" }
        expect_usage_error(result, mentioning: "--shift {reason}")
      }
    }
  })
}

test "any other option may be given twice, and the last one counts" with scenarios {
  rows = "{orders_header}Ash,50,2027-06-14 09:00\n"
  options = "--flow 5 --every 60 --shift 06:00-18:00"
  with_tool(() => {
    once = run_plan(quick_pools, rows, options)
    expect once.exit_code == 0
    expect run_plan(quick_pools, rows, "--flow 9 --every 1 {options}") == once
  })
}

test "a file that's named --shift isn't a second shift" with scenarios {
  with_tool(() => {
    write_file("--shift", orders_header)
    expect run_command("plan --flow 0 --shift 06:00-18:00 -- canal.csv --shift").exit_code == 0
  })
}
