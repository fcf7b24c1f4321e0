// Runs each command. Only this module reads a file or prints a result.
import cli
import io
import system
import ./bench
import ./canal
import ./command_line { BenchOptions, PlanOptions, TableOptions }
import ./lag_table
import ./layout
import ./plan_layout
import ./planning
import ./pools { Watch, steps_per_hour }

must only panic explicitly

fn print_table(file: Path?, options: TableOptions) -> u8 {
  // What's laid out is the table for the canal that was read, and for the options.
  claim before canal.parse(_, speed) { speed == options.wave_speed }
  claim before lag_table.build(stepper, chain, changes, watch) {
    last canal.parse returned parsed
      and stepper == options.stepper
      and chain == parsed.chain
      and changes == options.changes()
      and watch.threshold == options.threshold
      and watch.horizon == options.hours * 3600
  }

  claim before layout.write(laid_out, lags, _) {
    last canal.parse returned parsed
      and laid_out == parsed
      and last lag_table.build returned built
      and identical(lags, built)
  }

  text = read_text(file, "canal's") catch e { return report(e.exit_code, e.message) }
  waterway = canal.parse(text, options.wave_speed) catch e { return report(1, "{e}") }
  watch = Watch { threshold: options.threshold, horizon: options.hours * steps_per_hour }
  table = lag_table.build(options.stepper, waterway.chain, options.changes(), watch)
  print(add => layout.write(waterway, table, add))
}

fn print_plan(canal_file: Path?, orders_file: Path?, options: PlanOptions) -> u8 {
  // What's laid out is the plan for the options, once its overtaken cuts have been warned of. A
  // refused plan has no warnings.
  claim before planning.make(_, _, asked) { asked == options }
  claim before warn_of_cuts(lines) {
    last planning.make returned made and lines == made.overtaken_cuts
  }

  claim before plan_layout.render(moves, deliveries) {
    last planning.make returned made
      and moves == made.moves
      and deliveries == made.deliveries
      and warn_of_cuts called
  }

  claim warn_of_cuts.calls.size <= 1

  canal_text = read_text(canal_file, "canal's") catch e { return report(e.exit_code, e.message) }
  orders_text = read_text(orders_file, "orders'") catch e { return report(e.exit_code, e.message) }
  plan = planning.make(canal_text, orders_text, options) catch e { return report(1, "{e}") }

  // The warnings come first, since a reader that stops early, as `head` does, ends the program.
  warn_of_cuts(plan.overtaken_cuts)
  text = plan_layout.render(plan.moves, plan.deliveries)
  print(add => add(text))
}

fn warn_of_cuts(lines: [Int]) {
  if lines.is_empty() { return }
  warnings = lines.map(line => {
    "canal-lag: warning: the cut on line {line} is overtaken by a rise at the same turnout"
  })

  io.print_error(warnings.join("\n"))
}

fn print_timings(options: BenchOptions) -> u8 {
  timings = options.sizes.map(size => bench.report(size, options.change)).join("\n")
  print(add => add(timings))
}

data Unreadable { exit_code: u8, message: Text }

fn read_text(file: Path?, whose: Str) -> Text {
  bytes = io.reader_or_stdin(file).read_all() catch e {
    fail Unreadable { exit_code: 2, message: "{e}" }
  }

  bytes.into_text() else fail Unreadable { exit_code: 1, message: "the {whose} file isn't UTF-8" }
}

fn print(write: fn(fn([u8]) fails io.Error) fails io.Error) -> u8 {
  io.with_stdout(write) catch e { return report(3, "the output is incomplete: {e}") }
  0
}

// Prints the message on standard error, with any control characters escaped, and returns the code.
fn report(exit_code: u8, message: Str) -> u8 {
  io.report(exit_code, "canal-lag: {system.unquoted_line(message)}")
}

fn main() -> u8 {
  command = command_line.read() catch e { return cli.report(e) }
  match command {
    :table(file, options) => print_table(file.path(), options)
    :plan(canal_file, orders_file, options) =>
      print_plan(canal_file.path(), orders_file.path(), options)
    :bench(options) => print_timings(options)
  }
}
