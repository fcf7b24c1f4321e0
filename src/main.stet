// Runs each command. Only this module reads a file or prints a result.
import cli
import io
import system
import ./bench
import ./canal
import ./command_line { BenchOptions, Command, PlanOptions, TableOptions }
import ./lag { Watch }
import ./lag_table
import ./plan_layout
import ./planning
import ./pools { steps_per_hour }
import ./table_layout

must only panic explicitly

// It begins every warning and failure that this module writes to standard error.
const message_prefix: Literal = "canal-lag: "

// Why a command stopped. Its exit code is one of those in README.md.
data Failure { exit_code: u8, message: Text }

fn refusal(message: Text) -> Failure { Failure { exit_code: 1, message } }

fn unreadable(cause: io.Error) -> Failure { Failure { exit_code: 2, message: "{cause}" } }

fn lost_output(cause: io.Error) -> Failure {
  Failure { exit_code: 3, message: "the output is incomplete: {cause}" }
}

fn print_table(file: Path?, options: TableOptions) {
  // What's laid out is the table for the canal that was read, and for the options.
  claim before canal.parse(_, speed) { speed == options.wave_speed }
  claim before lag_table.build(stepper, chain, changes, watch) {
    last canal.parse returned parsed
      and stepper == options.stepper
      and chain == parsed.chain
      and changes == options.changes()
      and watch.threshold == options.threshold
      and watch.horizon == options.hours * 3600
  }

  claim before table_layout.write(laid_out, lags, _) {
    last canal.parse returned parsed
      and laid_out == parsed
      and last lag_table.build returned built
      and identical(lags, built)
  }

  text = read_text(file, "canal's")
  waterway = canal.parse(text, options.wave_speed) catch e { fail refusal("{e}") }
  watch = Watch { threshold: options.threshold, horizon: options.hours * steps_per_hour }
  table = lag_table.build(options.stepper, waterway.chain, options.changes(), watch)

  // A table can be far larger as text, so it's written out a piece at a time.
  io.with_stdout(add => table_layout.write(waterway, table, add)) catch e { fail lost_output(e) }
}

fn print_plan(canal_file: Path?, orders_file: Path?, options: PlanOptions) {
  // What's laid out is the plan for the options, once its overtaken cuts have been warned of. A
  // refused plan has no warnings.
  claim before planning.make(_, _, asked) { asked == options }
  claim before warn_of_cuts(lines) {
    last planning.make returned made and lines == made.overtaken_cuts
  }

  claim before plan_layout.render(moves, deliveries) {
    last planning.make returned made
      and moves == made.moves
      and deliveries == made.deliveries
      and warn_of_cuts called
  }

  claim warn_of_cuts.calls.size <= 1

  canal_text = read_text(canal_file, "canal's")
  orders_text = read_text(orders_file, "orders'")
  plan = planning.make(canal_text, orders_text, options) catch e { fail refusal("{e}") }

  // The warnings come first, since a reader that stops early, as `head` does, ends the program.
  warn_of_cuts(plan.overtaken_cuts)
  print(plan_layout.render(plan.moves, plan.deliveries))
}

fn warn_of_cuts(lines: [Int]) {
  if lines.is_empty() { return }
  warnings = lines.map(line => {
    "{message_prefix}warning: the cut on line {line} is overtaken by a rise at the same turnout"
  })

  io.print_error(warnings.join("\n"))
}

fn print_timings(options: BenchOptions) {
  print(options.sizes.map(size => bench.report(size, options.change)).join("\n"))
}

fn read_text(file: Path?, whose: Str) -> Text {
  bytes = io.reader_or_stdin(file).read_all() catch e { fail unreadable(e) }
  bytes.into_text() else fail refusal("the {whose} file isn't UTF-8")
}

fn print(text: Str) {
  io.with_stdout(add => add(text)) catch e { fail lost_output(e) }
}

fn run(command: Command) {
  match command {
    :table(file, options) => print_table(file.path(), options)
    :plan(canal_file, orders_file, options) =>
      print_plan(canal_file.path(), orders_file.path(), options)
    :bench(options) => print_timings(options)
  }
}

fn main() -> u8 {
  command = command_line.read() catch e { return cli.report(e) }
  run(command) catch e {
    // Any control characters in the message are escaped.
    return io.report(e.exit_code, "{message_prefix}{system.unquoted_line(e.message)}")
  }

  0
}
