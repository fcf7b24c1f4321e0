// The command line. Only this module reads or prints anything.
import cli
import io
import system
import ./bench
import ./canal
import ./lag_table
import ./layout
import ./pools { FlowChange, Threshold, Watch, WaveSpeed, max_flow, max_hours, steps_per_hour }

must only panic explicitly

// Works out when a change at a canal's headgate reaches each turnout.
type Command =
  | table(canal: cli.FileOrDash, TableOptions)  // print the lags for a canal's CSV file
  | bench(BenchOptions)                         // time the two steppers on long canals

data TableOptions {
  from: FlowChange = 100,              // the first flow change in L/s, negative for a cut
  to: FlowChange = 500,                // the most that the last can be
  spacing: Spacing = 100,              // the difference between one and the next
  threshold: Threshold = 10,           // the change in L/s that counts as an arrival
  wave_speed: WaveSpeed = 1.5,         // how fast a change crosses a pool, in m/s
  hours: Hours = 720,                  // how long to follow each change
  stepper: lag_table.Stepper = :fast,  // both give the same table
} where from <= to, "--from is above --to"

data BenchOptions {
  sizes: List<bench.PoolCount> = [30, 100, 300],  // a canal's size, or else 30, 100 and 300
  change: bench.Change = 500,                     // the flow change in L/s
}

type Spacing = Int where 1 <= it <= 2 * max_flow
type Hours = Int where 1 <= it <= max_hours

Command is cli.Cli
TableOptions is cli.Cli { spacing as "--by", stepper as "--stepper" }
BenchOptions is cli.Cli { sizes as "--pools" }

fn TableOptions.changes(self) -> List<FlowChange> {
  claim result.size == (@to - @from) / @spacing + 1
  claim every i, change in result { change == @from + i * @spacing }

  var changes = List<FlowChange>()
  for change in @from..=@to by @spacing { changes.push(change) }

  changes
}

fn print_table(file: Path?, options: TableOptions) -> u8 {
  // What's laid out is the table for the canal that was read, and for the options.
  claim before canal.parse(_, speed) { speed == options.wave_speed }
  claim before lag_table.build(stepper, chain, changes, watch) {
    last canal.parse returned parsed
      and stepper == options.stepper
      and chain == parsed.chain
      and changes == options.changes()
      and watch.threshold == options.threshold
      and watch.horizon == options.hours * 3600
  }

  claim before layout.write(laid_out, lags, _) {
    last canal.parse returned parsed
      and laid_out == parsed
      and last lag_table.build returned built
      and identical(lags, built)
  }

  bytes = io.reader_or_stdin(file).read_all() catch e { return report(2, "{e}") }
  text = bytes.utf8() else return report(1, "the canal's file isn't UTF-8")
  waterway = canal.parse(text, options.wave_speed) catch e { return report(1, "{e}") }
  watch = Watch { threshold: options.threshold, horizon: options.hours * steps_per_hour }
  table = lag_table.build(options.stepper, waterway.chain, options.changes(), watch)
  print(add => layout.write(waterway, table, add))
}

fn print_timings(options: BenchOptions) -> u8 {
  timings = options.sizes.map(size => bench.report(size, options.change)).join("\n")
  print(add => add(timings))
}

fn print(write: fn(fn([u8]) fails io.Error) fails io.Error) -> u8 {
  io.with_stdout(write) catch e { return report(3, "the output is incomplete: {e}") }
  0
}

// Prints the message on standard error, with any control characters escaped, and returns the code.
fn report(exit_code: u8, message: Str) -> u8 {
  io.report(exit_code, "canal-lag: {system.unquoted_line(message)}")
}

fn main() -> u8 {
  command = cli.read<Command>("canal-lag") catch e { return cli.report(e) }
  match command {
    :table(file, options) => print_table(file.path(), options)
    :bench(options) => print_timings(options)
  }
}
