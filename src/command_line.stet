// The commands and their options, with every rule about how they may be given. The comments on the
// cases and fields are the text of --help.
import cli
import ./bench
import ./lag { Threshold }
import ./lag_table { Stepper }
import ./pools { Flow, FlowChange, WaveSpeed, max_flow, max_hours }
import ./schedule
import ./shifts { Shift }

// Works out when a change at a canal's headgate reaches each turnout.
pub type Command =
  | table(canal: cli.FileOrDash, TableOptions)  // print the lags for a canal's CSV file
  | plan(canal: cli.FileOrDash, orders: cli.FileOrDash, PlanOptions)  // plan the headgate's moves
  | bench(BenchOptions)  // time the two steppers on long canals

const default_wave_speed: WaveSpeed = 1.5
const default_hours: Hours = 720
const default_stepper: Stepper = :fast

pub data TableOptions {
  from: FlowChange = 100,                      // the first flow change in L/s, negative for a cut
  to: FlowChange = 500,                        // the most that the last can be
  increment: Increment = 100,                  // the difference between one and the next
  threshold: Threshold = 10,                   // the change in L/s that counts as an arrival
  wave_speed: WaveSpeed = default_wave_speed,  // how fast a change crosses a pool, in m/s
  hours: Hours = default_hours,                // how long to follow each change
  stepper: Stepper = default_stepper,          // both give the same table
} where from <= to, "--from is above --to"

pub data PlanOptions {
  flow: Flow,                                  // the headgate's L/s before the first move
  share: schedule.Share = 90,                  // the percentage of an order that its farmer needs
  interval: schedule.Interval = 15,            // the minutes between allowed moves, from midnight
  shift: Shift = shifts.all_day,               // the part of each day in which moves are allowed
  wave_speed: WaveSpeed = default_wave_speed,  // how fast a change crosses a pool, in m/s
  hours: Hours = default_hours,                // how long to follow each change
  stepper: Stepper = default_stepper,          // both give the same plan
} where schedule.allows_a_move(interval, shift), "--shift holds no multiple of --every"

// These are a plan's other usage rules. A `where` can't state them, since it sees only the options'
// last values, and not the files.
fn check_plan_usage(canal: cli.FileOrDash, orders: cli.FileOrDash) {
  if times_given("--shift") > 1 {
    fail cli.invalid("canal-lag plan", "--shift can only be given once")
  }

  if canal.file() is none and orders.file() is none {
    fail cli.invalid("canal-lag plan", "CANAL and ORDERS can't both be -")
  }
}

// The cli library keeps a repeated option's last value, or else refuses every repeat. A List would
// see them all, but --help would then say that the option can be repeated.
fn times_given(option: Str) -> Int {
  var count = 0
  for argument in Env.args() {
    if argument == "--" { break }  // The rest are files.
    if argument.cut('=').0 == option { count += 1 }
  }

  count
}

pub data BenchOptions {
  sizes: List<bench.PoolCount> = [30, 100, 300],  // a canal's size, or else 30, 100 and 300
  change: bench.Change = 500,                     // the flow change in L/s
}

pub type Increment = Int where 1 <= it <= 2 * max_flow
pub type Hours = Int where 1 <= it <= max_hours

Command is cli.Cli
TableOptions is cli.Cli { increment as "--by", stepper as "--stepper" }

PlanOptions is cli.Cli {
  interval as "--every", shift as "--shift HH:MM-HH:MM", stepper as "--stepper"
}

BenchOptions is cli.Cli { sizes as "--pools" }

pub fn read() -> Command {
  command = cli.read<Command>("canal-lag")
  if command is :plan(canal, orders, _) { check_plan_usage(canal, orders) }
  command
}

pub fn TableOptions.changes(self) -> List<FlowChange> {
  claim result.size == (@to - @from) / @increment + 1
  claim every i, change in result { change == @from + i * @increment }

  var changes = List<FlowChange>()
  for change in @from..=@to by @increment { changes.push(change) }

  changes
}
