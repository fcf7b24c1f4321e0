// Takes a plan through its stages, from the text of its two files to all that's to be printed.
import ./canal
import ./command_line { PlanOptions }
import ./headgate { Move }
import ./orders
import ./overtaking
import ./pools { steps_per_hour }
import ./schedule { Delivery, Rules }

// An overtaken cut is given by its line in the orders' file.
pub data Plan { moves: List<Move>, deliveries: List<Delivery>, overtaken_cuts: List<Int> }

// A plan has two files, so a message about a line of the orders says whose line that is.
pub data InOrders { message: Text }

InOrders is Shown {
  fn text(self) -> Text { "in the orders, {@message}" }
}

pub fn make(canal_text: Str, orders_text: Str, options: PlanOptions) -> Plan {
  // The moves and the overtaken cuts are those of the one schedule, which is the plan's own.
  claim before schedule_orders(_, _, asked) { asked == options }
  claim before headgate.moves(deliveries, flow) {
    last schedule_orders returned scheduled and deliveries == scheduled and flow == options.flow
  }

  claim before overtaking.overtaken_cuts(deliveries) {
    last schedule_orders returned scheduled
      and deliveries == scheduled
      and headgate.moves returned _
  }

  claim if succeeds {
    last schedule_orders returned deliveries
      and last headgate.moves returned moves
      and last overtaking.overtaken_cuts returned overtaken_cuts
      and result == Plan { moves, deliveries, overtaken_cuts }
  }

  claim if succeeds {
    every move in result.moves { schedule.is_in_shift(move.at, options.shift) }
  }

  deliveries = schedule_orders(canal_text, orders_text, options)
  moves = headgate.moves(deliveries, options.flow)
  overtaken_cuts = overtaking.overtaken_cuts(deliveries)
  Plan { moves, deliveries, overtaken_cuts }
}

fn schedule_orders(canal_text: Str, orders_text: Str, options: PlanOptions) -> List<Delivery> {
  // It's the schedule for the canal and orders that were read, and for the options.
  claim before canal.parse(text, speed) { text == canal_text and speed == options.wave_speed }
  claim before orders.parse(text, named) {
    text == orders_text and last canal.parse returned parsed and named == parsed
  }

  claim before schedule.build(chain, scheduled, rules) {
    last canal.parse returned parsed
      and chain == parsed.chain
      and last orders.parse returned ordered
      and scheduled == ordered
      and rules == rules_of(options)
  }

  claim if succeeds { last schedule.build returned built and result == built }

  waterway = canal.parse(canal_text, options.wave_speed)
  schedule.build(waterway.chain, orders.parse(orders_text, waterway), rules_of(options)) catch e {
    fail InOrders { message: "{e}" }
  }
}

fn rules_of(options: PlanOptions) -> Rules {
  claim result.share == options.share, result.interval == options.interval
  claim result.shift == options.shift, result.stepper == options.stepper
  claim result.horizon == options.hours * 3600

  Rules {
    share: options.share,
    interval: options.interval,
    shift: options.shift,
    horizon: options.hours * steps_per_hour,
    stepper: options.stepper,
  }
}
