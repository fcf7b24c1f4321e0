// Times the two steppers, each on one core, as they route a change down a made-up canal.
import random
import extra/timing
import ./fast
import ./lag { Watch }
import ./pools { FlowChange, Pool, max_flow, max_hours, one, steps_per_hour }
import ./reference

// A canal of this many takes most of the longest horizon to cross.
pub type PoolCount = Int where 1 <= it <= 5000

const threshold = 10
pub type Change = Int where threshold <= it <= max_flow

// Each pool takes from 10 to 50 minutes to cross, and has a time constant of 10 to 40 minutes.
fn long_canal(size: PoolCount) -> List<Pool> {
  var rng = random.new(1)
  List.filled_by(size, _ => Pool {
    travel_steps: 600 + rng.below(2400),
    drain_rate: one / (600 + rng.below(1800)),
  })
}

// Ends at the last arrival, since any later steps would only count against the reference.
fn shortest_watch(chain: [Pool], change: FlowChange) -> Watch {
  longest = Watch { threshold, horizon: max_hours * steps_per_hour }
  if fast.lags(chain, change, longest).last() is some(some(horizon)) {
    Watch { threshold, horizon }
  } else {
    longest
  }
}

pub fn report(size: PoolCount, change: Change) -> Text {
  chain = long_canal(size)
  watch = shortest_watch(chain, change)
  changes = timing.inputs([change])
  times = timing.run(timing.Options { rounds: 10 }, (edit bench) => {
    bench.time("reference", changes, timed => reference.lags(chain, timed, watch))
    bench.time("fast", changes, timed => fast.lags(chain, timed, watch))
  })

  title = "{size.with_noun("pool", "pools")}, +{change} L/s, {watch.horizon.with_commas()} steps"
  "{title}\n{times.comparison_text("reference")}\n"
}
