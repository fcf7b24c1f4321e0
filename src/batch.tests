import sim
import ./fast
import ./pools { max_hours, one, steps_per_hour }
import ./samples { QuickCanal, SmallThreshold }

fn lags(chain: [Pool], sizes: [Flow], watch: Watch) -> List<PackedLag>? {
  var found = List<PackedLag>.filled(sizes.size * chain.size, 0)
  if find_lags(chain, sizes, watch, edit found) { found } else { none }
}

// The stepper for one change is proved to give the reference's lags, and is quick enough to compare
// with on long runs.
fn one_by_one(chain: [Pool], sizes: [Flow], watch: Watch) -> List<PackedLag> {
  sizes.flat_map(size => fast.lags(chain, size, watch).map(lag => pack(lag)))
}

test "the lags are the reference's, through quick pools" (
  canal: QuickCanal,
  threshold: SmallThreshold,
  extra: u8,
  more: List<u8>,
  horizon: u8,
) {
  sizes: List<Flow> = ([extra] + more.first_items(lanes - 1)).map(size => threshold + size)
  watch = Watch { threshold, horizon }
  expect lags(canal.chain(), sizes, watch) == one_by_one(canal.chain(), sizes, watch)
}

test "a change that arrives at the horizon counts, on either side of a slice's end" {
  // The outflow gets to 1 L/s when the pool has half of 2 × steps litres.
  steps = slice_steps + each(-1, 0, 1, 2)
  chain = [Pool { travel_steps: 7, drain_rate: one / (2 * steps) + 1 }]
  expect lags(chain, [1], Watch { threshold: 1, horizon: 7 + steps }) == [pack(7 + steps)]
  expect lags(chain, [1], Watch { threshold: 1, horizon: 6 + steps }) == [no_arrival]
}

test "the largest and the least size, through the quickest and the slowest pools that fit" {
  quickest = Pool { travel_steps: 0, drain_rate: one }
  slowest = Pool { travel_steps: 5, drain_rate: one / max_spacing + 1 }
  chain = [quickest, slowest, quickest]
  watch = Watch { threshold: 1, horizon: max_hours * steps_per_hour }
  expect lags(chain, [max_size, 1], watch) == one_by_one(chain, [max_size, 1], watch)
}

test "what doesn't fit in the lanes is turned down" {
  quick = Pool { travel_steps: 0, drain_rate: one }
  watch = Watch { threshold: 10, horizon: 100 }
  expect lags([quick], [20, each(9, max_size + 1)], watch) is none
  expect lags([quick], List.filled(each(0, lanes + 1), 20), watch) is none
  expect lags([quick, Pool { travel_steps: 0, drain_rate: one / max_spacing }], [20], watch) is none
}

// Up to eight unlike pools, whose time constants are at most a length that's chosen for the canal.
fn any_chain() -> List<Pool> {
  longest = sim.one_of([3, 30, 300, 3000, max_spacing - 2])
  List.filled_by(1 + Sim.below(8), _ => Pool {
    travel_steps: Sim.below(2000),
    drain_rate: one * 1000 / (1000 + Sim.below(1000 * longest)),
  })
}

test "the lags are the same through strides of every length" (_seed: u16) {
  chain = any_chain()
  threshold = sim.one_of([1, 10, 1 + Sim.below(300)])
  least = threshold + Sim.below(sim.one_of([3, 100, 2000]))
  spread = sim.one_of([10, 1000])
  sizes = List<Flow>.filled_by(1 + Sim.below(4), _ => least + Sim.below(spread))
  watch = Watch { threshold, horizon: Sim.below(sim.one_of([20_000, 200_000])) }
  trace((chain, sizes, watch))
  expect lags(chain, sizes, watch) == one_by_one(chain, sizes, watch)
}

test "a batch is worthwhile for many large changes down real pools, and not otherwise" {
  real = List.filled(300, Pool { travel_steps: 1800, drain_rate: one / 2000 })
  quickest = List.filled(300, Pool { travel_steps: 0, drain_rate: one })
  many = List<Flow>.filled_by(lanes, l => 1000 + 10 * l)
  expect is_worthwhile(real, many)
  expect not is_worthwhile(real, many[..3])
  expect not is_worthwhile(quickest, many)
}
