// The fast stepper for a batch of changes, which go down the canal side by side in vector lanes.
//
// The whole canal advances together, a slice of time at a time, so the work stops at the last
// arrival, and no flow's history is kept. Each pool's clock is set back by the least time that a
// change needs to pass its check, so a rise leaves one pool and enters the next in the same step.
import masks
import cpu/simd512
import ./batch_pool { BatchPool }
import ./gauge { Gauge }
import ./ladder { Ladder, max_size }
import ./pools { Flow, PackedLag, Pool, Step, Watch, no_arrival, one, pack }
import ./reference
import ./rises { Rises, slice_steps }
import ./rows { lanes, lowest }

// A pool whose check a change can pass by the horizon, and how far its clock is set back.
data Reach { ladder: Ladder, delay: Step }

// A pass over a batch takes about as long as one over a single change, but single changes can be
// spread over the cores, and not every processor has wide vectors.
const passes_per_batch_pass = 8.0
const passes_to_start = 10_000.0

// Estimates whether a batch would be quicker than its changes one at a time. It isn't if they're
// few or small, or if the pools are so quick that a flow makes all of its rise in a few steps.
pub fn is_worthwhile(chain: [Pool], sizes: [Flow]) -> Bool {
  largest = F64(sizes.max() else return false)
  var variance = 0.0, alone = 0.0, together = passes_to_start
  for pool in chain {
    time_constant = F64(one) / F64(pool.drain_rate)
    variance += time_constant * (time_constant - 1.0)
    rise_time = 1.0 + 6.0 * variance.sqrt()
    for size in sizes { alone += min(F64(size), rise_time) }

    // Each slice has an overhead of a few passes, however long its strides are.
    stride = if rise_time < 2.0 * largest { 1.0 } else { min(time_constant, F64(slice_steps / 4)) }
    together += largest + (rise_time + F64(slice_steps)) / stride
  }

  together * passes_per_batch_pass < alone
}

// Fills `found` with each size's lags in turn. Returns false if a size or a pool doesn't fit in a
// lane.
pub fn find_lags(chain: [Pool], sizes: [Flow], watch: Watch, edit found: [PackedLag]) -> Bool {
  require found.size == sizes.size * chain.size
  tested claim if result {
    found == sizes.flat_map(size => reference.lags(chain, size, watch).map(lag => pack(lag)))
  }

  if sizes.is_empty() or sizes.size > lanes { return false }
  if sizes.any(size => size < watch.threshold or size > max_size) { return false }
  reaches = reaches_within(chain, watch.horizon) else return false
  found.fill(no_arrival)
  if not reaches.is_empty() { route(reaches, sizes, watch, edit found, proof_only(chain)) }
  true
}

fn reaches_within(chain: [Pool], horizon: Step) -> List<Reach>? {
  var reaches = List<Reach>(), delay = 0
  for pool in chain {
    delay += pool.travel_steps + 1
    if delay > horizon { break }
    reaches.push(Reach { ladder: try Ladder.of(pool.drain_rate), delay })
  }

  reaches
}

simd fn route(
  reaches: [Reach],
  sizes: [Flow],
  watch: Watch,
  edit found: [PackedLag],
  chain: ProofOnly<[Pool]>,
) {
  simd512.enable()
  pool_count = found.size / sizes.size
  threshold = i16(watch.threshold)

  // Any lanes that are left over repeat the last size.
  var headgate = [i16(sizes[sizes.size - 1]); lanes]
  for l, size in sizes { headgate[l] = i16(size) }

  // The pools above `first` have settled for good, and those below the moving ones are untouched.
  var moving = Deque<BatchPool>(), first: Size = 0, end = reaches.size, rises = Rises.new()
  moving.push_back(
    BatchPool.new(
      reaches[0].ladder,
      headgate,
      proof_only(Gauge { chain, sizes: headgate, check: 0, start: 0 }),
    )
  )
  for start in 0..watch.horizon by slice_steps {
    while end > 0 and start + reaches[end - 1].delay > watch.horizon { end -= 1 }

    // The flow over the latest check, at each end of the slice.
    var before = copy headgate, after = copy headgate
    rises.form = :steady
    for at in first..end {
      spec inflow = Gauge { chain, sizes: headgate, check: at, start }
      if at - first == moving.size {
        if rises.form is :steady { break }
        moving.push_back(BatchPool.new(reaches[at].ladder, [0; lanes], proof_only(inflow)))
      }

      edit pool = moving[at - first]
      for l in 0..lanes { before[l] -= pool.excess[l] }
      pool.advance(edit rises, proof_only(inflow))
      for l in 0..lanes { after[l] -= pool.excess[l] }

      var arrivals = masks.bitmask_x64(l => (before[l] < threshold) & (after[l] >= threshold))
      while arrivals != 0 {
        lane = masks.first_set_bit(arrivals)
        arrivals = masks.clear_first_set_bit(arrivals)
        lag = start
          + rises.step_of(lane, threshold - before[lane], proof_only(inflow.below()))
          + reaches[at].delay
        if lane < sizes.size and lag <= watch.horizon { found[lane * pool_count + at] = pack(lag) }
      }
    }

    if first >= end or lowest(after) >= threshold { return }
    while moving.size > 1 and moving[0].is_settled() {
      _ = moving.pop_front()
      first += 1
    }
  }
}
