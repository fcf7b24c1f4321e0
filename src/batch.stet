// The fast stepper for a batch of changes, which go down the canal side by side in vector lanes.
//
// The whole canal advances together, a slice of time at a time, so the work stops at the last
// arrival, and no flow's history is kept. Each pool's clock is set back by the least time that a
// change needs to pass its check, so a rise leaves one pool and enters the next in the same step.
import masks
import cpu/simd512
import ./batch_pool { BatchPool }
import ./gauge { Gauge, delay_at }
import ./ladder { Ladder, max_size, max_spacing }
import ./lag { PackedLag, Watch, no_arrival, pack, unpack }
import ./lane_vectors { Vector, lanes, lowest }
import ./model { column_of, has_lags, lag_in, place_of, pool_of }
import ./pools { Flow, Pool, Step, one }
import ./rises { Rises, is_intact, is_steady, slice_steps }

part proofs/slices

must not panic

// A pool whose check a change can pass by the horizon, and how far its clock is set back.
data Reach { ladder: Ladder, delay: Step }

// A pass over a batch takes about as long as one over a single change, but single changes can be
// spread over the cores, and not every processor has wide vectors.
const passes_per_batch_pass = 8.0
const passes_to_start = 10_000.0

// Estimates whether a batch would be quicker than its changes one at a time. It isn't if they're
// few or small, or if the pools are so quick that a flow makes all of its rise in a few steps.
pub fn is_worthwhile(chain: [Pool], sizes: [Flow]) -> Bool {
  largest = F64(sizes.max() else return false)
  var variance = 0.0, alone = 0.0, together = passes_to_start
  for pool in chain {
    time_constant = F64(one) / F64(pool.drain_rate)
    variance += time_constant * (time_constant - 1.0)
    rise_time = 1.0 + 6.0 * variance.sqrt()
    for size in sizes { alone += min(F64(size), rise_time) }

    // Each slice has an overhead of a few passes, however long its strides are.
    stride = if rise_time < 2.0 * largest { 1.0 } else { min(time_constant, F64(slice_steps / 4)) }
    together += largest + (rise_time + F64(slice_steps)) / stride
  }

  together * passes_per_batch_pass < alone
}

// Fills `found` with each size's lags in turn. Returns false if a size or a pool doesn't fit in a
// lane.
pub fn find_lags(chain: [Pool], sizes: [Flow], watch: Watch, edit found: [PackedLag]) -> Bool {
  require found.size == sizes.size * chain.size
  claim if result { has_lags(found, chain, sizes, watch) }
  claim if 1 <= sizes.size <= lanes and are_quick_enough(chain) {
    result == sizes.all(size => watch.threshold <= size <= max_size)
  }

  claim terminates

  if sizes.is_empty() or sizes.size > lanes { return false }
  if sizes.any(size => size < watch.threshold or size > max_size) { return false }
  reaches = reaches_within(chain, watch.horizon) else return false
  found.fill(no_arrival)
  route(reaches, sizes, watch, edit found, proof_only(chain))
  true
}

spec fn are_quick_enough(chain: [Pool]) -> Bool {
  every pool in chain { one / pool.drain_rate < max_spacing }
}

fn reaches_within(chain: [Pool], horizon: Step) -> List<Reach>? {
  claim if result is some(within) {
    are_reaches(within, chain, horizon)
  } else {
    not are_quick_enough(chain)
  }

  var reaches = List<Reach>(), delay = 0
  for at, pool in chain {
    invariant reaches.size == at, delay == delay_at(chain, at), delay <= horizon

    delay += pool.travel_steps + 1
    if delay > horizon { break }
    reaches.push(Reach { ladder: try Ladder.of(pool.drain_rate), delay })
  }

  reaches
}

simd fn route(
  reaches: [Reach],
  sizes: [Flow],
  watch: Watch,
  edit found: [PackedLag],
  chain: ProofOnly<[Pool]>,
) {
  proved require 1 <= sizes.size <= lanes,
    every size in sizes { watch.threshold <= size <= max_size }
  proved require are_reaches(reaches, chain, watch.horizon)
  proved require found.size == sizes.size * chain.size, every lag in found { lag == no_arrival }
  claim has_lags(found, chain, sizes, watch)

  simd512.enable()
  pool_count = found.size / sizes.size
  threshold = i16(watch.threshold)

  // Any lanes that are left over repeat the last size.
  var headgate = [i16(sizes[sizes.size - 1]); lanes]
  for l, size in sizes { headgate[l] = i16(size) }

  spec batch = Batch { chain, sizes, headgate, watch }
  proof batch.begins(found)
  if reaches.is_empty() {
    proof batch.is_finished(found, 0, 0)
    return
  }

  // The pools above `first` have settled for good, and those below the moving ones are untouched.
  var moving = Deque<BatchPool>(), first: Size = 0, end = reaches.size, rises = Rises.new()
  moving.push_back(BatchPool.new(reaches[0].ladder, headgate, proof_only(batch.gauge(0, 0))))
  var start: Size = 0
  loop {
    invariant start <= watch.horizon + slice_steps, is_intact(rises.rows), is_intact(rises.scratch)

    // Every arrival before this slice has been found.
    invariant batch.is_found_by(found, start)
    decreases watch.horizon + slice_steps - start

    spec last_end = end
    while end > 0 and start + reaches[end - 1].delay > watch.horizon { end -= 1 }

    proof batch.narrows(moving.items(), first, last_end, end, start)
    if first >= end { return }

    // The flow over the latest check, at each end of the slice.
    var before = copy headgate, after = copy headgate
    rises.form = :steady
    proof batch.starts_slice(found, first, start)
    for at in first..end {
      invariant moving.size >= 1, at <= first + moving.size <= reaches.size
      invariant batch.has_flows(before, after, at, start), rises.are_of(batch.gauge(at, start))
      invariant batch.is_found_above(found, at, start)
      invariant every k in 0..min(moving.size, end - first) {
        batch.has_pool(
          moving[k],
          first + k,
          if first + k < at { start + slice_steps } else { start },
        )
      }

      invariant first + moving.size >= end or batch.is_dry(first + moving.size, start)

      spec inflow = batch.gauge(at, start)
      if at - first == moving.size {
        if rises.form is :steady { break }
        proof batch.is_untouched(at, start)
        moving.push_back(BatchPool.new(reaches[at].ladder, [0; lanes], proof_only(inflow)))
      }

      edit pool = moving[at - first]
      proof unfold batch.has_pool(pool, at, start)
      take_excess(edit before, pool, proof_only(inflow), proof_only(0))
      pool.advance(edit rises, proof_only(inflow))
      take_excess(edit after, pool, proof_only(inflow), proof_only(slice_steps))
      proof pool.carries_over(inflow)
      proof unfold batch.has_pool(pool, at, start + slice_steps)

      spec so_far = found
      var arrivals = masks.bitmask_x64(l => (before[l] < threshold) & (after[l] >= threshold))
      while arrivals != 0 {
        invariant found.size == so_far.size
        invariant every l in 0..lanes {
          if has_bit(arrivals, l) { before[l] < threshold <= after[l] }
        }

        invariant every cell in 0..found.size {
          lane = column_of(cell, chain.size)
          batch.is_right(cell, found[cell])
            or (found[cell] == so_far[cell]
              and not (pool_of(cell, chain.size) == at
                and 0 <= lane < lanes
                and before[lane] < threshold <= after[lane]
                and not has_bit(arrivals, lane)))
        }

        decreases arrivals

        lane = masks.first_set_bit(arrivals)
        arrivals = masks.clear_first_set_bit(arrivals)
        step = rises.step_of(lane, threshold - before[lane], proof_only(inflow.below()))
        lag = start + step + reaches[at].delay
        proof if lane < sizes.size { batch.arrives(so_far, lane, at, start, step) }
        if lane < sizes.size and lag <= watch.horizon { found[lane * pool_count + at] = pack(lag) }
      }

      proof batch.passes_pool(so_far, found, before, after, at, start)
    }

    proof batch.ends_slice(found, before, after, min(first + moving.size, end), end, start)
    start += slice_steps
    if lowest(after) >= threshold {
      proof batch.is_finished(found, end, start)
      return
    }

    while moving.size > 1 and moving[0].is_settled() {
      invariant moving.size >= 1, first + moving.size <= reaches.size
      invariant batch.is_moving(moving.items(), first, end, start)

      proof batch.drops_settled(moving.items(), first, end, start)
      _ = moving.pop_front()
      first += 1
    }
  }
}

// Turns the flow into a pool, as a step begins, into the flow out of it.
inline fn take_excess(
  edit flow: Vector,
  pool: BatchPool,
  gauge: ProofOnly<Gauge>,
  step: ProofOnly<Int>,
) {
  proved require pool.is_at(gauge, step), every l in 0..lanes { flow[l] == gauge.flow(l, step - 1) }
  claim every l in 0..lanes { flow[l] == gauge.below().flow(l, step - 1) }

  for l in 0..lanes { flow[l] -= pool.excess[l] }
}
