import ./flow_history { FlowPoint }
import ./pools { Pool, one }
import ./reference

// Only proofs read a gauge, and these tests' inflows are made up, so any will do.
fn any_gauge() -> ProofOnly<Gauge> {
  proof_only(Gauge { chain: [], sizes: [0; lanes], check: 0, start: 0 })
}

fn empty_pool(drain_rate: Int) -> BatchPool {
  BatchPool.new(
    Ladder.of(drain_rate) else panic("the pool is quick enough"),
    [0; lanes],
    any_gauge(),
  )
}

// Feeds the last lane for two slices, and expects every rise of its outflow to be the reference's.
fn expect_reference_outflow(drain_rate: Int, rise_at: fn(Int) -> Int) {
  lane = lanes - 1
  var pool = empty_pool(drain_rate), rises = Rises.new()
  var inflows = List<FlowPoint>(), inflow = 0, outflows = List<FlowPoint>(), outflow = 0
  for start in [0, slice_steps] {
    var most = 0
    for step in 0..slice_steps {
      count = rise_at(start + step)
      rises.rows[step + 1] = [0; lanes]
      rises.rows[step + 1][lane] = i16(count)
      most = max(most, count)
      inflow += count
      if count > 0 { inflows.push(FlowPoint { step: start + step, flow: inflow }) }
    }

    rises.form = if most == 0 { :steady } else { :counts }
    if most == 1 { rises.counts_to_times(any_gauge()) }
    pool.advance(edit rises, any_gauge())
    for rise in 1..=inflow - pool.excess[lane] - outflow {
      step = start + rises.step_of(lane, rise, any_gauge()) + 1
      if outflows.last()?.step == step { _ = outflows.pop() }
      outflow += 1
      outflows.push(FlowPoint { step, flow: outflow })
    }
  }

  expect outflows == reference.route(Pool { travel_steps: 0, drain_rate }, inflows, 2 * slice_steps)
}

test "an inflow that rises at an even pace, for a slice or for two" {
  gap = each(1, 2, 3, 7)
  end = each(1, 2) * slice_steps
  drain_rate = one * 10 / each(10, 37, 125)
  expect_reference_outflow(drain_rate, step => Int(step % gap == 0 and step < end))
}

test "an outflow that rises faster than its stride allowed for" {
  // The inflow rises every 12 steps, but the outflow twice within one stride of that length.
  expect_reference_outflow(one * 10 / each(125, 175, 255), step => Int(step % 12 == 0))
}

test "a burst that a slow pool doesn't pass on until the next slice" {
  expect_reference_outflow(one / 4000, step => if step == 500 { 3 } else { 0 })
}

test "any inflow" (tenths: u16, gap: u8, phase: u8, burst: u8?) {
  expect_reference_outflow(one * 10 / (10 + Int(tenths)), step => {
    if step == Int(phase) * 6 and burst is some(count) { return Int(count) }
    Int((step + phase) % (1 + Int(gap)) == 0)
  })
}

test "a stride that's too long is turned down, and leaves the pool as it was" {
  var pool = BatchPool.new(empty_pool(one / 100).ladder, [50; lanes], any_gauge())
  var rises = Rises.new()
  before = pool
  expect pool.take_strides(rises.rows, slice_steps, edit rises.scratch, 4, any_gauge()) is none
  expect pool == before
  expect pool.take_strides(rises.rows, slice_steps, edit rises.scratch, 2, any_gauge()) is not none
}
