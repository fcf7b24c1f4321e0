// Why a batch's pool follows the model, in strides and in single steps.
part of batch_pool

spec data Lanes { room: Vector, spare: [u16; lanes], excess: Vector, latest: Vector, gap: Vector }
spec data Lane { room: Int, spare: Int, excess: Int, latest: Int, gap: Int }

// One stride, with the two rows of the inflow that bear on it.
spec data Pass { ladder: Ladder, start: Int, stride: Int, earlier: Vector, later: Vector }

spec fn Lanes.at(self, l: Int) -> Lane {
  require 0 <= l < lanes

  Lane { room: @room[l], spare: @spare[l], excess: @excess[l], latest: @latest[l], gap: @gap[l] }
}

spec fn Pass.wait(self, l: Int) -> Int {
  require 0 <= l < lanes

  wait_for(@earlier[l], @later[l], @start, @stride)
}

// The steps until the inflow rises in a stride, or the whole stride if it doesn't.
spec fn wait_for(earlier: Int, later: Int, start: Int, stride: Int) -> Int {
  until_earlier = if earlier >= start { earlier - start } else { stride }
  until_later = if later >= start { later - start } else { stride }
  min(min(until_earlier, until_later), stride)
}

spec fn rises_after(gauge: Gauge, lane: Int, start: Int, stride: Int, wait: Int) -> Bool {
  require 0 <= lane < lanes

  before = gauge.flow(lane, start - 1)
  after = gauge.flow(lane, start + stride - 1)
  0 <= wait <= stride
    and gauge.flow(lane, start + wait - 1) == before
    and (wait == stride or gauge.flow(lane, start + wait) == after == before + 1)
}

// The litres that a lane gains in the first steps of a stride, while its outflow holds.
spec fn gain_in(steps: Int, excess: Int, wait: Int) -> Int { excess * steps + max(steps - wait, 0) }

// What a stride's first loop does to a lane.
spec fn Lane.filled(self, wait: Int, start: Int, stride: Int) -> Lane {
  opaque

  excess = if wait < stride { @excess + 1 } else { @excess }
  widened = if wait < stride { @room + wait } else { @room }
  room = widened - excess * stride
  rises_first = wait < stride and @excess * wait <= @room
  litres = if rises_first { widened } else { @room }
  rate = if rises_first { @excess + 1 } else { @excess }
  Lane {
    ..self,
    room,
    excess,
    latest: if room < 0 and rate > 0 { start + litres / rate } else { @latest },
  }
}

// What its second does.
spec fn Lane.aimed(self, ladder: Ladder, previous: Int, end: Int) -> Lane {
  opaque

  if @room >= 0 { return self }
  is_longer = @spare < ladder.part
  Lane {
    room: @room + ladder.spacing + Int(is_longer) + end - 1 - @latest,
    spare: @spare - ladder.part + if is_longer { Int(ladder.period) } else { 0 },
    excess: @excess - 1,
    latest: @latest,
    gap: min(@gap, @latest - previous),
  }
}

spec fn Lanes.is_filled_to(self, done: Int, first: Lanes, pass: Pass) -> Bool {
  every l in 0..lanes {
    @at(l)
      == if l < done {
        first.at(l).filled(pass.wait(l), pass.start, pass.stride)
      } else {
        first.at(l)
      }
  }
}

spec fn Lanes.is_aimed_to(self, done: Int, first: Lanes, pass: Pass) -> Bool {
  every l in 0..lanes {
    filled = first.at(l).filled(pass.wait(l), pass.start, pass.stride)
    @at(l)
      == if l < done {
        filled.aimed(pass.ladder, first.latest[l], pass.start + pass.stride)
      } else {
        filled
      }
  }
}

// The division finds the step whose water reaches the rung.
proof fn filling_is_right(lane: Lane, wait: Int, start: Int, stride: Int) {
  require lane.room >= 0, lane.excess >= 0, 0 <= wait <= stride

  spec filled = lane.filled(wait, start, stride)
  spec quiet = filled.latest - start
  claim filled.room == lane.room - gain_in(stride, lane.excess, wait)
  claim filled.excess == lane.excess + Int(wait < stride)
  claim filled.spare == lane.spare, filled.gap == lane.gap
  claim if filled.room < 0 {
    0 <= quiet < stride
      and gain_in(quiet, lane.excess, wait) <= lane.room < gain_in(quiet + 1, lane.excess, wait)
  } else {
    filled.latest == lane.latest
  }
}

spec fn has_strides(rows: [Vector], gauge: Gauge, stride: Steps, count: Int, gap: Vector) -> Bool {
  opaque

  count < rows.size and every row in 0..count {
    every l in 0..lanes {
      is_stride(gauge, l, row * stride, stride, rows[row][l], rows[row + 1][l])
        and are_apart(rows[row][l], rows[row + 1][l], gap[l])
    }
  }
}

proof fn one_more_stride(
  before: [Vector],
  rows: [Vector],
  gauge: Gauge,
  stride: Steps,
  done: Int,
  old_gap: Vector,
  gap: Vector,
) {
  require 0 <= done, done + 1 < rows.size, has_strides(before, gauge, stride, done, old_gap)
  require before.size == rows.size, every row in 0..done + 1 { rows[row] == before[row] }
  require every l in 0..lanes {
    gap[l] <= old_gap[l]
      and is_stride(gauge, l, done * stride, stride, rows[done][l], rows[done + 1][l])
      and are_apart(rows[done][l], rows[done + 1][l], gap[l])
  }

  claim has_strides(rows, gauge, stride, done + 1, gap)
}

proof fn all_strides(rows: [Vector], gauge: Gauge, stride: Steps, gap: Vector) {
  require is_intact(rows), slice_steps % stride == 0
  require has_strides(rows, gauge, stride, slice_steps / stride, gap)
  require every l in 0..lanes { 1 <= gap[l] <= slice_steps }
  claim has_times(rows, gauge, stride, lowest(gap))
  claim if highest(rows[slice_steps / stride]) < 0 { is_steady(gauge) }

  prove every l in 0..lanes {
    rows[slice_steps / stride][l] >= 0 or gauge.flow(l, slice_steps - 1) == gauge.flow(l, -1)
  } by {
    row_is_latest(rows, gauge, stride, lowest(gap), l, slice_steps / stride)
  }
}

// A row's entry is the lane's latest rise, and there's no other within the gap before it.
proof fn row_is_latest(
  rows: [Vector],
  gauge: Gauge,
  stride: Steps,
  gap: Steps,
  lane: Int,
  row: Int,
) {
  require has_times(rows, gauge, stride, gap), 0 <= lane < lanes, 0 <= row <= slice_steps / stride

  spec latest = Int(rows[row][lane])
  claim latest < row * stride
  claim gauge.flow(lane, row * stride - 1) == gauge.flow(lane, max(latest, -1))
  claim if latest >= 0 {
    gauge.flow(lane, max(latest - gap, -1))
      == gauge.flow(lane, latest - 1)
      == gauge.flow(lane, latest) - 1
  }

  decreases row

  if row > 0 {
    earlier = Int(rows[row - 1][lane])
    row_is_latest(rows, gauge, stride, gap, lane, row - 1)
    if latest != earlier {
      gauge.never_falls(lane, max(earlier, -1), max(latest - gap, -1))
      gauge.never_falls(lane, max(latest - gap, -1), latest - 1)
    }
  }
}

// A stride is no longer than the gap, so it has at most one rise, and two rows show it.
proof fn wait_is_right(
  rows: [Vector],
  gauge: Gauge,
  inflow_stride: Steps,
  start: Int,
  stride: Steps,
  lane: Int,
) {
  require has_times(rows, gauge, inflow_stride, stride), 0 <= lane < lanes
  require 0 <= start, start + stride <= slice_steps

  spec at = (start + stride - 1) / inflow_stride
  claim at < slice_steps / inflow_stride
  claim rises_after(
    gauge,
    lane,
    start,
    stride,
    wait_for(rows[at][lane], rows[at + 1][lane], start, stride),
  )

  last = start + stride - 1
  from = at * inflow_stride
  earlier = Int(rows[at][lane])
  later = Int(rows[at + 1][lane])
  row_is_latest(rows, gauge, inflow_stride, stride, lane, at)
  gauge.never_falls(lane, start - 1, last)
  gauge.never_falls(lane, last, from + inflow_stride - 1)
  if later > last {
    gauge.never_falls(lane, last, later - 1)
  } else {
    gauge.never_falls(lane, later, last)
  }

  if earlier >= start {
    gauge.never_falls(lane, max(earlier - stride, -1), start - 1)
    gauge.never_falls(lane, start - 1, earlier - 1)
    gauge.never_falls(lane, earlier, last)
  } else {
    gauge.never_falls(lane, max(earlier, -1), start - 1)
    if later >= start {
      gauge.never_falls(lane, start - 1, later - 1)
    } else {
      gauge.never_falls(lane, later, start - 1)
    }
  }
}

// After some steps of a stride whose outflow rises in the step after the `quiet` ones, if at all.
proof fn follows_stride(
  ladder: Ladder,
  gauge: Gauge,
  lane: Int,
  start: Int,
  stride: Int,
  wait: Int,
  quiet: Int,
  steps: Int,
) {
  require gauge.has_pool(), ladder.fits(gauge.drain_rate()), 0 <= lane < lanes, start >= 0
  require rises_after(gauge, lane, start, stride, wait), 0 <= quiet <= stride, 0 <= steps <= stride

  spec outflow = gauge.below().flow(lane, start - 1)
  spec excess = gauge.flow(lane, start - 1) - outflow
  spec held = gauge.litres(lane, start - 1)

  require excess >= 0, held + gain_in(quiet, excess, wait) < ladder.rung_above(outflow)
  require if quiet < stride {
    held + gain_in(quiet + 1, excess, wait) >= ladder.rung_above(outflow)
      and held + gain_in(stride, excess, wait) - (stride - 1 - quiet)
        < ladder.rung_above(outflow + 1)
  }

  claim gauge.litres(lane, start + steps - 1)
    == held + gain_in(steps, excess, wait) - max(steps - 1 - quiet, 0)
  claim gauge.below().flow(lane, start + steps - 1) == outflow + Int(steps > quiet)

  decreases steps

  if steps > 0 {
    step = start + steps - 1
    follows_stride(ladder, gauge, lane, start, stride, wait, quiet, steps - 1)
    if steps > wait {
      gauge.never_falls(lane, start + wait, step)
      gauge.never_falls(lane, step, start + stride - 1)
    } else {
      gauge.never_falls(lane, start - 1, step)
      gauge.never_falls(lane, step, start + wait - 1)
    }

    gauge.fills(lane, step)
    litres = gauge.litres(lane, step)
    gauge.below().never_falls(lane, step - 1, step)
    ladder.climbs_at(gauge.drain_rate(), outflow, litres)
    if steps <= quiet {
      mul_monotonic(steps, quiet, excess)
    } else if outflow < max_size {
      if excess > 0 { mul_monotonic(1, excess, stride - steps) }
      ladder.climbs_at(gauge.drain_rate(), outflow + 1, litres)
    }
  }
}

proof fn pass_is_right(
  gauge: Gauge,
  inflow: [Vector],
  inflow_stride: Steps,
  pass: Pass,
  first: Lanes,
  last: Lanes,
) {
  spec ladder = pass.ladder
  spec start = pass.start
  spec stride = pass.stride

  require gauge.has_pool(), ladder.fits(gauge.drain_rate())
  require 0 <= start < start + stride <= slice_steps,
    has_times(inflow, gauge, inflow_stride, stride)

  spec at = (start + stride - 1) / inflow_stride

  require at + 1 < inflow.size, pass.earlier == inflow[at], pass.later == inflow[at + 1]
  require last.is_aimed_to(lanes, first, pass)
  require every l in 0..lanes {
    is_lane_at(ladder, gauge, l, start, first.room[l], first.spare[l], first.excess[l])
      and first.room[l] >= 0
      and first.excess[l] >= 0
      and not_yet <= first.latest[l] < start
      and first.gap[l] >= 1
      and last.room[l] >= 0
  }

  claim every l in 0..lanes {
    is_lane_at(ladder, gauge, l, start + stride, last.room[l], last.spare[l], last.excess[l])
      and is_stride(gauge.below(), l, start, stride, first.latest[l], last.latest[l])
      and are_apart(first.latest[l], last.latest[l], last.gap[l])
      and last.latest[l] < start + stride
      and 1 <= last.gap[l] <= first.gap[l]
  } by {
    wait = pass.wait(l)
    filled = first.at(l).filled(wait, start, stride)
    quiet = if filled.room < 0 { filled.latest - start } else { stride }
    wait_is_right(inflow, gauge, inflow_stride, start, stride, l)
    filling_is_right(first.at(l), wait, start, stride)
    prove last.at(l) == filled.aimed(ladder, first.latest[l], start + stride)
    follows_stride(ladder, gauge, l, start, stride, wait, quiet, stride)
    follows_stride(ladder, gauge, l, start, stride, wait, quiet, quiet)
    if quiet < stride {
      follows_stride(ladder, gauge, l, start, stride, wait, quiet, quiet + 1)
    }
  }
}

proof fn stays_settled(pool: BatchPool, gauge: Gauge) {
  require pool.is_at(gauge, 0), pool.peak == 0, is_steady(gauge)
  claim pool.is_at(gauge, slice_steps), is_steady(gauge.below())

  prove every l in 0..lanes {
    gauge.litres(l, slice_steps - 1) == gauge.litres(l, -1)
      and gauge.below().flow(l, slice_steps - 1) == gauge.below().flow(l, -1)
  } by {
    follows_stride(pool.ladder, gauge, l, 0, slice_steps, slice_steps, slice_steps, slice_steps)
  }
}

proof fn steady_as_times(rows: [Vector], gauge: Gauge) {
  require is_intact(rows), is_steady(gauge), every l in 0..lanes { rows[1][l] == not_yet }
  claim has_times(rows, gauge, slice_steps, slice_steps)
}

proof fn no_counts_is_steady(counts: [Vector], gauge: Gauge, steps: Int) {
  require has_counts(counts, gauge), 0 <= steps <= counts.size
  require every row in counts {
    every l in 0..lanes { row[l] <= 0 }
  }

  claim every l in 0..lanes { gauge.flow(l, steps - 1) == gauge.flow(l, -1) } by {
    if steps > 0 { no_counts_is_steady(counts, gauge, steps - 1) }
  }

  decreases steps
}

// A lane has taken in a step's water, and climbed `count` of the rungs that it reaches.
spec fn is_climbing(
  ladder: Ladder,
  gauge: Gauge,
  lane: Int,
  step: Int,
  room: Int,
  spare: Int,
  count: Int,
) -> Bool {
  opaque

  require 0 <= lane < lanes, gauge.has_pool()

  outflow = gauge.below().flow(lane, step - 1) + count
  count >= 0
    and outflow <= gauge.below().flow(lane, step)
    and room == ladder.rung_above(outflow) - 1 - gauge.litres(lane, step)
    and room <= max_room
    and spare == ladder.spare_above(outflow)
}

proof fn starts_step(
  ladder: Ladder,
  gauge: Gauge,
  lane: Int,
  step: Int,
  room: Int,
  spare: Int,
  excess: Int,
) {
  require 0 <= lane < lanes, gauge.has_pool(), step >= 0, excess >= 0, room <= max_room
  require is_lane_at(ladder, gauge, lane, step, room, spare, excess)

  spec raised = excess + rise_in(gauge, lane, step)
  claim raised == gauge.flow(lane, step) - gauge.below().flow(lane, step - 1)
  claim is_climbing(ladder, gauge, lane, step, room - raised, spare, 0)

  gauge.fills(lane, step)
}

proof fn climbs_rung(
  ladder: Ladder,
  gauge: Gauge,
  lane: Int,
  step: Int,
  room: Int,
  spare: Int,
  count: Int,
) {
  require 0 <= lane < lanes, gauge.has_pool(), ladder.fits(gauge.drain_rate())
  require is_climbing(ladder, gauge, lane, step, room, spare, count), room < 0

  spec next_room = room + ladder.spacing + Int(spare < ladder.part)
  spec next_spare = spare - ladder.part + if spare < ladder.part { Int(ladder.period) } else { 0 }
  claim count < max_size
  claim is_climbing(ladder, gauge, lane, step, next_room, next_spare, count + 1)

  outflow = gauge.below().flow(lane, step - 1) + count
  ladder.climbs_at(gauge.drain_rate(), outflow, gauge.litres(lane, step))
}

proof fn ends_step(
  ladder: Ladder,
  gauge: Gauge,
  lane: Int,
  step: Int,
  room: Int,
  spare: Int,
  count: Int,
) {
  require 0 <= lane < lanes, gauge.has_pool(), ladder.fits(gauge.drain_rate())
  require is_climbing(ladder, gauge, lane, step, room, spare, count), room >= 0

  spec excess = gauge.flow(lane, step) - gauge.below().flow(lane, step - 1) - count
  claim count == rise_in(gauge.below(), lane, step), excess >= 0, room <= max_room
  claim is_lane_at(ladder, gauge, lane, step + 1, room, spare, excess)

  gauge.drains(lane, step)
}
