// One pool under a batch of changes, each in its own vector lane, for one slice of time.
//
// A slice is cut into strides, as long as they can be while no lane's inflow or outflow rises twice
// in one. The other steps of a stride are quiet, so all of it takes one pass, whatever its length.
// Only where a flow rises by more than 1 L/s in a step does the pool go a step at a time.
import cpu/simd512
import ./gauge { Gauge }
import ./ladder { Ladder, max_size, max_spacing }
import ./rises { Form, Rises, Steps, not_yet, slice_steps }
import ./rises {
  are_apart, has_counts, has_form, has_times, is_intact, is_steady, is_stride, rise_in,
}
import ./lane_vectors { Vector, any_negative, highest, lanes, lowest, quotient }

part proofs/strides

must not panic

// For each limit, the longest stride that's within it and divides a slice, or 0 if there's none.
const longest_strides: List<u16> = List.filled_by(slice_steps + 1, limit => {
  var stride = limit
  while stride > 0 and slice_steps % stride != 0 { stride -= 1 }
  u16(stride)
})

const are_strides_valid: Bool = longest_strides.size == slice_steps + 1
  and every limit in 0..slice_steps + 1 { is_stride_within(longest_strides[limit], limit) }

fn is_stride_within(stride: Int, limit: Int) -> Bool {
  0 <= stride <= limit and (stride == 0 or slice_steps % stride == 0)
}

inline fn longest_stride(limit: Int) -> Int {
  require 0 <= limit <= slice_steps
  claim is_stride_within(result, limit)

  prove are_strides_valid
  longest_strides[limit]
}

// A slow pool's strides are shortened so that it plans to gain no more than this in one, in litres.
// Its sums then fit in 16 bits, even if its excess grows in every stride and the stride's length is
// rounded up to a power of two.
const planned_gain = 12_000
const max_gain = 2 * (planned_gain + slice_steps)

const max_room = max_spacing + slice_steps

pub type BatchPool {
  ladder: Ladder,
  room: Vector,                 // The litres that it can gain and stay below its next rung.
  spare: [u16; lanes],          // That rung's.
  pub readonly excess: Vector,  // Its inflow less its outflow, in L/s.
  peak: i16,                    // The most excess in any lane.
} where every l in 0..lanes { 0 <= room[l] <= max_room and 0 <= excess[l] <= peak }

// As a step begins, this is the model's pool below a gauge.
pub spec fn BatchPool.is_at(self, gauge: Gauge, step: Int) -> Bool {
  gauge.has_pool() and @ladder.fits(gauge.drain_rate()) and every l in 0..lanes {
    is_lane_at(@ladder, gauge, l, step, @room[l], @spare[l], @excess[l])
  }
}

spec fn is_lane_at(
  ladder: Ladder,
  gauge: Gauge,
  lane: Int,
  step: Int,
  room: Int,
  spare: Int,
  excess: Int,
) -> Bool {
  require 0 <= lane < lanes, gauge.has_pool()

  outflow = gauge.below().flow(lane, step - 1)
  room == ladder.rung_above(outflow) - 1 - gauge.litres(lane, step - 1)
    and spare == ladder.spare_above(outflow)
    and excess == gauge.flow(lane, step - 1) - outflow
}

pub fn BatchPool.new(ladder: Ladder, inflow: Vector, gauge: ProofOnly<Gauge>) -> BatchPool {
  require every l in 0..lanes { inflow[l] >= 0 }
  proved require gauge.has_pool() and ladder.fits(gauge.drain_rate())
  proved require every l in 0..lanes { gauge.flow(l, -1) == inflow[l] and gauge.litres(l, -1) == 0 }
  claim result.is_at(gauge, 0)

  prove every l in 0..lanes { gauge.below().flow(l, -1) == 0 } by { gauge.drains(l, -1) }
  BatchPool {
    ladder,
    room: [ladder.first_rung - 1; lanes],
    spare: [ladder.first_spare; lanes],
    excess: inflow,
    peak: highest(inflow),
  }
}

// Nothing will change here until the inflow does.
pub fn BatchPool.is_settled(self) -> Bool { @peak == 0 }

pub proof fn BatchPool.carries_over(self, gauge: Gauge) {
  require @is_at(gauge, slice_steps)
  claim @is_at(gauge.later(slice_steps), 0)

  prove every l in 0..lanes {
    is_lane_at(@ladder, gauge.later(slice_steps), l, 0, @room[l], @spare[l], @excess[l])
  } by {
    gauge.carries_over(slice_steps, l)
    gauge.below().carries_over(slice_steps, l)
  }
}

// Runs the pool for a slice, and replaces its inflow's rises with its outflow's.
pub fn BatchPool.advance(edit self, edit rises: Rises, gauge: ProofOnly<Gauge>) {
  proved require @is_at(gauge, 0), rises.are_of(gauge)
  claim @is_at(gauge, slice_steps), rises.are_of(gauge.below())

  if rises.form is :steady {
    if @is_settled() {
      proof stays_settled(self, gauge)
      return
    }

    rises.rows[1] = [not_yet; lanes]
    rises.form = :times(slice_steps, slice_steps)
    proof steady_as_times(rises.rows, gauge)
  }

  if rises.form is :times(inflow_stride, inflow_gap) {
    // The outflow rises about once in spacing / excess steps. If that's too hopeful, try again.
    outflow_gap = min(Int(@ladder.spacing), planned_gain) / max(@peak, 1)
    var stride = longest_stride(min(inflow_gap, outflow_gap))
    spec untouched = self
    spec inflow = rises
    while stride > 0 {
      invariant self == untouched, rises.rows == inflow.rows, rises.form == inflow.form
      invariant is_intact(rises.scratch)
      invariant is_stride_within(stride, min(inflow_gap, outflow_gap))
      decreases stride

      proof mul_monotonic(stride, outflow_gap, max(@peak, 1))
      if @take_strides(rises.rows, inflow_stride, edit rises.scratch, stride, gauge) is some(form) {
        swap(edit rises.rows, edit rises.scratch)
        rises.form = form
        return
      }

      stride = longest_stride(stride - 1)
    }

    rises.times_to_counts(inflow_stride, gauge)
  }

  match @take_steps(edit rises.rows[1..], gauge) {
    0 => {
      proof no_counts_is_steady(rises.rows[1..], gauge.below(), slice_steps)
      rises.form = :steady
    }
    1 => rises.counts_to_times(proof_only(gauge.below()))
    else => {}
  }
}

// Returns the outflow's form. If a lane's outflow rises twice in a stride, it returns none, and
// leaves the pool as it was. Each number of bits in the stride has its own unrolled division.
fn BatchPool.take_strides(
  edit self,
  inflow: [Vector],
  inflow_stride: Steps,
  edit outflow: [Vector],
  stride: Steps,
  gauge: ProofOnly<Gauge>,
) -> Form? {
  proved require stride * @peak <= planned_gain
  proved require @is_at(gauge, 0), is_intact(outflow), slice_steps % stride == 0
  proved require has_times(inflow, gauge, inflow_stride, stride)
  claim is_intact(outflow)
  claim if result is some(form) {
    @is_at(gauge, slice_steps) and has_form(outflow, form, gauge.below())
  } else {
    self == old self
  }

  match (stride - 1).bit_width() {
    0 | 1 => @take_strides_of<1>(inflow, inflow_stride, edit outflow, stride, gauge)
    2 => @take_strides_of<2>(inflow, inflow_stride, edit outflow, stride, gauge)
    3 => @take_strides_of<3>(inflow, inflow_stride, edit outflow, stride, gauge)
    4 => @take_strides_of<4>(inflow, inflow_stride, edit outflow, stride, gauge)
    5 => @take_strides_of<5>(inflow, inflow_stride, edit outflow, stride, gauge)
    6 => @take_strides_of<6>(inflow, inflow_stride, edit outflow, stride, gauge)
    7 => @take_strides_of<7>(inflow, inflow_stride, edit outflow, stride, gauge)
    8 => @take_strides_of<8>(inflow, inflow_stride, edit outflow, stride, gauge)
    9 => @take_strides_of<9>(inflow, inflow_stride, edit outflow, stride, gauge)
    else => @take_strides_of<10>(inflow, inflow_stride, edit outflow, stride, gauge)
  }
}

// Nearly all of a large table's time is spent here. The invariants on ranges keep guards out of
// the loops over lanes, and the others tie them to the model. Those loops only stay in registers
// while they're short and choose values, so after an edit run test/batch_speed.sh, and look at
// `stet asm take_strides_of`.
simd fn BatchPool.take_strides_of<bits>(
  edit self,
  inflow: [Vector],
  inflow_stride: Steps,
  edit outflow: [Vector],
  stride: Steps,
  gauge: ProofOnly<Gauge>,
) -> Form? {
  require stride <= 1 << bits, (@peak + slice_steps / stride) << bits <= max_gain
  proved require @is_at(gauge, 0), is_intact(outflow), slice_steps % stride == 0
  proved require has_times(inflow, gauge, inflow_stride, stride)
  claim is_intact(outflow)
  claim if result is some(form) {
    @is_at(gauge, slice_steps) and has_form(outflow, form, gauge.below())
  } else {
    self == old self
  }

  simd512.enable()
  Ladder { spacing, part, period, .. } = @ladder
  var room = @room, excess = @excess, spare = @spare
  var latest = [not_yet; lanes], gap = [i16(slice_steps); lanes]
  width = i16(stride)
  for done in 0..slice_steps / stride {
    invariant every k in 0..lanes { 0 <= room[k] <= max_room }
    invariant every k in 0..lanes { 0 <= excess[k] <= @peak + done }
    invariant every k in 0..lanes { not_yet <= latest[k] }
    invariant every k in 0..lanes { latest[k] < done * stride and 1 <= gap[k] <= slice_steps }
    invariant every k in 0..lanes {
      is_lane_at(@ladder, gauge, k, done * stride, room[k], spare[k], excess[k])
    }

    invariant is_intact(outflow) and outflow[done] == latest
    invariant has_strides(outflow, gauge.below(), stride, done, gap)

    // The inflow's row for this stride's last step may look past it, and then the one before can't.
    start = i16(done * stride)
    end = start + width
    at = Int(u32(end - 1) / u32(inflow_stride))
    earlier = inflow[at]
    later = inflow[at + 1]

    spec first = Lanes { room, spare, excess, latest, gap }
    spec pass = Pass { ladder: @ladder, start, stride, earlier, later }

    // Take in the whole stride's water. If that reaches a rung, find the step in which it did.
    var newest = latest
    for l in 0..lanes {
      invariant every k in 0..lanes { room[k] <= max_room and (k < l or 0 <= room[k]) }
      invariant every k in 0..lanes { 0 <= excess[k] <= @peak + done + Int(k < l) }
      invariant every k in 0..l { can_climb(room[k], excess[k], newest[k] - start, 1 << bits) }
      invariant Lanes { room, spare, excess, latest: newest, gap }.is_filled_to(l, first, pass)

      wait = min(steps_until(later[l], start), steps_until(earlier[l], start))
      has_rise = wait < u16(width)

      // A rise counts as if it came at the start, with room for the litres that it didn't bring.
      raised = if has_rise { excess[l] + 1 } else { excess[l] }
      widened = if has_rise { room[l] + i16(wait) } else { room[l] }
      left = widened - raised * width

      // But one that comes after the rung is reached has no part in reaching it.
      rises_first = has_rise and excess[l] * i16(wait) <= room[l]
      litres = if rises_first { widened } else { room[l] }
      rate = if rises_first { excess[l] + 1 } else { excess[l] }
      newest[l] = if left < 0 { start + quotient<bits>(litres, rate) } else { latest[l] }
      (room[l], excess[l]) = (left, raised)
      proof unfold first.at(l).filled(pass.wait(l), start, stride)
    }

    // Where a rung was reached, aim at the next, and let out a litre more in each remaining step.
    for l in 0..lanes {
      invariant every k in 0..lanes { room[k] <= max_room }
      invariant every k in 0..lanes { 0 <= excess[k] <= @peak + done + 1 }
      invariant every k in l..lanes { can_climb(room[k], excess[k], newest[k] - start, 1 << bits) }
      invariant Lanes { room, spare, excess, latest: newest, gap }.is_aimed_to(l, first, pass)

      proof unfold first.at(l).filled(pass.wait(l), start, stride).aimed(@ladder, latest[l], end)
      climbs = room[l] < 0
      is_longer = climbs & (spare[l] < part)
      longer = if is_longer { room[l] + 1 } else { room[l] }
      room[l] = if climbs { longer + (spacing + end - 1 - newest[l]) } else { longer }
      spare[l] = if is_longer {
        spare[l] + (period - part)
      } else if climbs {
        spare[l] - part
      } else {
        spare[l]
      }

      excess[l] = if climbs { excess[l] - 1 } else { excess[l] }
      gap[l] = if climbs { min(gap[l], newest[l] - latest[l]) } else { gap[l] }
    }

    if any_negative(room) { return none }
    spec last = Lanes { room, spare, excess, latest: newest, gap }
    proof pass_is_right(gauge, inflow, inflow_stride, pass, first, last)
    spec so_far = outflow
    latest = newest
    outflow[done + 1] = latest
    proof one_more_stride(so_far, outflow, gauge.below(), stride, done, first.gap, gap)
  }

  proof all_strides(outflow, gauge.below(), stride, gap)
  (@room, @excess, @spare, @peak) = (room, excess, spare, highest(excess))
  if highest(latest) < 0 { :steady } else { :times(stride, lowest(gap)) }
}

// A step that's past is meant to wrap, so that it's further off than any that's to come.
inline fn steps_until(step: i16, now: i16) -> u16 { u16.wrap(step -% now) }

// A lane that has reached a rung was filling, and got there within the stride.
spec fn can_climb(room: Int, excess: Int, steps: Int, most_steps: Int) -> Bool {
  room >= 0 or (room >= -max_gain and excess > 0 and 0 <= steps <= most_steps)
}

// Takes a step for each row of counts. Returns the most that any outflow rose in one.
simd fn BatchPool.take_steps(edit self, edit counts: [Vector], gauge: ProofOnly<Gauge>) -> Int {
  proved require @is_at(gauge, 0), has_counts(counts, gauge)
  claim @is_at(gauge, counts.size), has_counts(counts, gauge.below())
  claim every row in counts {
    every l in 0..lanes { row[l] <= result }
  }

  simd512.enable()
  Ladder { spacing, part, period, .. } = @ladder
  var room = @room, excess = @excess, spare = @spare, most: Vector = [0; lanes]
  spec below = gauge.below()
  for step, edit row in counts {
    invariant every k in 0..lanes { 0 <= room[k] <= max_room and 0 <= excess[k] }
    invariant every k in 0..lanes {
      is_lane_at(@ladder, gauge, k, step, room[k], spare[k], excess[k])
    }

    invariant every i in step..counts.size { counts[i] == (old counts)[i] }
    invariant every i in 0..step {
      every k in 0..lanes { counts[i][k] == rise_in(below, k, i) <= most[k] }
    }

    spec first_room = room
    spec first_excess = excess
    for l in 0..lanes {
      invariant every k in l..lanes { room[k] == first_room[k] and excess[k] == first_excess[k] }
      invariant every k in 0..l { excess[k] == gauge.flow(k, step) - below.flow(k, step - 1) }
      invariant every k in 0..l { is_climbing(@ladder, gauge, k, step, room[k], spare[k], 0) }

      proof starts_step(@ladder, gauge, l, step, room[l], spare[l], excess[l])
      excess[l] += row[l]
      room[l] -= excess[l]
    }

    var count: Vector = [0; lanes]
    spec var passes = 0
    while any_negative(room) {
      invariant every k in 0..lanes {
        is_climbing(@ladder, gauge, k, step, room[k], spare[k], count[k])
      }

      invariant every k in 0..lanes { room[k] >= 0 or count[k] == passes }
      decreases max_size - passes

      for l in 0..lanes {
        invariant every k in 0..lanes { room[k] >= 0 or count[k] == passes + Int(k < l) }

        if room[l] < 0 {
          proof climbs_rung(@ladder, gauge, l, step, room[l], spare[l], count[l])
          is_longer = spare[l] < part
          room[l] += spacing + i16(is_longer)
          spare[l] = if is_longer { spare[l] + (period - part) } else { spare[l] - part }
          count[l] += 1
        }
      }

      spec passes += 1
    }

    spec filled_excess = excess
    for l in 0..lanes {
      invariant every k in l..lanes { excess[k] == filled_excess[k] }
      invariant every k in 0..l { 0 <= room[k] <= max_room and 0 <= excess[k] }
      invariant every k in 0..l {
        is_lane_at(@ladder, gauge, k, step + 1, room[k], spare[k], excess[k])
      }

      proof ends_step(@ladder, gauge, l, step, room[l], spare[l], count[l])
      excess[l] -= count[l]
      most[l] = max(most[l], count[l])
    }

    row = count
  }

  // allow(slow-guard): it's one pass over the lanes, for a whole slice of steps.
  (@room, @excess, @spare, @peak) = (room, excess, spare, highest(excess))
  highest(most)
}
