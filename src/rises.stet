// How the flow over a check rises in one slice of time, for each change in a batch. A cut is routed
// as a rise of the same size, so here every flow rises.
import cpu/simd512
import ./gauge { Gauge }
import ./lane_vectors { Vector, lanes, lowest }

must not panic

// It has many divisors, since a slice is cut into strides of equal length.
pub const slice_steps = 840

pub type Steps = Int where 1 <= it <= slice_steps

// A step before the slice, and so long before that it shortens no gap between rises.
pub const not_yet = i16(-slice_steps)

// The rises are a grid, with a vector for each row and a lane for each column. In either form the
// first row stands for the time before the slice, and holds `not_yet`.
pub data Rises { form: Form, rows: List<Vector>, scratch: List<Vector> }

pub type Form =
  | steady
  // There's a row for each step, with the L/s that it adds.
  | counts
  // Each rise is of 1 L/s. There's a row for each stride, with the step of the latest rise by its
  // end. No lane rises twice in a stride, or within `least_gap` steps.
  | times(stride: Steps, least_gap: Steps)

pub spec fn is_intact(rows: [Vector]) -> Bool {
  rows.size == slice_steps + 1 and every l in 0..lanes { rows[0][l] == not_yet }
}

// These are the rises that the model has at a gauge.
pub spec fn Rises.are_of(self, gauge: Gauge) -> Bool {
  is_intact(@rows) and is_intact(@scratch) and has_form(@rows, @form, gauge)
}

pub spec fn has_form(rows: [Vector], form: Form, gauge: Gauge) -> Bool {
  match form {
    :steady => is_steady(gauge)
    :counts => rows.size == slice_steps + 1 and has_counts(rows[1..], gauge)
    :times(stride, least_gap) => has_times(rows, gauge, stride, least_gap)
  }
}

pub spec fn is_steady(gauge: Gauge) -> Bool {
  every l in 0..lanes { gauge.flow(l, slice_steps - 1) == gauge.flow(l, -1) }
}

pub spec fn has_counts(counts: [Vector], gauge: Gauge) -> Bool {
  every step in 0..counts.size {
    every l in 0..lanes { counts[step][l] == rise_in(gauge, l, step) }
  }
}

pub spec fn rise_in(gauge: Gauge, lane: Int, step: Int) -> Int {
  opaque

  require 0 <= lane < lanes
  claim 0 <= result <= gauge.run(lane).size

  gauge.never_falls(lane, step - 1, step)
  gauge.flow(lane, step) - gauge.flow(lane, step - 1)
}

pub spec fn has_times(rows: [Vector], gauge: Gauge, stride: Steps, least_gap: Steps) -> Bool {
  is_intact(rows) and slice_steps % stride == 0 and every row in 0..slice_steps / stride {
    every l in 0..lanes {
      is_stride(gauge, l, row * stride, stride, rows[row][l], rows[row + 1][l])
        and are_apart(rows[row][l], rows[row + 1][l], least_gap)
    }
  }
}

// A lane's latest rise is `earlier` as a stride starts, and `later` as it ends.
pub spec fn is_stride(
  gauge: Gauge,
  lane: Int,
  start: Int,
  stride: Int,
  earlier: Int,
  later: Int,
) -> Bool {
  opaque

  require 0 <= lane < lanes

  before = gauge.flow(lane, start - 1)
  after = gauge.flow(lane, start + stride - 1)
  not_yet <= earlier < start
    and if later == earlier {
      after == before
    } else {
      start <= later < start + stride
        and gauge.flow(lane, later - 1) == before
        and gauge.flow(lane, later) == after == before + 1
    }
}

pub spec fn are_apart(earlier: Int, later: Int, least_gap: Int) -> Bool {
  later == earlier or later - earlier >= least_gap
}

pub fn Rises.new() -> Rises {
  claim is_intact(result.rows) and is_intact(result.scratch)

  blank = List.filled(slice_steps + 1, [not_yet; lanes])
  Rises { form: :steady, rows: blank, scratch: blank }
}

// The step in the slice by which a lane's flow has risen by so much, as it must have by the end.
pub fn Rises.step_of(self, lane: Size, rise: Int, gauge: ProofOnly<Gauge>) -> Int {
  proved require lane < lanes, @are_of(gauge)
  spec wanted = gauge.flow(lane, -1) + rise
  proved require rise >= 1, wanted <= gauge.flow(lane, slice_steps - 1)
  claim 0 <= result < slice_steps
  claim gauge.flow(lane, result - 1) < wanted <= gauge.flow(lane, result)

  spec stride: Steps = if @form is :times(steps, _) { steps } else { 1 }
  var risen = 0, row: Size = 0
  while risen < rise {
    invariant row <= slice_steps / stride
    invariant risen == gauge.flow(lane, row * stride - 1) - gauge.flow(lane, -1)
    invariant row == 0 or gauge.flow(lane, (row - 1) * stride - 1) < wanted
    decreases slice_steps - row

    prove if @form is :counts { @rows[1..][row][lane] == rise_in(gauge, lane, row) }
    proof unfold is_stride(
      gauge,
      lane,
      row * stride,
      stride,
      @rows[row][lane],
      @rows[row + 1][lane],
    )
    row += 1
    entry = @rows[row][lane]
    risen += if @form is :counts { Int(entry) } else { Int(entry != @rows[row - 1][lane]) }
  }

  proof unfold is_stride(
    gauge,
    lane,
    (row - 1) * stride,
    stride,
    @rows[row - 1][lane],
    @rows[row][lane],
  )
  if @form is :counts { row - 1 } else { Int(@rows[row][lane]) }
}

// It goes backward, so that no row is overwritten while it's still needed.
pub simd fn Rises.times_to_counts(edit self, stride: Steps, gauge: ProofOnly<Gauge>) {
  proved require @are_of(gauge), @form is :times(steps, _) and steps == stride
  claim @are_of(gauge), @form is :counts

  simd512.enable()
  spec times = @rows
  for step in reverse 0..slice_steps {
    invariant @rows.size == times.size and every row in 0..step + 1 { @rows[row] == times[row] }
    invariant every row in step + 1..slice_steps + 1 {
      every k in 0..lanes { @rows[row][k] == rise_in(gauge, k, row - 1) }
    }

    latest = @rows[step / stride + 1]
    proof if @form is :times(_, least_gap) {
      rises_at_its_time(times, gauge, stride, least_gap, step)
    }

    for l in 0..lanes {
      invariant every k in 0..l { @rows[step + 1][k] == rise_in(gauge, k, step) }

      @rows[step + 1][l] = i16(latest[l] == i16(step))
    }
  }

  @form = :counts
}

proof fn rises_at_its_time(
  rows: [Vector],
  gauge: Gauge,
  stride: Steps,
  least_gap: Steps,
  step: Int,
) {
  require has_times(rows, gauge, stride, least_gap), 0 <= step < slice_steps
  claim every l in 0..lanes {
    rise_in(gauge, l, step) == Int(rows[step / stride + 1][l] == step)
  }

  row = step / stride
  start = row * stride
  prove every l in 0..lanes { rise_in(gauge, l, step) == Int(rows[row + 1][l] == step) } by {
    later = rows[row + 1][l]
    gauge.never_falls(l, start - 1, step - 1)
    gauge.never_falls(l, step, start + stride - 1)
    if step < later { gauge.never_falls(l, step, later - 1) }
    if step > later { gauge.never_falls(l, later, step - 1) }
  }
}

pub simd fn Rises.counts_to_times(edit self, gauge: ProofOnly<Gauge>) {
  proved require @are_of(gauge), @form is :counts
  proved require every row in @rows[1..] {
    every l in 0..lanes { row[l] <= 1 }
  }

  claim @are_of(gauge), @form is :times(_, _)

  simd512.enable()
  spec counts = @rows
  var latest = [not_yet; lanes], gap = [i16(slice_steps); lanes]
  for step in 0..slice_steps {
    invariant every k in 0..lanes { not_yet <= latest[k] < step and 1 <= gap[k] <= slice_steps }
    invariant is_intact(@rows) and every k in 0..lanes { @rows[step][k] == latest[k] }
    invariant every row in step + 1..counts.size { @rows[row] == counts[row] }
    invariant every row in 0..step {
      every k in 0..lanes {
        is_stride(gauge, k, row, 1, @rows[row][k], @rows[row + 1][k])
          and are_apart(@rows[row][k], @rows[row + 1][k], gap[k])
      }
    }

    count = @rows[step + 1]
    spec earlier = latest
    spec earlier_gap = gap
    for l in 0..lanes {
      invariant every k in 0..lanes { not_yet <= latest[k] and 1 <= gap[k] <= earlier_gap[k] }
      invariant every k in 0..l {
        latest[k] == if count[k] > 0 { step } else { earlier[k] }
      }

      invariant every k in 0..l { are_apart(earlier[k], latest[k], gap[k]) }

      gap[l] = if count[l] > 0 { min(gap[l], i16(step) - latest[l]) } else { gap[l] }
      latest[l] = if count[l] > 0 { i16(step) } else { latest[l] }
    }

    prove every k in 0..lanes { is_stride(gauge, k, step, 1, earlier[k], latest[k]) } by {
      prove count == counts[1..][step]
      unfold rise_in(gauge, k, step)
    }

    @rows[step + 1] = latest
  }

  @form = :times(1, lowest(gap))
}
