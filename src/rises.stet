// How the flow over a check rises in one slice of time, for each change in a batch.
import cpu/simd512
import ./rows { Row, lanes, lowest }

// It has many divisors, since a slice is cut into strides of equal length.
pub const slice_steps = 840

pub type Steps = Int where 1 <= it <= slice_steps

// A step before the slice, and so long before that it shortens no gap between rises.
pub const not_yet = i16(-slice_steps)

// In either form the first row stands for the time before the slice, and holds `not_yet`.
pub data Rises { form: Form, rows: List<Row>, scratch: List<Row> }

pub type Form =
  | steady
  // There's a row for each step, with the L/s that it adds.
  | counts
  // Each rise is of 1 L/s. There's a row for each stride, with the step of the latest rise by its
  // end. No lane rises twice in a stride, or within `least_gap` steps.
  | times(stride: Steps, least_gap: Steps)

pub fn Rises.new() -> Rises {
  blank = List.filled(slice_steps + 1, [not_yet; lanes])
  Rises { form: :steady, rows: blank, scratch: blank }
}

// The step in the slice by which a lane's flow has risen by so much, as it must have by the end.
pub fn Rises.step_of(self, lane: Size, rise: Int) -> Int {
  var risen = 0, row: Size = 0
  while risen < rise {
    row += 1
    entry = @rows[row][lane]
    risen += if @form is :counts { Int(entry) } else { Int(entry != @rows[row - 1][lane]) }
  }

  if @form is :counts { row - 1 } else { Int(@rows[row][lane]) }
}

// It goes backward, so that no row is overwritten while it's still needed.
pub simd fn Rises.times_to_counts(edit self, stride: Steps) {
  simd512.enable()
  for step in reverse 0..slice_steps {
    latest = @rows[step / stride + 1]
    for l in 0..lanes { @rows[step + 1][l] = i16(latest[l] == i16(step)) }
  }

  @form = :counts
}

// No count may be above 1.
pub simd fn Rises.counts_to_times(edit self) {
  simd512.enable()
  var latest = [not_yet; lanes], gap = [i16(slice_steps); lanes]
  for step in 0..slice_steps {
    count = @rows[step + 1]
    for l in 0..lanes {
      gap[l] = if count[l] > 0 { min(gap[l], i16(step) - latest[l]) } else { gap[l] }
      latest[l] = if count[l] > 0 { i16(step) } else { latest[l] }
    }

    @rows[step + 1] = latest
  }

  @form = :times(1, lowest(gap))
}
