// Why a ladder's rungs are exactly the model's.
part of ladder

pub proof fn Ladder.climbs_at(self, drain_rate: DrainRate, flow: Int, litres: Int) {
  require @fits(drain_rate), 0 <= flow <= max_size
  claim (outflow_of(litres, drain_rate) > flow) == (litres >= @rung_above(flow))
}

// Every multiple of 16 bits rounds up to the same whole number, for both fractions.
spec fn rounds_up_alike(numerator: Int, denominator: Int, dividend: Int, divisor: Int) -> Bool {
  opaque

  require denominator > 0, divisor > 0

  numerator * divisor >= denominator * dividend and every j in 1..max_denominator + 1 {
    is_rounded_up((j * numerator).ceil_div(denominator), j * dividend, divisor)
  }
}

spec fn is_rounded_up(whole: Int, dividend: Int, divisor: Int) -> Bool {
  (whole - 1) * divisor < dividend <= whole * divisor
}

// They're on either side of dividend / divisor, and as close as their denominators allow.
spec fn are_neighbors(below: Bound, above: Bound, dividend: Int, divisor: Int) -> Bool {
  below.distance > 0
    and below.distance == below.denominator * dividend - below.numerator * divisor
    and above.distance == above.numerator * divisor - above.denominator * dividend
    and above.numerator * below.denominator - below.numerator * above.denominator == 1
    and below.numerator <= one * below.denominator
    and above.numerator <= one * above.denominator
}

proof fn nothing_lies_between(below: Bound, above: Bound, dividend: Int, divisor: Int) {
  require divisor > 0, are_neighbors(below, above, dividend, divisor)
  require above.distance == 0 or below.denominator + above.denominator > max_denominator
  claim rounds_up_alike(above.numerator, above.denominator, dividend, divisor)

  prove every j in 1..max_denominator + 1 {
    is_rounded_up((j * above.numerator).ceil_div(above.denominator), j * dividend, divisor)
  } by {
    whole = (j * above.numerator).ceil_div(above.denominator)
    same_side(below, above, dividend, divisor, whole, j)
    same_side(below, above, dividend, divisor, whole - 1, j)
  }
}

// A fraction n / j between two neighbors would have at least the sum of their denominators.
proof fn same_side(below: Bound, above: Bound, dividend: Int, divisor: Int, n: Int, j: Int) {
  require divisor > 0, are_neighbors(below, above, dividend, divisor), 1 <= j <= max_denominator
  require above.distance == 0 or below.denominator + above.denominator > max_denominator
  claim (n * above.denominator >= j * above.numerator) == (n * divisor >= j * dividend)

  over_sought = n * divisor - j * dividend
  over_below = n * below.denominator - j * below.numerator
  under_above = j * above.numerator - n * above.denominator

  // Between them, over_below and under_above would both be at least 1.
  prove j == over_below * above.denominator + under_above * below.denominator
  if under_above > 0 and over_sought >= 0 { prove over_below * divisor > 0 }
}

spec fn is_made_from(ladder: Ladder, half_spacing: Int) -> Bool {
  2 * half_spacing == ladder.spacing * ladder.period + ladder.part
    and half_spacing == ladder.first_rung * ladder.period - ladder.first_spare
}

proof fn rungs_are_exact(ladder: Ladder, drain_rate: DrainRate, half_spacing: Int) {
  require is_made_from(ladder, half_spacing)
  require rounds_up_alike(half_spacing, ladder.period, one / 2, drain_rate)
  claim ladder.fits(drain_rate)

  prove every flow in 0..max_size + 1 {
    outflow_of(ladder.rung_above(flow) - 1, drain_rate)
      <= flow
      < outflow_of(ladder.rung_above(flow), drain_rate)
  } by {
    rung = ladder.rung_above(flow)
    halves = 2 * flow + 1
    rungs_add_up(ladder, half_spacing, flow)
    prove rung == (halves * half_spacing).ceil_div(ladder.period)
  }
}

proof fn rungs_add_up(ladder: Ladder, half_spacing: Int, flow: Int) {
  require flow >= 0, is_made_from(ladder, half_spacing)
  claim ladder.rung_above(flow) * ladder.period - ladder.spare_above(flow)
    == (2 * flow + 1) * half_spacing
  decreases flow

  if flow > 0 { rungs_add_up(ladder, half_spacing, flow - 1) }
}
