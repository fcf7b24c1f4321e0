// Why a ladder's rungs are exactly the model's.
part of ladder

pub proof fn Ladder.climbs_at(self, drain_rate: DrainRate, flow: Int, litres: Int) {
  require @fits(drain_rate), 0 <= flow <= max_size
  claim (outflow_of(litres, drain_rate) > flow) == (litres >= @rung_above(flow))

  rung = @rung_above(flow)
  unfold @fits(drain_rate)
  if litres < rung {
    model.outflow_follows_litres(litres, rung - 1, drain_rate)
  } else {
    model.outflow_follows_litres(rung, litres, drain_rate)
  }
}

// Every multiple of 16 bits rounds up to the same whole number, for both fractions.
spec fn rounds_up_alike(numerator: Int, denominator: Int, dividend: Int, divisor: Int) -> Bool {
  opaque

  require denominator > 0, divisor > 0

  numerator * divisor >= denominator * dividend and every j in 1..max_denominator + 1 {
    is_rounded_up((j * numerator).ceil_div(denominator), j * dividend, divisor)
  }
}

spec fn is_rounded_up(whole: Int, dividend: Int, divisor: Int) -> Bool {
  (whole - 1) * divisor < dividend <= whole * divisor
}

// They're on either side of dividend / divisor, and as close as their denominators allow.
spec fn are_neighbors(below: Bound, above: Bound, dividend: Int, divisor: Int) -> Bool {
  below.distance > 0
    and below.distance == below.denominator * dividend - below.numerator * divisor
    and above.distance == above.numerator * divisor - above.denominator * dividend
    and above.numerator * below.denominator - below.numerator * above.denominator == 1
    and below.numerator <= one * below.denominator
    and above.numerator <= one * above.denominator
}

proof fn nothing_lies_between(below: Bound, above: Bound, dividend: Int, divisor: Int) {
  require divisor > 0, are_neighbors(below, above, dividend, divisor)
  require above.distance == 0 or below.denominator + above.denominator > max_denominator
  claim rounds_up_alike(above.numerator, above.denominator, dividend, divisor)

  prove every j in 1..max_denominator + 1 {
    is_rounded_up((j * above.numerator).ceil_div(above.denominator), j * dividend, divisor)
  } by {
    whole = (j * above.numerator).ceil_div(above.denominator)
    same_side(below, above, dividend, divisor, whole, j)
    same_side(below, above, dividend, divisor, whole - 1, j)
  }

  unfold rounds_up_alike(above.numerator, above.denominator, dividend, divisor)
}

// A fraction n / j between two neighbors would have at least the sum of their denominators.
proof fn same_side(below: Bound, above: Bound, dividend: Int, divisor: Int, n: Int, j: Int) {
  require divisor > 0, are_neighbors(below, above, dividend, divisor), 1 <= j <= max_denominator
  require above.distance == 0 or below.denominator + above.denominator > max_denominator
  claim (n * above.denominator >= j * above.numerator) == (n * divisor >= j * dividend)

  over_sought = n * divisor - j * dividend
  over_below = n * below.denominator - j * below.numerator
  under_above = j * above.numerator - n * above.denominator
  prove over_sought * above.denominator == j * above.distance - under_above * divisor
  prove over_below * divisor == over_sought * below.denominator + j * below.distance
  prove j == over_below * above.denominator + under_above * below.denominator
  if under_above <= 0 {
    prove over_sought * above.denominator >= 0
  } else if over_sought >= 0 {
    prove over_below * divisor > 0
    prove over_below >= 1
    mul_monotonic(1, over_below, above.denominator)
    mul_monotonic(1, under_above, below.denominator)
    prove above.distance == 0
  }
}

proof fn spacing_is_in_range(drain_rate: DrainRate, half_spacing: Int, period: Int) {
  require one / drain_rate < max_spacing, period > 0
  require rounds_up_alike(half_spacing, period, one / 2, drain_rate)
  claim period <= 2 * half_spacing <= max_spacing * period
  claim 1 <= 2 * half_spacing / period <= max_spacing
  claim 1 <= half_spacing.ceil_div(period) <= max_spacing

  unfold rounds_up_alike(half_spacing, period, one / 2, drain_rate)
  prove is_rounded_up((1 * half_spacing).ceil_div(period), 1 * (one / 2), drain_rate)
  prove half_spacing.ceil_div(period) <= max_spacing / 2
  mul_monotonic(drain_rate, one, period)
  prove (2 * half_spacing - period) * drain_rate >= 0
}

spec fn is_made_from(ladder: Ladder, half_spacing: Int) -> Bool {
  2 * half_spacing == ladder.spacing * ladder.period + ladder.part
    and half_spacing == ladder.first_rung * ladder.period - ladder.first_spare
}

proof fn rungs_are_exact(ladder: Ladder, drain_rate: DrainRate, half_spacing: Int) {
  require is_made_from(ladder, half_spacing)
  require rounds_up_alike(half_spacing, ladder.period, one / 2, drain_rate)
  claim ladder.fits(drain_rate)

  prove every flow in 0..max_size + 1 {
    outflow_of(ladder.rung_above(flow) - 1, drain_rate)
      <= flow
      < outflow_of(ladder.rung_above(flow), drain_rate)
  } by {
    rung = ladder.rung_above(flow)
    halves = 2 * flow + 1
    rungs_add_up(ladder, half_spacing, flow)
    prove rung == (halves * half_spacing).ceil_div(ladder.period)
    unfold rounds_up_alike(half_spacing, ladder.period, one / 2, drain_rate)
    prove is_rounded_up(rung, halves * (one / 2), drain_rate)
    unfold outflow_of(rung, drain_rate)
    unfold outflow_of(rung - 1, drain_rate)
  }

  unfold ladder.fits(drain_rate)
}

proof fn rungs_add_up(ladder: Ladder, half_spacing: Int, flow: Int) {
  require flow >= 0, is_made_from(ladder, half_spacing)
  claim ladder.rung_above(flow) * ladder.period - ladder.spare_above(flow)
    == (2 * flow + 1) * half_spacing
  decreases flow

  unfold ladder.rung_above(flow)
  unfold ladder.spare_above(flow)
  if flow > 0 { rungs_add_up(ladder, half_spacing, flow - 1) }
}
