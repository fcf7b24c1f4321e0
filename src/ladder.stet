// How many litres a pool has to store for each L/s of outflow, in numbers that fit in 16 bits.
//
// The outflow first gets to k L/s when the pool holds (2k - 1) × one / (2 × drain rate) litres,
// rounded up. Those amounts are the rungs of its ladder. The fraction has 40 bits, but as far as
// `max_size` a much simpler one gives exactly the same rungs.
import ./model { outflow_of }
import ./pools { DrainRate, one }

part proofs/ladder

must not panic

// The highest rung, in L/s.
pub const max_size = 32_767

// The most litres between two rungs. It's also the pool's time constant in seconds.
pub const max_spacing = 28_000

const max_denominator = 2 * max_size + 1

pub type RungSpacing = i16 where 1 <= it <= max_spacing

// The rungs are spacing + part / period litres apart, before they're rounded up. A rung's spare is
// what its rounding added, in periods of a litre.
pub data Ladder {
  spacing: RungSpacing,
  part: u16,
  period: u16,
  first_rung: RungSpacing,
  first_spare: u16,
} where part < period and first_spare < period

// The litres at which the outflow goes above a flow, as a batch works them out, a rung at a time.
pub spec fn Ladder.rung_above(self, flow: Int) -> Int {
  opaque

  if flow <= 0 { return @first_rung }
  @rung_above(flow - 1) + @spacing + Int(@spare_above(flow - 1) < @part)
}

pub spec fn Ladder.spare_above(self, flow: Int) -> Int {
  opaque

  claim 0 <= result < @period

  if flow <= 0 { return @first_spare }
  spare = @spare_above(flow - 1)
  if spare < @part { spare + @period - @part } else { spare - @part }
}

// Each rung is the first litre at which the model's outflow goes above that flow.
pub spec fn Ladder.fits(self, drain_rate: DrainRate) -> Bool {
  opaque

  every flow in 0..max_size + 1 {
    outflow_of(@rung_above(flow) - 1, drain_rate)
      <= flow
      < outflow_of(@rung_above(flow), drain_rate)
  }
}

// Returns none if the pool is so slow that its rungs are too far apart.
pub fn Ladder.of(drain_rate: DrainRate) -> Ladder? {
  claim (result is none) == (one / drain_rate >= max_spacing)
  claim if result is some(ladder) { ladder.fits(drain_rate) }

  if one / drain_rate >= max_spacing { return none }
  (half_spacing, period) = least_fraction_from(one / 2, drain_rate)
  first_rung = half_spacing.ceil_div(period)
  ladder = Ladder {
    spacing: i16(2 * half_spacing / period),
    part: u16(2 * half_spacing % period),
    period: u16(period),
    first_rung: i16(first_rung),
    first_spare: u16(first_rung * period - half_spacing),
  }

  proof rungs_are_exact(ladder, drain_rate, half_spacing)
  ladder
}

type Numerator = Int where 0 <= it <= one * max_denominator
type Denominator = Int where 1 <= it <= max_denominator
type Distance = Int where 0 <= it <= one
type Positive = Int where 1 <= it <= one

// A fraction, and how far it is from the one that's sought, times both of their denominators.
data Bound { numerator: Numerator, denominator: Denominator, distance: Distance }

// The least fraction that's at least x = dividend / divisor, with a denominator of 16 bits. For any
// j of 16 bits, ceil(j × x) / j is such a fraction too, so j times this one rounds up as j × x
// does. It's found by closing in from both sides, as in a continued fraction.
fn least_fraction_from(dividend: Positive, divisor: Positive) -> (Numerator, Denominator) {
  claim rounds_up_alike(result.0, result.1, dividend, divisor)

  whole = (dividend - 1) / divisor
  var below = Bound { numerator: whole, denominator: 1, distance: dividend - whole * divisor }
  var above = Bound { numerator: whole + 1, denominator: 1, distance: divisor - below.distance }
  while above.distance > 0 and below.denominator + above.denominator <= max_denominator {
    // So a fraction between them would need a larger denominator than either.
    invariant are_neighbors(below, above, dividend, divisor)
    decreases 2 * max_denominator - below.denominator - above.denominator

    if above.distance >= below.distance {
      above.close_in(below, above.distance / below.distance)
    } else {
      below.close_in(above, (below.distance - 1) / above.distance)
    }
  }

  proof nothing_lies_between(below, above, dividend, divisor)
  (above.numerator, above.denominator)
}

fn Bound.close_in(edit self, other: Bound, most_steps: Positive) {
  proved require most_steps * other.distance <= @distance
  proved require @denominator + other.denominator <= max_denominator
  proved require @numerator <= one * @denominator, other.numerator <= one * other.denominator
  spec steps_taken = min(most_steps, (max_denominator - old @denominator) / other.denominator)
  claim steps_taken >= 1, @numerator <= one * @denominator
  claim @numerator == old @numerator + steps_taken * other.numerator
  claim @denominator == old @denominator + steps_taken * other.denominator
  claim @distance == old @distance - steps_taken * other.distance
  claim @distance >= old @distance - most_steps * other.distance

  steps = min(most_steps, (max_denominator - @denominator) / other.denominator)
  @numerator += steps * other.numerator
  @denominator += steps * other.denominator
  @distance -= steps * other.distance
}
