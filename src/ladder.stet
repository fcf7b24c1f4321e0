// How many litres a pool has to store for each L/s of outflow, in numbers that fit in 16 bits.
//
// The outflow first gets to k L/s when the pool holds (2k - 1) × one / (2 × drain rate) litres,
// rounded up. Those amounts are the rungs of its ladder. The fraction has 40 bits, but as far as
// `max_size` a much simpler one gives exactly the same rungs.
import ./pools { DrainRate, one }

// The highest rung, in L/s.
pub const max_size = 32_767

// The most litres between two rungs. It's also the pool's time constant in seconds.
pub const max_spacing = 28_000

const max_denominator = 2 * max_size + 1

pub type Spacing = i16 where 1 <= it <= max_spacing

// The rungs are spacing + part / period litres apart, before they're rounded up. A rung's spare is
// what its rounding added, in periods of a litre.
pub data Ladder { spacing: Spacing, part: u16, period: u16, first_rung: Spacing, first_spare: u16 }
  where part < period and first_spare < period

// Returns none if the pool is so slow that its rungs are too far apart.
pub fn Ladder.of(drain_rate: DrainRate) -> Ladder? {
  if one / drain_rate >= max_spacing { return none }
  (half_spacing, period) = least_fraction_from(one / 2, drain_rate)
  first_rung = half_spacing.ceil_div(period)
  Ladder {
    spacing: i16(2 * half_spacing / period),
    part: u16(2 * half_spacing % period),
    period: u16(period),
    first_rung: i16(first_rung),
    first_spare: u16(first_rung * period - half_spacing),
  }
}

// A fraction, and how far it is from the one that's sought, times both of their denominators.
data Bound { numerator: Int, denominator: Int, distance: Int }

// The least fraction that's at least x = dividend / divisor, with a denominator of 16 bits. For any
// j of 16 bits, ceil(j × x) / j is such a fraction too, so j times this one rounds up as j × x
// does. It's found by closing in from both sides, as in a continued fraction.
fn least_fraction_from(dividend: Int, divisor: Int) -> (Int, Int) {
  whole = (dividend - 1) / divisor
  var below = Bound { numerator: whole, denominator: 1, distance: dividend - whole * divisor }
  var above = Bound { numerator: whole + 1, denominator: 1, distance: divisor - below.distance }
  while above.distance > 0 and below.denominator + above.denominator <= max_denominator {
    if above.distance >= below.distance {
      above.close_in(below, above.distance / below.distance)
    } else {
      below.close_in(above, (below.distance - 1) / above.distance)
    }
  }

  (above.numerator, above.denominator)
}

fn Bound.close_in(edit self, other: Bound, most_steps: Int) {
  steps = min(most_steps, (max_denominator - @denominator) / other.denominator)
  @numerator += steps * other.numerator
  @denominator += steps * other.denominator
  @distance -= steps * other.distance
}
