// A batch works on all of its changes at once, in vectors that have a lane for each.

must not panic

pub const lanes = 64
pub type Vector = [i16; lanes]

const half = lanes / 2

pub inline fn highest(vector: Vector) -> i16 {
  claim every l in 0..lanes { vector[l] <= result }
  claim any l in 0..lanes { vector[l] == result }

  var most = vector[0]
  for l in 0..lanes {
    invariant every k in 0..l { vector[k] <= most }

    most = max(most, vector[l])
  }

  most
}

pub inline fn lowest(vector: Vector) -> i16 {
  claim every l in 0..lanes { result <= vector[l] }
  claim any l in 0..lanes { vector[l] == result }

  var least = vector[0]
  for l in 0..lanes { least = min(least, vector[l]) }
  least
}

// `vector.any` would test the lanes one at a time. Folding the vector in half saves joining two
// masks.
pub inline fn any_negative(vector: Vector) -> Bool {
  claim result or every l in 0..lanes { vector[l] >= 0 }
  claim if result {
    any l in 0..lanes { vector[l] < 0 }
  }

  var found = false
  for l in 0..half {
    invariant found or every k in 0..l { vector[k] >= 0 }
    invariant found or every k in half..half + l { vector[k] >= 0 }

    found |= min(vector[l], vector[half + l]) < 0
  }

  found
}

// Vectors can't divide integers, so this is long division, for a quotient of a few bits. Each bit
// of the quotient is shifted in below the remainder.
pub inline fn quotient<bits>(dividend: i16, divisor: i16) -> i16 {
  require 0 <= dividend < Int(divisor) << bits <= i16.max_value()
  claim 0 <= result < 1 << bits
  claim result == dividend / divisor

  step = (u16(divisor) << bits) - 1
  var rest = u16(dividend)
  spec var so_far = 0
  spec var remainder = Int(dividend)
  for done in 0..bits {
    invariant rest <= step
    invariant 0 <= so_far < 1 << done and 0 <= remainder < Int(divisor) << (bits - done)
    invariant dividend == so_far * (Int(divisor) << (bits - done)) + remainder
    invariant rest == (remainder << done) + so_far

    spec less = Int(divisor) << (bits - done - 1)
    spec so_far = 2 * so_far + Int(remainder >= less)
    spec remainder -= if remainder >= less { less } else { 0 }
    rest = less_if_possible(rest + rest, step)
  }

  i16(rest & u16((1 << bits) - 1))
}

// This has a third of the latency of comparing and then choosing. A difference that would be
// negative is meant to wrap, which makes it the larger of the two.
inline fn less_if_possible(amount: u16, less: u16) -> u16 {
  claim result == if amount >= less { amount - less } else { amount }

  min(amount, amount -% less)
}
