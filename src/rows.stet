// A row has a number for each change in a batch, and is worked on as a vector.

pub const lanes = 64
pub type Row = [i16; lanes]

const half = lanes / 2

pub inline fn highest(row: Row) -> i16 {
  claim every l in 0..lanes { row[l] <= result }

  var most = row[0]
  for l in 0..lanes {
    invariant every k in 0..l { row[k] <= most }

    most = max(most, row[l])
  }

  most
}

pub inline fn lowest(row: Row) -> i16 {
  var least = row[0]
  for l in 0..lanes { least = min(least, row[l]) }
  least
}

// `row.any` would test the lanes one at a time. Folding the row in half saves joining two masks.
pub inline fn any_negative(row: Row) -> Bool {
  claim result or every l in 0..lanes { row[l] >= 0 }

  var found = false
  for l in 0..half {
    invariant found or every k in 0..l { row[k] >= 0 }
    invariant found or every k in half..half + l { row[k] >= 0 }

    found |= min(row[l], row[half + l]) < 0
  }

  found
}

// Vectors can't divide integers, so this is long division, for a quotient of a few bits. Each bit
// of the quotient is shifted in below the remainder.
pub inline fn quotient<bits>(dividend: i16, divisor: i16) -> i16 {
  require 0 <= dividend < Int(divisor) << bits <= i16.max_value()

  step = (u16(divisor) << bits) - 1
  var rest = u16(dividend)
  for _ in 0..bits {
    invariant rest <= step

    rest = less_if_possible(rest + rest, step)
  }

  i16(rest & u16((1 << bits) - 1))
}

// This has a third of the latency of comparing and then choosing. A difference that would be
// negative is meant to wrap, which makes it the larger of the two.
inline fn less_if_possible(amount: u16, less: u16) -> u16 {
  claim result == if amount >= less { amount - less } else { amount }

  min(amount, amount -% less)
}
