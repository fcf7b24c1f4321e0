type Divisor = i16 where 1 <= it < 2048

test "long division agrees with division" (divisor: Divisor, part: u16) {
  dividend = i16(each(0..16) * divisor + each(0, Int(part) % divisor, divisor - 1))
  expect quotient<4>(dividend, divisor) == dividend / divisor
}

test "long division at the ends of its range" {
  expect quotient<1>(32_765, 16_383) == 1
  expect quotient<11>(30_719, 15) == 2047
  expect quotient<11>(0, 1) == 0
}
