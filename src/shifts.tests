fn includes(shift_text: Str, clock: Str) -> Bool {
  shift = Shift.read(shift_text) else panic("that's a shift")
  shift.includes(calendar.parse("2027-06-14 {clock}") else panic("that's a time"))
}

test "a shift is written as it was read" {
  text = each("06:00-18:00", "22:05-05:59", "07:00-07:00", "00:00-23:59")
  expect Shift.read(text).map(shift => "{shift}") == text
}

test "no other form is read" {
  expect Shift.read(each("", "06:00", "06:00 18:00", "06:00–18:00", "06:00-12:00-18:00")) is none
  for clock in [
    "", "6:00", "06", "0600", "06:0", "06.00", "24:00", "06:60", "06:00:00", "+6:00", "-6:00",
    " 6:00", "6:00Z", " 06:00", "06:00 ", "06:+0",
  ] {
    expect Shift.read("{clock}-18:00") is none
    expect Shift.read("06:00-{clock}") is none
  }
}

test "a shift includes both of its ends" {
  expect includes("06:00-18:00", each("06:00", "12:00", "18:00"))
  expect not includes("06:00-18:00", each("00:00", "05:59", "18:01", "23:59"))
}

test "a shift that ends before it starts runs over midnight" {
  expect includes("22:00-06:00", each("22:00", "23:59", "00:00", "06:00"))
  expect not includes("22:00-06:00", each("06:01", "12:00", "21:59"))
}

test "a shift that ends as it starts is that one time" {
  expect includes("07:00-07:00", "07:00")
  expect not includes("07:00-07:00", each("06:59", "07:01", "19:00"))
}

test "all day includes every minute" {
  for minute in 0..1440 { expect all_day.includes(minute * 60) }
}
