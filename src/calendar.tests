test "a time is written as it was read" {
  text = each("2000-01-01 00:00", "2000-02-29 09:05", "2028-02-29 23:45", "2099-12-31 23:59")
  expect parse(text).map(at => to_the_minute(at)) == text
}

test "any minute is read as it was written" (at: Wanted) {
  expect parse(to_the_minute(at)) == at - at % 60
}

test "a time outside 2000 to 2099 can be written, but not read" {
  expect parse("2000-01-01 00:00").map(at => to_the_second(at - 1)) == "1999-12-31 23:59:59"
  expect parse("2099-12-31 23:59").map(at => to_the_second(at + 65)) == "2100-01-01 00:00:05"
  expect parse(each("1999-12-31 23:59", "2100-01-01 00:00")) is none
}

test "a time that doesn't exist is refused" {
  expect parse(each("2027-02-29 08:00", "2027-13-01 08:00", "2027-06-14 24:00", "2027-06-14 08:60"))
    is none
}

test "no other form is read" {
  for text in [
    "",
    "2027-06-14",
    "2027-06-14 8:00",
    "2027-6-14 08:00",
    "2027-06-14T08:00",
    "2027-06-14  8:00",
    "2027-06-14 08:00:00",
    "2027-06-14 08:00Z",
    "2027-06-14 +8:00",
    "2027-06-14 08.00",
  ] {
    expect parse(text) is none
  }
}
