import ./samples { delivery, midday }

test "a rise overtakes a cut if it moves before it, or with it" {
  cut = delivery(-5, move: midday + 10, wanted: midday + 20, line: 2)
  no_later = delivery(1, move: midday + each(9, 10), wanted: midday + 30, line: 3)
  later = delivery(1, move: midday + 11, wanted: midday + 30, line: 3)
  expect overtaken_cuts([cut, no_later]) == [2]
  expect overtaken_cuts([cut, later]) == []
}

test "a rise that's wanted with the cut counts, in either order, but not one that's sooner" {
  listed_above = delivery(5, move: midday + 5, wanted: midday + 20, line: 2)
  wanted_sooner = delivery(5, move: midday + 5, wanted: midday + 19, line: 2)
  nothing = delivery(0, move: midday, wanted: midday + 20, line: 3)
  cut = delivery(-5, move: midday + 10, wanted: midday + 20, line: 4)
  listed_below = delivery(5, move: midday + 5, wanted: midday + 20, line: 5)
  expect overtaken_cuts([listed_above, nothing, cut]) == [4]
  expect overtaken_cuts([cut, listed_below]) == [4]
  expect overtaken_cuts([wanted_sooner, nothing, cut]) == []
}

test "only a rise at the same turnout overtakes a cut" {
  upstream = delivery(5, move: midday + 5, wanted: midday + 20, line: 2, pool: 0)
  cut = delivery(-5, move: midday + 10, wanted: midday + 20, line: 3, pool: 1)
  downstream = delivery(5, move: midday + 5, wanted: midday + 20, line: 4, pool: 2)
  no_rise = delivery(each(0, -5), move: midday + 5, wanted: midday + 30, line: 4, pool: 1)
  expect overtaken_cuts([upstream, cut]) == []
  expect overtaken_cuts([cut, downstream]) == []
  expect overtaken_cuts([cut, no_rise]) == []
}

test "each overtaken cut is listed once, in the file's order, and not only by the next rise" {
  expect overtaken_cuts([
    delivery(-5, move: midday + 10, wanted: midday + 20, line: 9),
    delivery(-5, move: midday + 11, wanted: midday + 21, line: 2),
    delivery(1, move: midday + 12, wanted: midday + 22, line: 3),
    delivery(9, move: midday + 8, wanted: midday + 23, line: 4),
    delivery(9, move: midday + 9, wanted: midday + 24, line: 5),
  ]) == [2, 9]
}
