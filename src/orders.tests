import ./pools { Pool, one }

const header = "turnout,change_ls,wanted\n"
pub const noon = "2027-06-14 12:00"

pub fn read_orders(text: Str) -> List<Order> {
  var canal = Canal.new()
  names: List<Text?> = ["Ash", none, "Twin", "Birch, east", "Twin"]
  for name in names {
    canal.add_pool(Pool { travel_steps: 1, drain_rate: one }, name)
  }

  parse(text, canal)
}

fn refusal(text: Str) -> Text {
  _ = read_orders(text) catch e { return "{e}" }
  "accepted"
}

test "each row is an order, with its line and its turnout's pool" {
  wanted = calendar.parse(noon) else panic("that's a time")
  ash = Turnout { name: "Ash", pool: 0 }
  expect read_orders(
    "{header}\"Birch, east\",+1000000,{noon}\n\nAsh,-1000000,{noon}\nAsh,0,{noon}\nAsh,0,{noon}"
  )
    == [
      Order {
        line: 2,
        turnout: Turnout { name: "Birch, east", pool: 3 },
        change: 1_000_000,
        wanted,
      },
      Order { line: 4, turnout: ash, change: -1_000_000, wanted },
      Order { line: 5, turnout: ash, change: 0, wanted },
      Order { line: 6, turnout: ash, change: 0, wanted },
    ]
}

test "a file may have no orders" {
  expect read_orders(each(header, "\nnotes, wanted,change_ls,turnout\n\n")) == []
}

test "a file that's empty or has only empty lines is refused" {
  expect read_orders(
    "{each("", "\u{feff}")}{each("", "\n", "\n\n\n", "\r\n\r\n")}"
  ) fails EmptyFile {}
}

test "an order has to name just one turnout, even if it's for nothing" {
  rest = ",{each(0, 5)},{noon}"
  expect refusal("{header}{each("", "\u{a0}")}{rest}") == "turnout: can't be blank, on line 2"
  expect refusal("{header}{each("ash", "As", "Birch")}{rest}")
    == "turnout: no turnout of the canal has this name, on line 2"
  expect refusal("{header}Ash{rest}\nTwin{rest}")
    == "turnout: several turnouts of the canal have this name, on line 3"
}

test "a bad row is refused, with its line" {
  expect refusal("{header}Ash,{each(-1_000_001, 1_000_001)},{noon}")
    == "change_ls: must be -1000000 to 1000000, on line 2"
  expect refusal("{header}Ash,{each("1.5", "+-1", "lots")},{noon}")
    == "change_ls: must be a whole number, on line 2"
  expect refusal("{header}Ash,,{noon}").ends_with("on line 2")
  expect refusal("{header}\nAsh,5,{each("", "noon", "2100-01-01 00:00")}")
    == "wanted: must be YYYY-MM-DD HH:MM, in 2000 to 2099, on line 3"
  expect refusal("{header}{each("Ash,5", " ")}")
    == "a row has a different number of cells than the header, on line 2"
}
