import ./pools { one }

const header = "turnout,length_m,storage_m2,routing\n"

fn refusal(text: Str) -> Text {
  _ = parse(text, 1.5) catch e { return "{e}" }
  "accepted"
}

test "each row is a pool, and a name gives it a turnout" {
  expect parse("{header}Mill,3000,8192,8\n,150,16,0.5\n\"Ash, east\",3,4,4\n", 1.5) == Canal {
    chain: [
      Pool { travel_steps: 2000, drain_rate: one / 1024 },
      Pool { travel_steps: 100, drain_rate: one / 32 },
      Pool { travel_steps: 2, drain_rate: one },
    ],
    turnouts: [Turnout { name: "Mill", pool: 0 }, Turnout { name: "Ash, east", pool: 2 }],
  }
}

test "the limits themselves are accepted" {
  expect refusal("{header}A,1,1,0.001\nB,1000000,100000000,1000\n") == "accepted"
}

test "a canal needs a turnout" {
  expect refusal(each("", header, "{header},1,1,1\n")) == "no pool has a turnout"
}

test "a number outside its limits is refused" {
  expect refusal("{header}A,{each(0, 1_000_001)},1,1")
    == "length_m: must be 1 to 1000000, on line 2"
  expect refusal("{header}A,1,{each(0, 100_000_001)},1")
    == "storage_m2: must be 1 to 100000000, on line 2"
  expect refusal("{header}A,1,9999,{each("0", "1000.001")}")
    == "routing: must be 0.001 to 1000, on line 2"
}

test "a refusal says where the mistake is" {
  expect refusal("{header}A,1,1,1\n\nB,1,2,2.001\n")
    == "routing: must be at most storage_m2, or the pool drains within a step, on line 4"
  expect refusal("{header}A,1.5,1,1") == "length_m: must be a whole number, on line 2"
  expect refusal("{header}A,1,1,0.0015")
    == "routing: must be a number with at most 3 decimal places, on line 2"
  expect refusal("{header}A,1,1")
    == "a row has a different number of cells than the header, on line 2"
  expect refusal("turnout,length_m,routing\nA,1,1")
    == "the header lacks the column storage_m2, on line 1"
}

test "a damaged file is refused, or has a pool for each of its turnouts" (position: u8, byte: u8?) {
  var bytes = concat([header, "Mill,3000,8192,8\n,150,16,0.5\n\"Ash, east\",3,4,4\n"])
  at = Int(position) % bytes.size
  if byte is some(other) { bytes[at] = other } else { bytes.truncate(at) }
  canal = parse(bytes.utf8_lossy(), 1.5) catch _ { return }
  expect canal.turnouts.all(turnout => turnout.pool < canal.chain.size)
}
