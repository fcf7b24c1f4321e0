import ./pools { one }

const header = "turnout,length_m,storage_m2,routing\n"

fn refusal(text: Str) -> Text {
  _ = parse(text, 1.5) catch e { return "{e}" }
  "accepted"
}

test "each row is a pool, and a name gives it a turnout" {
  expect parse("{header}Mill,3000,8192,8\n,150,16,0.5\n\"Ash, east\",3,4,4\n", 1.5) == Canal {
    chain: [
      Pool { travel_steps: 2000, drain_rate: one / 1024 },
      Pool { travel_steps: 100, drain_rate: one / 32 },
      Pool { travel_steps: 2, drain_rate: one },
    ],
    turnouts: [Turnout { name: "Mill", pool: 0 }, Turnout { name: "Ash, east", pool: 2 }],
  }
}

test "columns are found by name, and spaces around cells don't count" {
  expect parse(
    "routing, notes, storage_m2, turnout, length_m\r\n8, lined, 8192, Mill , 3000\r\n1,,9, ,9",
    1.5,
  ) == parse("{header}Mill,3000,8192,8\n,9,9,1\n", 1.5)
}

test "the limits themselves are accepted" {
  expect refusal("{header}A,1,1,0.001\nB,1000000,100000000,1000\n") == "accepted"
}

test "a canal needs a turnout" {
  expect refusal(each("", header, "{header},1,1,1\n")) == "no pool has a turnout"
}

test "a number outside its limits is refused" {
  expect refusal("{header}A,{each(0, 1_000_001)},1,1")
    == "length_m: must be 1 to 1000000, on line 2"
  expect refusal("{header}A,1,{each(0, 100_000_001)},1")
    == "storage_m2: must be 1 to 100000000, on line 2"
  expect refusal("{header}A,1,9999,{each("0", "1000.001")}")
    == "routing: must be 0.001 to 1000, on line 2"
}

test "a refusal says where the mistake is" {
  expect refusal("{header}A,1,1,1\n\nB,1,2,2.001\n")
    == "routing: must be at most storage_m2, or the pool drains within a step, on line 4"
  expect refusal("{header}A,1.5,1,1") == "length_m: must be a whole number, on line 2"
  expect refusal("{header}A,1,1,0.0015")
    == "routing: must be a number with at most 3 decimal places, on line 2"
  expect refusal("{header}A,1,1")
    == "a row has a different number of cells than the header, on line 2"
  expect refusal("turnout,length_m,routing\nA,1,1")
    == "the header lacks the column storage_m2, on line 1"
}

test "a damaged file is refused, or has a pool for each of its turnouts" (position: u8, byte: u8?) {
  var bytes = concat([header, "Mill,3000,8192,8\n,150,16,0.5\n\"Ash, east\",3,4,4\n"])
  at = Int(position) % bytes.size
  if byte is some(other) { bytes[at] = other } else { bytes.truncate(at) }
  canal = parse(bytes.utf8_lossy(), 1.5) catch _ { return }
  expect canal.turnouts.all(turnout => turnout.pool < canal.chain.size)
}

test "other columns are ignored, even if they have the same name" {
  expect parse(
    "turnout,notes,length_m,storage_m2,routing,{each("notes,", " , ")}\nA,x,3,4,1,y,z",
    1.5,
  ) == parse("{header}A,3,4,1", 1.5)
}

table OtherHeading | text: Str {
  notes            | "notes"
  capital          | "Routing"
  field            | "length"
  blank            | ""
}

table Padding | text: Str {
  tight       | ""
  space       | " "
  mixed       | " \t "
}

data OtherColumn { heading: OtherHeading, place: u8 }
data CellStyle { left: Padding, right: Padding, is_quoted: Bool }

// Writes the cells in each of the styles in turn.
fn styled(rows: [List<Text>], styles: [CellStyle]) -> Text {
  var text = "", written = 0
  for row in rows {
    for column, cell in row {
      style = styles[written % styles.size]
      quote = if style.is_quoted { "\"" } else { "" }
      text.add("{style.left.text}{quote}{cell}{quote}{style.right.text}")
      text.add(if column < row.size - 1 { "," } else { "\n" })
      written += 1
    }
  }

  text
}

test "neither other columns nor the cells' style changes the canal" (
  others: List<OtherColumn>,
  style: CellStyle,
  more_styles: List<CellStyle>,
) {
  var rows: List<List<Text>> = [
    ["turnout", "length_m", "storage_m2", "routing"],
    ["Mill Lateral", "3000", "8192", "8"],
    ["", "150", "16", "0.5"],
  ]
  for other in others {
    at = Int(other.place) % (rows[0].size + 1)
    for line, edit row in rows {
      row.insert(at, if line == 0 { "{other.heading.text}" } else { "7" })
    }
  }

  expect parse(styled(rows, [style] + more_styles), 1.5)
    == parse("{header}Mill Lateral,3000,8192,8\n,150,16,0.5", 1.5)
}

test "one of the canal's own columns can't be given twice" {
  name = each("turnout", "length_m", "storage_m2", "routing")
  expect refusal("turnout,length_m,storage_m2,routing,{each("", " ")}{name}\nA,3,4,1,2")
    == "two columns have the same name, on line 1"
}

test "spaces around a quoted cell don't count" {
  expect parse(
    "length_m, turnout,      storage_m2, routing\n3,        \"Ash, east\" , 4,          1",
    1.5,
  ) == parse("{header}\"Ash, east\",3,4,1", 1.5)
}

test "a name that's only white space, of any kind, is no turnout" {
  space = each("\u{a0}", "\u{3000}", " \u{a0}\t", "\u{2028}")
  expect parse("{header}\"{space}\",3,4,1\n\"{space}Mill{space}\",9,9,1", 1.5)
    == parse("{header},3,4,1\nMill,9,9,1", 1.5)
}
