const item_header = "id,found,train,station,kind,details,proof\n"

test "an item is read with its open and its marked details apart" {
  items = parse_items(item_header + "i2,2027-01-05 09:42,2F11,Carne,umbrella,green; long,J.M.\n")
  expect items == [
    Item {
      id: "I2",
      found: times.parse("2027-01-05 09:42") else panic("that's a time"),
      train: "2F11",
      station: "Carne",
      description: Description { kind: "umbrella", details: ["green", "long"], proof: ["J.M."] },
    },
  ]
}

test "two items can't share an id, even in different cases" {
  rows = "I1,2027-01-05 09:42,,Carne,hat,,\ni1,2027-01-05 09:50,,Carne,hat,,\n"
  expect parse_items(item_header + rows) fails sheet.Problem { line: 3, .. }
}

test "an item needs a time, a station and a kind" {
  row = each(
    "I1,09:42,,Carne,hat,,",
    "I1,2027-01-05 09:42,,,hat,,",
    "I1,2027-01-05 09:42,,Carne,,,",
  )
  expect parse_items(item_header + row) fails sheet.Problem { line: 2, .. }
}

fn claim_row(left: Str, journey: Str = "Ashby; Carne", send_to: Str = "Elver") -> Text {
  "{claim_columns.join(",")}\nC1,Jo,jo@example.org,2027-01-05,{left},{journey},hat,,,{send_to}\n"
}

fn window(left: Str) -> Text {
  lost = parse_claims(claim_row(left))[0]
  "{times.day_and_clock(lost.earliest)} to {times.day_and_clock(lost.latest)}"
}

test window {
  "8:15"          => "5 Jan 08:15 to 5 Jan 08:15"
  "08:00 – 08:30" => "5 Jan 08:00 to 5 Jan 08:30"
  "23:30-00:15"   => "5 Jan 23:30 to 6 Jan 00:15"
}

test "a claim needs a time that runs forward, two stations and somewhere to send the item" {
  text = each(
    claim_row("morning"),
    claim_row("09:00-08:00"),
    claim_row("08:00", journey: "Ashby"),
    claim_row("08:00", send_to: ""),
  )
  expect parse_claims(text) fails sheet.Problem { line: 2, .. }
}
